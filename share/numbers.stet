// The exercise's numbers, which the server enforces and the page explains.

// How many words each person picks.
pub const pick_count = 5

// With fewer replies than this, a chart would say too much about each of them.
pub const min_replies = 3

// A list has to leave some choice, and be short enough to read through.
pub const min_words = pick_count + 1
pub const max_words = 100
