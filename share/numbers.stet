// The exercise's numbers, which the server enforces and the page explains.

// How many words each person picks.
pub const pick_count = 5

// With fewer replies than this, a chart would say too much about each of them.
pub const min_replies = 3
