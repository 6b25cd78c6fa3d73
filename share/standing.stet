// Where a participant's part stands, which the server counts and the page shows.

// A part that's `behind` is still open, and would get no chart if it closed now. Asking the coach
// to wait doesn't change where a part stands.
pub type Standing = behind | ready | has_chart | no_chart

pub table standing_of(is_ready: Bool, is_closed: Bool) -> Standing {
  false | false => :behind
  true  | false => :ready
  true  | true  => :has_chart
  false | true  => :no_chart
}
