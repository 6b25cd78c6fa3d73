// One mailbox can have many addresses, and its owner can join with each of them.

// Two addresses, in lower case, get the same answer if they're known to reach the same person. Most
// providers ignore what follows a plus, and Gmail also ignores dots.
pub fn mailbox_of(address: Str) -> Text {
  (local_part, domain) = address.cut('@')
  name = if local_part.starts_with("+") { local_part } else { local_part.cut('+').0 }
  if domain is some("gmail.com" | "googlemail.com") { return "{name.replace(".", "")}@gmail.com" }
  "{name}@{domain else ""}"
}

test mailbox_of {
  "ann@example.com"          => "ann@example.com"
  "ann+a+b@example.com"      => "ann@example.com"
  "+4412@example.com"        => "+4412@example.com"
  "ann.lee@example.com"      => "ann.lee@example.com"
  "ann.lee+a@gmail.com"      => "annlee@gmail.com"
  "a.n.n.lee@googlemail.com" => "annlee@gmail.com"
}
