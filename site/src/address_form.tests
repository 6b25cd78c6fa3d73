type Person = bo | cy
type Shape = bare | bracketed | quoted | single_quoted | capitals | name_only
type Gap = nothing | space | no_break_space

fn written(person: Person, shape: Shape) -> Text {
  address = "{person.name}@example.com"
  match shape {
    :bare => address
    :bracketed => "<{address}>"
    :quoted => "\"{address}\""
    :single_quoted => "'{address}'"
    :capitals => address.upper_ascii()
    :name_only => person.name
  }
}

fn written_gap(gap: Gap) -> Str {
  match gap {
    :nothing => ""
    :space => " "
    :no_break_space => "\u{a0}"
  }
}

test "an entry is only accepted if every address in it is the one that's used" {
  pieces = Person.all.flat_map(person => Shape.all.map(shape => written(person, shape)))
  gap = written_gap(each(Gap.all))
  for first in pieces {
    for second in pieces {
      for third in pieces + [""] {
        typed = "{first}{gap}{second}{gap}{third}"
        used = address_in(typed) catch _ { continue }
        for person in Person.all {
          address = written(person, :bare)
          expect not typed.lower_ascii().contains(address) or "{used}".contains(address)
        }
      }
    }
  }
}

test "a name may be the address itself, with or without quotes" {
  name = each(
    "bo@example.com",
    "Bo@Example.com",
    `"bo@example.com"`,
    "'bo@example.com'",
    `"'bo@example.com'"`,
    "“bo@example.com”",
    `"Dee, Bo"`,
  )

  expect "{address_in("{name}{written_gap(each(Gap.all))}<bo@example.com>")}" == "bo@example.com"
}

test "any other name with an @ in it is refused" {
  name = each("Bo @ work", "Bo (bo@example.com)", "'bo@example.com", "bo+2@example.com", `"@"`)
  expect address_in("{name} <bo@example.com>") fails e
    and e.message.contains("has an @ in its name")
}
