// A form for typing or pasting several email addresses.
import calls
import email { Email }
import unicode
import ./chip_field { ChipField }

pub view AddressForm(label: Str, button: Str, on.add: List<Email>) {
  var entries: List<Text> = []

  <form
    class="row add-form"
    on.submit={
      sent = copy @entries
      if sent.is_empty() { fail calls.invalid("Enter an email address first.") }
      await on.add(sent.map(entry => address_in(entry)))
      @entries.retain(entry => not sent.has(entry))
    }
  >
    <ChipField
      kind={:address}
      entries={@entries}
      on.change={@entries = value}
      label={label}
      placeholder="Email addresses"
    />
    <button>{button}</button>
  </form>
}

// This also reads an address as a mail program copies it, with a name in front.
fn address_in(typed: Str) -> Email {
  (name, bare) = match typed.cut('<') {
    (before, some(rest)) => (before, rest.strip_suffix(">") else rest)
    (_, none) => ("", typed)
  }

  address = Email.read(bare.trim())
    else fail calls.invalid("“{typed}” isn't an email address. Click it to correct it.")

  // Such a name may be other addresses, which would be dropped.
  if name.has('@') and Email.read(unquoted(name)) != address {
    fail calls.invalid(
      "“{typed}” has an @ in its name. Click it to correct it, and put a comma between addresses."
    )
  }

  address
}

// Some mail programs put one kind of quotes inside another.
fn unquoted(name: Str) -> Str {
  var inner = unicode.trim(name)
  for (opening, closing) in [("\"", "\""), ("“", "”"), ("'", "'"), ("‘", "’")] {
    inner = inner.strip_prefix(opening)?.strip_suffix(closing) else inner
  }

  inner
}

expect "{address_in("Ann Lee <Ann@example.com>")}" == "ann@example.com"
expect address_in("Ann <ann@example.com> Bo <bo@example.com>") fails _
