// Reaching every row of a table that's in pages.
import test_tabs { BrowserTab, css }
import server/scenarios { wait }
import ./account { signed_in }
import ./main { play }
import ./people
import ./helpers/screens { column }
import ./helpers/team { drafted }

with scenarios, test_tabs

// Pages through the table from its start, and returns the addresses that it shows.
fn reachable(tab: BrowserTab, heading: Str) -> List<Text> {
  while tab.is_visible("Previous page") and tab.is_enabled("Previous page") {
    tab.click("Previous page")
  }

  var found = column(tab, heading)
  while tab.is_visible("Next page") and tab.is_enabled("Next page") {
    tab.click("Next page")
    found += column(tab, heading)
  }

  found
}

fn names(count: Size) -> List<Text> { List.filled_by(count, i => "p{i.zero_pad(2)}") }

test "with 10 rows per page, removing one of 26 participants leaves the other 25 in reach" {
  play(() => {
    tab = drafted(names(26).join(" ")).coach_tab()
    tab.type("Rows per page", "10")
    tab.click("Remove p00@example.com")
    expect reachable(tab, "Participant") == names(26)[1..].map(name => "{name}@example.com")
  })
}

type Listing = participants | accounts

test "each table keeps every row in reach as it shrinks, at any size of page and from any page" {
  set_time_limit(2m)
  play(() => {
    var left = names(26).map(name => "{name}@example.com")
    (tab, heading, verb, others) = match each(Listing.all) {
      :participants => (drafted(names(26).join(" ")).coach_tab(), "Participant", "Remove", 0)
      :accounts => {
        admin = signed_in("admin")
        for address in left { admin.send(Server.people.invite(address, address, :member)) }
        (admin.open_tab("/people"), "Email", "Delete", 1)
      }
    }

    tab.type(
      "Rows per page",
      each(tab.texts(css("select:not(form *) option")).filter(size => size.to_int() is not none)),
    )
    while left.size > 8 {
      // This ends on the last page, which the removal may empty.
      expect reachable(tab, heading)[others..] == left
      tab.click("{verb} {left.pop() else panic("there are more than eight")}")
      wait(1s)
    }
  })
}
