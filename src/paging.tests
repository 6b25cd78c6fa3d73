// Reaching every row of a table that's in pages.
import test_tabs { BrowserTab, css }
import server/scenarios { wait }
import ./main { play }
import ./team { drafted }

with scenarios, test_tabs

// Pages through the table from its start, and returns the addresses that it shows.
fn reachable(tab: BrowserTab, cells: Str) -> List<Text> {
  while tab.is_visible("Previous page") and tab.is_enabled("Previous page") {
    tab.click("Previous page")
  }

  var found = tab.texts(css(cells))
  while tab.is_visible("Next page") and tab.is_enabled("Next page") {
    tab.click("Next page")
    found += tab.texts(css(cells))
  }

  found
}

fn names(count: Size) -> List<Text> { List.filled_by(count, i => "p{i.zero_pad(2)}") }

test "with 10 rows per page, removing one of 26 participants leaves the other 25 in reach" {
  play(() => {
    tab = drafted(names(26).join(" ")).coach_tab()
    tab.type("Rows per page", "10")
    tab.click("Remove p00@example.com")
    expect reachable(tab, "tbody .who") == names(26)[1..].map(name => "{name}@example.com")
  })
}
