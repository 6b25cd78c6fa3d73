// The example in README.md, click by click, in one browser.
import test_tabs { BrowserTab, css, open_tab }
import server/scenarios
import ./account { join_by_form, sign_in_by_form }
import ./main { play }
import ./helpers/groups { bos_five, cys_five, dis_five }
import ./helpers/screens { boxes, column, tick }

fn click_tile(tab: BrowserTab, heading: Str) { tab.click(css(".tile h3", text: heading)) }

test "a newcomer gets from an empty server to a first chart" with scenarios, test_tabs {
  set_time_limit(2m)
  play(() => {
    tab = open_tab("/")
    sign_in_by_form(tab, "admin", "a-password")
    tab.type("Title of a new exercise", "Spring")
    tab.click("Start an exercise")
    tab.paste("Strengths", "bold, calm, deft, fair, good, just, kind, neat, warm, wise,")
    tab.type("Participants' email addresses", "ann@example.com")
    for button in ["Add participants", "Open the exercise", "Open it", "Sign out"] {
      tab.click(button)
    }

    join_by_form(tab, "ann")
    click_tile(tab, "Spring")
    tick(tab, "bold calm deft fair good")
    tab.click("Save my five")
    tab.paste("Colleagues' email addresses", "bo@example.com, cy@example.com, di@example.com")
    for button in ["Send invitations", "Sign out"] { tab.click(button) }

    for (name, five) in [("bo", bos_five), ("cy", cys_five), ("di", dis_five)] {
      join_by_form(tab, name)
      click_tile(tab, "ann")
      tick(tab, five)
      for button in ["Save my five", "Sign out"] { tab.click(button) }
    }

    sign_in_by_form(tab, "admin", "a-password")
    click_tile(tab, "Spring")
    expect column(tab, "Chart") == ["Ready"]
    for button in ["Close for everyone who's ready", "Close for them", "Sign out"] {
      tab.click(button)
    }

    sign_in_by_form(tab, "ann", "a-password")
    click_tile(tab, "Spring")
    expect boxes(tab) == ["bold calm deft", "kind wise", "fair good", "just neat warm"]
  })
}
