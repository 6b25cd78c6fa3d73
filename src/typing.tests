// Stet keeps what's typed in a field, but not the chips that a MultiSelect makes of it.
import test_tabs { css }
import server/scenarios { wait }
import ./main { play }
import ./helpers/groups { with_invitations }
import ./helpers/team { drafted, opened }

with scenarios

type ChipField = strengths | new_strengths | participants | colleagues
type Trouble = none_at_all | bad_entry | outage

test "what's entered as chips is saved or stays on the screen, even at a link" with test_tabs {
  play(() => {
    (field, trouble) = (each(ChipField.all), each(Trouble.all))
    (tab, label, table) = match field {
      :strengths => (drafted("").coach_tab(), "Strengths", "exercises")
      :new_strengths => (opened("ann").coach_tab(), "New strengths", "exercises")
      :participants => (drafted("").coach_tab(), "Participants' email addresses", "participants")
      :colleagues => {
        (_, ann, id) = with_invitations("")
        (ann.open_tab("/me/{id}"), "Colleagues' email addresses", "invitations")
      }
    }

    if trouble is :outage { tab.set_network(:offline) }
    tab.paste(label, "zed@example.com, {if trouble is :bad_entry { "x".repeat(41) } else { "" }},")
    if field is :new_strengths {
      tab.click("Add strengths")
      if trouble is :none_at_all { tab.click("Add to the list") }
    }

    if field is :participants { tab.click("Add participants") }
    if field is :colleagues { tab.click("Send invitations") }
    wait(2m)
    tab.set_network(:ok)
    wait(1m)
    tab.click("Home")

    is_saved = scenarios.stored_rows(table).any(row => "{row.key}{row.value}".contains("zed@"))
    expect is_saved == (trouble is :none_at_all)
    expect (tab.address() == "/") == is_saved
    expect is_saved or tab.count(css(".chip"), showing: "zed@example.com") == 1
  })
}
