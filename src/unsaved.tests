// Strengths and addresses that aren't saved, and what the page says before or when it loses them.
import calls { Seen }
import test_tabs { BrowserTab, css }
import server/scenarios { wait }
import ./account { joined }
import ./exercises
import ./main { play }
import ./helpers/groups { with_invitations }
import ./helpers/screens { question }
import ./helpers/team { Team, drafted, inviting, opened, ten_words, too_long }

with scenarios, test_tabs

const participants_field = "Participants' email addresses"

type ChipField = strengths | new_strengths | participants | colleagues
type Trouble = none_at_all | bad_entry | outage

// Stet keeps what's typed in a field, but not the chips that a MultiSelect makes of it.
test "what's entered as chips is saved or stays on the screen, even at a link" {
  play(() => {
    (field, trouble) = (each(ChipField.all), each(Trouble.all))
    (tab, label, table) = match field {
      :strengths => (drafted("").coach_tab(), "Strengths", "exercises")
      :new_strengths => (opened("ann").coach_tab(), "New strengths", "exercises")
      :participants => (drafted("").coach_tab(), "Participants' email addresses", "participants")
      :colleagues => {
        (_, ann, id) = with_invitations("")
        (ann.open_tab("/me/{id}"), "Colleagues' email addresses", "invitations")
      }
    }

    if trouble is :outage { tab.set_network(:offline) }
    tab.paste(label, "zed@example.com, {if trouble is :bad_entry { "x".repeat(41) } else { "" }},")
    if field is :new_strengths {
      tab.click("Add strengths")
      if trouble is :none_at_all { tab.click("Add to the list") }
    }

    if field is :participants { tab.click("Add participants") }
    if field is :colleagues { tab.click("Send invitations") }
    wait(2m)
    tab.set_network(:ok)
    wait(1m)
    tab.click("Home")

    is_saved = scenarios.stored_rows(table).any(row => "{row.key}{row.value}".contains("zed@"))
    expect is_saved == (trouble is :none_at_all)
    expect (tab.address() == "/") == is_saved
    expect is_saved or tab.count(css(".chip"), showing: "zed@example.com") == 1
  })
}

test "a coach is asked before leaving addresses that they haven't added" {
  play(() => {
    tab = drafted("").coach_tab()
    tab.paste("Participants' email addresses", "ann@example.com, bo@example.com,")
    tab.click("Home")
    expect tab.count(css(".add-form .chip")) == 2
    tab.click("Add participants")
    tab.click("Home")
    expect tab.address() == "/"
  })
}

test "opening and closing say what isn't saved, and cancelling keeps it" {
  play(() => {
    spring = drafted("ann")
    tab = spring.coach_tab()
    tab.paste("Strengths", "patient, brave, {too_long},")
    tab.click("Open the exercise")
    expect question(tab)
      == "Some strengths aren't saved, and will be lost: “patient”, “brave”, “{too_long}”. Participants can then begin. You can still add strengths to the list, but can't remove or respell any."
    tab.click("Cancel")
    expect spring.outline().stage is :draft
    expect ["patient", "brave", too_long].all(word => tab.is_visible("{word} (not saved)"))

    tab.click("Open the exercise")
    tab.click("Open it")
    expect spring.outline().stage is :open and tab.texts(css(".words li")) == ten_words

    tab.paste(participants_field, "gus@example.com,")
    tab.click("Close the exercise")
    expect question(tab)
      == "An address hasn't been added, and will be lost: “gus@example.com”. 1 participant will get no chart: ann@example.com. Nobody can reply or be added afterward, and it can't be opened again."
    tab.click("Cancel")
    expect spring.outline().stage is :open
    expect tab.count(css(".add-form .chip"), showing: "gus@example.com") == 1
  })
}

type Screen = draft | open | participant

// Opens a screen, and leaves something unsaved in each of its fields. Those entries are returned.
fn with_unsaved(screen: Screen) -> (Team, BrowserTab, List<Text>) {
  spring = drafted("ann hal")
  if screen is not :draft {
    spring.open()
    (ann, id) = (joined("ann"), spring.id_of("ann"))
    ann.send(inviting(id, "bo"))
    if screen is :participant {
      anns_tab = ann.open_tab("/me/{id}")
      anns_tab.paste("Colleagues' email addresses", "gus@example,")
      return (spring, anns_tab, ["gus@example"])
    }
  }

  tab = spring.coach_tab()
  tab.paste(if screen is :draft { "Strengths" } else { "New strengths" }, "tidy, {too_long},")
  tab.paste(participants_field, "gus@example,")
  (spring, tab, ["tidy", too_long, "gus@example"])
}

fn is_in_a_field(tab: BrowserTab, entry: Str) -> Bool {
  tab.count(css(".chip"), showing: entry) == 1
}

fn notice(tab: BrowserTab) -> Text { tab.texts(css("[data-kind=warning]")).join(" ") }

// This finds the buttons by itself, so it covers those that are added later.
test "no button loses an entry unless its question named it, and cancelling keeps them all" {
  play(() => {
    (_, tab, entries) = with_unsaved(each(Screen.all))
    buttons = "main button:not(.chip *, thead *, :disabled)"
    tab.click(css(buttons, text: each(tab.texts(css(buttons)).filter(text => not text.is_empty()))))
    asked = question(tab)
    is_asking = tab.count(css("dialog")) > 0
    is_cancelled = is_asking and each(false, true)
    if is_cancelled {
      tab.click("Cancel")
    } else if is_asking {
      tab.click(css("dialog button:last-child"))
    }

    wait(15s)
    expect tab.count(css("dialog")) == 0 and notice(tab) == ""
    for entry in entries {
      expect is_in_a_field(tab, entry) == (is_cancelled or not asked.contains("“{entry}”"))
    }
  })
}

test "a link or signing out names every entry, and cancelling keeps them" {
  play(() => {
    (_, tab, entries) = with_unsaved(each(Screen.all))
    tab.click(each("Home", "Sign out"))
    wait(15s)
    [asked] = tab.browser_messages() else panic("there wasn't just one question")
    expect entries.all(entry => is_in_a_field(tab, entry) and asked.contains("“{entry}”"))
  })
}

type Elsewhere = open | delete | close | close_part

test "an entry that's lost to a change elsewhere is named in a notice that stays" {
  play(() => {
    (screen, change) = each<(Screen, Elsewhere)>(
      (:draft, :open),
      (:draft, :delete),
      (:open, :close),
      (:participant, :close),
      (:participant, :close_part),
    )

    (spring, tab, entries) = with_unsaved(screen)
    match change {
      :open => spring.open()
      :delete => spring.coach.send(Server.exercises.delete(Seen.of(spring.outline())))
      :close => spring.close()
      :close_part => spring.close_for("ann")
    }

    wait(5m)
    expect not is_in_a_field(tab, entries[0])
    for entry in entries {
      expect is_in_a_field(tab, entry) != notice(tab).contains("“{entry}”")
    }
  })
}

test "opening names a removal that isn't saved, and a refusal keeps the warnings coming" {
  play(() => {
    spring = drafted("ann")
    tab = spring.coach_tab()
    tab.set_network(:offline)
    tab.click("Remove: neat")
    wait(1m)
    tab.click("Open the exercise")
    expect question(tab).starts_with(
      "A strength hasn't been removed, and will stay on the list: “neat”. Participants"
    )
    tab.click("Open it")
    wait(1m)
    tab.set_network(:ok)
    spring.open()
    wait(1m)
    expect notice(tab).contains("This page has changed. A strength hasn't been removed: “neat”.")
  })
}

test "an address that's entered while a slow change is on its way is named once it's lost" {
  play(() => {
    tab = opened("ann").coach_tab()
    tab.set_network(:offline)
    for button in each<List<Text>>(
      ["Close the exercise", "Close it"],
      ["Use it in a new exercise"],
    ) {
      tab.click(button)
    }

    tab.paste(participants_field, "gus@example.com,")
    tab.set_network(:ok)
    wait(1m)
    expect notice(tab)
      == "This page has changed. An address hasn't been added: “gus@example.com”. ×"
  })
}

test "a word that's still being typed is saved before opening asks, and isn't warned of" {
  play(() => {
    spring = drafted("ann")
    tab = spring.coach_tab()
    tab.type("Strengths", "zesty")
    tab.click("Open the exercise")
    expect question(tab).starts_with("Participants can then begin.")
    expect spring.outline().words == ten_words + ["zesty"]
  })
}

test "a question names ten entries, and counts the rest" {
  play(() => {
    tab = drafted("ann").coach_tab()
    tab.paste(participants_field, "a, b, c, d, e, f, g, h, i, j, k, l,")
    tab.click("Delete draft")
    expect question(tab)
      == "Some addresses haven't been added, and will be lost: “a”, “b”, “c”, “d”, “e”, “f”, “g”, “h”, “i”, “j” and 2 more."
  })
}
