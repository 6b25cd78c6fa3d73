// What the page says before or when it loses strengths and addresses that aren't saved.
import test_tabs { BrowserTab, css }
import server/scenarios { wait }
import ./main { play }
import ./team { drafted, ten_words }

with scenarios, test_tabs

const too_long = "stays calm and thinks clearly under pressure"
const participants_field = "Participants' email addresses"

fn question(tab: BrowserTab) -> Text { tab.texts(css("dialog p")).join(" ") }

test "opening and closing say what isn't saved, and cancelling keeps it" {
  play(() => {
    spring = drafted("ann")
    tab = spring.coach_tab()
    tab.paste("Strengths", "patient, brave, {too_long},")
    tab.click("Open the exercise")
    expect question(tab)
      == "Some strengths aren't saved, and will be lost: “patient”, “brave”, “{too_long}”. Participants can then begin. You can still add strengths to the list, but can't remove or respell any."
    tab.click("Cancel")
    expect spring.outline().stage is :draft
    expect ["patient", "brave", too_long].all(word => tab.is_visible("{word} (not saved)"))

    tab.click("Open the exercise")
    tab.click("Open it")
    expect spring.outline().stage is :open and tab.texts(css(".words li")) == ten_words

    tab.paste(participants_field, "gus@example.com,")
    tab.click("Close the exercise")
    expect question(tab)
      == "An address hasn't been added, and will be lost: “gus@example.com”. 1 participant will get no chart: ann@example.com. Nobody can reply or be added afterward, and it can't be opened again."
    tab.click("Cancel")
    expect spring.outline().stage is :open
    expect tab.count(css(".add-form .chip"), showing: "gus@example.com") == 1
  })
}
