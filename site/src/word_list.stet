// An exercise's list of strengths, as a coach writes it.
import calls
import icons { Icon }
import router
import widgets/combobox
import widgets/dialog
import widgets/toasts
import ../../src/word_lists

const common_strengths: List<Text> = [
  "adaptable", "analytical", "approachable", "brave", "calm", "candid", "clear", "collaborative",
  "creative", "curious", "decisive", "dependable", "diplomatic", "empathetic", "encouraging",
  "energetic", "fair", "focused", "generous", "humble", "observant", "optimistic", "organized",
  "patient", "persistent", "persuasive", "practical", "resourceful", "strategic", "thorough",
]

// Each change is saved at once. Words that couldn't be saved stay as marked chips, and are sent
// again with the next change.
pub view WordListEditor(id: Text, words: List<Text>) {
  var refused: List<Text> = []
  var reason = ""
  live unsaved = @refused.filter(word => not words.has(word))
  live chips = (words + @unsaved).map(word => combobox.Option { value: word, label: word })

  action save(added: List<Text>, removed: List<Text>) {
    queue if running

    await Server.word_lists.change(id, added, removed) catch error {
      if added.is_empty() { fail error }
      @refused += added.filter(word => not @refused.has(word))
      @reason = error.message
    }
  }

  fn change_to(wanted: List<Text>) {
    @refused = []
    save(wanted.filter(word => not words.has(word)), words.filter(word => not wanted.has(word)))
  }

  task guard_unsaved {
    run while not @unsaved.is_empty()

    await router.ask_before_leaving("Some strengths haven't been saved. Leave anyway?")
  }

  <div class="stack word-list">
    <combobox.MultiSelect
      aria-label="Strengths"
      placeholder="Type one and press Enter"
      allows_custom={true}
      options={[]}
      no_options=""
      chosen={@chips}
      on.change={change_to(value.map(chip => chip.value))}
    >
      view chip(word) {
        {word.label}
        if not words.has(word.value) { <em>" (not saved)"</em> }
      }
    </combobox.MultiSelect>
    if not @unsaved.is_empty() {
      <div class="row alert" role="alert">
        <span>"{@reason} You can click a strength to correct it."</span>
        <button class="end" on.click={change_to(words + @unsaved)}>"Try again"</button>
      </div>
    }
    <div class="row">
      <span class="muted">{words.size.with_noun("strength", "strengths")}</span>
      if words.size < common_strengths.size {
        <button class="end" on.click={save(common_strengths, [])}>
          <Icon name={icons.sparkles}/>
          "Add {common_strengths.size} common strengths"
        </button>
      }
    </div>
  </div>
}

// Adding to an open list can't be undone, so this asks first. The chips stay until they're saved.
pub view AddWordsForm(id: Text) {
  var chips: List<combobox.Option> = []

  fn ask_and_add() {
    typed = @chips.map(chip => chip.value)
    if typed.is_empty() { fail calls.invalid("Enter a strength first.") }
    added = await Server.word_lists.new_words(id, typed)
    if added.is_empty() {
      toasts.show("That's already on the list, so nothing was added.")
    } else {
      is_confirmed = await dialog.confirm(
        "Add {added.size.with_noun("strength", "strengths")} to the list?",
        "You're adding {added.map(word => "“{word}”").join(", ")}. Added words can't be taken off again, and those who have already picked didn't see them. Anyone who already has their chart keeps it as it is.",
        accept: "Add to the list",
      )

      if not is_confirmed { return }
      await Server.word_lists.add(id, added)
      toasts.show("{added.size.with_noun("strength was", "strengths were")} added.", kind: :success)
    }

    @chips.retain(chip => not typed.has(chip.value))
  }

  task guard_unsent {
    run while not @chips.is_empty()

    await router.ask_before_leaving("Some strengths haven't been added yet. Leave anyway?")
  }

  <form class="row add-form new-words" on.submit={await ask_and_add()}>
    <div>
      <combobox.MultiSelect
        aria-label="New strengths"
        placeholder="Strengths that the list lacks"
        allows_custom={true}
        options={[]}
        no_options=""
        chosen={@chips}
        on.change={@chips = value}
      />
    </div>
    <button>"Add strengths"</button>
  </form>
}
