// An exercise's list of strengths, as a coach writes it.
import calls
import icons { Icon }
import widgets/combobox
import widgets/dialog
import widgets/toasts
import ../../src/word_lists
import ./chip_field { ChipField, as_chips }
import ./draft_edits { Edits }
import ./quoting { quoted }
import ./unsaved { Guard }

const common_strengths: List<Text> = [
  "adaptable", "analytical", "approachable", "brave", "calm", "candid", "clear", "collaborative",
  "creative", "curious", "decisive", "dependable", "diplomatic", "empathetic", "encouraging",
  "energetic", "fair", "focused", "generous", "humble", "observant", "optimistic", "organized",
  "patient", "persistent", "persuasive", "practical", "resourceful", "strategic", "thorough",
]

// A draft's list. Each edit is sent at once, and if that fails, it's sent again with the next.
pub view WordListEditor(id: Text, words: List<Text>) {
  var edits = Edits()
  var reason = ""  // Why the last save failed.
  live unadded = @edits.unadded(words)
  live unremoved = @edits.unremoved(words)

  // Sends every removal, and then whichever of these words are still to be added by its turn.
  action save(entered: List<Text>) {
    queue if running

    await send(entered) catch error { @reason = error.message }
  }

  // Removals go first and by themselves, so that a word that's refused can't hold them up.
  fn send(entered: List<Text>) {
    removed = copy @edits.to_remove
    if not removed.is_empty() { await Server.word_lists.change(id, [], removed) }
    @edits.finish_removing(removed)

    added = entered.filter(word => @edits.to_add.has(word))
    if not added.is_empty() { await Server.word_lists.change(id, added, []) }
    @edits.finish_adding(added)
    if @edits.to_add.is_empty() { @reason = "" }
  }

  // An edit that failed is still in `edits`, so this is also all that trying again takes.
  fn save_all() {
    @reason = ""
    save(@edits.to_add)
  }

  <Guard kind={:strength} entries={@unadded} is_saving={save.running}/>
  <Guard kind={:removal} entries={@unremoved}/>
  <div class="stack word-list">
    <WordChips
      shown={@edits.shown(words)}
      saved={words}
      has_failed={not @reason.is_empty()}
      on.change={
        @edits.change_to(words, value)
        save_all()
      }
    />
    <SaveFailure reason={@reason} unadded={@unadded} unremoved={@unremoved} on.retry={save_all()}/>
    <div class="row">
      <span class="muted">{words.size.with_noun("strength", "strengths")}</span>
      if words.size < common_strengths.size {
        <button
          class="end"
          on.click={
            @edits.add(common_strengths)
            save(common_strengths)  // by themselves, so that a refused word can't hold them up
          }
        >
          <Icon name={icons.sparkles}/>
          "Add {common_strengths.size} common strengths"
        </button>
      }
    </div>
  </div>
}

view WordChips(shown: List<Text>, saved: List<Text>, has_failed: Bool, on.change: List<Text>) {
  <combobox.MultiSelect
    aria-label="Strengths"
    placeholder="Type one and press Enter"
    allows_custom={true}
    options={[]}
    no_options=""
    chosen={as_chips(shown)}
    on.change={on.change(value.map(chip => chip.value))}
  >
    view chip(word) {
      {word.label}
      if not saved.has(word.value) {
        <em>
          if has_failed { " (not saved)" } else { " (saving…)" }
        </em>
      }
    }
  </combobox.MultiSelect>
}

view SaveFailure(reason: Str, unadded: List<Text>, unremoved: List<Text>, on.retry) {
  if reason.is_empty() or (unadded.is_empty() and unremoved.is_empty()) { return }
  <div class="row alert" role="alert">
    <span>
      {reason}
      if not unadded.is_empty() { " You can click a strength to correct it." }
      if not unremoved.is_empty() {
        " {quoted(unremoved)} {if unremoved.size == 1 { "hasn't" } else { "haven't" }} been removed."
      }
    </span>
    <button class="end" on.click={on.retry()}>"Try again"</button>
  </div>
}

// Adding to an open list can't be undone, so this asks first. The chips stay until they're saved.
pub view AddWordsForm(id: Text) {
  var entries: List<Text> = []

  fn ask_and_add() {
    typed = copy @entries
    if typed.is_empty() { fail calls.invalid("Enter a strength first.") }
    added = await Server.word_lists.new_words(id, typed)
    if added.is_empty() {
      toasts.show("That's already on the list, so nothing was added.")
    } else {
      is_confirmed = await dialog.confirm(
        "Add {added.size.with_noun("strength", "strengths")} to the list?",
        "You're adding {quoted(added)}. Added words can't be taken off again, and those who have already picked didn't see them. Anyone who already has their chart keeps it as it is.",
        accept: "Add to the list",
      )

      if not is_confirmed { return }
      await Server.word_lists.add(id, added)
      toasts.show("{added.size.with_noun("strength was", "strengths were")} added.", kind: :success)
    }

    @entries.retain(entry => not typed.has(entry))
  }

  <form class="row add-form new-words" on.submit={await ask_and_add()}>
    <ChipField
      kind={:strength}
      entries={@entries}
      on.change={@entries = value}
      label="New strengths"
      placeholder="Strengths that the list lacks"
    />
    <button>"Add strengths"</button>
  </form>
}
