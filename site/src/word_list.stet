// An exercise's list of strengths, as a coach writes it.
import calls
import icons { Icon }
import widgets/combobox
import widgets/dialog
import widgets/toasts
import ../../share/spelling { tidied }
import ../../src/word_lists
import ./unsaved { Guard, quoted }

const common_strengths: List<Text> = [
  "adaptable", "analytical", "approachable", "brave", "calm", "candid", "clear", "collaborative",
  "creative", "curious", "decisive", "dependable", "diplomatic", "empathetic", "encouraging",
  "energetic", "fair", "focused", "generous", "humble", "observant", "optimistic", "organized",
  "patient", "persistent", "persuasive", "practical", "resourceful", "strategic", "thorough",
]

// Each edit shows and is sent at once. It's remembered until it's saved, and if that fails, it's
// sent again with the next.
pub view WordListEditor(id: Text, words: List<Text>) {
  var to_add: List<Text> = []
  var to_remove: List<Text> = []
  var reason = ""
  live unadded = @to_add.filter(word => not words.has(word))
  live unremoved = words.filter(word => @to_remove.has(word))
  live is_all_saved = @unadded.is_empty() and @unremoved.is_empty()
  live shown = words.filter(word => not @to_remove.has(word)) + @unadded

  action save(entered: List<Text>) {
    queue if running

    await send(entered) catch error { @reason = error.message }
  }

  // Removals go first and by themselves, so that a word that's refused can't hold them up.
  fn send(entered: List<Text>) {
    removed = copy @to_remove
    if not removed.is_empty() { await Server.word_lists.change(id, [], removed) }
    @to_remove.retain(word => not removed.has(word))

    added = entered.filter(word => @to_add.has(word))
    if not added.is_empty() { await Server.word_lists.change(id, added, []) }

    // A word may have been skipped as a repeat of one that's now to go, so it's sent again then.
    if @to_remove.is_empty() { @to_add.retain(word => not added.has(word)) }
    if @to_add.is_empty() { @reason = "" }
  }

  fn remember(added: List<Text>, removed: List<Text>) {
    @to_add = @to_add.filter(word => not removed.has(word) and not added.has(word)) + added
    @to_remove = @to_remove.filter(word => not added.has(word)) + removed
  }

  // A new word is spelled as the server will save it, so that it can be removed on its way there.
  fn change_to(chosen: List<Text>) {
    spelled = chosen.map(word => if @shown.has(word) { word } else { tidied(word) })
    wanted = Set.of(spelled.filter(word => not word.is_empty())).keys()
    remember(
      wanted.filter(word => not @shown.has(word)),
      @shown.filter(word => not wanted.has(word)),
    )
    @reason = ""
    save(@to_add)
  }

  <Guard kind={:strength} entries={@unadded} is_saving={save.running}/>
  <Guard kind={:removal} entries={@unremoved}/>
  <div class="stack word-list">
    <combobox.MultiSelect
      aria-label="Strengths"
      placeholder="Type one and press Enter"
      allows_custom={true}
      options={[]}
      no_options=""
      chosen={@shown.map(word => combobox.Option { value: word, label: word })}
      on.change={change_to(value.map(chip => chip.value))}
    >
      view chip(word) {
        {word.label}
        if not words.has(word.value) {
          <em>
            if @reason.is_empty() { " (saving…)" } else { " (not saved)" }
          </em>
        }
      }
    </combobox.MultiSelect>
    if not @is_all_saved and not @reason.is_empty() {
      <div class="row alert" role="alert">
        <span>
          {@reason}
          if not @unadded.is_empty() { " You can click a strength to correct it." }
          if not @unremoved.is_empty() {
            " {quoted(@unremoved)} {if @unremoved.size == 1 { "hasn't" } else { "haven't" }} been removed."
          }
        </span>
        <button class="end" on.click={change_to(@shown)}>"Try again"</button>
      </div>
    }
    <div class="row">
      <span class="muted">{words.size.with_noun("strength", "strengths")}</span>
      if words.size < common_strengths.size {
        <button
          class="end"
          on.click={
            remember(common_strengths, [])
            save(common_strengths)
          }
        >
          <Icon name={icons.sparkles}/>
          "Add {common_strengths.size} common strengths"
        </button>
      }
    </div>
  </div>
}

// Adding to an open list can't be undone, so this asks first. The chips stay until they're saved.
pub view AddWordsForm(id: Text) {
  var chips: List<combobox.Option> = []

  fn ask_and_add() {
    typed = @chips.map(chip => chip.value)
    if typed.is_empty() { fail calls.invalid("Enter a strength first.") }
    added = await Server.word_lists.new_words(id, typed)
    if added.is_empty() {
      toasts.show("That's already on the list, so nothing was added.")
    } else {
      is_confirmed = await dialog.confirm(
        "Add {added.size.with_noun("strength", "strengths")} to the list?",
        "You're adding {quoted(added)}. Added words can't be taken off again, and those who have already picked didn't see them. Anyone who already has their chart keeps it as it is.",
        accept: "Add to the list",
      )

      if not is_confirmed { return }
      await Server.word_lists.add(id, added)
      toasts.show("{added.size.with_noun("strength was", "strengths were")} added.", kind: :success)
    }

    @chips.retain(chip => not typed.has(chip.value))
  }

  <Guard kind={:strength} entries={@chips.map(chip => chip.value)}/>
  <form class="row add-form new-words" on.submit={await ask_and_add()}>
    <div>
      <combobox.MultiSelect
        aria-label="New strengths"
        placeholder="Strengths that the list lacks"
        allows_custom={true}
        options={[]}
        no_options=""
        chosen={@chips}
        on.change={@chips = value}
      />
    </div>
    <button>"Add strengths"</button>
  </form>
}
