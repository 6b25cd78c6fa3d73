// An exercise's list of strengths, as a coach writes it.
import icons { Icon }
import widgets/combobox
import ../../src/word_lists

const common_strengths: List<Text> = [
  "adaptable", "analytical", "approachable", "brave", "calm", "candid", "clear", "collaborative",
  "creative", "curious", "decisive", "dependable", "diplomatic", "empathetic", "encouraging",
  "energetic", "fair", "focused", "generous", "humble", "observant", "optimistic", "organized",
  "patient", "persistent", "persuasive", "practical", "resourceful", "strategic", "thorough",
]

// Each change is saved at once, so the list that the coach sees is the one that would be opened.
pub view WordListEditor(id: Text, words: List<Text>) {
  live chips = words.map(word => combobox.Option { value: word, label: word })

  action save(added: List<Text>, removed: List<Text>) {
    queue if running

    await Server.word_lists.change(id, added, removed)
  }

  fn change_to(wanted: List<Text>) {
    save(wanted.filter(word => not words.has(word)), words.filter(word => not wanted.has(word)))
  }

  <div class="stack word-list">
    <combobox.MultiSelect
      aria-label="Strengths"
      placeholder="Type one and press Enter"
      allows_custom={true}
      options={[]}
      no_options=""
      chosen={@chips}
      on.change={change_to(value.map(chip => chip.value))}
    />
    <div class="row">
      <span class="muted">{words.size.with_noun("strength", "strengths")}</span>
      if words.size < common_strengths.size {
        <button class="end" on.click={save(common_strengths, [])}>
          <Icon name={icons.sparkles}/>
          "Add {common_strengths.size} common strengths"
        </button>
      }
    </div>
  </div>
}
