// A field whose entries stay on the screen as chips until its form has saved them.
import widgets/combobox
import ./unsaved { Guard, Kind }

// The form removes each entry once it's saved, and the Guard sees that none is lost before then.
pub view ChipField(
  kind: Kind,
  entries: List<Text>,
  label: Str,
  placeholder: Str,
  on.change: List<Text>,
) {
  <Guard kind={kind} entries={entries}/>
  <div>
    <combobox.MultiSelect
      aria-label={label}
      placeholder={placeholder}
      inputmode={if kind is :address { "email" }}
      allows_custom={true}
      options={[]}
      no_options=""
      chosen={as_chips(entries)}
      on.change={on.change(value.map(chip => chip.value))}
    />
  </div>
}

pub fn as_chips(entries: [Text]) -> List<combobox.Option> {
  entries.map(entry => combobox.Option { value: entry, label: entry })
}
