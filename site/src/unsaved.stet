// The strengths, removals and addresses that are on the screen but aren't saved. None of them is
// lost without the person being told.
import page
import router
import widgets/dialog
import widgets/toasts
import ./quoting { quoted }

pub table Kind | one: Str                         | several: Str {
  strength     | "A strength isn't saved"         | "Some strengths aren't saved"
  removal      | "A strength hasn't been removed" | "Some strengths haven't been removed"
  address      | "An address hasn't been added"   | "Some addresses haven't been added"
}

data Field { kind: Kind, entries: List<Text>, is_saving: Bool }

// The rest are only counted, so that a question about 500 addresses still fits on the screen.
const max_named = 10

// By each Guard's id.
var fields = Map<Text, Field>()

// The fields that the person has agreed to lose, as they were then.
var given_up = Map<Text, Field>()

task guard_leaving {
  run while has_entries(@fields)
  restart on @fields

  await router.ask_before_leaving("{described(@fields.values())} Leave anyway?")
}

// A field draws this to say what it hasn't saved.
pub view Guard(kind: Kind, entries: List<Text>, is_saving: Bool = false) {
  var id = page.uuid()

  task report {
    restart on entries, is_saving

    @fields["{@id}"] = Field { kind, entries, is_saving }
  }

  task watch {
    (key, screen) = ("{@id}", router.segments())
    on_exit(() => forget(key, has_left: router.segments() != screen))
    await until false
  }
}

// A link or Back has asked first. But a field can also go unasked, as when someone else closes the
// exercise, or have gained an entry since the question.
fn forget(id: Text, has_left: Bool) {
  field = @fields.swap_remove(id) else return
  was_asked = if @given_up.get(id) is some(agreed) {
    field.entries.all(entry => agreed.entries.has(entry))
  } else {
    has_left
  }

  if was_asked or field.entries.is_empty() { return }
  toasts.show("This page has changed. {described([field])}", kind: :warning, duration: 0s)
}

pub data Question { title: Text, detail: Text = "", accept: Text, is_destructive: Bool = false }

// Asks, and then does `work`, which takes away the fields of these kinds. The question begins with
// whatever they haven't saved.
pub fn confirm_and_discard<E>(kinds: List<Kind>, question: Question, work: fn() fails E) {
  doomed = await fields_of(kinds)
  if await is_confirmed(question, doomed) { await discard(doomed, work) }
}

// Does `work`, which leaves the screen. As a link would, it only asks if something isn't saved.
pub fn leave<E>(question: Question, work: fn() fails E) {
  doomed = await fields_of(Kind.all)
  if not has_entries(doomed) or await is_confirmed(question, doomed) { await discard(doomed, work) }
}

fn fields_of(kinds: List<Kind>) -> Map<Text, Field> {
  // Pressing a button enters what was being typed, so that gets a moment to be saved.
  await race(
    () => { await until not @fields.any((_, field) => field.is_saving) },
    () => await sleep(1s),
  )

  var found = copy @fields
  found.retain((_, field) => kinds.has(field.kind))
  found
}

fn has_entries(some_fields: Map<Text, Field>) -> Bool {
  some_fields.any((_, field) => not field.entries.is_empty())
}

fn is_confirmed(question: Question, doomed: Map<Text, Field>) -> Bool {
  await dialog.confirm(
    question.title,
    "{described(doomed.values(), with_fate: true)} {question.detail}".trim(),
    accept: question.accept,
    is_destructive: question.is_destructive or has_entries(doomed),
  )
}

// If the work fails, the fields are still there, and losing them later is news again.
fn discard<E>(doomed: Map<Text, Field>, work: fn() fails E) {
  @given_up = doomed
  await work() catch error {
    @given_up = Map()
    fail error
  }
}

fn described(shown: [Field], with_fate: Bool = false) -> Text {
  var sentences = List<Text>()
  for field in shown.sorted_by(field => Int(field.kind)) {
    Field { kind, entries, .. } = field
    if entries.is_empty() { continue }
    var sentence = Text(if entries.size == 1 { kind.one } else { kind.several })
    if with_fate {
      sentence.add(
        if kind is :removal { ", and will stay on the list" } else { ", and will be lost" }
      )
    }

    sentence.add(": {quoted(entries[..min(entries.size, max_named)])}")
    if entries.size > max_named { sentence.add(" and {entries.size - max_named} more") }
    sentences.push("{sentence}.")
  }

  sentences.join(" ")
}
