// Small views that several screens use.
import fields
import locale
import extra/data_table
import ../../src/exercises { Details, Stage }

pub view StageBadge(stage: Stage) {
  match stage {
    :draft => <span class="badge warning">"Draft"</span>
    :open => <span class="badge success">"Open"</span>
    :closed => <span class="badge">"Closed"</span>
  }
}

// A date that has passed closes nothing, so this says that there's still time.
pub view DueDate(details: Details) {
  var today = locale.local_date(Clock.now())

  due = details.due else return

  <span class="due">
    if @today is some(today) and due < today {
      "Was due {locale.date(due)}, but still open"
    } else {
      "Due {locale.date(due)}"
    }
  </span>
}

pub view Words(words: List<Text>) {
  <ul class="words">
    for word in words { <li>{word}</li> }
  </ul>
}

pub view CoachMessage(details: Details) {
  if not details.message.is_blank() { <blockquote>{details.message}</blockquote> }
}

// A short table needs no count or buttons, unless a smaller size of page has split it.
pub view TableFooter<T: fields.Fields + Owned + Copy>(table: data_table.table<T>) {
  if table.records.size > 25 or table.page_count > 1 { <data_table.Footer table={table}/> }
}
