// The coach's table of participants.
import icons { Icon }
import extra/data_table
import ../../src/exercises { Stage }
import ../../src/participants { Progress }
import ./address_form { AddressForm }

pub view Roster(id: Text, stage: Stage, everyone: List<Progress>) {
  <section>
    <hgroup>
      <h2>"Participants"</h2>
      <p>
        "Each invites their own colleagues. You see their progress, but never their picks or their chart."
      </p>
    </hgroup>
    if not everyone.is_empty() { <ProgressTable stage={stage} everyone={everyone}/> }
    if stage is not :closed {
      <AddressForm
        label="Participants' email addresses"
        button="Add participants"
        on.add={await Server.participants.add(id, value)}
      />
    }
  </section>
}

fn columns_for(stage: Stage) -> List<data_table.Column> {
  var columns: List<data_table.Column> = [data_table.column("name", "Participant")]
  if stage is not :draft {
    columns.push(data_table.column("has_picked", "Own five"))
    columns.push(data_table.column("invited_count", "Invited"))
    columns.push(data_table.column("reply_count", "Replies"))
  }

  if stage is not :closed { columns.push(data_table.actions_column("Remove")) }
  columns
}

view ProgressTable(stage: Stage, everyone: List<Progress>) {
  live columns = columns_for(stage)
  live table = data_table.table(everyone, person => person.id, @columns, default_sort: "name")

  <data_table.Table table={@table} label="Participants">
    view cell(person, field) {
      match field {
        "name" => <Who person={person}/>
        "has_picked" => if person.has_picked {
          "Picked"
        } else {
          <span class="muted">"Not picked"</span>
        }
        "actions" => if not person.has_begun { <RemoveButton person={person}/> }
        else => "{@table.cell_text(person, field)}"
      }
    }
  </data_table.Table>
  if everyone.size > 25 { <data_table.Footer table={@table}/> }
}

view Who(person: Progress) {
  <div class="who">{person.name}</div>
  if person.name != person.email { <small class="muted">{person.email}</small> }
}

view RemoveButton(person: Progress) {
  <button
    class="ghost icon small"
    aria-label="Remove {person.email}"
    on.click={await Server.participants.remove(person.id)}
  >
    <Icon name={icons.x}/>
  </button>
}
