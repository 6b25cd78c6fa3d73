// The coach's table of participants.
import icons { Icon }
import extra/data_table
import widgets/toasts
import ../../share/numbers { min_replies }
import ../../src/exercises { Stage }
import ../../src/participants { Progress }
import ./address_form { AddressForm }
import ./progress { count_of, standing }
import ./small_views { TableFooter }
import ./stage_buttons { ask_and_close_parts }

pub view Totals(stage: Stage, everyone: List<Progress>) {
  live counts = everyone.filter_map(person => person.reply_count)

  <dl class="stats">
    <div>
      <dt>"Picked their own five"</dt>
      <dd>"{everyone.count(person => person.has_picked)} of {everyone.size}"</dd>
    </div>
    <div>
      <dt>
        "Colleagues' replies"
        if @counts.size < everyone.size { " about others" }
      </dt>
      <dd>"{@counts.sum()}"</dd>
    </div>
    if stage is :open {
      <div>
        <dt>"Ready, and still open"</dt>
        <dd>"{count_of(everyone, :ready)} of {everyone.size}"</dd>
      </div>
    }
    <div>
      <dt>"Got a chart"</dt>
      <dd>"{count_of(everyone, :has_chart)} of {everyone.size}"</dd>
    </div>
  </dl>
}

pub view Roster(id: Text, stage: Stage, everyone: List<Progress>) {
  live closable =
    everyone.filter(person => standing(person) is :ready and person.status is not :waiting)

  <section>
    <header>
      <hgroup>
        <h2>"Participants"</h2>
        <p>"Each invites their own colleagues. You never see their picks or their chart."</p>
      </hgroup>
      if stage is :open {
        <div class="row">
          if everyone.any(person => standing(person) is :behind) {
            <RemindButton id={id}/>
          }
          <button
            disabled={@closable.is_empty()}
            on.click={await ask_and_close_parts(id, @closable)}
          >
            "Close for everyone who's ready"
          </button>
        </div>
      }
    </header>
    if not everyone.is_empty() {
      <ProgressTable id={id} stage={stage} everyone={everyone}/>
    }
    if stage is not :closed {
      <AddressForm
        label="Participants' email addresses"
        button="Add participants"
        on.add={await Server.participants.add(id, value)}
      />
    }
  </section>
}

fn columns_for(stage: Stage) -> List<data_table.Column> {
  var columns: List<data_table.Column> = [
    data_table.column("name", "Participant", cell_class: "participant"),
  ]
  if stage is not :draft {
    columns.push(data_table.column("has_picked", "Own five"))
    columns.push(data_table.column("invited_count", "Invited"))
    columns.push(data_table.column("reply_count", "Replies"))
    columns.push(data_table.column("is_ready", "Chart"))
  }

  if stage is not :closed {
    columns.push(data_table.actions_column("Actions", width: 88))
  }

  columns
}

view ProgressTable(id: Text, stage: Stage, everyone: List<Progress>) {
  live columns = columns_for(stage)
  live table = data_table.table(everyone, person => person.id, @columns, default_sort: "name")

  <data_table.Table table={@table} label="Participants">
    view cell(person, field) {
      match field {
        "name" => <Who person={person}/>
        "has_picked" => if person.has_picked {
          "Picked"
        } else {
          <span class="muted">"Not picked"</span>
        }
        "reply_count" => <ReplyCount person={person}/>
        "is_ready" => <div class="standing">
          <ChartStatus person={person}/>
          if person.status is :waiting { <span class="badge warning">"Asked to wait"</span> }
        </div>
        "actions" => if not person.has_begun {
          <RemoveButton person={person}/>
        } else if person.status is not :closed {
          <button
            class="small"
            aria-label="Close for {person.email}"
            on.click={await ask_and_close_parts(id, [person])}
          >
            "Close"
          </button>
        }
        else => "{@table.cell_text(person, field)}"
      }
    }
  </data_table.Table>
  <TableFooter table={@table}/>
}

view Who(person: Progress) {
  <div class="who">{person.name}</div>
  if person.name != person.email { <small class="muted">{person.email}</small> }
}

view ReplyCount(person: Progress) {
  match person.reply_count {
    some(count) => "{count}"
    none => if person.has_enough_replies { "Enough" } else { "Not enough" }
  }
}

view ChartStatus(person: Progress) {
  match standing(person) {
    :has_chart => <span class="status primary">"Has a chart"</span>
    :ready => <span class="status success">"Ready"</span>
    :no_chart => <span class="status">"No chart"</span>
    :behind if not person.has_begun => <span class="status">"Hasn't begun"</span>
    :behind => <span class="status warning">"Needs {what_is_missing(person)}"</span>
  }
}

fn what_is_missing(person: Progress) -> Text {
  if not person.has_picked { return "their own five" }
  count = person.reply_count else return "more replies"
  (min_replies - count).with_noun("more reply", "more replies")
}

view RemoveButton(person: Progress) {
  <button
    class="ghost icon small"
    aria-label="Remove {person.email}"
    on.click={await Server.participants.remove(person.id)}
  >
    <Icon name={icons.x}/>
  </button>
}

view RemindButton(id: Text) {
  <button
    class="ghost"
    on.click={
      await Server.participants.remind(id)
      toasts.show("The reminders are on their way.", kind: :success)
    }
  >
    <Icon name={icons.bell}/>
    "Remind those who aren't ready"
  </button>
}
