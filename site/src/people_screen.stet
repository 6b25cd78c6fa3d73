// The admins' list of accounts. For anyone else the query is refused, and they get the error page.
import extra/data_table
import ../../src/people { Person }
import ../../src/roles { Role }
import ./layout { Field, Shell }
import ./small_views { TableFooter }

view PeopleScreen() at "/people" in Shell {
  live everyone = await Server.people.list()
  live columns = [
    data_table.column("name", "Name"),
    data_table.column("email", "Email"),
    data_table.column("role", "Role"),
    data_table.actions_column("Changes", width: 380),
  ]
  live table = data_table.table(@everyone, person => person.id, @columns, default_sort: "name")

  <title>"People"</title>
  <hgroup>
    <h1>"People"</h1>
    <p>"A coach can run exercises. Participants and colleagues need no special role."</p>
  </hgroup>
  <div class="stack">
    <data_table.Search table={@table}/>
    <data_table.Table table={@table} label="People">
      view cell(person, field) {
        match field {
          "actions" => <PersonButtons person={person}/>
          "role" if person.is_disabled => "{person.role.name}, disabled"
          "role" if person.is_invited => "{person.role.name}, invited"
          "role" => "{person.role.name}"
          else => "{@table.cell_text(person, field)}"
        }
      }
    </data_table.Table>
    <TableFooter table={@table}/>
  </div>
  <section><h2>"Invite someone"</h2><InviteForm/></section>
}

view InviteForm() {
  <form
    class="card short-form"
    on.submit={
      await Server.people.invite(form)
      form.reset()
    }
  >
    <Field label="Their name" name="name" required autocomplete="off"/>
    <Field label="Their email" name="email" type="email" required autocomplete="off"/>
    <label>
      "Their role"
      <select name="role">
        for role in Role.all key role { <option value={role}>{role.name}</option> }
      </select>
    </label>
    <p class="muted">"An admin can demote or disable any other admin, including you."</p>
    <button class="primary">"Invite"</button>
  </form>
}

view PersonButtons(person: Person) {
  if not person.may_change { return }
  for role in Role.all.filter(it => it != person.role) key role {
    <button
      class="ghost small"
      aria-label="Make {person.email} {role.name}"
      on.click={await Server.people.set_role(person.id, role)}
    >
      "Make {role.name}"
    </button>
  }

  verb = if person.is_disabled { "Enable" } else { "Disable" }

  <button
    class="ghost small"
    aria-label="{verb} {person.email}"
    on.click={await Server.people.set_disabled(person.id, not person.is_disabled)}
  >
    {verb}
  </button>
  if person.is_invited {
    <button
      class="ghost small"
      aria-label="Delete {person.email}"
      on.click={await Server.people.withdraw(person.id)}
    >
      "Delete"
    </button>
  }
}
