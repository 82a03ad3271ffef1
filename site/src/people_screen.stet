// The organizers' list of accounts. For a player the query is refused, and they get the error page.
import fields
import extra/data_table { DataTable }
import ../../src/account
import ../../src/people { Person }
import ../../src/roles { Role }
import ./layout { Field, Shell }

// What the table can search and sort by.
data PersonRow { id: Text, name: Text, email: Text, role: Text }

PersonRow is fields.Fields

view PeopleScreen() at "/people" in Shell {
  live everyone = await Server.people.list()
  live is_admin = await Server.account.is_admin()
  live rows = @everyone.map(row_of)
  live columns = [
    data_table.column("name", "Name"),
    data_table.column("email", "Email"),
    data_table.column("role", "Role"),
    data_table.column("changes", "Change", has_data: false),
  ]
  live table = data_table.table(@rows, row => row.id, @columns, default_sort: "name")

  <title>"People"</title>
  <header class="turf">
    <hgroup>
      <h1>"People"</h1><p>"Everyone plays. Organizers also enter games and winners."</p>
    </hgroup>
  </header>
  <InvitationForm is_admin={@is_admin}/>
  <DataTable table={@table} label="Accounts">
    view cell(row, field) {
      if field != "changes" {
        {@table.cell_text(row, field)}
      } else if @everyone.first_where(it => it.id == row.id and it.may_change) is some(person) {
        <PersonButtons person={person} is_admin={@is_admin}/>
      }
    }
  </DataTable>
}

fn row_of(person: Person) -> PersonRow {
  note = if person.is_disabled {
    ", disabled"
  } else if person.is_invited {
    ", invited"
  } else {
    ""
  }

  PersonRow {
    id: person.id,
    name: person.name,
    email: person.email,
    role: "{person.role.name}{note}",
  }
}

view InvitationForm(is_admin: Bool) {
  <form
    class="card fields-in-a-row"
    on.submit={
      await Server.people.invite(form)
      form.reset()
    }
  >
    <Field label="Their name" name="name" required autocomplete="off"/>
    <Field label="Their email" name="email" type="email" required autocomplete="off"/>
    <div>
      <label>
        "Their role"
        <select name="role">
          for role in Role.all.filter(it => is_admin or it is :player) key role {
            <option value={role}>{role.name}</option>
          }
        </select>
      </label>
    </div>
    <button class="primary">"Invite"</button>
    if is_admin {
      <p class="muted">"An admin can demote or disable any other admin, including you."</p>
    }
  </form>
}

view PersonButtons(person: Person, is_admin: Bool) {
  <div class="row" tabindex="-1">
    for role in Role.all.filter(it => is_admin and it != person.role) key role {
      <button
        class="small"
        aria-label="Make {person.email} {role.name}"
        on.click={await Server.people.set_role(person.id, role)}
      >
        "Make {role.name}"
      </button>
    }
    verb = if person.is_disabled { "Enable" } else { "Disable" }
    <button
      class="small"
      aria-label="{verb} {person.email}"
      on.click={await Server.people.set_disabled(person.id, not person.is_disabled)}
    >
      {verb}
    </button>
    if person.is_invited {
      <button
        class="small"
        aria-label="Delete {person.email}"
        on.click={await Server.people.withdraw(person.id)}
      >
        "Delete"
      </button>
    }
  </div>
}
