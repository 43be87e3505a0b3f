// The curators' list of accounts. For anyone else the query is refused, and they get the error
// page.
import extra/data_table { DataTable, column }
import widgets/dialog
import ../../src/account
import ../../src/people { Person }
import ../../src/roles { Role }
import ./layout { Field, Shell }

view PeopleScreen() at "/people" in Shell {
  live everyone = await Server.people.list()
  live is_admin = await Server.account.is_admin()

  <title>"People"</title>
  <h1>"People"</h1>
  <PeopleTable everyone={@everyone} is_admin={@is_admin}/>
  <h2>"Invite someone"</h2>
  <form
    class="card short-form"
    on.submit={
      await Server.people.invite(form)
      form.reset()
    }
  >
    <Field label="Their name" name="name" required autocomplete="off"/>
    <Field label="Their email" name="email" type="email" required autocomplete="off"/>
    <label>
      "Their role"
      <select name="role">
        for role in Role.all.filter(it => @is_admin or it is :member) key role {
          <option value={role}>{role.name}</option>
        }
      </select>
    </label>
    if @is_admin {
      <p class="muted">"An admin can demote or disable any other admin, including you."</p>
    }
    <button class="primary">"Invite"</button>
  </form>
}

view PeopleTable(everyone: List<Person>, is_admin: Bool) {
  live columns = [
    column("name", "Name"),
    column("email", "Email"),
    column("role", "Role", filter: true),
    data_table.actions_column("Actions", width: if is_admin { 380 } else { 180 }),
  ]
  live table = data_table.table(everyone, person => person.id, @columns, default_sort: "name")

  <DataTable table={@table} label="People">
    view cell(person, field) {
      match field {
        "role" => <RoleCell person={person}/>
        "actions" => if person.may_change { <PersonButtons person={person} is_admin={is_admin}/> }
        else => "{@table.cell_text(person, field)}"
      }
    }
  </DataTable>
}

view RoleCell(person: Person) {
  {person.role.name}
  if person.is_invited { ", invited" }
  if person.is_disabled { ", disabled" }
}

view PersonButtons(person: Person, is_admin: Bool) {
  fn disable() {
    detail = "Their listings will be taken down, and their waiting requests withdrawn."
    if await dialog.confirm(
      "Disable {person.name}?",
      detail: detail,
      accept: "Disable them",
      is_destructive: true,
    ) {
      await Server.people.set_disabled(person.id, true)
    }
  }

  <span class="person-buttons">
    for role in Role.all.filter(it => is_admin and it != person.role) key role {
      <button
        class="ghost small"
        aria-label="Make {person.email} {role.name}"
        on.click={await Server.people.set_role(person.id, role)}
      >
        "Make {role.name}"
      </button>
    }
    if person.is_disabled {
      <button
        class="small"
        aria-label="Enable {person.email}"
        on.click={await Server.people.set_disabled(person.id, false)}
      >
        "Enable"
      </button>
    } else {
      <button class="small" aria-label="Disable {person.email}" on.click={await disable()}>
        "Disable"
      </button>
    }
    if person.is_invited {
      <button
        class="small"
        aria-label="Delete {person.email}"
        on.click={await Server.people.withdraw(person.id)}
      >
        "Delete"
      </button>
    }
  </span>
}
