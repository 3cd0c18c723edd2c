// The supervisors' list of accounts. For anyone else the query is refused, and they get the error
// page.
import icons { Icon }
import extra/data_table
import widgets/menus
import widgets/toasts
import ../../src/people { Person }
import ../../src/roles { Role }
import ./layout { Field, Shell }

view PeopleScreen() at "/people" in Shell {
  live everyone = await Server.people.list()
  live columns = [
    data_table.column("name", "Name"),
    data_table.column("email", "Email"),
    data_table.column("role", "Role"),
    data_table.actions_column("Changes"),
  ]
  live table = data_table.table(@everyone, person => person.id, @columns, default_sort: "name")

  <title>"People"</title>
  <header>
    <hgroup>
      <h1>"People"</h1>
      <p>"Marshals enter runs. Supervisors review them, and set up the rodeos."</p>
    </hgroup>
  </header>
  <div class="with-aside">
    <div class="stack">
      <data_table.Search table={@table}/>
      <data_table.Table table={@table} label="People">
        view cell(person, field) {
          match field {
            "role" => <RoleBadges person={person}/>
            "actions" => if person.may_change { <PersonMenu person={person}/> }
            else => "{@table.cell_text(person, field)}"
          }
        }
      </data_table.Table>
      <data_table.Footer table={@table}/>
    </div>
    <InviteForm/>
  </div>
}

view RoleBadges(person: Person) {
  <span class="badge" class.primary={person.role is not :driver}>{person.role.label}</span>
  if person.is_invited { <small class="muted">" invited"</small> }
  if person.is_disabled { <small class="danger">" disabled"</small> }
}

view PersonMenu(person: Person) {
  <menus.Menu class="ghost icon" aria-label="Change {person.email}">
    view label() { <Icon name={icons.ellipsis}/> }
    for role in Role.all.filter(it => it != person.role) key role {
      <menus.MenuItem on.click={await Server.people.set_role(person.id, role)}>
        "Make {role.name}"
      </menus.MenuItem>
    }
    <menus.MenuItem on.click={await Server.people.set_disabled(person.id, not person.is_disabled)}>
      if person.is_disabled { "Enable" } else { "Disable" }
    </menus.MenuItem>
    if person.is_invited {
      <menus.MenuItem on.click={await Server.people.withdraw(person.id)}>
        "Withdraw the invitation"
      </menus.MenuItem>
    }
  </menus.Menu>
}

view InviteForm() {
  <form
    class="card"
    on.submit={
      await Server.people.invite(form)
      form.reset()
      toasts.show("The invitation is on its way.", kind: :success)
    }
  >
    <h2>"Invite someone"</h2>
    <Field label="Their name" name="name" required autocomplete="off"/>
    <Field label="Their email" name="email" type="email" required autocomplete="off"/>
    <label>
      "Their role"
      <select name="role">
        for role in Role.all key role { <option value={role}>{role.label}</option> }
      </select>
    </label>
    <p class="muted">"A supervisor can demote or disable any other, including you."</p>
    <button class="primary">"Invite"</button>
  </form>
}
