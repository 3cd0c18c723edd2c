// The supervisors' list of accounts. For anyone else the query is refused, and they get the error
// page.
import editing { Draft }
import icons { Icon }
import extra/data_table
import widgets/dialog
import widgets/menus
import widgets/toasts
import ../../src/account { UserName }
import ../../src/people { Person }
import ../../src/roles { Role }
import ./layout { Field, Shell }

view PeopleScreen() at "/people" in Shell {
  live everyone = await Server.people.list()
  live columns = [
    data_table.column("name", "Name"),
    data_table.column("email", "Email"),
    data_table.column("role", "Role"),
    data_table.actions_column("Changes"),
  ]
  live table = data_table.table(@everyone, person => person.id, @columns, default_sort: "name")
  var renaming_id: Text? = none

  <title>"People"</title>
  <header>
    <hgroup>
      <h1>"People"</h1>
      <p>"Marshals enter runs. Supervisors review them, and set up the rodeos."</p>
    </hgroup>
  </header>
  <div class="with-aside">
    <div class="stack">
      <data_table.Search table={@table}/>
      <data_table.Table table={@table} label="People">
        view cell(person, field) {
          match field {
            "role" => <RoleBadges person={person}/>
            "actions" => <PersonMenu person={person} on.rename={@renaming_id = person.id}/>
            else => "{@table.cell_text(person, field)}"
          }
        }
      </data_table.Table>
      <data_table.Footer table={@table}/>
    </div>
    <InviteForm/>
  </div>
  if @everyone.first_where(it => it.id == @renaming_id) is some(person)
      and UserName.of(person.name) is some(name) {
    <RenameDialog person={person} name={name} on.close={@renaming_id = none}/>
  }
}

view RoleBadges(person: Person) {
  <span class="badge" class.primary={person.role is not :driver}>{person.role.label}</span>
  if person.is_invited { <small class="muted">" invited"</small> }
  if person.is_disabled { <small class="danger">" disabled"</small> }
}

view PersonMenu(person: Person, on.rename) {
  <menus.Menu class="ghost icon" aria-label="Change {person.email}">
    view label() { <Icon name={icons.ellipsis}/> }
    <menus.MenuItem on.click={on.rename()}>"Rename"</menus.MenuItem>
    if person.may_change { <AccountItems person={person}/> }
  </menus.Menu>
}

view AccountItems(person: Person) {
  for role in Role.all.filter(it => it != person.role) key role {
    <menus.MenuItem on.click={await Server.people.set_role(person.id, role)}>
      "Make {role.name}"
    </menus.MenuItem>
  }
  <menus.MenuItem on.click={await Server.people.set_disabled(person.id, not person.is_disabled)}>
    if person.is_disabled { "Enable" } else { "Disable" }
  </menus.MenuItem>
  if person.is_invited {
    <menus.MenuItem on.click={await Server.people.withdraw(person.id)}>
      "Withdraw the invitation"
    </menus.MenuItem>
  }
}

view RenameDialog(person: Person, name: UserName, on.close) {
  var draft = Draft.of(name)

  <dialog.Dialog aria-label="Rename {person.email}" on.close={on.close()}>
    <form
      edits={edit @draft}
      key={person.id}
      on.submit={
        await Server.people.rename(person.id, form)
        on.close()
      }
    >
      <h2>"Rename {person.email}"</h2>
      <Field label="New name" value={edit @draft} required autocomplete="off" autofocus/>
      <p class="muted">"It shows everywhere, including in past results and logs."</p>
      <footer>
        <button class="primary">"Save name"</button>
        <button type="button" on.click={on.close()}>"Cancel"</button>
      </footer>
    </form>
  </dialog.Dialog>
}

view InviteForm() {
  <form
    class="card"
    on.submit={
      await Server.people.invite(form)
      form.reset()
      toasts.show("The invitation is on its way.", kind: :success)
    }
  >
    <h2>"Invite someone"</h2>
    <Field label="Their name" name="name" required autocomplete="off"/>
    <Field label="Their email" name="email" type="email" required autocomplete="off"/>
    <label>
      "Their role"
      <select name="role">
        for role in Role.all key role { <option value={role}>{role.label}</option> }
      </select>
    </label>
    <p class="muted">"A supervisor can demote or disable any other, including you."</p>
    <button class="primary">"Invite"</button>
  </form>
}
