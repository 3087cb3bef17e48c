// The admins' list of accounts. For anyone else the query is refused, and they get the error page.
import icons { Icon }
import extra/data_table
import widgets/dialog
import widgets/menus { Menu, MenuItem }
import widgets/toasts
import ../../src/people { Person }
import ../../src/roles { Role }
import ./layout { DialogButtons, Field, FormDialog }
import ./shell { Shell }

view PeopleScreen() at "/people" in Shell {
  live everyone = await Server.people.list()
  live columns = [
    data_table.column("name", "Name", also_shows: ["email"]),
    data_table.column("role", "Role"),
    data_table.column("teams", "Agent of", cell_class: "wrap"),
    data_table.actions_column("Actions"),
  ]
  live table = data_table.table(@everyone, person => person.id, @columns, default_sort: "name")
  var is_inviting = false

  <title>"People"</title>
  <header>
    <hgroup>
      <h1>"People"</h1>
      <p>"Referees settle requests that go in circles. Admins are referees too."</p>
    </hgroup>
    <button class="primary" on.click={@is_inviting = true}>
      <Icon name={icons.plus}/>"Invite someone"
    </button>
  </header>
  if @everyone.count(person => person.role is not :member and not person.is_disabled) < 2 {
    <p class="alert warning">"Name a second referee, since nobody can settle their own request."</p>
  }
  <div class="stack searchable">
    <data_table.Search table={@table}/>
    <data_table.Table table={@table} label="Accounts">
      view cell(person, field) { <Cell person={person} field={field}/> }
    </data_table.Table>
    if @everyone.size > 10 { <data_table.Footer table={@table}/> }
  </div>
  if @is_inviting { <InviteDialog on.close={@is_inviting = false}/> }
}

view Cell(person: Person, field: Str) {
  match field {
    "name" => <div>{person.name} <small class="muted">{person.email}</small></div>
    "role" => <div class="row">
      <span class="badge" class.primary={person.role is not :member}>{person.role.name}</span>
      if person.is_invited { <span class="badge warning">"invited"</span> }
      if person.is_disabled { <span class="badge danger">"disabled"</span> }
    </div>
    "teams" => "{person.teams}"
    else => if person.may_change { <PersonMenu person={person}/> }
  }
}

view PersonMenu(person: Person) {
  fn disable() {
    detail = "They'll be signed out, and taken out of their teams."
    if await dialog.confirm(
      "Disable {person.name}?",
      detail: detail,
      accept: "Disable them",
      is_destructive: true,
    ) {
      await Server.people.set_disabled(person.id, true)
    }
  }

  <Menu class="ghost icon small" aria-label="Change {person.email}">
    view label() { <Icon name={icons.ellipsis}/> }
    for role in Role.all.filter(it => it != person.role) key role {
      <MenuItem on.click={await Server.people.set_role(person.id, role)}>
        "Make {role.name}"
      </MenuItem>
    }
    if person.is_disabled {
      <MenuItem on.click={await Server.people.set_disabled(person.id, false)}>"Enable"</MenuItem>
    } else {
      <MenuItem on.click={await disable()}>"Disable"</MenuItem>
    }
    if person.is_invited {
      <MenuItem on.click={await Server.people.withdraw(person.id)}>"Withdraw invitation"</MenuItem>
    }
  </Menu>
}

view InviteDialog(on.close) {
  <FormDialog label="Send an invitation" on.close={on.close()}>
    <form
      on.submit={
        await Server.people.invite(form)
        toasts.show("The invitation is on its way.", kind: :success)
        on.close()
      }
    >
      <h2>"Send an invitation"</h2>
      <Field label="Their name" name="name" required autocomplete="off"/>
      <Field label="Their email" name="email" type="email" required autocomplete="off"/>
      <label>
        "Their role"
        <select name="role">
          for role in Role.all key role { <option value={role}>{role.name}</option> }
        </select>
      </label>
      <p class="muted">"An admin can demote or disable any other admin, including you."</p>
      <DialogButtons label="Invite" on.cancel={on.close()}/>
    </form>
  </FormDialog>
}
