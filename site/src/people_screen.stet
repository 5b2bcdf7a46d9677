// The leads' list of accounts. For anyone else the query is refused, and they get the error page.
import avatar { Avatar }
import icons { Icon }
import extra/data_table
import widgets/menus
import widgets/toasts
import ../../src/account
import ../../src/people { Person }
import ../../src/roles { Role }
import ./layout { Field, Pages, Shell }
import ./naming { Name }

view PeopleScreen() at "/people" in Shell {
  live everyone = await Server.people.list()
  live is_admin = await Server.account.is_admin()

  <title>"People"</title>
  <header>
    <hgroup>
      <h1>"People"</h1>
      <p>"Forecasters play. Leads post the questions and record the readings."</p>
    </hgroup>
  </header>
  <div class="with-aside">
    <div class="stack"><PeopleTable everyone={@everyone} is_admin={@is_admin}/></div>
    <InviteForm is_admin={@is_admin}/>
  </div>
}

table title_of(role: Role) -> Str {
  :forecaster => "Forecaster"
  :lead       => "Lead"
  :admin      => "Admin"
}

view PeopleTable(everyone: List<Person>, is_admin: Bool) {
  live columns = [
    data_table.column("name", "Name"),
    data_table.column("email", "Email"),
    data_table.column("role", "Role"),
    data_table.actions_column("Changes"),
  ]
  live table = data_table.table(everyone, person => person.id, @columns, default_sort: "name")

  <data_table.Table table={@table} label="People">
    view cell(person, field) {
      match field {
        "name" => <span class="person">
          <Avatar name={person.name} aria-hidden="true"/>
          <Name name={person.name}/>
        </span>
        "email" => "{person.email}"
        "role" => <span class="row">
          {title_of(person.role)}
          if person.is_invited { <span class="badge primary">"Invited"</span> }
          if person.is_disabled { <span class="badge danger">"Disabled"</span> }
        </span>
        else => if person.may_change { <PersonMenu person={person} is_admin={is_admin}/> }
      }
    }
  </data_table.Table>
  <Pages table={@table}/>
}

view PersonMenu(person: Person, is_admin: Bool) {
  <menus.Menu class="ghost icon small" aria-label="Change {person.email}">
    view label() { <Icon name={icons.ellipsis}/> }
    for role in Role.all.filter(it => is_admin and it != person.role) key role {
      <menus.MenuItem on.click={Server.people.set_role(person.id, role)}>
        "Make {role.name}"
      </menus.MenuItem>
    }
    <menus.MenuItem on.click={Server.people.set_disabled(person.id, not person.is_disabled)}>
      if person.is_disabled { "Enable" } else { "Disable" }
    </menus.MenuItem>
    if person.is_invited {
      <menus.MenuItem on.click={Server.people.withdraw(person.id)}>
        "Withdraw the invitation"
      </menus.MenuItem>
    }
  </menus.Menu>
}

view InviteForm(is_admin: Bool) {
  <form
    class="card"
    on.submit={
      await Server.people.invite(form)
      form.reset()
      toasts.show("Their invitation is on its way.", kind: :success)
    }
  >
    <h2>"Invite someone"</h2>
    <Field label="Their name" name="name" required autocomplete="off"/>
    <Field label="Their email" name="email" type="email" required autocomplete="off"/>
    <label>
      "Their role"
      <select name="role">
        for role in Role.all.filter(it => is_admin or it is :forecaster) key role {
          <option value={role}>{title_of(role)}</option>
        }
      </select>
    </label>
    <small class="muted">
      "A new forecaster pays for this season's earlier questions as skips."
      if is_admin {
        " An admin can demote or disable any other admin, including you."
      }
    </small>
    <button class="primary">"Invite"</button>
  </form>
}
