// The coordinators' list of accounts. For anyone else, the query is refused.
import avatar { Avatar }
import icons { Icon }
import extra/data_table
import widgets/dialog
import widgets/menus
import widgets/toasts
import ../../src/people { Account }
import ../../src/profile
import ../../src/roles { Role }
import ./layout { Field, Shell }
import ./name_columns

view PeopleScreen() at "/people" in Shell {
  live everyone = await Server.people.list()
  live me = await Server.profile.me()
  live columns = [
    name_columns.column("bare_name", "Name"),
    data_table.column("role", "Role"),
    data_table.column("status", "Status", has_data: false),
    data_table.actions_column("Changes"),
  ]
  live table = data_table.table(@everyone, it => it.id, @columns, default_sort: @columns[0].field)

  <title>"People"</title>
  <main class="flow">
    <h1>"People"</h1>
    <div class="columns">
      <div class="wide stack">
        <data_table.Table table={@table} label="Accounts">
          view cell(person, field) {
            match name_columns.field_of(field) {
              "bare_name" => <div class="who">
                <Avatar name={person.bare_name.text}/>
                <div>{person.bare_name.text} <small>{person.email}</small></div>
              </div>
              "status" => <Status person={person}/>
              "actions" => {
                if person.may_change { <Changes person={person} is_admin={@me.is_admin}/> }
              }
              else => "{@table.cell_text(person, field)}"
            }
          }
        </data_table.Table>
        <data_table.Footer table={@table}/>
      </div>
      <div><InviteForm is_admin={@me.is_admin}/></div>
    </div>
  </main>
}

view Status(person: Account) {
  if person.is_disabled {
    <span class="badge">"Has left"</span>
  } else if person.is_invited {
    <span class="badge warning">"Invited"</span>
  } else {
    <span class="badge success">"Active"</span>
  }
}

view Changes(person: Account, is_admin: Bool) {
  action disable() {
    skip if running

    detail = "They'll be signed out, and their coming days cleared. Their trips and balance stay."
    if await dialog.confirm(
      "Has {person.bare_name.text} left?",
      detail: detail,
      accept: "Disable",
      is_destructive: true,
    ) {
      await Server.people.set_disabled(person.id, true)
    }
  }

  <menus.Menu class="ghost icon" aria-label="Change {person.email}">
    view label() { <Icon name={icons.ellipsis}/> }
    for role in Role.all.filter(it => is_admin and it != person.role) key role {
      <menus.MenuItem on.click={Server.people.set_role(person.id, role)}>
        "Make {role.name}"
      </menus.MenuItem>
    }
    if person.is_disabled {
      <menus.MenuItem on.click={Server.people.set_disabled(person.id, false)}>
        "Let back in"
      </menus.MenuItem>
    } else if person.is_invited {
      <menus.MenuItem on.click={Server.people.withdraw(person.id)}>
        "Withdraw invitation"
      </menus.MenuItem>
    } else {
      <menus.MenuItem on.click={disable()}>"Disable account"</menus.MenuItem>
    }
  </menus.Menu>
}

view InviteForm(is_admin: Bool) {
  <form
    class="card"
    on.submit={
      await Server.people.invite(form)
      form.reset()
      toasts.show("The invitation is on its way.", kind: :success)
    }
  >
    <h2>"Invite a coworker"</h2>
    <Field label="Their name" name="name" required autocomplete="off"/>
    <Field label="Their email" name="email" type="email" required autocomplete="off"/>
    <label>
      "Their role"
      <select name="role">
        for role in Role.all.filter(it => is_admin or it is :member) key role {
          <option value={role}>{role.name}</option>
        }
      </select>
    </label>
    if is_admin {
      <p class="muted">
        "A coordinator corrects trips and invites people. An admin also gives out roles, and can demote or disable you."
      </p>
    }
    <button class="primary">"Invite"</button>
  </form>
}
