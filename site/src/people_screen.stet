// The committee's list of accounts, and the form that invites a member.
import extra/data_table
import widgets/dialog
import widgets/menus
import widgets/toasts
import ../../src/account
import ../../src/people { Person }
import ../../src/roles { Role }
import ./layout { CommitteeLayout, Field }

table role_label(role: Role) -> Str {
  :member    => "Member"
  :committee => "Committee"
  :admin     => "Admin"
}

view PeopleScreen() at "/committee/people" in CommitteeLayout {
  live everyone = await Server.people.list()
  live is_admin = await Server.account.is_admin()

  <title>"People"</title>
  <hgroup>
    <h1>"People"</h1>
    <p>"Each account is one vote, so invite each member just once."</p>
  </hgroup>
  <InviteForm is_admin={@is_admin}/>
  <div class="card stack"><PeopleTable everyone={@everyone} is_admin={@is_admin}/></div>
}

view InviteForm(is_admin: Bool) {
  <form
    class="card"
    on.submit={
      await Server.people.invite(form)
      form.reset()
      toasts.show("Their invitation is on its way by email.", kind: :success, duration: 10s)
    }
  >
    <h2>"Invite someone"</h2>
    <div class="columns">
      <Field label="Their name" name="name" required autocomplete="off"/>
      <Field label="Their email" name="email" type="email" required autocomplete="off"/>
      <label>
        "Their role"
        <select name="role">
          for role in Role.all.filter(it => is_admin or it is :member) key role {
            <option value={role}>{role_label(role)}</option>
          }
        </select>
      </label>
    </div>
    if is_admin {
      <p class="muted">"An admin can demote or disable any other admin, including you."</p>
    }
    <footer><button class="primary">"Invite"</button></footer>
  </form>
}

view PeopleTable(everyone: List<Person>, is_admin: Bool) {
  live columns = [
    data_table.column("name", "Name", cell_class: "wrap"),
    data_table.column("email", "Email", cell_class: "wrap"),
    data_table.column("role", "Role"),
    data_table.actions_column("Changes", width: 130),
  ]
  live table = data_table.table(everyone, person => person.id, @columns, default_sort: "name")

  <data_table.Search table={@table} label="Find someone"/>
  <data_table.Table table={@table} label="People">
    view cell(person, field) {
      match field {
        "role" => <RoleAndBadge person={person}/>
        "actions" => <ChangeMenu person={person} is_admin={is_admin}/>
        else => "{@table.cell_text(person, field)}"
      }
    }
  </data_table.Table>
  if @table.page_count > 1 { <data_table.Footer table={@table}/> }
}

view RoleAndBadge(person: Person) {
  "{role_label(person.role)} "
  if person.is_disabled {
    <span class="badge danger">"Disabled"</span>
  } else if person.is_invited {
    <span class="badge warning">"Invited"</span>
  }
}

view ChangeMenu(person: Person, is_admin: Bool) {
  fn disable() {
    is_sure = await dialog.confirm(
      "Disable {person.name}'s account?",
      "They'll be signed out, and lose any seat or place in line on outings that are still to leave. Enabling them again won't bring those back.",
      accept: "Disable it",
      decline: "Keep their account",
      is_destructive: true,
    )
    if is_sure { await Server.people.set_disabled(person.id, true) }
  }

  if not person.may_change { return }

  <menus.Menu aria-label="Change {person.email}">
    view label() { "Change" }
    for role in Role.all.filter(it => is_admin and it != person.role) key role {
      <menus.MenuItem on.click={await Server.people.set_role(person.id, role)}>
        "Set role to {role_label(role)}"
      </menus.MenuItem>
    }
    if person.is_disabled {
      <menus.MenuItem on.click={await Server.people.set_disabled(person.id, false)}>
        "Enable their account"
      </menus.MenuItem>
    } else {
      <menus.MenuItem on.click={await disable()}>"Disable their account"</menus.MenuItem>
    }
    if person.is_invited {
      <menus.MenuItem on.click={await Server.people.withdraw(person.id)}>
        "Withdraw their invitation"
      </menus.MenuItem>
    }
  </menus.Menu>
}
