// The directors' list of accounts. For anyone else the query is refused, and they get the error
// page.
import icons { Icon }
import extra/data_table
import widgets/dialog
import widgets/menus
import widgets/toasts
import ../../src/account
import ../../src/people { Person }
import ../../src/roles { Role }
import ./layout { Field, Shell }

view PeopleScreen() at "/people" in Shell {
  live everyone = await Server.people.list()
  live me = await Server.account.me()
  live is_admin = @me.role is :admin
  live columns = [
    data_table.column("name", "Name"),
    data_table.column("email", "Email"),
    data_table.column("role", "Role"),
    data_table.actions_column("Changes"),
  ]
  live table = data_table.table(@everyone, it => it.id, @columns, default_sort: "-role,name")

  <title>"People"</title>
  <h1>"People"</h1>
  <div class="with-aside">
    <div class="stack">
      <div class="row"><data_table.Search table={@table}/></div>
      <data_table.Table table={@table} label="Accounts">
        view cell(person, field) {
          match field {
            "role" => <RoleBadges person={person}/>
            "actions" => if person.may_change { <PersonMenu person={person} is_admin={@is_admin}/> }
            else => "{@table.cell_text(person, field)}"
          }
        }
      </data_table.Table>
      <data_table.Footer table={@table}/>
    </div>
    <InviteForm is_admin={@is_admin}/>
  </div>
}

view RoleBadges(person: Person) {
  <span class="badge" class.primary={person.role is not :actor}>{person.role.name}</span>
  if person.is_invited { " " <span class="badge warning">"invited"</span> }
  if person.is_disabled { " " <span class="badge danger">"disabled"</span> }
}

view PersonMenu(person: Person, is_admin: Bool) {
  // Asks if any offers would be withdrawn. Gives their count, or none if the answer is no.
  fn ask_first(question: Str, accept: Str) -> Int? {
    count = await Server.people.offers_at_stake(person.id)
    detail = "They'll leave the roster, and {count.with_noun("offer", "offers")} will be withdrawn."
    if count > 0
        and not await dialog.confirm(question, detail, accept: accept, is_destructive: true) {
      return none
    }

    count
  }

  fn set_role(role: Role) {
    if role is :actor { return await Server.people.set_role(person.id, role) }
    agreed = await ask_first(
      "Make {person.name} {if role is :admin { "an" } else { "a" }} {role.name}?",
      "Yes, make {role.name}",
    ) else return
    await Server.people.set_role(person.id, role, agreed)
  }

  fn set_disabled(is_disabled: Bool) {
    if not is_disabled { return await Server.people.set_disabled(person.id, false) }
    agreed = await ask_first("Disable {person.name}?", "Yes, disable") else return
    await Server.people.set_disabled(person.id, true, agreed)
  }

  <menus.Menu class="ghost icon" aria-label="Change {person.email}">
    view label() { <Icon name={icons.ellipsis}/> }
    for role in Role.all.filter(it => is_admin and it != person.role) key role {
      <menus.MenuItem on.click={await set_role(role)}>"Make {role.name}"</menus.MenuItem>
    }
    <menus.MenuItem on.click={await set_disabled(not person.is_disabled)}>
      if person.is_disabled { "Enable" } else { "Disable" }
    </menus.MenuItem>
    if person.is_invited {
      <menus.MenuItem on.click={Server.people.withdraw(person.id)}>
        "Withdraw invitation"
      </menus.MenuItem>
    }
  </menus.Menu>
}

view InviteForm(is_admin: Bool) {
  <form
    class="card"
    on.submit={
      await Server.people.invite(form)
      form.reset()
      toasts.show("The invitation is on its way.", kind: :success)
    }
  >
    <h2>"Invite someone"</h2>
    <Field label="Their name" name="name" required autocomplete="off"/>
    <Field label="Their email" name="email" type="email" required autocomplete="off"/>
    <label>
      "Their role"
      <select name="role">
        for role in Role.all.filter(it => is_admin or it is :actor) key role {
          <option value={role}>{role.name}</option>
        }
      </select>
    </label>
    if is_admin {
      <p class="muted">"An admin can demote or disable any other admin, including you."</p>
    }
    <button class="primary">"Invite"</button>
  </form>
}
