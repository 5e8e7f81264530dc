// The staff's list of accounts. For anyone else the query is refused, and they get the error page.
import fields
import icons { Icon }
import extra/data_table { DataTable, column }
import widgets/dialog
import widgets/menus
import widgets/toasts
import ../../src/account
import ../../src/people { ListedPerson }
import ../../src/roles { Role }
import ./layout { Field, Shell }

pub data Row { person: ListedPerson, role: Text, status: Text }

pub Row is fields.Fields

fn row_of(person: ListedPerson) -> Row {
  status = if person.is_disabled {
    "Disabled"
  } else if person.is_invited {
    "Invited"
  } else {
    "Active"
  }

  Row { person, role: person.role.title, status }
}

view PeopleScreen() at "/people" in Shell {
  live everyone = await Server.people.list()
  live is_manager = await Server.account.is_manager()
  live columns = [
    column("person.name", "Name", cell_class: "wrap"),
    column("person.email", "Email"),
    column("role", "Role", filter: true),
    column("status", "Status", filter: true),
    data_table.actions_column("Change"),
  ]
  live table = data_table.table(
    @everyone.map(row_of),
    row => copy row.person.id,
    @columns,
    default_sort: "person.name",
  )
  var is_inviting = false

  <title>"People"</title>
  <header>
    <hgroup>
      <h1>"People"</h1>
      <p>"Opening a case invites its tenant and landlord for you."</p>
    </hgroup>
    <button class="primary" on.click={@is_inviting = true}>"Invite someone"</button>
  </header>
  if @is_inviting {
    <InviteDialog is_manager={@is_manager} on.close={@is_inviting = false}/>
  }
  <DataTable table={@table} label="People">
    view cell(row, field) {
      if field != "actions" {
        <span class="typed">{@table.cell_text(row, field)}</span>
      } else if row.person.may_change {
        <PersonMenu person={row.person} is_manager={@is_manager}/>
      }
    }
  </DataTable>
}

view PersonMenu(person: ListedPerson, is_manager: Bool) {
  fn invite_again() {
    await Server.people.invite(account.UserName(person.name), person.email, person.role)
    toasts.show("A new invitation is on its way.", kind: :success)
  }

  <menus.Menu class="ghost icon" aria-label="Change {person.email}">
    view label() { <Icon name={icons.ellipsis}/> }
    for role in Role.all if is_manager and role != person.role key role {
      <menus.MenuItem on.click={await Server.people.set_role(person.id, role)}>
        "Make a {role.title.lower_ascii()}"
      </menus.MenuItem>
    }
    <menus.MenuItem on.click={await Server.people.set_disabled(person.id, not person.is_disabled)}>
      if person.is_disabled { "Enable the account" } else { "Disable the account" }
    </menus.MenuItem>
    if person.is_invited {
      <menus.MenuItem on.click={await invite_again()}>"Invite again"</menus.MenuItem>
      <menus.MenuItem on.click={await Server.people.withdraw(person.id)}>
        "Withdraw the invitation"
      </menus.MenuItem>
    }
  </menus.Menu>
}

view InviteDialog(is_manager: Bool, on.close) {
  <dialog.Dialog aria-label="Invite someone" on.close={on.close()}>
    <form
      on.submit={
        await Server.people.invite(form)
        on.close()
      }
    >
      <h2>"Invite someone"</h2>
      <Field label="Their name" name="name" required autocomplete="off"/>
      <Field label="Their email" name="email" type="email" required autocomplete="off"/>
      <label>
        "Their role"
        <select name="role">
          for role in Role.all if is_manager or role is :member key role {
            <option value={role}>{role.title}</option>
          }
        </select>
      </label>
      if is_manager {
        <p class="muted">"A manager can demote or disable any other, including you."</p>
      }
      <footer>
        <button type="button" on.click={on.close()}>"Cancel"</button>
        <button class="primary">"Invite"</button>
      </footer>
    </form>
  </dialog.Dialog>
}
