// The teacher's list of singers and their accounts.
import avatar { Avatar }
import icons { Icon }
import extra/data_table
import widgets/dialog
import widgets/menus
import widgets/toasts
import ../../src/people { Account }
import ../../src/roles { Role }
import ./layout { Field, Shell }
import ./table_parts { Pages }

view SingersScreen() at "/singers" in Shell {
  live accounts = await Server.people.list()
  live columns = [
    data_table.column("name", "Name", also_shows: ["email"]),
    data_table.column("cover.steady", "Steady parts"),
    data_table.column("cover.learning", "Learning"),
    data_table.actions_column("Account"),
  ]
  live table = data_table.table(@accounts, account => account.id, @columns, default_sort: "name")
  var is_inviting = false

  <title>"Singers"</title>
  <header>
    <hgroup>
      <h1>"Singers"</h1>
      <p>"You can mark someone's parts as soon as you've invited them."</p>
    </hgroup>
    <button class="primary" on.click={@is_inviting = true}>
      <Icon name={icons.user_plus}/>"Invite someone"
    </button>
  </header>
  <data_table.Search table={@table}/>
  <data_table.Table table={@table} label="Singers">
    view cell(account, field) {
      match field {
        "name" => <AccountName account={account}/>
        "actions" => if account.may_change { <AccountMenu account={account}/> }
        else => "{@table.cell_text(account, field)}"
      }
    }
  </data_table.Table>
  <Pages table={@table}/>
  if @is_inviting { <InviteDialog on.close={@is_inviting = false}/> }
}

view AccountName(account: Account) {
  <span class="account-name">
    <Avatar name={account.name}/>
    <span><a href="/singers/{account.id}">{account.name}</a><small>{account.email}</small></span>
    if account.role is :teacher { <span class="badge primary">"Teacher"</span> }
    if account.is_invited { <span class="badge">"Invited"</span> }
    if account.is_disabled { <span class="badge">"Disabled"</span> }
  </span>
}

view AccountMenu(account: Account) {
  live other_role = if account.role is :teacher { Role.singer } else { Role.teacher }

  <menus.Menu class="ghost icon small" aria-label="Account of {account.label}">
    view label() { <Icon name={icons.ellipsis}/> }
    <menus.MenuItem on.click={give_role(account, @other_role)}>
      "Make a {@other_role.name}"
    </menus.MenuItem>
    <menus.MenuItem
      on.click={tell_of(await Server.people.set_disabled(account.id, not account.is_disabled))}
    >
      if account.is_disabled { "Enable" } else { "Disable" }
    </menus.MenuItem>
    if account.is_invited {
      <menus.MenuItem on.click={withdraw(account)}>"Withdraw the invitation"</menus.MenuItem>
    }
  </menus.Menu>
}

action give_role(account: Account, role: Role) {
  skip if running

  detail = "They'll see everyone's standing and notes, and can demote or disable any other teacher, including you."
  if role is :singer
      or await dialog.confirm(
        "Make {account.label} a teacher?",
        detail,
        accept: "Yes, make them one",
      ) {
    tell_of(await Server.people.set_role(account.id, role))
  }
}

// Removing a teacher changes these invitations too. The notice stays until it's dismissed.
fn tell_of(invitees: [Text]) {
  last = invitees.last() else return
  notice = if invitees.size == 1 {
    "{last} is now invited as a singer."
  } else {
    "{invitees[..invitees.size - 1].join(", ")} and {last} are now invited as singers."
  }

  toasts.show(notice, duration: 0s)
}

action withdraw(account: Account) {
  skip if running

  detail = "Their link stops working, and they're taken off every list. This can't be undone."
  question = "Withdraw {account.label}'s invitation?"
  if await dialog.confirm(question, detail, accept: "Withdraw", is_destructive: true) {
    await Server.people.withdraw(account.id)
  }
}

view InviteDialog(on.close) {
  <dialog.AlertDialog aria-label="Invite someone" on.close={on.close()}>
    <h2>"Invite someone"</h2>
    <form
      on.submit={
        await Server.people.invite(form)
        toasts.show("They'll get an email with a link to choose a password.", kind: :success)
        on.close()
      }
    >
      <Field label="Their name" name="name" required autofocus autocomplete="off"/>
      <Field label="Their email" name="email" type="email" required autocomplete="off"/>
      <label>
        "Their role"
        <select name="role">
          <option value={Role.singer}>"Singer"</option>
          <option value={Role.teacher}>"Teacher"</option>
        </select>
      </label>
      <p class="muted">"A teacher can demote or disable any other teacher, including you."</p>
      <footer>
        <button type="button" on.click={on.close()}>"Cancel"</button>
        <button class="primary">"Invite"</button>
      </footer>
    </form>
  </dialog.AlertDialog>
}
