// The depot's accounts, for supervisors. For anyone else the query is refused, and they get the
// error page.
import avatar { Avatar }
import icons { Icon }
import widgets/dialog
import widgets/toasts
import ../../src/account
import ../../src/people { Person }
import ../../src/roles { Role }
import ./form_parts { Field, FormDialog }
import ./layout { Shell }
import ./words

view PeopleScreen() at "/people" in Shell {
  live everyone = await Server.people.list()
  live me = await Server.account.me()
  live is_admin = @me.duties.has(:give_roles)
  var is_inviting = false
  var managed_id = ""

  <title>"People"</title>
  <header>
    <h1>"People"</h1>
    <button class="primary" on.click={@is_inviting = true}>
      <Icon name={icons.user_plus}/>"Invite someone"
    </button>
  </header>
  for role in Role.all {
    holders = @everyone.filter(person => person.role == role).sorted_by(person => person.name)
    if holders.is_empty() { continue }
    <section aria-label="{words.role(role)}s">
      <hgroup><h2>"{words.role(role)}s"</h2><p>{job(role)}</p></hgroup>
      <ul class="list">
        for person in holders {
          <PersonRow person={person} on.manage={@managed_id = person.id}/>
        }
      </ul>
    </section>
  }
  if @is_inviting {
    <InviteDialog is_admin={@is_admin} on.close={@is_inviting = false}/>
  }
  if @everyone.first_where(it => it.id == @managed_id) is some(person) {
    <ManageDialog person={person} is_admin={@is_admin} on.close={@managed_id = ""}/>
  }
}

table job(role: Role) -> Str {
  :driver     => "They enter their sales, and accept or contest a shortage."
  :clerk      => "They record each load, and count what comes back."
  :supervisor => "They keep the prices, rule on disputes and clear each day."
  :admin      => "They're supervisors who also give roles, and can demote or disable each other."
}

view PersonRow(person: Person, on.manage) {
  <li>
    <Avatar name={person.name}/>
    <div>{person.name}<small>{person.email}</small></div>
    if person.is_invited { <span class="badge warning">"Invited"</span> }
    if person.is_disabled { <span class="badge">"Disabled"</span> }
    if person.may_change {
      <button class="ghost small" aria-label="Manage {person.email}" on.click={on.manage()}>
        "Manage"
      </button>
    }
  </li>
}

view InviteDialog(is_admin: Bool, on.close) {
  <FormDialog
    title="Invite someone"
    accept="Invite"
    on.submit={
      await Server.people.invite(form)
      toasts.show("They'll get a link by email, to choose a password.", kind: :success)
      await on.close()
    }
    on.close={on.close()}
  >
    <Field label="Their name" name="name" required autocomplete="off" autofocus/>
    <Field label="Their email" name="email" type="email" required autocomplete="off"/>
    <label>
      "Their role"
      <select name="role">
        for role in Role.all if is_admin or role is :driver {
          <option value={role}>{words.role(role)}</option>
        }
      </select>
    </label>
  </FormDialog>
}

view ManageDialog(person: Person, is_admin: Bool, on.close) {
  <dialog.Dialog aria-label="Manage {person.name}" on.close={on.close()}>
    <div class="stack">
      <hgroup><h2>{person.name}</h2><p>{person.email}</p></hgroup>
      if is_admin {
        <div class="segmented" role="group" aria-label="Role">
          for role in Role.all {
            <button
              aria-pressed={role == person.role}
              on.click={await Server.people.set_role(person.id, role)}
            >
              {words.role(role)}
            </button>
          }
        </div>
      }
      <p class="muted">"Someone who is disabled can't sign in. Their days and their debts stay."</p>
      <div class="row">
        <button on.click={await Server.people.set_disabled(person.id, not person.is_disabled)}>
          if person.is_disabled { "Enable" } else { "Disable" }
        </button>
        if person.is_invited {
          <button on.click={await Server.people.withdraw(person.id)}>
            "Withdraw the invitation"
          </button>
        }
        <button class="primary end" on.click={on.close()}>"Done"</button>
      </div>
    </div>
  </dialog.Dialog>
}
