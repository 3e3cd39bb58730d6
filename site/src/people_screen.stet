// The buyers' list of accounts. For anyone else the query is refused, and they get the error page.
import avatar { Avatar }
import icons { Icon }
import widgets/dialog
import widgets/menus
import widgets/toasts
import ../../src/account
import ../../src/people { Person }
import ../../src/roles { Role }
import ./form_parts { Field }
import ./layout { Shell }

view PeopleScreen() at "/people" in Shell {
  live everyone = await Server.people.list()
  live me = await Server.account.me()

  <title>"People"</title>
  <header><h1>"People"</h1></header>
  <div class="panels">
    <ul class="list card">
      for person in @everyone { <PersonRow person={person} is_admin={@me.is_admin}/> }
    </ul>
    <InviteForm is_admin={@me.is_admin}/>
  </div>
}

view InviteForm(is_admin: Bool) {
  <form
    class="card"
    on.submit={
      await Server.people.invite(form)
      form.reset()
    }
  >
    <h2>"Invite someone"</h2>
    <Field
      label="Their name"
      hint="For a farmer, the farm's name."
      name="name"
      required
      autocomplete="off"
    />
    <Field label="Their email" name="email" type="email" required autocomplete="off"/>
    <label>
      "Their role"
      <select name="role">
        for role in Role.all.filter(it => is_admin or it is :farmer) key role {
          <option value={role}>{role.name}</option>
        }
      </select>
    </label>
    if is_admin {
      <p class="muted">"An admin can demote or disable any other admin, including you."</p>
    }
    <button class="primary">"Invite"</button>
  </form>
}

view PersonRow(person: Person, is_admin: Bool) {
  <li tabindex="-1">
    <Avatar name={person.name}/>
    <div>{person.name}<small>{person.email}</small></div>
    if person.is_invited { <span class="badge warning">"invited"</span> }
    if person.is_disabled { <span class="badge danger">"disabled"</span> }
    <span class="badge" class.primary={person.role is not :farmer}>{person.role.name}</span>
    if person.may_change { <PersonMenu person={person} is_admin={is_admin}/> }
  </li>
}

table consequence(role: Role) -> Str {
  :farmer => "They'll see only their own ponds and requests."
  :buyer  => "They'll see every farm's requests and set prices, and can't open any ponds that they had."
  :admin  => "They'll be a buyer who can also change anyone's role, including yours."
}

// This stays until it's dismissed, since those people may have to be invited again.
fn tell_of_withdrawn(addresses: [Text]) {
  if addresses.is_empty() { return }
  toasts.show(
    "Since an admin was removed, the invitations to these addresses were withdrawn: {addresses.join(", ")}.",
    duration: 0s,
  )
}

view PersonMenu(person: Person, is_admin: Bool) {
  action give(role: Role) {
    skip if running

    if await dialog.confirm(
      "Make {person.name} {role.name}?",
      detail: consequence(role),
      accept: "Change role",
    ) {
      tell_of_withdrawn(await Server.people.set_role(person.id, role))
    }
  }

  <menus.Menu class="ghost icon" aria-label="Change {person.email}">
    view label() { <Icon name={icons.ellipsis}/> }
    for role in Role.all.filter(it => is_admin and it != person.role) key role {
      <menus.MenuItem on.click={give(role)}>"Make {role.name}"</menus.MenuItem>
    }
    <menus.MenuItem
      on.click={tell_of_withdrawn(
        await Server.people.set_disabled(person.id, not person.is_disabled)
      )}
    >
      if person.is_disabled { "Enable" } else { "Disable" }
    </menus.MenuItem>
    if person.is_invited {
      <menus.MenuItem on.click={Server.people.withdraw(person.id)}>
        "Withdraw the invitation"
      </menus.MenuItem>
    }
  </menus.Menu>
}
