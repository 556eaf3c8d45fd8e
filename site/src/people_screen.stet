// The supervisors' list of accounts. For a counter the query is refused.
import avatar { Avatar }
import widgets/dialog
import widgets/toasts
import ../../src/account
import ../../src/people { Person }
import ../../src/roles { Role }
import ./layout { Field, Shell }

view PeopleScreen() at "/people" in Shell {
  live everyone = await Server.people.list()
  live me = await Server.account.me()

  <title>"People"</title>
  <header>
    <hgroup>
      <h1>"People"</h1>
      <p>"Supervisors see the register, so they never count. A recount needs a second counter."</p>
    </hgroup>
  </header>
  <div class="columns top-aligned">
    <ul class="list wide">
      for person in @everyone {
        <PersonRow person={person} is_admin={@me.role is :admin}/>
      }
    </ul>
    <InvitationForm is_admin={@me.role is :admin}/>
  </div>
}

view InvitationForm(is_admin: Bool) {
  <form
    class="card"
    on.submit={
      await Server.people.invite(form)
      form.reset()
      toasts.show("The invitation is on its way.", kind: :success)
    }
  >
    <h2>"Invite someone"</h2>
    <Field label="Their name" name="name" required autocomplete="off"/>
    <Field label="Their email" name="email" type="email" required autocomplete="off"/>
    <label>
      "Their role"
      <select name="role">
        for role in Role.all.filter(it => is_admin or it is :counter) key role {
          <option value={role}>{role.name}</option>
        }
      </select>
    </label>
    if is_admin {
      <small class="muted">"An admin can demote or disable any other admin, including you."</small>
    }
    <button class="primary">"Invite"</button>
  </form>
}

view PersonRow(person: Person, is_admin: Bool) {
  <li tabindex="-1">
    <Avatar name={person.name}/>
    <div>{person.name}<small>"{person.email} · {person.role.name}"</small></div>
    if person.is_invited { <span class="badge">"Invited"</span> }
    if person.is_disabled { <span class="badge danger">"Disabled"</span> }
    if person.may_change {
      if is_admin { <RoleButton person={person}/> }
      verb = if person.is_disabled { "Enable" } else { "Disable" }
      <button
        class="small ghost"
        aria-label="{verb} {person.email}"
        on.click={await Server.people.set_disabled(person.id, not person.is_disabled)}
      >
        {verb}
      </button>
      if person.is_invited {
        <button
          class="small ghost"
          aria-label="Delete {person.email}"
          on.click={await Server.people.withdraw(person.id)}
        >
          "Delete"
        </button>
      }
    }
  </li>
}

view RoleButton(person: Person) {
  live role = if person.role is :supervisor { Role.admin } else { Role.supervisor }

  fn change_role() {
    if person.role is :counter {
      warning = "They'll see the register, so they can never count again."
      if not await dialog.confirm("Promote {person.name}?", warning, accept: "Promote") { return }
    }

    await Server.people.set_role(person.id, @role)
  }

  <button
    class="small ghost"
    aria-label="Make {person.email} {@role.name}"
    on.click={await change_role()}
  >
    "Make {@role.name}"
  </button>
}
