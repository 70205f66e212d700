// The owner's list of accounts. For anyone else the query is refused, and they get the error page.
import avatar { Avatar }
import widgets/dialog
import widgets/toasts
import ../../src/people { Person }
import ../../src/roles { Role }
import ./layout { Field, Shell }

view PeopleScreen() at "/people" in Shell {
  live everyone = await Server.people.list()

  <title>"People"</title>
  <hgroup><h1>"People"</h1><p>"Only those whom you invite can sign in."</p></hgroup>
  <div class="main-and-panel">
    <ul class="list people">
      for person in @everyone { <PersonRow person={person}/> }
    </ul>
    <InvitationForm/>
  </div>
}

view InvitationForm() {
  <form
    class="card"
    on.submit={
      await Server.people.invite(form)
      form.reset()
      toasts.show("The invitation is on its way.", kind: :success)
    }
  >
    <h2>"Invite someone"</h2>
    <Field label="Their name" name="name" required autocomplete="off"/>
    <Field label="Their email" name="email" type="email" required autocomplete="off"/>
    <label>
      "Their role"
      <select name="role">
        for role in Role.all key role { <option value={role}>{role.name}</option> }
      </select>
    </label>
    <p class="muted">{owners_powers}</p>
    <button class="primary">"Invite"</button>
  </form>
}

const owners_powers =
  "An owner can change the map, see everyone's results, and demote or disable any other owner."

fn report_withdrawn(count: Int, sender: Str) {
  toasts.show("Withdrew {count.with_noun("invitation", "invitations")} that {sender} had sent.")
}

view PersonRow(person: Person) {
  fn make(role: Role) {
    question = "Make {person.name} an owner?"
    if role is :driver
        or await dialog.confirm(question, detail: owners_powers, accept: "Make owner") {
      withdrawn = await Server.people.set_role(person.id, role)
      if role is :driver { report_withdrawn(withdrawn, person.name) }
    }
  }

  fn set_disabled(is_disabled: Bool) {
    withdrawn = await Server.people.set_disabled(person.id, is_disabled)

    // They may have become an owner since this row was drawn.
    if withdrawn > 0 or (is_disabled and person.role is :owner) {
      report_withdrawn(withdrawn, person.name)
    }
  }

  <li tabindex="-1">
    <Avatar name={person.name}/>
    <div>
      "{person.name} "
      if person.role is :owner { <span class="badge primary">"Owner"</span> }
      if person.is_invited { <span class="badge">"Invited"</span> }
      if person.is_disabled { <span class="badge danger">"Disabled"</span> }
      <small>{person.email}</small>
    </div>
    if person.may_change {
      other_role: Role = if person.role is :owner { :driver } else { :owner }
      <button
        class="ghost small"
        aria-label="Make {person.email} {other_role.name}"
        on.click={await make(other_role)}
      >
        "Make {other_role.name}"
      </button>
      verb = if person.is_disabled { "Enable" } else { "Disable" }
      <button
        class="ghost small"
        aria-label="{verb} {person.email}"
        on.click={await set_disabled(not person.is_disabled)}
      >
        {verb}
      </button>
      if person.is_invited {
        <button
          class="ghost small"
          aria-label="Withdraw the invitation to {person.email}"
          on.click={await Server.people.withdraw(person.id)}
        >
          "Withdraw"
        </button>
      }
    }
  </li>
}
