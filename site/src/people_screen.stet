// The wardens' list of accounts.
import avatar { Avatar }
import widgets/dialog
import widgets/toasts
import ../../src/people { Person }
import ../../src/roles { Role }
import ./layout { Field, WardenPage }

view PeopleScreen() at "/people" in WardenPage {
  live everyone = await Server.people.list()

  <title>"People"</title>
  <main class="flow">
    <header>
      <hgroup>
        <h1>"People"</h1>
        <p>
          "A ranger sees only their own sightings. A warden sees everyone's, and can do all that you can."
        </p>
      </hgroup>
    </header>
    <div class="with-aside">
      <ul class="list">
        for person in @everyone { <PersonRow person={person}/> }
      </ul>
      <InviteForm/>
    </div>
  </main>
}

view InviteForm() {
  <form
    class="card"
    on.submit={
      await Server.people.invite(form)
      form.reset()
      toasts.show("The invitation is on its way.", kind: :success)
    }
  >
    <h2>"Invite someone"</h2>
    <Field label="Their name" name="name" required autocomplete="off"/>
    <Field label="Their email" name="email" type="email" required autocomplete="off"/>
    <label>
      "Their role"
      <select name="role" value="ranger">
        for role in [Role.ranger, Role.warden] key role {
          <option value={role}>{role.name}</option>
        }
      </select>
    </label>
    <button class="primary">"Invite"</button>
  </form>
}

view PersonRow(person: Person) {
  <li tabindex="-1" class="person">
    <Avatar name={person.name}/>
    <div>
      {person.name}
      <small>
        "{person.email}, {person.role.name}"
        if person.is_invited { ", invited" }
        if person.is_disabled { ", disabled" }
      </small>
    </div>
    if person.may_change { <PersonButtons person={person}/> }
  </li>
}

view PersonButtons(person: Person) {
  live other_role = if person.role == :ranger { Role.warden } else { Role.ranger }
  live verb = if person.is_disabled { "Enable" } else { "Disable" }

  fn change_role() {
    role = @other_role
    detail = "They'll see the exact water hole of every sighting."
    if role != :warden or await dialog.confirm("Make {person.name} a warden?", detail: detail) {
      await Server.people.set_role(person.id, role)
    }
  }

  <span class="row">
    <button
      class="ghost small"
      aria-label="Make {person.email} {@other_role.name}"
      on.click={await change_role()}
    >
      "Make {@other_role.name}"
    </button>
    <button
      class="ghost small"
      aria-label="{@verb} {person.email}"
      on.click={await Server.people.set_disabled(person.id, not person.is_disabled)}
    >
      {@verb}
    </button>
    if person.is_invited {
      <button
        class="ghost small"
        aria-label="Delete {person.email}"
        on.click={await Server.people.withdraw(person.id)}
      >
        "Delete"
      </button>
    }
  </span>
}
