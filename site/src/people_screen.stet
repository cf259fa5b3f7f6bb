// The referee's list of accounts. Anyone else's query is refused, and they get the error page.
import avatar { Avatar }
import ../../share/roles { Role }
import ../../src/people { Club, Person }
import ./layout { Field, Shell }

view PeopleScreen() at "/people" in Shell {
  live everyone = await Server.people.list()
  live clubs = await Server.people.clubs()

  <title>"People"</title>
  <main class="flow">
    <h1>"People"</h1>
    <div class="with-aside">
      <ul class="list card">
        for person in @everyone { <PersonRow person={person} clubs={@clubs}/> }
      </ul>
      <InviteForm clubs={@clubs}/>
    </div>
  </main>
}

view InviteForm(clubs: List<Club>) {
  <form
    class="card"
    on.submit={
      await Server.people.invite(form)
      form.reset()
    }
  >
    <h2>"Invite someone"</h2>
    <Field label="Their name" name="name" required autocomplete="off"/>
    <Field label="Their email" name="email" type="email" required autocomplete="off"/>
    <label>"Their role" <select name="role"><RoleOptions/></select></label>
    <label>
      "Their club, if they coach"
      <select name="club_id"><ClubOptions clubs={clubs}/></select>
      <small>
        "A coach reads the notes on this club's swimmers. Clubs come from the start lists."
      </small>
    </label>
    <p class="muted">"A referee can demote or disable any other referee, including you."</p>
    <button class="primary">"Invite"</button>
  </form>
}

view RoleOptions() {
  for role in Role.all key role { <option value={role}>{role.title}</option> }
}

view ClubOptions(clubs: List<Club>) {
  <option value="">"No club"</option>
  for club in clubs { <option value={club.id}>{club.name}</option> }
}

view PersonRow(person: Person, clubs: List<Club>) {
  live role = Server.people.set_role.pending_for(person.id)?.role else person.role

  <li class="person" tabindex="-1">
    <Avatar name={person.name}/>
    <div>
      {person.name}
      <small>
        {person.email}
        if person.is_invited { ", invited" }
        if person.is_disabled { ", disabled" }
      </small>
    </div>
    if person.role is :coach { <ClubPicker person={person} clubs={clubs}/> }
    if person.may_change {
      <select
        aria-label="Role of {person.email}"
        value={@role}
        on.change={Server.people.set_role(person.id, value)}
      >
        <RoleOptions/>
      </select>
      <AccountButtons person={person}/>
    } else {
      <span class="badge">{person.role.title}</span>
    }
  </li>
}

view ClubPicker(person: Person, clubs: List<Club>) {
  live club_id = match Server.people.set_club.pending_for(person.id) {
    some(pending) => pending.club_id else ""
    none => person.club_id else ""
  }

  <select
    aria-label="Club of {person.email}"
    value={@club_id}
    on.change={Server.people.set_club(person.id, if value.is_empty() { none } else { value })}
  >
    <ClubOptions clubs={clubs}/>
  </select>
}

view AccountButtons(person: Person) {
  verb = if person.is_disabled { "Enable" } else { "Disable" }

  <button
    class="ghost small"
    aria-label="{verb} {person.email}"
    on.click={await Server.people.set_disabled(person.id, not person.is_disabled)}
  >
    {verb}
  </button>
  if person.is_invited {
    <button
      class="ghost small"
      aria-label="Delete {person.email}"
      on.click={await Server.people.withdraw(person.id)}
    >
      "Delete"
    </button>
  }
}
