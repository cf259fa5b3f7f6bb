// The referee's list of accounts. Anyone else's query is refused, and they get the error page.
import avatar { Avatar }
import editing { Draft }
import ../../share/direction { isolated }
import ../../share/roles { Role }
import ../../src/people { Club, Person }
import ./figures { Named }
import ./layout { Field, Shell }

view PeopleScreen() at "/people" in Shell {
  live everyone = await Server.people.list()
  live clubs = await Server.people.clubs()

  <title>"People"</title>
  <main class="flow">
    <h1>"People"</h1>
    <div class="with-aside">
      <ul class="list card">
        for person in @everyone { <PersonRow person={person} clubs={@clubs}/> }
      </ul>
      <InviteForm clubs={@clubs}/>
    </div>
  </main>
}

view InviteForm(clubs: List<Club>) {
  <form
    class="card"
    on.submit={
      await Server.people.invite(form)
      form.reset()
    }
  >
    <h2>"Invite someone"</h2>
    <Field label="Their name" name="name" dir="auto" required autocomplete="off"/>
    <Field label="Their email" name="email" type="email" required autocomplete="off"/>
    <label>"Their role" <select name="role"><RoleOptions/></select></label>
    <label>
      "Their club, if they coach"
      <select name="club_id"><ClubOptions clubs={clubs}/></select>
      <small>
        "A coach reads the notes on this club's swimmers. Clubs come from the start lists."
      </small>
    </label>
    <p class="muted">"A referee can demote or disable any other referee, including you."</p>
    <button class="primary">"Invite"</button>
  </form>
}

view RoleOptions() {
  for role in Role.all key role { <option value={role}>{role.title}</option> }
}

view ClubOptions(clubs: List<Club>) {
  <option value="">"No club"</option>
  for club in clubs { <option value={club.id}>{isolated(club.name)}</option> }
}

view PersonRow(person: Person, clubs: List<Club>) {
  <li class="person" tabindex="-1">
    <Avatar name={person.name}/>
    <div>
      <Named name={person.name}/>
      <small>
        {person.email}
        if person.is_invited { ", invited" }
        if person.is_disabled { ", disabled" }
      </small>
    </div>
    if person.may_change {
      <DutyForm person={person} clubs={clubs}/>
      <AccountButtons person={person}/>
    } else {
      <span class="badge">{person.duty.role.title}</span>
    }
  </li>
}

// Nothing is saved until Save is pressed, so passing over "Referee" in the list grants nothing.
view DutyForm(person: Person, clubs: List<Club>) {
  var draft = Draft.of(person.duty)

  <form
    class="row"
    edits={edit @draft}
    key={person.id}
    on.submit={await Server.people.set_duty(person.id, form)}
  >
    if @draft.role.value() is some(:coach) {
      <select aria-label="Club of {person.email}" value={edit @draft.club_id}>
        <ClubOptions clubs={clubs}/>
      </select>
    }
    <select aria-label="Role of {person.email}" value={edit @draft.role}><RoleOptions/></select>
    if @draft.value() != person.duty {
      <button class="primary small" aria-label="Save {person.email}">"Save"</button>
    }
  </form>
}

view AccountButtons(person: Person) {
  verb = if person.is_disabled { "Enable" } else { "Disable" }

  <button
    class="ghost small"
    aria-label="{verb} {person.email}"
    on.click={await Server.people.set_disabled(person.id, not person.is_disabled)}
  >
    {verb}
  </button>
  if person.is_invited {
    <button
      class="ghost small"
      aria-label="Delete {person.email}"
      on.click={await Server.people.withdraw(person.id)}
    >
      "Delete"
    </button>
  }
}
