// One meet at a glance.
import icons { Icon }
import locale
import ../../src/meets { EventSummary }
import ./layout { Shell }
import ./setup_forms { NewEventDialog }

view MeetScreen(id: Int) at "/meets/{id}" in Shell {
  live overview = await Server.meets.overview(id)
  var is_adding = false

  <title>{@overview.meet.name}</title>
  <main class="flow">
    <header>
      <hgroup>
        <h1>{@overview.meet.name}</h1>
        <p>{locale.date(@overview.meet.date, :long)}</p>
      </hgroup>
      if @overview.may_set_up {
        <button on.click={@is_adding = true}><Icon name={icons.plus}/>"Add an event"</button>
      }
    </header>
    if @overview.events.is_empty() { <p class="empty">"This meet has no events yet."</p> }
    <ul class="event-cards">
      for event in @overview.events { <EventCard event={event}/> }
    </ul>
  </main>
  if @is_adding {
    <NewEventDialog meet_id={id} on.close={@is_adding = false}/>
  }
}

view EventCard(event: EventSummary) {
  <li class="card event-card">
    <h2><a href="/events/{event.id}">{event.name}</a></h2>
    <p class="muted">{event.swimmers.with_noun("swimmer", "swimmers")}</p>
  </li>
}
