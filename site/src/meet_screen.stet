// One meet at a glance.
import icons { Icon }
import locale
import time
import ../../share/direction { isolated }
import ../../share/times
import ../../src/meets { EventSummary, MeetChange, Overview }
import ./entry_card { EntryCard }
import ./figures { Named }
import ./layout { Shell }
import ./meets_screen { MeetChooser }
import ./setup_forms { NewEventDialog }
import ./swimmer_finder { SwimmerFinder }

view HomeScreen() at "/" in Shell {
  var today = local_today()
  live list = await Server.meets.list()
  live current = Server.meets.current(@today)

  task follow_date {
    loop {
      await sleep(1m)
      @today = local_today()
    }
  }

  if @current is some(some(overview)) {
    <MeetOverview key={overview.meet.id} overview={overview}/>
  } else if @list.meets.is_empty() or @current.failure is not none {
    <MeetChooser list={@list}/>
  } else {
    <main class="flow"><p class="skeleton">"Finding today's meet…"</p></main>
  }
}

fn local_today() -> time.Date {
  now = Clock.now()
  locale.local_date(now) else time.date(now)
}

view MeetScreen(id: Int) at "/meets/{id}" in Shell {
  live overview = await Server.meets.overview(id)

  <MeetOverview overview={@overview}/>
}

view MeetOverview(overview: Overview) {
  var is_adding = false

  <title>{isolated(overview.meet.name)}</title>
  <main class="flow">
    <header>
      <hgroup>
        <h1><Named name={overview.meet.name}/></h1>
        <p>
          {locale.date(overview.meet.date, :long)}
          if overview.meet.is_sample { " · A sample, in which everyone is made up" }
        </p>
      </hgroup>
      if overview.may_set_up {
        <button on.click={@is_adding = true}><Icon name={icons.plus}/>"Add an event"</button>
      }
    </header>
    if overview.events.is_empty() {
      <p class="empty">"This meet has no events yet."</p>
    } else {
      <ul class="event-cards">
        for event in overview.events { <EventCard event={event}/> }
      </ul>
      <div class="with-aside">
        <SwimmerFinder swims={overview.swims}/>
        <LatestChanges changes={overview.changes}/>
      </div>
    }
  </main>
  if @is_adding {
    <NewEventDialog meet_id={overview.meet.id} on.close={@is_adding = false}/>
  }
}

view EventCard(event: EventSummary) {
  <li class="board event-card">
    <h2><a href="/events/{event.id}"><Named name={event.name}/></a></h2>
    <p class="cut-time">
      if event.cut is some(cut) {
        <b class="digits lit">{times.show(cut)}</b>
        <span class="muted">"to qualify"</span>
      } else {
        <b class="digits unlit">"–:––.––"</b>
        <span class="muted">"no cut yet"</span>
      }
    </p>
    <ul class="flags">
      is_done = event.progress.official_heats == event.progress.heats
      <li class="lamp" class.is-in_final={is_done} class.is-waiting={not is_done}>
        "{event.progress.official_heats} of {event.progress.heats.with_noun("heat", "heats")} official"
      </li>
      if event.progress.heats_to_confirm > 0 {
        <li class="lamp is-pending">
          "{event.progress.heats_to_confirm.with_noun("heat", "heats")} to confirm"
        </li>
      }
      if event.corrections_to_decide > 0 {
        <li class="lamp is-pending">
          "{event.corrections_to_decide.with_noun("correction", "corrections")} to decide"
        </li>
      }
      if event.needs_swim_off { <li class="lamp is-swim_off">"Swim-off needed"</li> }
      if event.declared.is_current {
        <li class="lamp is-in_final">"Final declared"</li>
      } else {
        <li class="lamp is-waiting">"Final provisional"</li>
      }
    </ul>
  </li>
}

view LatestChanges(changes: List<MeetChange>) {
  <aside class="stack">
    <h2 class="eyebrow">"Latest changes"</h2>
    if changes.is_empty() { <p class="empty">"No result is official yet."</p> }
    <ol class="timeline">
      for change in changes key (change.event_id, change.entry.number) {
        <EntryCard event_id={change.event_id} entry={change.entry}>
          <p class="crumbs"><a href="/events/{change.event_id}"><Named name={change.event}/></a></p>
        </EntryCard>
      }
    </ol>
  </aside>
}
