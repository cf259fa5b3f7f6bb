// How the referee sets up a meet, its events and their start lists.
import calls { Edit, Seen }
import time
import server/backend { Tx }
import ../share/direction { isolated }
import ../share/pool { FinalSize, Spot }
import ../share/words { Name, TypedName }
import ./access
import ./records { Event, Meet, Swim }
import ./start_list { Starter, mistake }
import ./state { State }

export mutation add_meet(edit db: State, edit tx: Tx, name: TypedName, date: time.Date) -> Int {
  access.permit(tx.role, :set_up)
  put_meet(edit db, Meet { name, date })
}

export mutation add_event(
  edit db: State,
  edit tx: Tx,
  meet_id: Int,
  name: TypedName,
  final_size: FinalSize,
  start_list: Text,
) -> Int {
  access.permit(tx.role, :set_up)
  _ = db.meet(meet_id)
  put_event(edit db, meet_id, name, final_size, start_list)
}

pub data EventDetails { name: Name, final_size: FinalSize }

export mutation change_event(
  edit db: State,
  edit tx: Tx,
  id: Int,
  details: Edit<EventDetails>,
) -> EventDetails {
  access.permit(tx.role, :set_up)
  saved = db.event(id)
  if db.latest_entry(id) > 0 {
    fail calls.invalid(
      "This event has readings now, so its name is fixed, and a change to its final has to be signed."
    )
  }

  chosen = details.over(EventDetails { name: saved.name, final_size: saved.final_size })
  if not words.is_visible(chosen.name) { fail calls.invalid("Enter a name.") }
  db.events.put(id, Event { ..saved, name: chosen.name, final_size: chosen.final_size })
  chosen
}

export mutation add_swimmers(edit db: State, edit tx: Tx, event_id: Int, start_list: Text) {
  access.permit(tx.role, :set_up)
  _ = db.event(event_id)
  add_starters(edit db, event_id, start_list)
}

// `swimmer` is the name that the referee saw in the lane, which may have gone to someone else
// since.
// allow(mass-assignment): a Spot only says which lane is meant.
export mutation remove_swimmer(
  edit db: State,
  edit tx: Tx,
  event_id: Int,
  spot: Spot,
  swimmer: Seen<Text>,
) {
  access.permit(tx.role, :set_up)
  swimmer.check_unchanged(db.swim(event_id, spot).swimmer)
  if db.readings.has((event_id, spot)) {
    fail calls.invalid(
      "{isolated(swimmer.value)}'s lane has been entered, so it stays in the register."
    )
  }

  db.swims.remove((event_id, spot))
}

pub fn put_meet(edit db: State, take meet: Meet) -> Int {
  id = db.meets.size() + 1
  db.meets.insert(id, meet)
  id
}

pub fn put_event(
  edit db: State,
  meet_id: Int,
  name: Name,
  final_size: FinalSize,
  start_list: Str,
) -> Int {
  id = db.events.size() + 1
  db.events.insert(id, Event { meet_id, name, final_size })
  add_starters(edit db, id, start_list)
  id
}

fn add_starters(edit db: State, event_id: Int, text: Str) {
  for starter in start_list.parse(text) {
    invariant every key: (Int, Spot) {
      (old db).swims.row(key) is none or db.swims.row(key) == (old db).swims.row(key)
    }

    club_id = start_list.club_id_for(db.clubs, starter.club)
    db.add_club(club_id, starter.club)
    check_is_new(db, event_id, starter, club_id)
    db.swims.insert((event_id, starter.spot), Swim { swimmer: starter.swimmer, club_id })
  }
}

fn check_is_new(db: State, event_id: Int, starter: Starter, club_id: Str) {
  if db.swims.get((event_id, starter.spot)) is some(taken) {
    both = "{isolated(taken.swimmer)} and {isolated(starter.swimmer)}"
    fail mistake("{both} can't both be in {starter.spot.words()}.")
  }

  swims = db.swims.all().under(event_id).values()
  if start_list.repeat_in(swims, starter.swimmer, club_id) is some(problem) {
    fail mistake(problem)
  }
}
