// The only code that writes readings, results, history and finals' start lists, or changes who swam
// in a lane that has been entered, or the size of a final once its event has begun. Each function
// adds one signed entry, or fails.
import calls
import server/backend { Tx }
import ../share/direction { isolated }
import ../share/pool { Spot }
import ../share/readings { Device, Readings }
import ../share/roles
import ../share/ruling { Ruling }
import ../share/times { Time }
import ../share/words { Reason }
import ./outcome
import ./records { Correction, Entry, Event, FinalList, Retiming, Signature }
import ./sheet { Lane }
import ./state { State }

pub fn sign(db: State, tx: Tx) -> Signature {
  name = db.names.get(tx.user_id) else panic("every account is added with a name")
  Signature { user_id: tx.user_id, name, role: roles.with_rank(tx.role), at: tx.now }
}

// Enters a lane for the first time, or fills in readings that were left blank.
pub fn enter(edit db: State, signature: Signature, event_id: Int, spot: Spot, added: Readings) {
  swimmer = db.swim(event_id, spot).swimmer
  earlier = db.readings.get((event_id, spot))
  if earlier is some(saved) { check_adds_to(saved, added, isolated(swimmer)) }
  db.readings.put((event_id, spot), (earlier else Readings {}).filled_from(added))
  append(edit db, event_id, Entry { deed: :entered(spot, added), lanes: [spot], signature })
}

fn check_adds_to(saved: Readings, added: Readings, swimmer: Str) {
  if added == (Readings {}) {
    fail calls.invalid("{swimmer}'s lane has already been entered.")
  }

  for device in Device.all {
    if added.of(device) is not none and saved.of(device) is some(time) {
      fail calls.invalid(
        "{device.title} is already entered as {times.show(time)} for {swimmer}, and a reading is never overwritten. If it's wrong, propose a correction."
      )
    }
  }
}

pub fn propose(
  edit db: State,
  signature: Signature,
  event_id: Int,
  spot: Spot,
  time: Time?,
  reason: Reason,
) {
  lane = sheet.load(db, event_id).lane(spot)
  retiming = Retiming { from: lane.time_so_far(), to: time }
  if lane.proposal is not none {
    fail calls.invalid("A correction for {lane.mention()} is already waiting for the referee.")
  }

  if retiming.from == retiming.to {
    fail calls.invalid("{lane.mention()}'s time is already {times.show_or_none(time)}.")
  }

  db.proposals.insert((event_id, spot), Correction { entry: db.latest_entry(event_id) + 1, time })
  append(edit db, event_id, Entry {
    deed: :proposed(spot, retiming, reason),
    lanes: [spot],
    signature,
  })
}

// `seen` is the number of the newest entry that the referee's screen had.
pub fn rule(
  edit db: State,
  signature: Signature,
  event_id: Int,
  ruling: Ruling,
  seen: Int,
  reason: Reason,
) {
  // A ruling is only made if the referee's screen had every earlier ruling in the event.
  claim if succeeds {
    every number: Int {
      if (old db).history.row((event_id, number)) is some(entry) and entry.deed is :ruled(_) {
        number <= seen
      }
    }
  }

  // Nor can it have missed a reading or a proposal for a lane that the ruling's entry names. A
  // swim-off, its reversal or a declaration can't have missed one for any lane.
  claim if succeeds {
    db.history.row((event_id, (old db).latest_entry(event_id) + 1)) is some(made)
      and every number: Int {
        if (old db).history.row((event_id, number)) is some(unseen) and number > seen {
          every spot in unseen.lanes {
            not made.lanes.has(spot)
              and ruling is not (:settle_swim_off(_) | :reverse_swim_off(_) | :declare(_))
          }
        }
      }
  }

  // Correcting a name or a club changes no reading, proposal or result, and so moves nobody. Nor
  // does changing the size of the final, so every other ruling stands.
  claim if ruling is :relist(_, _, _) | :resize(_) {
    every key: (Int, Spot) {
      db.readings.row(key) == (old db).readings.row(key)
        and db.proposals.row(key) == (old db).proposals.row(key)
        and db.results.row(key) == (old db).results.row(key)
    }
  }

  // A change of size gives this event that size, and leaves everyone in her lane.
  claim if succeeds and ruling is :resize(size) {
    (old db).events.row(event_id) is some(was)
      and db.events.row(event_id) == (Event { ..was, final_size: size })
      and every key: (Int, Spot) { db.swims.row(key) == (old db).swims.row(key) }
  }

  // Nothing else about any event changes.
  claim every id: Int {
    db.events.row(id) == (old db).events.row(id) or (id == event_id and ruling is :resize(_))
  }

  // A ruling that's refused alters nothing.
  claim if fails { identical(db, old db) }

  // If the screen had the whole history, and the ruling is possible, then it's made.
  claim if seen == (old db).latest_entry(event_id)
      and (every number: Int {
        number <= seen or (old db).history.row((event_id, number)) is none
      })
      and sheet.load(old db, event_id) returns shown
      and outcome.of(shown, (old db).clubs, ruling, seen + 1) returns _ {
    succeeds
  }

  before = sheet.load(db, event_id)
  (event, latest) = (db.event(event_id), db.latest_entry(event_id))
  if not is_up_to_date(db, event_id, ruling, seen) {
    fail calls.invalid(outdated).with_code("changed_elsewhere")
  }

  ruled = outcome.of(before, db.clubs, ruling, latest + 1)
  match ruled.details {
    :plain | :reverses(_) | :retimes(_, _) => save_lanes(edit db, event_id, ruled.lanes)
    :relists(change) => {
      db.add_club(change.to.club_id, change.to.club)
      db.swims.put((event_id, ruled.lanes[0].spot), ruled.lanes[0].swim())
    }
    :declares(number, list) => db.final_lists.insert((event_id, number), list)
    :resizes(change) => db.events.put(event_id, Event { ..event, final_size: change.to })
  }

  if ruled.supersedes is some(number) { supersede(edit db, event_id, number, latest + 1) }
  decision = ruled.details.to_decision(ruling, reason, seen, ruled.supersedes)
  (lanes, effects) = (ruled.spots(), ruled.effects(before))
  append(edit db, event_id, Entry { deed: :ruled(decision), lanes, signature, effects })
}

fn supersede(edit db: State, event_id: Int, number: Int, entry: Int) {
  list = db.final_lists.get((event_id, number)) else panic("lists are numbered with no gaps")
  if list.superseded_by is not none { panic("only a current list is superseded") }
  db.final_lists.put((event_id, number), FinalList { ..list, superseded_by: entry })
}

fn save_lanes(edit db: State, event_id: Int, lanes: [Lane]) {
  claim every key: (Int, Spot) {
    db.proposals.row(key) == (old db).proposals.row(key)
      or (db.proposals.row(key) is none and key.0 == event_id and lanes.any(it => it.spot == key.1))
  }

  claim every key: (Int, Spot) {
    db.results.row(key) == (old db).results.row(key)
      or (db.results.row(key) is not none
        and key.0 == event_id
        and lanes.any(it => it.spot == key.1 and it.result == db.results.row(key)))
  }

  for lane in lanes {
    if lane.result is some(official) { db.results.put((event_id, lane.spot), official) }
    if lane.proposal is none { db.proposals.remove((event_id, lane.spot)) }
  }
}

const outdated = "Your screen was out of date, so this ruling wasn't made and nothing was changed. Read what has happened since, and then decide again."

fn is_up_to_date(db: State, event_id: Int, ruling: Ruling, seen: Int) -> Bool {
  claim result
    == (0 <= seen <= db.latest_entry(event_id) and has_missed_nothing(db, event_id, ruling, seen))

  0 <= seen <= db.latest_entry(event_id) and missed(db, event_id, ruling, seen).is_empty()
}

spec fn has_missed_nothing(db: State, event_id: Int, ruling: Ruling, seen: Int) -> Bool {
  every number: Int {
    if number > seen and db.history.row((event_id, number)) is some(entry) {
      not entry.bears_on(ruling)
    }
  }
}

// The entries after `seen` that the referee would have to read before making this ruling.
pub fn missed(db: State, event_id: Int, ruling: Ruling, seen: Int) -> List<Entry> {
  claim result.is_empty() == has_missed_nothing(db, event_id, ruling, seen)

  unseen = db.entries_after(event_id, seen)
  var found = List<Entry>()
  for at, row in unseen {
    invariant found.is_empty() == every it in unseen[..at] { not it.1.bears_on(ruling) }

    if row.1.bears_on(ruling) { found.push(row.1) }
  }

  found
}

fn append(edit db: State, event_id: Int, take entry: Entry) {
  db.history.insert((event_id, db.latest_entry(event_id) + 1), entry)
}
