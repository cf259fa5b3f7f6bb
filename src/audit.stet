// Checks a change against the history that it adds, for `State.rules`. This works from the saved
// rows alone, and not from the code that wrote them.
import server/saved_state { Tx }
import ../share/pool { Spot }
import ../share/readings { Device, Readings }
import ../share/roles
import ./first_version
import ./records { Entry, Event, Resizing, Signature }
import ./replay { Lane, Rows }
import ./state { State }

// Whether the signature is that of whoever makes this change. A sample meet may begin with made-up
// names, roles and times, in the change that adds it.
pub fn is_signed(before: State, after: State, tx: Tx, event_id: Int, signature: Signature) -> Bool {
  is_true = signature.at == tx.now
    and signature.role == roles.with_rank(tx.role)
    and before.names.get(tx.user_id) == signature.name
  signature.user_id == tx.user_id and (is_true or is_in_new_sample(before, after, event_id))
}

fn is_in_new_sample(before: State, after: State, event_id: Int) -> Bool {
  meet_id = after.events.get(event_id)?.meet_id else return false
  not before.meets.has(meet_id) and after.meets.get(meet_id)?.is_sample == true
}

// Whether this is the change that loads the sample.
pub fn loads_sample(before: State, after: State) -> Bool {
  newest = after.meets.size()
  not before.meets.has(newest) and after.meets.get(newest)?.is_sample == true
}

// Whether a new entry carries on its event's numbering, with no gap.
pub fn is_in_sequence(before: State, after: State, event_id: Int, number: Int) -> Bool {
  before.latest_entry(event_id) < number <= after.latest_entry(event_id)
}

// Whether doing just what the new entries say gives the event's new rows.
pub fn explains_rows(before: State, after: State, event_id: Int) -> Bool {
  Replay { entries, stages } = replayed(before, after, event_id) else return false
  entries.all(entry => names_real_clubs(after, entry))
    and rows_in(after, after, event_id) == stages[entries.size]
}

// Whether each new entry lists just the moves that it caused.
pub fn explains_standings(before: State, after: State, event_id: Int) -> Bool {
  Replay { entries, stages } = replayed(before, after, event_id) else return false
  for i, entry in entries {
    if entry.effects != stages[i].moves_to(stages[i + 1]) { return false }
  }

  true
}

// `stages` are the event's rows before each of its new entries, and then after the last.
data Replay { entries: List<Entry>, stages: List<Rows> }

// Returns none if a new entry couldn't be made, or misstates something.
fn replayed(before: State, after: State, event_id: Int) -> Replay? {
  entries = new_entries(before, after, event_id)
  var stages: List<Rows> = [try rows_in(before, after, event_id)]
  for i, entry in entries {
    stages.push(try stages[i].after(before.latest_entry(event_id) + 1 + i, entry, after.clubs))
  }

  Replay { entries, stages }
}

fn names_real_clubs(db: State, entry: Entry) -> Bool {
  :ruled(decision) = entry.deed else return true
  change = decision.relisting else return true
  db.clubs.get(change.from.club_id) == change.from.club
    and db.clubs.get(change.to.club_id) == change.to.club
}

// Whether the lane has a new entry for its readings, and each new reading is in such an entry.
pub fn explains_readings(before: State, after: State, event_id: Int, spot: Spot) -> Bool {
  earlier = before.readings.get((event_id, spot)) else Readings {}
  later = after.readings.get((event_id, spot)) else return false
  entries = new_entries(before, after, event_id)
  entries.any(entry => readings_in(entry, spot) is not none) and Device.all.all(device => {
    later.of(device) == earlier.of(device)
      or entries.any(entry => readings_in(entry, spot)?.of(device) == later.of(device))
  })
}

fn readings_in(entry: Entry, spot: Spot) -> Readings? {
  :entered(lane, added) = entry.deed else return none
  if lane == spot and entry.lanes.has(spot) { added } else { none }
}

// Whether the lane's proposal is that of a new entry, or a new ruling has closed it.
pub fn explains_proposal(before: State, after: State, event_id: Int, spot: Spot) -> Bool {
  open =
    after.proposals.get((event_id, spot)) else return has_new_ruling(before, after, event_id, spot)
  entry = after.history.get((event_id, open.entry)) else return false
  :proposed(lane, retiming, _) = entry.deed else return false
  open.entry > before.latest_entry(event_id)
    and lane == spot
    and entry.lanes.has(spot)
    and retiming.to == open.time
}

// Whether a new ruling gives the lane's old and new swimmer, and the lane still has its first name.
pub fn explains_swim(before: State, after: State, event_id: Int, spot: Spot) -> Bool {
  earlier = before.swims.get((event_id, spot)) else return false
  later = after.swims.get((event_id, spot)) else return false
  later.entered_as == (earlier.entered_as else earlier.swimmer)
    and new_entries(before, after, event_id).any(entry => {
      entry.lanes.has(spot)
        and entry.deed is :ruled(decision)
        and decision.relisting is some(change)
        and change.from.is_of(earlier)
        and change.to.is_of(later)
    })
}

// Whether only the size of the event's final has changed, and a new ruling gives both sizes.
pub fn explains_event(before: State, after: State, event_id: Int) -> Bool {
  earlier = before.events.get(event_id) else return false
  later = after.events.get(event_id) else return false
  change = Resizing { from: earlier.final_size, to: later.final_size }
  later == (Event { ..earlier, final_size: later.final_size })
    and new_entries(before, after, event_id).any(entry => entry.deed.resizing() == change)
}

// Whether a new ruling says that it issues or supersedes the list with this number.
pub fn explains_final_list(before: State, after: State, event_id: Int, number: Int) -> Bool {
  new_entries(before, after, event_id).any(entry => {
    entry.deed is :ruled(decision) and (decision.issues == number or decision.supersedes == number)
  })
}

pub fn has_new_ruling(before: State, after: State, event_id: Int, spot: Spot) -> Bool {
  new_entries(before, after, event_id)
    .any(entry => entry.deed is :ruled(_) and entry.lanes.has(spot))
}

// Whether the entry is anything but a ruling that was made from an outdated screen.
pub fn is_informed(db: State, event_id: Int, number: Int) -> Bool {
  claim result
    == if db.history.row((event_id, number))?.deed is some(:ruled(made)) {
      0 <= made.seen < number and every earlier: Int {
        if made.seen < earlier < number and db.history.row((event_id, earlier)) is some(entry) {
          not entry.bears_on(made.ruling)
        }
      }
    } else {
      true
    }

  some(:ruled(decision)) = db.history.get((event_id, number))?.deed else return true
  unseen = db.entries_after(event_id, decision.seen)
  0 <= decision.seen < number
    and not unseen.any(((key, entry)) => key.1 < number and entry.bears_on(decision.ruling))
}

fn new_entries(before: State, after: State, event_id: Int) -> List<Entry> {
  claim if after.history.row((event_id, before.latest_entry(event_id) + 1)) is some(first) {
    result.has(first)
  }

  after.history.all().under(event_id).after((event_id, before.latest_entry(event_id))).values()
}

// The event and its start list come from `set_up` if the change has added them.
fn rows_in(db: State, set_up: State, event_id: Int) -> Rows? {
  to_recall = first_version.to_recall(db, event_id)
  lanes = set_up.swims.all().under(event_id).keys().map(key => Lane {
    spot: key.1,
    swim: db.swims.get(key) else set_up.swims.get(key) else panic("it has just been listed"),
    readings: db.readings.get(key),
    proposal: db.proposals.get(key),
    result: first_version.recalled(db.results.get(key), key.1, to_recall),
  })

  final_lists = db.final_lists.all().under(event_id).values()
  event = db.events.get(event_id) else try set_up.events.get(event_id)
  Rows { final_size: event.final_size, lanes, final_lists }
}
