// What the referee does.
import server/backend { Tx, User }
import ../share/pool { Spot }
import ../share/ruling { Ruling }
import ../share/words { TypedReason }
import ./access
import ./details { Details }
import ./history { Consequences, Ruled }
import ./outcome
import ./register
import ./seeding
import ./sheet { Lane, Sheet }
import ./state { State }

// `seen` is the number of the newest history entry that the referee's screen had.
// allow(mass-assignment): a Ruling is the referee's to choose, and the server works out the rest.
export mutation sign(
  edit db: State,
  edit tx: Tx,
  event_id: Int,
  ruling: Ruling,
  seen: Int,
  reason: TypedReason,
) {
  access.permit(tx.role, :rule)
  register.rule(edit db, register.sign(db, tx), event_id, ruling, seen, reason)
}

pub data Contender { spot: Spot, swimmer: Text }

pub data Listed { swimmer: Text, club: Text }

pub data Missed { summary: Text, lines: List<Text> }

pub data Preview {
  question: Text,
  missed: List<Missed>,  // what the referee has to read first, if their screen is out of date
  latest_entry: Int,
  contenders: List<Contender>,   // those who would be in a swim-off
  level: List<List<Contender>>,  // each group of finalists who draw lots, if this is a declaration
  listed: Listed?,               // how the lane is listed now, if the ruling corrects that
  problem: Text? = none,         // why the ruling can't be made as things stand
  detail: Text = "",
  lines: List<Text> = [],  // a declaration's lanes, lots and reserves
  // swimmers whom this would place by their touchpad, though it's far from the watches
  doubtful: List<Text> = [],
  consequences: Consequences = Consequences {},
}

// What `sign` would do now.
// allow(mass-assignment): nothing is saved.
export query preview(user: User, db: State, event_id: Int, ruling: Ruling, seen: Int) -> Preview {
  access.permit(user.role, :rule)
  (before, latest_entry) = (sheet.load(db, event_id), db.latest_entry(event_id))
  missed = register.missed(db, event_id, ruling, seen).map(entry => Missed {
    summary: history.line(before, entry),
    lines: history.lines_of(before, entry.deed),
  })

  contenders = before.next_to_swim_off().map(it => Contender { spot: it.spot, swimmer: it.swimmer })
  listed = listed_now(db, before, ruling)
  level = if ruling is :declare(_) { level_groups(before) } else { [] }
  asked = Preview {
    question: question(before, ruling),
    missed,
    latest_entry,
    contenders,
    level,
    listed,
  }

  ruled = outcome.of(before, db.clubs, ruling, latest_entry + 1) catch refusal {
    return Preview { ..asked, problem: refusal.message }
  }

  (details, lanes, effects) = (ruled.details, ruled.spots(), ruled.effects(before))
  Preview {
    ..asked,
    detail: if swim_off_undone(ruling, details) is some(number) {
      "Undoes swim-off #{number}: {history.detail(before, db.entry(event_id, number).deed)}"
    } else {
      history.details_words(details)
    },
    lines: if details is :declares(_, list) { history.list_lines(before, list) } else { [] },
    doubtful: newly_doubtful(before, ruled.lanes),
    consequences: history.consequences(before, Ruled {
      ruling,
      details,
      supersedes: ruled.supersedes,
      lanes,
      effects,
    }),
  }
}

fn level_groups(before: Sheet) -> List<List<Contender>> {
  var groups = Map<Int, List<Contender>>()
  for it in seeding.level(seeding.qualifiers(before)) {
    groups.get_or_insert(it.rank, []).push(Contender { spot: it.spot, swimmer: it.swimmer })
  }

  groups.values()
}

fn listed_now(db: State, before: Sheet, ruling: Ruling) -> Listed? {
  :relist(spot, _, _) = ruling else return none
  lane = before.lane(spot)
  Listed { swimmer: lane.swimmer, club: try db.clubs.get(lane.club_id) }
}

// A swimmer may have been in several, so the referee is shown which.
fn swim_off_undone(ruling: Ruling, details: Details) -> Int? {
  if ruling is :reverse_swim_off(_) and details is :reverses(entry) { entry } else { none }
}

fn newly_doubtful(before: Sheet, ruled: [Lane]) -> List<Text> {
  ruled
    .filter(lane => has_doubtful_place(lane) and not has_doubtful_place(before.lane(lane.spot)))
    .map(lane => lane.mention())
}

fn has_doubtful_place(lane: Lane) -> Bool {
  lane.readings is some(readings)
    and readings.is_doubtful()
    and lane.result is some(official)
    and official.disqualification is none
    and official.time() == readings.pad
}

fn question(before: Sheet, ruling: Ruling) -> Text {
  match ruling {
    :confirm_heat(heat) => "Make heat {heat} official?"
    :disqualify(spot) => "Disqualify {before.lane(spot).mention()}?"
    :reinstate(spot) => "Reinstate {before.lane(spot).mention()}?"
    :approve(spot) => "Approve the correction for {before.lane(spot).mention()}?"
    :reject(spot) => "Reject the correction for {before.lane(spot).mention()}?"
    :reverse_correction(spot) => "Reverse the correction for {before.lane(spot).mention()}?"
    :settle_swim_off(_) => "How did the swim-off finish?"
    :reverse_swim_off(spot) => "Reverse the swim-off that {before.lane(spot).mention()} was in?"
    :relist(spot, _, _) => "Correct the name or club of {before.lane(spot).mention()}?"
    :withdraw(spot) => "Withdraw {before.lane(spot).mention()} from the final?"
    :reverse_withdrawal(spot) => "Reverse the withdrawal of {before.lane(spot).mention()}?"
    :declare(_) => "Declare the final?"
    :resize(_) => "Change the number of places in the final?"
  }
}
