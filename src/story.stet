// One swimmer's story: every entry about their swim, and every other entry that moved them.
import calls
import server/backend { User }
import ../share/pool { FinalSize, Spot }
import ../share/position { Position }
import ../share/times
import ./access { Action }
import ./events { Declared, EventTitle, LaneRow }
import ./final_sizes
import ./first_version
import ./history { LaneChange, Move, ShownEntry }
import ./records { Effect, Entry }
import ./sheet { Sheet }
import ./state { State }
import ./swim_offs { SwimOff }

pub data Chapter {
  entry: ShownEntry,
  is_own: Bool,           // whether the entry is about this swim
  move: Move?,            // what it did to this swimmer
  causes: List<Text>,     // what moved them, such as who passed them, unless their own result did
  lane: LaneChange?,      // their lane before and after, if it declares the final
  final_size: FinalSize,  // as the entry left it
}

pub data Story {
  event: EventTitle,
  lane: LaneRow,
  declared: Declared,
  chapters: List<Chapter>,  // newest first
  latest_entry: Int,
  allowed: List<Action>,
}

// allow(mass-assignment): a Spot only says which lane is meant.
export query of_swim(user: User, db: State, event_id: Int, spot: Spot) -> Story {
  sheet = sheet.load(db, event_id)
  lane = events.lane_rows(db, user, sheet).first_where(row => row.spot == spot)
    else fail calls.not_found("Nobody is in {spot.words()}.")

  Story {
    event: events.title(db, event_id),
    lane,
    declared: events.declared(sheet),
    chapters: chapters_of(db, event_id, sheet, spot),
    latest_entry: db.latest_entry(event_id),
    allowed: access.allowed(user),
  }
}

pub fn chapters_of(db: State, event_id: Int, sheet: Sheet, spot: Spot) -> List<Chapter> {
  var chapters = List<Chapter>(), positions = sheet.positions()
  sizes = final_sizes.load(db, event_id)
  swum = swim_offs.oldest_first(db, event_id)
  kept = swum.map(it => first_version.as_kept(db, event_id, sheet, it))
  for shown in history.newest_first(db, event_id, sheet) {
    entry = db.entry(event_id, shown.number)
    everyone = undo(sheet, edit positions, entry)
    final_size = sizes.after(shown.number)
    told = chapter(sheet, spot, entry, shown, final_size, everyone, swum, kept) else continue
    chapters.push(told)
  }

  chapters
}

// Says which swim-off settled this tie just after that entry, if the event has had more than one.
fn cite(swum: [SwimOff], number: Int, tied: [Spot]) -> Text {
  if swum.size > 1 and swim_offs.deciding(swum, number, tied) is some(entry) {
    " (#{entry})"
  } else {
    ""
  }
}

// Winds the positions back to before the entry, and returns everyone's change. That includes those
// who didn't move, since a swim-off can put one of them ahead of someone who did.
fn undo(sheet: Sheet, edit positions: List<Position>, entry: Entry) -> List<Effect> {
  earlier = Map.of(entry.effects, effect => (effect.spot, effect.before))
  var everyone = List<Effect>()
  for i, lane in sheet.lanes {
    before = earlier.get(lane.spot) else positions[i]
    everyone.push(Effect { spot: lane.spot, before, after: replace(edit positions[i], before) })
  }

  everyone
}

// Returns none if the entry has nothing to do with this swimmer.
fn chapter(
  sheet: Sheet,
  spot: Spot,
  entry: Entry,
  shown: ShownEntry,
  final_size: FinalSize,
  everyone: [Effect],
  swum: [SwimOff],
  kept: [SwimOff],
) -> Chapter? {
  is_own = entry.lanes.has(spot)
  effect = entry.effects.first_where(it => it.spot == spot)
  if effect is none and not is_own { return none }

  var causes = List<Text>()
  if entry.deed.resizing() is some(change) {
    causes.push("the final went from {change.from} to {change.to.with_noun("place", "places")}")
  } else if effect is some(mine) and history.is_by_others(mine, entry.deed.ruling(), entry.lanes) {
    by_place = causes_among(sheet, spot, everyone, swum, shown.number)
    qualifying = in_qualifying_order(everyone, mine, kept, shown.number)
    by_order = causes_among(sheet, spot, qualifying, kept, shown.number)
    for i, theirs in everyone {
      causes.push(withdrawal(sheet, theirs) else by_place[i] else by_order[i] else continue)
    }
  }

  lane = shown.issues.map(number => {
    history.lane_change(sheet, sheet.final_lists[..number - 1], sheet.final_lists[number - 1], spot)
  })

  Chapter {
    entry: shown,
    is_own,
    move: effect.map(it => history.move_of(sheet, it)),
    causes,
    lane,
    final_size,
  }
}

fn withdrawal(sheet: Sheet, theirs: Effect) -> Text? {
  if theirs.before.place is none or theirs.after.place is none { return none }
  match (theirs.before.status is :withdrawn, theirs.after.status is :withdrawn) {
    (false, true) => "{sheet.mention(theirs.spot)} withdrew"
    (true, false) => "{sheet.mention(theirs.spot)}'s withdrawal was reversed"
    else => none
  }
}

// Everyone's change, with places that compare with this swimmer's as the qualifying order does.
// Her tie may go by another swim-off there, since a withdrawn swimmer needn't have been in it.
fn in_qualifying_order(
  everyone: [Effect],
  mine: Effect,
  kept: [SwimOff],
  number: Int,
) -> List<Effect> {
  if mine.after.status is :withdrawn { return copy everyone }
  spots = everyone.map(it => it.spot)
  before = without_withdrawn(spots, everyone.map(it => it.before), mine.before, kept, number - 1)
  after = without_withdrawn(spots, everyone.map(it => it.after), mine.after, kept, number)
  List.filled_by(spots.size, i => Effect { spot: spots[i], before: before[i], after: after[i] })
}

fn without_withdrawn(
  spots: [Spot],
  take positions: List<Position>,
  mine: Position,
  kept: [SwimOff],
  number: Int,
) -> List<Position> {
  same_time = List.filled_by(spots.size, i => i).filter(i => has_same_time(positions[i], mine))
  tied = same_time.filter(i => positions[i].status is not :withdrawn)
  if tied.size < same_time.size {
    best = same_time.filter_map(i => positions[i].place).min() else panic("they have places")
    entry = swim_offs.deciding(kept, number, tied.map(i => spots[i]))
    order = kept.first_where(it => entry == it.entry)?.order else []
    finishers = order.filter(spot => tied.any(i => spots[i] == spot))
    for i in tied {
      positions[i].place = best + (finishers.find(spots[i]) else 0)
    }
  }

  positions.map(it => if it.status is :withdrawn { Position {} } else { it })
}

// For each of them, how they passed the swimmer in this spot, drew level or fell back, if they did.
fn causes_among(
  sheet: Sheet,
  spot: Spot,
  everyone: [Effect],
  swum: [SwimOff],
  number: Int,
) -> List<Text?> {
  mine = everyone.first_where(it => it.spot == spot) else panic("everyone includes her")
  tied_before = everyone.filter(it => has_same_time(it.before, mine.before)).map(it => it.spot)
  tied_after = everyone.filter(it => has_same_time(it.after, mine.after)).map(it => it.spot)
  cited = Cited {
    before: cite(swum, number - 1, tied_before),
    after: cite(swum, number, tied_after),
  }

  everyone.map(theirs => cause(sheet, mine, theirs, cited))
}

type Relation = ahead | level | behind

// Someone who has no place counts as behind.
fn relation(theirs: Position, mine: Position) -> Relation {
  (their_place, my_place) = (theirs.place else return :behind, mine.place else return :ahead)
  if their_place == my_place { return :level }
  if their_place < my_place { :ahead } else { :behind }
}

fn has_same_time(theirs: Position, mine: Position) -> Bool {
  theirs.place is not none and theirs.time == mine.time
}

// Nothing else separates two swimmers who have the same time.
fn is_by_swim_off(theirs: Position, mine: Position) -> Bool {
  has_same_time(theirs, mine) and theirs.place != mine.place
}

data Cited { before: Text, after: Text }

fn cause(sheet: Sheet, mine: Effect, theirs: Effect, cited: Cited) -> Text? {
  now = relation(theirs.after, mine.after)
  if now == relation(theirs.before, mine.before) { return none }

  name = sheet.mention(theirs.spot)
  if theirs.after.place is none { return "{name} left the standings" }
  if is_by_swim_off(theirs.after, mine.after) {
    return "the swim-off against {name} counts again{cited.after}"
  }

  if now is :level and is_by_swim_off(theirs.before, mine.before) {
    return "the swim-off against {name} no longer counts{cited.before}"
  }

  time = times.show_or_none(theirs.after.time)
  match now {
    :ahead => "{name} went ahead with {time}"
    :level => "{name} is now level, with {time}"
    :behind => "{name} dropped behind with {time}"
  }
}
