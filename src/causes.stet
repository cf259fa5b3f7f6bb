// Says what moved a swimmer, when it wasn't a change to her own result.
import ../share/pool { Spot }
import ../share/position { Position }
import ../share/times
import ./first_version
import ./history
import ./records { Effect, Entry }
import ./sheet { Sheet }
import ./state { State }
import ./swim_offs { SwimOff }

// An event's swim-offs, oldest first. The two lists only differ if the first version saved it.
//
// Entries record places, and those may have been set by a swim-off that a result lost later, so a
// change of place is explained by the swim-offs `as_swum`. The qualifying order isn't recorded, and
// has to be worked out as the standings did, from the swim-offs `as_kept` in the results.
pub type SwimOffs { as_swum: List<SwimOff>, as_kept: List<SwimOff> }

pub fn swim_offs_in(db: State, event_id: Int, sheet: Sheet) -> SwimOffs {
  as_swum = swim_offs.oldest_first(db, event_id)
  as_kept = as_swum.map(it => first_version.as_kept(db, event_id, sheet, it))
  SwimOffs { as_swum, as_kept }
}

// What the entry with this number did to the swimmer, and to everyone in the event. That includes
// those who didn't move, since a swim-off can put one of them ahead of someone who did.
pub data Shift { number: Int, mine: Effect, everyone: List<Effect> }

// Gives one cause for each swimmer who had a part in it, in order of heat and lane.
pub fn of(sheet: Sheet, swum: SwimOffs, entry: Entry, shift: Shift) -> List<Text> {
  if entry.deed.resizing() is some(change) {
    return ["the final went from {change.from} to {change.to.with_noun("place", "places")}"]
  }

  if not history.is_by_others(shift.mine, entry.deed.ruling(), entry.lanes) { return [] }

  by_place = passings(sheet, swum.as_swum, shift)
  by_order = passings(sheet, swum.as_kept, in_qualifying_order(swum.as_kept, shift))
  var causes = List<Text>()
  for i, theirs in shift.everyone {
    causes.push(withdrawal(sheet, theirs) else by_place[i] else by_order[i] else continue)
  }

  causes
}

fn withdrawal(sheet: Sheet, theirs: Effect) -> Text? {
  if theirs.before.place is none or theirs.after.place is none { return none }
  match (theirs.before.status is :withdrawn, theirs.after.status is :withdrawn) {
    (false, true) => "{sheet.mention(theirs.spot)} withdrew"
    (true, false) => "{sheet.mention(theirs.spot)}'s withdrawal was reversed"
    else => none
  }
}

// The same shift, with places that compare with this swimmer's as the qualifying order does. Her
// tie may go by another swim-off there, since a withdrawn swimmer needn't have been in it.
fn in_qualifying_order(swum: [SwimOff], shift: Shift) -> Shift {
  Shift { number, mine, everyone } = shift
  if mine.after.status is :withdrawn { return copy shift }
  spots = everyone.map(it => it.spot)
  before = without_withdrawn(spots, everyone.map(it => it.before), mine.before, swum, number - 1)
  after = without_withdrawn(spots, everyone.map(it => it.after), mine.after, swum, number)
  ranked =
    List.filled_by(spots.size, i => Effect { spot: spots[i], before: before[i], after: after[i] })
  her_index = spots.find(mine.spot) else panic("everyone includes her")
  Shift { number, mine: ranked[her_index], everyone: ranked }
}

fn without_withdrawn(
  spots: [Spot],
  take positions: List<Position>,
  mine: Position,
  swum: [SwimOff],
  number: Int,
) -> List<Position> {
  same_time = List.filled_by(spots.size, i => i).filter(i => has_same_time(positions[i], mine))
  tied = same_time.filter(i => positions[i].status is not :withdrawn)
  if tied.size < same_time.size {
    best = same_time.filter_map(i => positions[i].place).min() else panic("they have places")
    entry = swim_offs.deciding(swum, number, tied.map(i => spots[i]))
    order = swum.first_where(it => entry == it.entry)?.order else []
    finishers = order.filter(spot => tied.any(i => spots[i] == spot))
    for i in tied {
      positions[i].place = best + (finishers.find(spots[i]) else 0)
    }
  }

  positions.map(it => if it.status is :withdrawn { Position {} } else { it })
}

// For each swimmer, how they passed this one, drew level or fell back, if they did.
fn passings(sheet: Sheet, swum: [SwimOff], shift: Shift) -> List<Text?> {
  Shift { number, mine, everyone } = shift
  tied_before = everyone.filter(it => has_same_time(it.before, mine.before)).map(it => it.spot)
  tied_after = everyone.filter(it => has_same_time(it.after, mine.after)).map(it => it.spot)
  cited = Cited {
    before: cite(swum, number - 1, tied_before),
    after: cite(swum, number, tied_after),
  }

  everyone.map(theirs => passing(sheet, mine, theirs, cited))
}

data Cited { before: Text, after: Text }

// Says which swim-off settled this tie just after that entry, if the event has had more than one.
fn cite(swum: [SwimOff], number: Int, tied: [Spot]) -> Text {
  if swum.size > 1 and swim_offs.deciding(swum, number, tied) is some(entry) {
    " (#{entry})"
  } else {
    ""
  }
}

fn passing(sheet: Sheet, mine: Effect, theirs: Effect, cited: Cited) -> Text? {
  now = relation(theirs.after, mine.after)
  if now == relation(theirs.before, mine.before) { return none }

  name = sheet.mention(theirs.spot)
  if theirs.after.place is none { return "{name} left the standings" }
  if is_by_swim_off(theirs.after, mine.after) {
    return "the swim-off against {name} counts again{cited.after}"
  }

  if now is :level and is_by_swim_off(theirs.before, mine.before) {
    return "the swim-off against {name} no longer counts{cited.before}"
  }

  time = times.show_or_none(theirs.after.time)
  match now {
    :ahead => "{name} went ahead with {time}"
    :level => "{name} is now level, with {time}"
    :behind => "{name} dropped behind with {time}"
  }
}

type Relation = ahead | level | behind

// Someone who has no place counts as behind.
fn relation(theirs: Position, mine: Position) -> Relation {
  (their_place, my_place) = (theirs.place else return :behind, mine.place else return :ahead)
  if their_place == my_place { return :level }
  if their_place < my_place { :ahead } else { :behind }
}

fn has_same_time(theirs: Position, mine: Position) -> Bool {
  theirs.place is not none and theirs.time == mine.time
}

// Nothing else separates two swimmers who have the same time.
fn is_by_swim_off(theirs: Position, mine: Position) -> Bool {
  has_same_time(theirs, mine) and theirs.place != mine.place
}
