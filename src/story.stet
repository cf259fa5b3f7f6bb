// One swimmer's story: every entry about their swim, and every entry about someone else's that
// moved them.
import calls
import server/backend { User }
import ../share/pool { Spot }
import ../share/position { Position }
import ../share/times
import ./access { Action }
import ./events { EventTitle, LaneRow }
import ./history { Move, ShownEntry }
import ./records { Effect, Entry }
import ./sheet { Sheet }
import ./state { State }
import ./swim_offs { SwimOff }

pub data Chapter {
  entry: ShownEntry,
  is_own: Bool,        // whether the entry is about this swim
  move: Move?,         // what it did to this swimmer
  causes: List<Text>,  // who passed them or fell back, if it's about someone else's
}

pub data Story {
  event: EventTitle,
  lane: LaneRow,
  chapters: List<Chapter>,  // newest first
  latest_entry: Int,
  allowed: List<Action>,
}

// allow(mass-assignment): a Spot only says which lane is meant.
export query of_swim(user: User, db: State, event_id: Int, spot: Spot) -> Story {
  results = sheet.load(db, event_id)
  lane = events.lane_rows(db, user, results).first_where(row => row.spot == spot)
    else fail calls.not_found("Nobody is in {spot.words()}.")

  Story {
    event: events.title(db, event_id),
    lane,
    chapters: chapters_of(db, event_id, results, spot),
    latest_entry: db.latest_entry(event_id),
    allowed: access.allowed(user),
  }
}

pub fn chapters_of(db: State, event_id: Int, results: Sheet, spot: Spot) -> List<Chapter> {
  var chapters = List<Chapter>(), positions = results.positions()
  swum = swim_offs.oldest_first(db, event_id)
  for shown in history.newest_first(db, event_id, results) {
    entry = db.entry(event_id, shown.number)
    everyone = undo(results, edit positions, entry)
    told = chapter(results, spot, entry, shown, everyone, swum) else continue
    chapters.push(told)
  }

  chapters
}

// Says which swim-off settled this tie just after that entry, if the event has had more than one.
fn cite(swum: [SwimOff], number: Int, tied: [Spot]) -> Text {
  if swum.size > 1 and swim_offs.deciding(swum, number, tied) is some(entry) {
    " (#{entry})"
  } else {
    ""
  }
}

// Winds the positions back to before the entry, and returns everyone's change. That includes those
// who didn't move, since a swim-off can put one of them ahead of someone who did.
fn undo(results: Sheet, edit positions: List<Position>, entry: Entry) -> List<Effect> {
  earlier = Map.of(entry.effects, effect => (effect.spot, effect.before))
  var everyone = List<Effect>()
  for i, lane in results.lanes {
    before = earlier.get(lane.spot) else positions[i]
    everyone.push(Effect { spot: lane.spot, before, after: replace(edit positions[i], before) })
  }

  everyone
}

// Returns none if the entry has nothing to do with this swimmer.
fn chapter(
  results: Sheet,
  spot: Spot,
  entry: Entry,
  shown: ShownEntry,
  everyone: [Effect],
  swum: [SwimOff],
) -> Chapter? {
  is_own = entry.lanes.has(spot)
  effect = entry.effects.first_where(it => it.spot == spot)
  if effect is none and not is_own { return none }

  var causes = List<Text>()
  if not is_own and effect is some(mine) {
    tied_before = everyone.filter(it => has_same_time(it.before, mine.before)).map(it => it.spot)
    tied_after = everyone.filter(it => has_same_time(it.after, mine.after)).map(it => it.spot)
    cited = Cited {
      before: cite(swum, shown.number - 1, tied_before),
      after: cite(swum, shown.number, tied_after),
    }

    causes = everyone.filter_map(theirs => cause(results, mine, theirs, cited))
  }

  Chapter { entry: shown, is_own, move: effect.map(it => history.move_of(results, it)), causes }
}

type Relation = ahead | level | behind

// Someone who has no place counts as behind.
fn relation(theirs: Position, mine: Position) -> Relation {
  (their_place, my_place) = (theirs.place else return :behind, mine.place else return :ahead)
  if their_place == my_place { return :level }
  if their_place < my_place { :ahead } else { :behind }
}

fn has_same_time(theirs: Position, mine: Position) -> Bool {
  theirs.place is not none and theirs.time == mine.time
}

// Nothing else separates two swimmers who have the same time.
fn is_by_swim_off(theirs: Position, mine: Position) -> Bool {
  has_same_time(theirs, mine) and theirs.place != mine.place
}

data Cited { before: Text, after: Text }

fn cause(results: Sheet, mine: Effect, theirs: Effect, cited: Cited) -> Text? {
  now = relation(theirs.after, mine.after)
  if now == relation(theirs.before, mine.before) { return none }

  name = results.name_in(theirs.spot)
  if theirs.after.place is none { return "{name} left the standings" }
  if is_by_swim_off(theirs.after, mine.after) {
    return "the swim-off against {name} counts again{cited.after}"
  }

  if now is :level and is_by_swim_off(theirs.before, mine.before) {
    return "the swim-off against {name} no longer counts{cited.before}"
  }

  time = times.show_or_none(theirs.after.time)
  match now {
    :ahead => "{name} went ahead with {time}"
    :level => "{name} is now level, with {time}"
    :behind => "{name} dropped behind with {time}"
  }
}
