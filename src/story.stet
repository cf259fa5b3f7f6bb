// One swimmer's story: every entry about their swim, and every other entry that moved them.
import calls
import server/backend { User }
import ../share/pool { FinalSize, Spot }
import ../share/position { Position }
import ./access { Action }
import ./causes { Shift }
import ./events { Declared, EventTitle, LaneRow }
import ./final_sizes
import ./history { LaneChange, Move, ShownEntry }
import ./records { Effect, Entry }
import ./sheet { Sheet }
import ./state { State }

pub data Chapter {
  entry: ShownEntry,
  move: Move?,            // what it did to this swimmer
  causes: List<Text>,     // what moved them, such as who passed them, unless their own result did
  lane: LaneChange?,      // their lane before and after, if it declares the final
  final_size: FinalSize,  // as the entry left it
}

pub data Story {
  event: EventTitle,
  lane: LaneRow,
  declared: Declared,
  chapters: List<Chapter>,  // newest first
  latest_entry: Int,
  allowed: List<Action>,
}

// allow(mass-assignment): a Spot only says which lane is meant.
export query of_swim(user: User, db: State, event_id: Int, spot: Spot) -> Story {
  sheet = sheet.load(db, event_id)
  lane = events.lane_rows(db, user, sheet).first_where(row => row.spot == spot)
    else fail calls.not_found("Nobody is in {spot.words()}.")

  Story {
    event: events.title(db, event_id),
    lane,
    declared: events.declared(sheet),
    chapters: chapters_of(db, event_id, sheet, spot),
    latest_entry: db.latest_entry(event_id),
    allowed: access.allowed(user),
  }
}

pub fn chapters_of(db: State, event_id: Int, sheet: Sheet, spot: Spot) -> List<Chapter> {
  (swum, sizes) = (causes.swim_offs_in(db, event_id, sheet), final_sizes.load(db, event_id))
  var chapters = List<Chapter>(), positions = sheet.positions()
  for shown in history.newest_first(db, event_id, sheet) {
    (number, entry) = (shown.number, db.entry(event_id, shown.number))
    everyone = undo(sheet, edit positions, entry)
    effect = entry.effects.first_where(it => it.spot == spot)
    if effect is none and not entry.lanes.has(spot) { continue }

    chapters.push(Chapter {
      entry: shown,
      move: effect.map(mine => history.move_of(sheet, mine)),
      causes: match effect {
        some(mine) => causes.of(sheet, swum, entry, Shift { number, mine, everyone })
        none => []
      },
      lane: shown.issues.map(list => lane_change(sheet, list, spot)),
      final_size: sizes.after(number),
    })
  }

  chapters
}

// Winds the positions back to before the entry, and returns each swimmer's before and after.
fn undo(sheet: Sheet, edit positions: List<Position>, entry: Entry) -> List<Effect> {
  earlier = Map.of(entry.effects, effect => (effect.spot, effect.before))
  var everyone = List<Effect>()
  for i, lane in sheet.lanes {
    before = earlier.get(lane.spot) else positions[i]
    everyone.push(Effect { spot: lane.spot, before, after: replace(edit positions[i], before) })
  }

  everyone
}

// Her lane on the final's start list with this number, and on the one before.
fn lane_change(sheet: Sheet, number: Int, spot: Spot) -> LaneChange {
  history.lane_change(sheet, sheet.final_lists[..number - 1], sheet.final_lists[number - 1], spot)
}
