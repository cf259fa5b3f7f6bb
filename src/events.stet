// What the board shows of an event.
import fields
import server/backend { User }
import ../share/pool { FinalSize, Spot }
import ../share/position { Position }
import ../share/readings { Readings }
import ../share/times { Time }
import ../share/words { Name }
import ./access { Action }
import ./first_version
import ./history { ShownEntry }
import ./records { SwimOffFinish }
import ./sheet { Lane, Sheet }
import ./state { State }

pub data LaneRow {
  key spot: Spot,
  swimmer: Text,
  entered_as: Text?,  // the name that the lane was first entered under, if that's another
  club: Text,
  is_own: Bool,  // whether the reader coaches this swimmer
  readings: Readings?,
  position: Position,
  is_confirmed: Bool,
  is_tied: Bool,
  is_corrected: Bool,
  has_swum_off: Bool,
  is_withdrawn: Bool,  // even while the swimmer has no place
  final_lane: Int?,    // if she's a finalist on a start list that's current
  proposal: Int?,      // the number of the entry, if a correction is waiting
}

pub LaneRow is fields.Fields

pub data EventTitle { id: Int, name: Name, meet_id: Int, meet_name: Text, final_size: FinalSize }

pub data Progress { heats: Int, official_heats: Int, heats_to_confirm: Int }

// How many start lists the final has had. It's provisional unless the newest is current.
pub data Declared { lists: Int, is_current: Bool }

pub data Board {
  event: EventTitle,
  lanes: List<LaneRow>,  // in order of heat and lane
  progress: Progress,
  cut: Time?,
  declared: Declared,
  history: List<ShownEntry>,
  latest_entry: Int,
  allowed: List<Action>,
}

export query board(user: User, db: State, id: Int) -> Board {
  // The board has everyone on the start list, with the name and the time that are saved for them.
  claim if succeeds {
    every spot: Spot {
      (db.swims.row((id, spot)) is not none) == result.lanes.any(lane => lane.spot == spot)
    }
  }

  claim if succeeds {
    every lane in result.lanes {
      lane.swimmer == db.swims.row((id, lane.spot))?.swimmer
        and lane.position.time == db.results.row((id, lane.spot))?.time()
    }
  }

  // Its final is no larger than the event's, and nobody is in it ahead of someone faster who hasn't
  // withdrawn. Only a swim-off that's on record breaks a tie for it.
  claim if succeeds {
    db.events.row(id) is some(event)
      and result.lanes.count(lane => lane.position.status is :in_final) <= event.final_size
  }

  claim if succeeds {
    every finalist in result.lanes {
      every other in result.lanes {
        if finalist.position.status is :in_final
            and db.results.row((id, other.spot)) is some(official)
            and official.disqualification is none
            and official.withdrawal is none
            and official.time() is some(time)
            and time <= (finalist.position.time else 0) {
          other.position.status is :in_final
            or (time == finalist.position.time and has_beaten(db, id, finalist.spot, other.spot))
        }
      }
    }
  }

  // A withdrawn swimmer is never a finalist or a reserve.
  claim if succeeds {
    every lane in result.lanes {
      if db.results.row((id, lane.spot))?.withdrawal is not none {
        lane.position.status is not :in_final and lane.position.reserve is none
      }
    }
  }

  sheet = sheet.load(db, id)
  proof ties_go_by_the_record(db, id, sheet)
  Board {
    event: title(db, id),
    lanes: lane_rows(db, user, sheet),
    progress: progress(sheet),
    cut: cut(sheet),
    declared: declared(sheet),
    history: history.newest_first(db, id, sheet),
    latest_entry: db.latest_entry(id),
    allowed: access.allowed(user),
  }
}

spec fn has_beaten(db: State, id: Int, winner: Spot, loser: Spot) -> Bool {
  opaque
  any entry: Int {
    any won: Int {
      any lost: Int {
        first_version.is_on_record(db, id, winner, SwimOffFinish { entry, finish: won })
          and first_version.is_on_record(db, id, loser, SwimOffFinish { entry, finish: lost })
          and won < lost
      }
    }
  }
}

proof fn ties_go_by_the_record(db: State, id: Int, sheet: Sheet) {
  require every lane in sheet.lanes { lane.is_saved_in(db, id) }
  claim every i, a in sheet.positions() {
    every j, b in sheet.positions() {
      if a.status is :in_final and b.status is :swim_off | :out and a.time == b.time {
        has_beaten(db, id, sheet.lanes[i].spot, sheet.lanes[j].spot)
      }
    }
  }

  prove every i, winner in sheet.results() {
    every j, loser in sheet.results() {
      every entry: Int {
        if winner?.finish_in(entry) is some(won)
            and loser?.finish_in(entry) is some(lost)
            and won < lost {
          has_beaten(db, id, sheet.lanes[i].spot, sheet.lanes[j].spot)
        }
      }
    }
  }
}

pub fn title(db: State, id: Int) -> EventTitle {
  event = db.event(id)
  meet_name = db.meet(event.meet_id).name
  EventTitle {
    id,
    name: event.name,
    meet_id: event.meet_id,
    meet_name,
    final_size: event.final_size,
  }
}

pub fn progress(sheet: Sheet) -> Progress {
  heats = sheet.heats_with(_ => true)
  unofficial = sheet.heats_with(lane => not lane.is_confirmed())
  unfinished = sheet.heats_with(lane => lane.readings is none)
  Progress {
    heats: heats.size,
    official_heats: heats.size - unofficial.size,
    heats_to_confirm: unofficial.size - unfinished.size,
  }
}

pub fn declared(sheet: Sheet) -> Declared {
  Declared { lists: sheet.final_lists.size, is_current: sheet.current_list() is not none }
}

// The time that holds the last place in the final, once there are enough times to fill it.
pub fn cut(sheet: Sheet) -> Time? {
  ranked = sheet.positions().filter(it => it.place is not none and it.status is not :withdrawn)
  ranked.filter_map(it => it.time).sorted().get(sheet.final_size - 1)
}

pub fn lane_rows(db: State, user: User, sheet: Sheet) -> List<LaneRow> {
  claim result.size == sheet.lanes.size
  claim every i, row in result {
    row.spot == sheet.lanes[i].spot
      and row.swimmer == sheet.lanes[i].swimmer
      and row.position == sheet.positions()[i]
  }

  positions = sheet.positions()
  List.filled_by(
    sheet.lanes.size,
    i => lane_row(db, user, sheet, sheet.lanes[i], positions[i], positions),
  )
}

fn lane_row(
  db: State,
  user: User,
  sheet: Sheet,
  lane: Lane,
  position: Position,
  all: [Position],
) -> LaneRow {
  LaneRow {
    spot: lane.spot,
    swimmer: lane.swimmer,
    entered_as: if lane.entered_as == lane.swimmer { none } else { lane.entered_as },
    club: db.clubs.get(lane.club_id) else panic("a club is added with its first swimmer"),
    is_own: access.club_of(db, user) == lane.club_id,
    readings: lane.readings,
    position,
    is_confirmed: lane.is_confirmed(),
    is_tied: position.place is not none and all.count(it => it.place == position.place) > 1,
    is_corrected: lane.result is some(official) and not official.corrections.is_empty(),
    has_swum_off: lane.result?.swim_offs.is_empty() == false,
    is_withdrawn: lane.result?.withdrawal is not none,
    final_lane: sheet.current_list()?.lane_of(lane.spot),
    proposal: lane.proposal?.entry,
  }
}
