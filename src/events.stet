// What the board shows of an event.
import fields
import server/backend { User }
import ../share/pool { Spot }
import ../share/readings { Readings }
import ./access { Action }
import ./history { ShownEntry }
import ./sheet { Lane }
import ./state { State }

pub data LaneRow { key spot: Spot, swimmer: Text, club: Text, readings: Readings? }

pub LaneRow is fields.Fields

pub data EventTitle { id: Int, name: Text, meet_id: Int, meet_name: Text, final_size: Int }

pub data Board {
  event: EventTitle,
  lanes: List<LaneRow>,  // in order of heat and lane
  history: List<ShownEntry>,
  allowed: List<Action>,
}

export query board(user: User, db: State, id: Int) -> Board {
  results = sheet.load(db, id)
  Board {
    event: title(db, id),
    lanes: results.lanes.map(lane => lane_row(db, lane)),
    history: history.newest_first(db, id, results),
    allowed: access.allowed(user),
  }
}

pub fn title(db: State, id: Int) -> EventTitle {
  event = db.event(id)
  meet_name = db.meet(event.meet_id).name
  EventTitle {
    id,
    name: event.name,
    meet_id: event.meet_id,
    meet_name,
    final_size: event.final_size,
  }
}

fn lane_row(db: State, lane: Lane) -> LaneRow {
  LaneRow {
    spot: lane.spot,
    swimmer: lane.swimmer,
    club: db.clubs.get(lane.club_id) else panic("a club is added with its first swimmer"),
    readings: lane.readings,
  }
}
