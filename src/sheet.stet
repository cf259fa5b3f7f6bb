// An event's results sheet: all that's known about each of its lanes, as one plain value.
import calls
import ../share/direction { isolated }
import ../share/pool { FinalSize, Heat, Spot }
import ../share/position { Position }
import ../share/readings { Readings }
import ../share/times { Time }
import ../share/words { Name }
import ./first_version
import ./qualifying
import ./records { Correction, FinalList, Result, Swim }
import ./state { State }

pub data Lane {
  spot: Spot,
  swimmer: Name,
  club_id: Text,
  entered_as: Name?,
  readings: Readings?,
  proposal: Correction?,
  result: Result?,
}

// The lanes are in order of heat and lane, and the final's start lists are oldest first.
pub data Sheet { final_size: FinalSize, lanes: List<Lane>, final_lists: List<FinalList> }

pub fn load(db: State, event_id: Int) -> Sheet {
  claim if succeeds {
    every lane in result.lanes { lane.is_saved_in(db, event_id) }
  }

  claim if succeeds {
    db.events.row(event_id)?.final_size == result.final_size and every spot: Spot {
      (db.swims.row((event_id, spot)) is not none) == result.lanes.any(lane => lane.spot == spot)
    }
  }

  swims = db.swims.all().under(event_id).to_list()
  to_recall = first_version.to_recall(db, event_id)
  lanes = swims.map(((key, swim)) => {
    Lane {
      spot: key.1,
      swimmer: swim.swimmer,
      club_id: swim.club_id,
      entered_as: swim.entered_as,
      readings: db.readings.get(key),
      proposal: db.proposals.get(key),
      result: first_version.recalled(db.results.get(key), key.1, to_recall),
    }
  })

  prove every lane in lanes {
    first_version.is_recall_of(lane.result, db, event_id, lane.spot)
  } by {
    first_version.recalls_the_record(db, event_id, lane.spot)
  }

  final_lists = db.final_lists.all().under(event_id).values()
  Sheet { final_size: db.event(event_id).final_size, lanes, final_lists }
}

pub spec fn Lane.is_saved_in(self, db: State, event_id: Int) -> Bool {
  @swim() == db.swims.row((event_id, @spot))
    and @readings == db.readings.row((event_id, @spot))
    and @proposal == db.proposals.row((event_id, @spot))
    and first_version.is_recall_of(@result, db, event_id, @spot)
}

pub fn Sheet.lane(self, spot: Spot) -> Lane {
  found = @lanes.first_where(lane => lane.spot == spot)
  copy (found else fail calls.not_found("Nobody is in {spot.words()}."))
}

// For a lane that the history names.
pub fn Sheet.name_in(self, spot: Spot) -> Text {
  @lanes.first_where(lane => lane.spot == spot)?.swimmer
    else panic("a lane that's been entered stays")
}

// Her name, for a sentence.
pub fn Sheet.mention(self, spot: Spot) -> Text { isolated(@name_in(spot)) }

pub fn Sheet.results(self) -> List<Result?> { @lanes.map(lane => copy lane.result) }

pub fn Sheet.positions(self) -> List<Position> { qualifying.positions(@results(), @final_size) }

// Only the newest of the final's start lists can be current.
pub fn Sheet.current_list(self) -> read FinalList? {
  newest = try @final_lists.last()
  if newest.superseded_by is none { newest } else { none }
}

pub fn Sheet.heats_with(self, is_wanted: fn(Lane) -> Bool) -> Set<Heat> {
  Set.of(@lanes.filter(is_wanted).map(lane => lane.spot.heat))
}

pub fn Sheet.tied_for_last_place(self) -> List<Lane> {
  @lanes_at(@positions(), it => it.status is :swim_off)
}

// Those who are tied for the last place or, if nobody is, those who are tied for reserve.
pub fn Sheet.next_to_swim_off(self) -> List<Lane> {
  positions = @positions()
  tied = @lanes_at(positions, it => it.status is :swim_off)
  if tied.is_empty() { @lanes_at(positions, it => it.reserve == :tied) } else { tied }
}

fn Sheet.lanes_at(self, positions: [Position], is_wanted: fn(Position) -> Bool) -> List<Lane> {
  var found = List<Lane>()
  for i, lane in @lanes {
    if is_wanted(positions[i]) { found.push(lane) }
  }

  found
}

pub fn Lane.swim(self) -> Swim {
  Swim { swimmer: @swimmer, club_id: @club_id, entered_as: @entered_as }
}

pub fn Lane.mention(self) -> Text { isolated(@swimmer) }

pub fn Lane.is_confirmed(self) -> Bool { @result?.recorded is not none }

pub fn Lane.entered(self) -> Readings {
  @readings else fail calls.invalid("{@mention()}'s lane hasn't been entered yet.")
}

// What has been ruled about a lane that's been entered, which may be nothing yet.
pub fn Lane.result_so_far(self) -> Result {
  _ = @entered()
  copy (@result else Result {})
}

// The lane's official time, or else the one that its readings would give it.
pub fn Lane.time_so_far(self) -> Time? {
  result = @result_so_far()
  if result.is_timed() { result.time() } else { @entered().time() }
}
