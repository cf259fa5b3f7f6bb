// A small meet for scenes to start from, and the steps that they share.
import calls { Seen }
import server/scenarios { TestClient }
import ../share/pool { Heat, LaneNumber, Spot }
import ./account { signed_in }
import ./events { Board }
import ./people { invited }
import ./setup { meet_day }
import ./timing { TypedReadings }

// Five swimmers, for two places in the final.
const start_list = """
  1, 3, Ada, Otters
  1, 4, Bea, Herons
  1, 5, Cleo, Otters
  2, 3, Dot, Herons
  2, 4, Eve, Pikes
  """

pub const event = 1
pub const ada = Spot { heat: 1, lane: 3 }
pub const bea = Spot { heat: 1, lane: 4 }
pub const cleo = Spot { heat: 1, lane: 5 }
pub const dot = Spot { heat: 2, lane: 3 }
pub const eve = Spot { heat: 2, lane: 4 }

pub data Desk { referee: TestClient, operator: TestClient }

pub fn open_desk() -> Desk {
  referee = signed_in("referee")
  meet = referee.send(Server.setup.add_meet("Spring Gala", meet_day))
  _ = referee.send(Server.setup.add_event(meet, "100 Free", 2, start_list))
  Desk { referee, operator: invited("Otto", :operator).0 }
}

pub fn Desk.board(self) -> Board { @referee.send(Server.events.board(event)) }

pub fn Desk.enter(self, spot: Spot, typed: TypedReadings) {
  swimmer = @board().lanes.first_where(lane => lane.spot == spot)?.swimmer else ""
  @operator.send(Server.timing.enter(event, spot, Seen.of(swimmer), typed))
}
