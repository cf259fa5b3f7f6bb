// Small meets for scenes to start from, and the steps that they share.
import calls { CallError, Edit, ExportCall, Seen }
import server/scenarios { TestClient }
import ../share/pool { FinalSize, Spot }
import ../share/position { Status }
import ../share/ruling { Ruling }
import ../share/times { TypedTime }
import ./account { signed_in }
import ./events { Board, LaneRow }
import ./finals { ShownList }
import ./people { invited }
import ./setup { EventDetails, meet_day }
import ./timing { TypedCorrection, TypedReadings }
import ./notes
import ./rulings { Preview }
import ./story { Chapter }

pub const event = 1

// Each swimmer has the same lane in all of the meets below.
pub const ada = Spot { heat: 1, lane: 1 }
pub const bea = Spot { heat: 1, lane: 2 }
pub const cleo = Spot { heat: 1, lane: 3 }
pub const dot = Spot { heat: 1, lane: 4 }
pub const eve = Spot { heat: 1, lane: 5 }
pub const fay = Spot { heat: 1, lane: 6 }
pub const gia = Spot { heat: 1, lane: 7 }
pub const hal = Spot { heat: 2, lane: 3 }
pub const ivy = Spot { heat: 2, lane: 4 }

// A note that only the officials and the swimmer's own coaches may read.
pub const secret = "She said that her shoulder hurt"

pub data Desk { referee: TestClient, operator: TestClient }

const two_heats = """
  1, 1, Ada, Otters
  1, 2, Bea, Herons
  1, 3, Cleo, Otters
  2, 3, Hal, Herons
  2, 4, Ivy, Pikes
  """

// Five swimmers from three clubs, in two heats that haven't been swum.
pub fn open_desk(final_size: FinalSize = 2) -> Desk { desk_for(two_heats, final_size) }

// One heat of Otters, from Ada on, that hasn't been swum.
pub fn one_heat(swimmers: Int = 7, final_size: FinalSize = 1) -> Desk {
  names = ["Ada", "Bea", "Cleo", "Dot", "Eve", "Fay", "Gia"]
  desk_for(List.filled_by(swimmers, i => "1, {i + 1}, {names[i]}, Otters").join("\n"), final_size)
}

// Such a heat with these touchpads, in an entry each.
pub fn timed_heat(final_size: FinalSize, pads: [TypedTime]) -> Desk {
  desk = one_heat(swimmers: pads.size, final_size: final_size)
  for i, lane in desk.board().lanes { desk.touch([(lane.spot, pads[i])]) }
  desk
}

// The same, with one more entry that confirms it.
pub fn confirmed_heat(final_size: FinalSize, pads: [TypedTime]) -> Desk {
  desk = timed_heat(final_size, pads)
  desk.rule(:confirm_heat(1))
  desk
}

pub const a_second_apart: List<TypedTime> = [
  "59.00", "1:00.00", "1:01.00", "1:02.00", "1:03.00", "1:04.00", "1:05.00",
]

// Ada to Gia, confirmed in that order, in eight entries.
pub fn heat_of_seven(final_size: FinalSize = 4) -> Desk {
  confirmed_heat(final_size, a_second_apart)
}

pub fn desk_for(starters: Str, final_size: FinalSize) -> Desk {
  referee = signed_in("referee")
  meet = referee.send(Server.setup.add_meet("Spring Gala", meet_day))
  _ = referee.send(Server.setup.add_event(meet, "100 Free", final_size, starters))
  Desk { referee, operator: invited("Otto", :operator).0 }
}

pub fn Desk.board(self) -> Board { @referee.send(Server.events.board(event)) }

// A swimmer's story, newest first.
pub fn Desk.story(self, spot: Spot) -> List<Chapter> {
  @referee.send(Server.story.of_swim(event, spot)).chapters
}

pub fn Desk.preview(self, ruling: Ruling) -> Preview {
  @referee.send(Server.rulings.preview(event, ruling, @board().latest_entry))
}

pub fn Desk.enter(self, spot: Spot, typed: TypedReadings) {
  swimmer = @board().lanes.first_where(lane => lane.spot == spot)?.swimmer else ""
  @operator.send(Server.timing.enter(event, spot, Seen.of(swimmer), typed))
}

// Enters just the touchpad's time for each of these lanes.
pub fn Desk.touch(self, times: [(Spot, TypedTime)]) {
  for (spot, pad) in times { @enter(spot, TypedReadings { pad }) }
}

// Rules from a screen that's up to date.
pub fn Desk.rule(self, ruling: Ruling) {
  @referee.send(Server.rulings.sign(event, ruling, @board().latest_entry, "As seen from the deck"))
}

// Returns why the referee's ruling is refused.
pub fn Desk.refusal(self, ruling: Ruling) -> Text { @refusal_to(@referee, ruling).message }

// Whether the ruling is refused for coming from a screen whose newest entry was `seen`.
pub fn Desk.is_outdated(self, ruling: Ruling, seen: Int) -> Bool {
  @refusal_to(@referee, ruling, seen: seen).code == "changed_elsewhere"
}

// Has this person try a ruling, and checks that it's refused and alters nothing.
pub fn Desk.refusal_to(self, caller: TestClient, ruling: Ruling, seen: Int? = none) -> CallError {
  before = @board()
  signing = Server.rulings.sign(event, ruling, seen else before.latest_entry, "As seen")
  caller.send(signing) catch refusal {
    expect @board() == before
    return refusal
  }

  panic("the ruling was made")
}

pub fn Desk.propose(self, spot: Spot, time: TypedTime) {
  @operator.send(Server.timing.propose(event, spot, TypedCorrection { time, reason: "Soft touch" }))
}

pub fn Desk.correct(self, spot: Spot, time: TypedTime) {
  @propose(spot, time)
  @rule(:approve(spot))
}

// Swims and confirms the two heats, in seven entries. The order is Bea, Hal, Ada, Cleo and Ivy.
pub fn Desk.after_heats(take self) -> Desk {
  @touch([(ada, "61.00"), (bea, "60.00"), (cleo, "62.00")])
  @rule(:confirm_heat(1))
  @touch([(hal, "60.50"), (ivy, "63.00")])
  @rule(:confirm_heat(2))
  self
}

// Has each person try the calls whose arguments a two-worlds test can't guess, after the heats. The
// referee then sends any that was refused, to show that only the role was wrong.
pub fn Desk.try_calls(self, people: [TestClient]) {
  @try_call(people, Server.notes.on_swim(event, ada))
  @try_call(people, Server.story.of_swim(event, ada))
  @try_call(people, Server.rulings.preview(event, :disqualify(ada), 0))

  details = EventDetails { name: "200 Free", final_size: 2 }
  unswum = @referee.send(Server.setup.add_event(1, details.name, details.final_size, two_heats))
  resized = Edit.of(details, EventDetails { ..details, final_size: 3 })
  @try_call(people, Server.setup.change_event(unswum, resized))
  @try_call(people, Server.setup.add_swimmers(event, "3, 3, Joy, Otters"))
  watch = TypedReadings { watch_1: "61.05" }
  @try_call(people, Server.timing.enter(event, ada, Seen.of("Ada"), watch))
  correction = TypedCorrection { time: "59.00", reason: "Soft touch" }
  @try_call(people, Server.timing.propose(event, ada, correction))
  @try_call(people, Server.rulings.sign(event, :approve(ada), @board().latest_entry, "Agreed"))
}

fn Desk.try_call<T: Owned>(self, people: [TestClient], call: ExportCall<T>) {
  statuses = people.map(person => person.post_call(call).status())
  expect statuses.has(200) or @referee.post_call(call).status() == 200
}

// Each lane's place and status, in the start list's order.
pub fn Desk.standings(self) -> Text {
  lanes = @board().lanes.map(lane => match lane.position.place {
    some(place) => "{lane.swimmer} {place} {lane.position.status.name}"
    none => "{lane.swimmer} {lane.position.status.name}"
  })

  lanes.join(", ")
}

// Whom the newest entry moved into or out of the final.
pub fn Desk.last_moves(self) -> List<Text> {
  @board().history[0].consequences.moves
    .filter_map(move => "{move.swimmer} {(try move.crossing).name}")
}

pub fn Desk.row(self, name: Str) -> LaneRow {
  copy (@board().lanes.first_where(lane => lane.swimmer == name) else panic("she's listed"))
}

// Those who have this status, in the start list's order.
pub fn Desk.named(self, status: Status) -> Text {
  @board().lanes.filter(it => it.position.status == status).map(it => copy it.swimmer).join(" ")
}

// As in "Eve first, Fay second", in the start list's order.
pub fn Desk.reserves(self) -> Text {
  @board().lanes.filter_map(it => "{it.swimmer} {(try it.position.reserve).name}").join(", ")
}

pub fn Desk.final_list(self, number: Int) -> ShownList {
  @operator.send(Server.finals.start_list(event, number))
}

// Who is in each lane of that start list, from lane 1 up, and then its reserves.
pub fn Desk.seeding(self, number: Int) -> Text {
  ShownList { lanes, reserves, superseded, .. } = @final_list(number)
  parts = lanes.map(it => copy (it.finalist?.swimmer else "empty"))
    + reserves.map(it => "{it.reserve.name} {it.entrant.swimmer}")
  parts.join(", ") + if superseded is none { "" } else { " (superseded)" }
}
