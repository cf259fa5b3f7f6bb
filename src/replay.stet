// What each kind of history entry may do to an event's rows, for src/audit.stet. It's the check on
// src/register.stet, src/outcome.stet and src/seeding.stet, so it mustn't call them.
import unicode
import ../share/pool { FinalSize, Heat, Spot }
import ../share/position { Position }
import ../share/readings { Device, Readings }
import ../share/times { Time }
import ../share/words
import ./qualifying
import ./records {
  Correction, Decision, Deed, Effect, Entry, FinalLine, FinalList, Qualifier, Recorded, Relisting,
  Resizing, Result, Retiming, Swim, SwimOffFinish,
}
import ./start_list { Clubs }

pub data Lane {
  spot: Spot,
  swim: Swim,
  readings: Readings?,
  proposal: Correction?,
  result: Result?,
}

// An event's rows. The lanes are in order of heat and lane.
pub data Rows { final_size: FinalSize, lanes: List<Lane>, final_lists: List<FinalList> = [] }

// Returns the rows as the entry leaves them, or none if it couldn't be made or misstates something.
pub fn Rows.after(self, number: Int, entry: Entry, clubs: Clubs) -> Rows? {
  var next = copy self
  next.carry_out(number, entry.deed, clubs) catch _ { return none }
  if entry.lanes.sorted() == @lanes_named_by(entry.deed, next) { next } else { none }
}

type Misstated {}

fn need(is_so: Bool) {
  if not is_so { fail Misstated {} }
}

fn needed<T>(take value: T?) -> T { value else fail Misstated {} }

// The lanes that an entry has to name, in order of heat and lane. `next` are the rows after it.
fn Rows.lanes_named_by(self, deed: Deed, next: Rows) -> List<Spot> {
  match deed {
    :entered(spot, _) | :proposed(spot, _, _) => [spot]
    :ruled(decision) => match decision.ruling {
      :confirm_heat(heat) => @unconfirmed_in(heat)
      :disqualify(spot)
        | :reinstate(spot)
        | :approve(spot)
        | :reject(spot)
        | :reverse_correction(spot)
        | :relist(spot, _, _)
        | :withdraw(spot)
        | :reverse_withdrawal(spot) => [spot]
      :settle_swim_off(order) => order.sorted()
      :reverse_swim_off(_) => @spots_where(lane => {
        decision.answers is some(entry) and lane.result?.finish_in(entry) is not none
      })
      :declare(_) => @spots_where(lane => {
        next.final_lists[@final_lists.size].lines.any(line => line.qualifier.spot == lane.spot)
          or @final_lists.last()?.lane_of(lane.spot) is not none
      })
      :resize(_) => []
    }
  }
}

fn Rows.carry_out(edit self, number: Int, deed: Deed, clubs: Clubs) {
  match deed {
    :entered(spot, added) => @lane(spot).enter(added)
    :proposed(spot, retiming, _) => @lane(spot).propose(number, retiming)
    :ruled(decision) => need(@rule(number, decision, clubs) == decision)
  }
}

// Makes the ruling, and returns all that its entry has to say.
fn Rows.rule(edit self, number: Int, said: Decision, clubs: Clubs) -> Decision {
  var due = Decision { ruling: said.ruling, reason: said.reason, seen: said.seen, answers: none }
  (had_current_list, old_size) = (@has_current_list(), @final_size)
  match said.ruling {
    :confirm_heat(heat) => @confirm(heat)
    :disqualify(spot) => @lane(spot).disqualify(number)
    :reinstate(spot) => due.answers = needed(@lane(spot).official().disqualification.take())
    :approve(spot) => (due.answers, due.retiming) = @lane(spot).approve(number)
    :reject(spot) => (due.answers, due.retiming) = @lane(spot).reject()
    :reverse_correction(spot) => (due.answers, due.retiming) = @lane(spot).reverse_correction()
    :settle_swim_off(order) => @settle_swim_off(number, order)
    :reverse_swim_off(spot) => due.answers = @reverse_swim_off(spot)
    :relist(spot, swimmer, club) => {
      @lane(spot).relist(needed(said.relisting), swimmer, club)
      due.relisting = said.relisting
    }
    :withdraw(spot) => @lane(spot).withdraw(number)
    :reverse_withdrawal(spot) => due.answers = needed(@lane(spot).official().withdrawal.take())
    :declare(draw) => due.issues = @declare(number, draw, clubs)
    :resize(size) => due.resizing = @resize(size)
  }

  // A list has as many lanes as the final had places, so it can't outlast a change of size.
  if had_current_list and (@final_size != old_size or not @is_newest_list_true()) {
    @final_lists[@final_lists.size - 1].superseded_by = number
    due.supersedes = @final_lists.size
  }

  due
}

fn Rows.confirm(edit self, heat: Heat) {
  waiting = @unconfirmed_in(heat)
  need(not waiting.is_empty())
  for spot in waiting {
    edit lane = @lane(spot)
    need(lane.proposal is none)
    recorded = Recorded { time: needed(lane.readings).time() }
    lane.official().recorded = recorded
  }
}

fn Rows.settle_swim_off(edit self, entry: Int, order: [Spot]) {
  need(not order.is_empty() and @lanes.all(lane => lane.is_confirmed()))
  need(order.sorted() == @due_to_swim_off())
  for i, spot in order {
    @lane(spot).official().swim_offs.push(SwimOffFinish { entry, finish: i + 1 })
  }
}

// Returns the number of the swimmer's newest swim-off. A rival may have swum off again since.
fn Rows.reverse_swim_off(edit self, spot: Spot) -> Int {
  undone = needed(@lane(spot).official().swim_offs.last()?.entry)
  for edit lane in @lanes {
    if edit lane.result is some(official) { official.swim_offs.retain(it => it.entry != undone) }
  }

  undone
}

// Returns the number of the list that it issues.
fn Rows.declare(edit self, entry: Int, draw: [Spot], clubs: Clubs) -> Int {
  qualifiers = @qualifiers()
  need(@final_lists.all(list => list.superseded_by is not none))
  need(@lanes.all(lane => lane.is_confirmed() and lane.proposal is none))
  need(@positions().all(it => it.status is not :swim_off) and not qualifiers.is_empty())

  // The lanes are taken in order of their distance from a point just above the middle one.
  middle = (@final_size + 1) / 2
  lanes = List.filled_by(@final_size, i => i + 1).sorted_by(it => (4 * (it - middle) - 1).abs())
  var lines = List<FinalLine>(), lots = List<Spot>()
  for rank in 1..=@final_size + 2 {
    level = qualifiers.filter(it => it.rank == rank).sorted_by(it => draw.find(it.spot) else 0)
    for qualifier in level {
      if level.size > 1 and qualifier.reserve is none { lots.push(qualifier.spot) }
      club = needed(clubs.get(qualifier.club_id))
      lines.push(FinalLine { qualifier, club, lane: lanes.get(lines.size) })
    }
  }

  need(lots == draw)
  @final_lists.push(FinalList { entry, lines })
  @final_lists.size
}

fn Rows.resize(edit self, size: FinalSize) -> Resizing {
  need(size != @final_size and @lanes.any(lane => lane.readings is not none))
  Resizing { from: replace(edit @final_size, size), to: size }
}

fn Lane.enter(edit self, added: Readings) {
  if @readings is some(saved) {
    need(added != (Readings {}))
    need(Device.all.all(it => added.of(it) is none or saved.of(it) is none))
  }

  @readings = (@readings else Readings {}).filled_from(added)
}

fn Lane.propose(edit self, entry: Int, retiming: Retiming) {
  need(@proposal is none and retiming.from == @time() and retiming.to != @time())
  @proposal = Correction { entry, time: retiming.to }
}

// Each of these three returns the entry that it answers, and what became of the time.
fn Lane.approve(edit self, entry: Int) -> (Int, Retiming) {
  (proposal, from) = (needed(@proposal.take()), @time())
  @official().corrections.push(Correction { entry, time: proposal.time })
  (proposal.entry, Retiming { from, to: @time() })
}

fn Lane.reject(edit self) -> (Int, Retiming) {
  (needed(@proposal.take()).entry, Retiming { from: @time(), to: @time() })
}

fn Lane.reverse_correction(edit self) -> (Int, Retiming) {
  from = @time()
  undone = needed(@official().corrections.pop())
  (undone.entry, Retiming { from, to: @time() })
}

fn Lane.disqualify(edit self, entry: Int) {
  edit result = @official()
  need(result.disqualification is none)
  result.disqualification = entry
}

fn Lane.withdraw(edit self, entry: Int) {
  edit result = @official()
  need(result.withdrawal is none and result.disqualification is none and result.time() is not none)
  result.withdrawal = entry
}

// The entry has to go from the swimmer who was saved to the one who was typed.
fn Lane.relist(edit self, change: Relisting, swimmer: Str, club: Str) {
  Relisting { from, to } = change
  need(@readings is not none and from.is_of(@swim) and from != to)
  need(to.swimmer == unicode.trim(swimmer) and words.key_of(to.club) == words.key_of(club))
  entered_as = @swim.entered_as else @swim.swimmer
  @swim = Swim { swimmer: to.swimmer, club_id: to.club_id, entered_as }
}

// The result of a lane that has been entered. It starts empty, when a ruling first changes it.
fn Lane.official(edit self) -> edit Result fails Misstated {
  need(@readings is not none)
  if @result is none { @result = Result {} }
  @result else panic("it has just been given one")
}

// The official time, or the one that the readings would give.
fn Lane.time(self) -> Time? {
  entered = needed(@readings)
  if @result is some(official) and official.is_timed() { official.time() } else { entered.time() }
}

fn Lane.is_confirmed(self) -> Bool { @result?.recorded is not none }

fn Rows.lane(edit self, spot: Spot) -> edit Lane fails Misstated {
  @lanes[needed(@lanes.find_where(lane => lane.spot == spot))]
}

fn Rows.spots_where(self, is_wanted: fn(Lane) -> Bool) -> List<Spot> {
  @lanes.filter(is_wanted).map(lane => lane.spot)
}

fn Rows.unconfirmed_in(self, heat: Heat) -> List<Spot> {
  @spots_where(lane => lane.spot.heat == heat and not lane.is_confirmed())
}

// Those who are tied for the last place or, if nobody is, for reserve.
fn Rows.due_to_swim_off(self) -> List<Spot> {
  positions = @positions()
  is_last_place_tied = positions.any(it => it.status is :swim_off)
  var tied = List<Spot>()
  for i, it in positions {
    is_tied = if is_last_place_tied { it.status is :swim_off } else { it.reserve == :tied }
    if is_tied { tied.push(@lanes[i].spot) }
  }

  tied
}

fn Rows.has_current_list(self) -> Bool {
  @final_lists.last() is some(newest) and newest.superseded_by is none
}

fn Rows.is_newest_list_true(self) -> Bool {
  @final_lists.last() is some(newest)
    and newest.lines.map(line => copy line.qualifier).sorted_by(it => it.spot) == @qualifiers()
}

fn Rows.qualifiers(self) -> List<Qualifier> {
  (positions, order) = (@positions(), qualifying.order(@results(), @final_size))
  List.filled_by(@lanes.size, i => i).filter_map(i => {
    (Lane { spot, swim, .. }, Position { status, time, reserve, .. }) = (@lanes[i], positions[i])
    if status is not :in_final and reserve is none { return none }
    Qualifier {
      spot,
      swimmer: swim.swimmer,
      club_id: swim.club_id,
      time: try time,
      rank: try order[i].place,
      reserve,
    }
  })
}

// Every change to anyone's time, place, or spot in the final or as a reserve.
pub fn Rows.moves_to(self, next: Rows) -> List<Effect> {
  var moves = List<Effect>()
  if @final_size == next.final_size and @results() == next.results() { return moves }
  (before, after) = (@positions(), next.positions())
  for i, lane in @lanes {
    if before[i] != after[i] {
      moves.push(Effect { spot: lane.spot, before: before[i], after: after[i] })
    }
  }

  moves
}

fn Rows.results(self) -> List<Result?> { @lanes.map(lane => copy lane.result) }

fn Rows.positions(self) -> List<Position> { qualifying.positions(@results(), @final_size) }
