// What each kind of history entry may do to an event's rows, for src/audit.stet. It's the check on
// src/register.stet, src/outcome.stet and src/seeding.stet, so it mustn't call them.
import unicode
import ../share/pool { FinalSize, Spot }
import ../share/position { Position }
import ../share/readings { Device, Readings }
import ../share/times { Time }
import ../share/words
import ./qualifying
import ./records {
  Correction, Decision, Deed, Effect, Entry, FinalLine, FinalList, Qualifier, Recorded, Relisting,
  Resizing, Result, Retiming, Swim, SwimOffFinish,
}
import ./start_list { Clubs }

pub data Lane {
  spot: Spot,
  swim: Swim,
  readings: Readings?,
  proposal: Correction?,
  result: Result?,
}

// An event's rows. The lanes are in order of heat and lane.
pub data Rows { final_size: FinalSize, lanes: List<Lane>, final_lists: List<FinalList> = [] }

// Returns the rows as the entry leaves them, or none if it couldn't be made or misstates something.
pub fn Rows.after(self, number: Int, entry: Entry, clubs: Clubs) -> Rows? {
  if entry.deed is :ruled(decision) and decision.ruling is :resize(size) {
    return if entry.lanes.is_empty() { @resized(number, decision, size) } else { none }
  }

  if entry.deed.resizing() is not none { return none }
  if entry.deed is :ruled(decision) and decision.ruling is :declare(draw) {
    is_just_that = decision.issues == @final_lists.size + 1
      and decision.supersedes is none
      and decision.answers is none
      and decision.retiming is none
      and decision.relisting is none
    return if is_just_that { @declared(number, draw, entry.lanes, clubs) } else { none }
  }

  named = @lanes.filter(lane => is_about(entry.deed, lane)).map(lane => lane.spot)
  if named.is_empty() or entry.lanes.sorted() != named { return none }
  if entry.deed is :ruled(decision) and decision.ruling is :settle_swim_off(order) {
    if not @calls_for_swim_off(order) { return none }
  }

  var lanes = List<Lane>()
  for lane in @lanes {
    lanes.push(if named.has(lane.spot) { try lane.after(number, entry.deed) } else { copy lane })
  }

  var next = Rows { final_size: @final_size, lanes, final_lists: copy @final_lists }
  :ruled(decision) = entry.deed else return next
  supersedes = next.supersede_if_untrue(number)
  if decision.issues is none and decision.supersedes == supersedes { next } else { none }
}

// A current list has the old number of lanes, so it can't stay.
fn Rows.resized(self, entry: Int, decision: Decision, size: FinalSize) -> Rows? {
  if size == @final_size or @lanes.all(lane => lane.readings is none) { return none }
  var next = Rows { ..copy self, final_size: size }, supersedes: Int? = none
  for i, list in @final_lists {
    if list.superseded_by is not none { continue }
    next.final_lists[i].superseded_by = entry
    supersedes = i + 1
  }

  just_that = Decision {
    ruling: :resize(size),
    reason: decision.reason,
    seen: decision.seen,
    answers: none,
    supersedes,
    resizing: Resizing { from: @final_size, to: size },
  }

  if decision == just_that { next } else { none }
}

// Returns the number of the current list, if this entry has left it untrue.
fn Rows.supersede_if_untrue(edit self, entry: Int) -> Int? {
  newest = try @final_lists.last()
  if newest.superseded_by is not none { return none }
  listed = newest.lines.map(line => copy line.qualifier).sorted_by(it => it.spot)
  if listed == @qualifiers() { return none }
  @final_lists[@final_lists.size - 1].superseded_by = entry
  @final_lists.size
}

fn Rows.declared(self, entry: Int, draw: [Spot], named: [Spot], clubs: Clubs) -> Rows? {
  is_ready = @final_lists.all(list => list.superseded_by is not none)
    and @lanes.all(lane => lane.is_confirmed() and lane.proposal is none)
    and @positions().all(it => it.status is not :swim_off)
  qualifiers = @qualifiers()
  if not is_ready or qualifiers.is_empty() { return none }

  // The lanes are taken in order of their distance from a point just above the middle one.
  middle = (@final_size + 1) / 2
  lanes = List.filled_by(@final_size, i => i + 1).sorted_by(it => (4 * (it - middle) - 1).abs())
  var lines = List<FinalLine>(), lots = List<Spot>()
  for rank in 1..=@final_size + 2 {
    level = qualifiers.filter(it => it.rank == rank).sorted_by(it => draw.find(it.spot) else 0)
    for qualifier in level {
      if level.size > 1 and qualifier.reserve is none { lots.push(qualifier.spot) }
      club = try clubs.get(qualifier.club_id)
      lines.push(FinalLine { qualifier, club, lane: lanes.get(lines.size) })
    }
  }

  dropped = @lanes.map(it => it.spot).filter(spot => {
    @final_lists.last()?.lane_of(spot) is not none and qualifiers.all(it => it.spot != spot)
  })

  if lots != draw or named.sorted() != (qualifiers.map(it => it.spot) + dropped).sorted() {
    return none
  }

  var next = copy self
  next.final_lists.push(FinalList { entry, lines })
  next
}

fn Rows.qualifiers(self) -> List<Qualifier> {
  (positions, order) = (@positions(), qualifying.order(@results(), @final_size))
  List.filled_by(@lanes.size, i => i).filter_map(i => {
    (Lane { spot, swim, .. }, Position { status, time, reserve, .. }) = (@lanes[i], positions[i])
    if status is not :in_final and reserve is none { return none }
    Qualifier {
      spot,
      swimmer: swim.swimmer,
      club_id: swim.club_id,
      time: try time,
      rank: try order[i].place,
      reserve,
    }
  })
}

// Every change to anyone's time, place, or spot in the final or as a reserve.
pub fn Rows.moves_to(self, next: Rows) -> List<Effect> {
  var moves = List<Effect>()
  if @final_size == next.final_size and @results() == next.results() { return moves }
  (before, after) = (@positions(), next.positions())
  for i, lane in @lanes {
    if before[i] != after[i] {
      moves.push(Effect { spot: lane.spot, before: before[i], after: after[i] })
    }
  }

  moves
}

fn Rows.results(self) -> List<Result?> { @lanes.map(lane => copy lane.result) }

fn Rows.positions(self) -> List<Position> { qualifying.positions(@results(), @final_size) }

fn Rows.calls_for_swim_off(self, order: [Spot]) -> Bool {
  positions = @positions()
  is_last_place_tied = positions.any(it => it.status is :swim_off)
  for i, position in positions {
    is_tied = if is_last_place_tied {
      position.status is :swim_off
    } else {
      position.reserve == :tied
    }

    turns = if is_tied { 1 } else { 0 }
    if not @lanes[i].is_confirmed() or order.count(it => it == @lanes[i].spot) != turns {
      return false
    }
  }

  order.all(spot => @lanes.any(lane => lane.spot == spot))
}

fn is_about(deed: Deed, lane: Lane) -> Bool {
  match deed {
    :entered(spot, _) | :proposed(spot, _, _) => spot == lane.spot
    :ruled(decision) => match decision.ruling {
      :confirm_heat(heat) => lane.spot.heat == heat and not lane.is_confirmed()
      :disqualify(spot)
        | :reinstate(spot)
        | :approve(spot)
        | :reject(spot)
        | :reverse_correction(spot)
        | :relist(spot, _, _)
        | :withdraw(spot)
        | :reverse_withdrawal(spot) => spot == lane.spot
      :settle_swim_off(order) => order.has(lane.spot)
      :reverse_swim_off(spot) => spot == lane.spot
        or (decision.answers is some(entry) and lane.result?.finish_in(entry) is not none)
      :declare(_) | :resize(_) => false  // These change no lane.
    }
  }
}

fn Lane.after(self, number: Int, deed: Deed) -> Lane? {
  match deed {
    :entered(_, added) => {
      saved = @readings else return Lane { ..self, readings: added }
      overlaps = Device.all.any(it => added.of(it) is not none and saved.of(it) is not none)
      if overlaps or added == (Readings {}) { return none }
      Lane { ..self, readings: saved.filled_from(added) }
    }
    :proposed(_, retiming, _) => {
      time = time_with(try @readings, @result else Result {})
      if @proposal is not none or retiming.from != time or retiming.to == time { return none }
      Lane { ..self, proposal: Correction { entry: number, time: retiming.to } }
    }
    :ruled(decision) => @after_ruling(number, decision)
  }
}

// Each ruling changes one part of a result, and its entry has to say which entry that answers and
// what became of the time.
fn Lane.after_ruling(self, number: Int, decision: Decision) -> Lane? {
  entered = try @readings
  var result = copy (@result else Result {}), proposal = @proposal, swim = copy @swim
  var answers: Int? = none, is_about_time = false
  from = time_with(entered, result)
  match decision.ruling {
    :confirm_heat(_) => {
      if proposal is not none { return none }
      result.recorded = Recorded { time: entered.time() }
    }
    :disqualify(_) => if replace(edit result.disqualification, number) is not none { return none }
    :reinstate(_) => answers = try result.disqualification.take()
    :approve(_) => {
      approved = try proposal.take()
      result.corrections.push(Correction { entry: number, time: approved.time })
      (answers, is_about_time) = (approved.entry, true)
    }
    :reject(_) => (answers, is_about_time) = ((try proposal.take()).entry, true)
    :reverse_correction(_) =>
      (answers, is_about_time) = ((try result.corrections.pop()).entry, true)
    :settle_swim_off(order) =>
      result.swim_offs.push(SwimOffFinish { entry: number, finish: try order.find(@spot) + 1 })
    :reverse_swim_off(spot) if spot == @spot => answers = (try result.swim_offs.pop()).entry
    :reverse_swim_off(_) => {  // A rival may have swum off again since.
      at = try result.swim_offs.find_where(it => decision.answers == it.entry)
      answers = result.swim_offs.remove(at).entry
    }
    :relist(_, swimmer, club) => swim = try relisted(@swim, try decision.relisting, swimmer, club)
    :withdraw(_) => {
      if result.disqualification is not none or result.time() is none { return none }
      if replace(edit result.withdrawal, number) is not none { return none }
    }
    :reverse_withdrawal(_) => answers = try result.withdrawal.take()
    :declare(_) | :resize(_) => return none
  }

  to = time_with(entered, result)
  retiming: Retiming? = if is_about_time { Retiming { from, to } } else { none }
  if decision.answers != answers or decision.retiming != retiming { return none }
  if decision.relisting is not none and decision.ruling is not :relist(_, _, _) { return none }

  // These two don't give their lane a result.
  if decision.ruling is :reject(_) | :relist(_, _, _) { return Lane { ..self, swim, proposal } }
  Lane { ..self, proposal, result }
}

// The entry has to go from the swimmer who was saved to the one who was typed.
fn relisted(swim: Swim, change: Relisting, swimmer: Str, club: Str) -> Swim? {
  Relisting { from, to } = change
  is_as_typed = to.swimmer == unicode.trim(swimmer) and words.key_of(to.club) == words.key_of(club)
  if not from.is_of(swim) or not is_as_typed or from == to { return none }
  Swim { swimmer: to.swimmer, club_id: to.club_id, entered_as: swim.entered_as else swim.swimmer }
}

fn Lane.is_confirmed(self) -> Bool { @result?.recorded is not none }

// The official time, or the one that the readings would give.
fn time_with(entered: Readings, result: Result) -> Time? {
  if result.is_timed() { result.time() } else { entered.time() }
}
