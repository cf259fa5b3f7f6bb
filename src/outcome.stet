// Works out what a ruling would do to an event, or why it can't be made. Nothing here saves.
import calls
import unicode
import ../share/direction { isolated }
import ../share/pool { FinalSize, Spot }
import ../share/ruling { Ruling }
import ../share/words { TypedName }
import ./details { Details }
import ./records {
  Correction, Effect, Listing, Recorded, Relisting, Resizing, Result, Retiming, SwimOffFinish,
}
import ./seeding
import ./sheet { Lane, Sheet }
import ./start_list { Clubs }

pub data Outcome {
  lanes: List<Lane>,  // those that the ruling is about, as it leaves them
  details: Details = :plain,
  supersedes: Int? = none,  // the number of the final's start list that it puts out of date
}

// `number` is the one that the ruling's own entry will have.
pub fn of(sheet: Sheet, clubs: Clubs, ruling: Ruling, number: Int) -> Outcome {
  claim if succeeds {
    every now in result.lanes {
      any was in sheet.lanes { was.spot == now.spot and keeps_first_time(was, now, ruling) }
    }
  }

  // A ruling never touches a lane whose new readings wouldn't outdate it.
  claim if succeeds {
    every lane in result.lanes { ruling.depends_on(lane.spot) }
  }

  // The current list is superseded just when the ruling leaves it untrue, or changes how many
  // lanes the final has.
  claim if succeeds {
    (result.supersedes is not none)
      == (sheet.current_list() is some(list)
        and (result.applied_to(sheet).final_size != sheet.final_size
          or not seeding.is_true_of(list, result.applied_to(sheet))))
  }

  // Once a lane has been entered, the final can be given any other size, at any stage.
  claim if ruling is :resize(size) {
    succeeds == (size != sheet.final_size and sheet.lanes.any(lane => lane.readings is not none))
  }

  // A correction of a name or a club gives the lane's old and new ones, and keeps its first name.
  claim if succeeds and result.details is :relists(change) {
    result.lanes.size == 1 and any was in sheet.lanes {
      now = result.lanes[0]
      was.spot == now.spot
        and change.from.is_of(was.swim())
        and change.to.is_of(now.swim())
        and now.entered_as == (was.entered_as else was.swimmer)
    }
  }

  // A list is only issued when none is current and the event is settled, and it's true.
  claim if succeeds and result.details is :declares(_, list) {
    sheet.current_list() is none
      and sheet.lanes.all(lane => lane.is_confirmed() and lane.proposal is none)
      and sheet.positions().all(it => it.status is not :swim_off)
      and seeding.is_true_of(list, sheet)
  }

  var ruled = match ruling {
    :confirm_heat(heat) => confirm_heat(sheet, heat)
    :disqualify(spot) => disqualify(sheet.lane(spot), number)
    :reinstate(spot) => reinstate(sheet.lane(spot))
    :approve(spot) => approve(sheet.lane(spot), number)
    :reject(spot) => reject(sheet.lane(spot))
    :reverse_correction(spot) => reverse_correction(sheet.lane(spot))
    :settle_swim_off(order) => settle_swim_off(sheet, order, number)
    :reverse_swim_off(spot) => reverse_swim_off(sheet, sheet.lane(spot))
    :relist(spot, swimmer, club) => relist(sheet, sheet.lane(spot), clubs, swimmer, club)
    :withdraw(spot) => withdraw(sheet.lane(spot), number)
    :reverse_withdrawal(spot) => reverse_withdrawal(sheet.lane(spot))
    :declare(draw) => declare(sheet, clubs, draw, number)
    :resize(size) => resize(sheet, size)
  }

  if sheet.current_list() is some(list)
      and (ruled.details is :resizes(_) or not seeding.is_true_of(list, ruled.applied_to(sheet))) {
    ruled.supersedes = sheet.final_lists.size
  }

  ruled
}

// The sheet with its lanes and its final as the ruling leaves them.
fn Outcome.applied_to(self, sheet: Sheet) -> Sheet {
  lanes = sheet.lanes.map(lane => copy (@lanes.first_where(it => it.spot == lane.spot) else lane))
  final_size = if @details is :resizes(change) { change.to } else { sheet.final_size }
  Sheet { ..sheet, lanes, final_size }
}

// Lists every swimmer whose time, place, or spot in the final or as a reserve the outcome changes.
pub fn Outcome.effects(self, sheet: Sheet) -> List<Effect> {
  (before, after) = (sheet.positions(), @applied_to(sheet).positions())
  var effects = List<Effect>()
  for i, lane in sheet.lanes {
    if before[i] != after[i] {
      effects.push(Effect { spot: lane.spot, before: before[i], after: after[i] })
    }
  }

  effects
}

pub fn Outcome.spots(self) -> List<Spot> { @lanes.map(lane => lane.spot) }

fn confirm_heat(sheet: Sheet, heat: Int) -> Outcome {
  waiting = sheet.lanes.filter(lane => lane.spot.heat == heat and not lane.is_confirmed())
  if waiting.is_empty() {
    fail calls.invalid("Heat {heat} has no lanes left to confirm.")
  }

  if waiting.first_where(lane => lane.proposal is not none) is some(disputed) {
    fail calls.invalid("Decide the correction for {disputed.mention()} first.")
  }

  Outcome { lanes: waiting.map(lane => confirmed(lane)) }
}

fn confirmed(lane: Lane) -> Lane {
  with_result(lane, Result {
    ..lane.result_so_far(),
    recorded: Recorded { time: lane.entered().time() },
  })
}

fn disqualify(lane: Lane, number: Int) -> Outcome {
  var result = lane.result_so_far()
  if result.disqualification is not none {
    fail calls.invalid("{lane.mention()} is already disqualified.")
  }

  result.disqualification = number
  Outcome { lanes: [with_result(lane, result)] }
}

fn reinstate(lane: Lane) -> Outcome {
  var result = lane.result_so_far()
  undone =
    result.disqualification.take() else fail calls.invalid("{lane.mention()} isn't disqualified.")
  Outcome { lanes: [with_result(lane, result)], details: :reverses(undone) }
}

fn withdraw(lane: Lane, number: Int) -> Outcome {
  var result = lane.result_so_far()
  if result.withdrawal is not none {
    fail calls.invalid("{lane.mention()} has already withdrawn.")
  }

  if result.disqualification is not none or result.time() is none {
    fail calls.invalid("{lane.mention()} has no place, so can't be withdrawn from the final.")
  }

  result.withdrawal = number
  Outcome { lanes: [with_result(lane, result)] }
}

fn reverse_withdrawal(lane: Lane) -> Outcome {
  var result = lane.result_so_far()
  undone = result.withdrawal.take() else fail calls.invalid("{lane.mention()} hasn't withdrawn.")
  Outcome { lanes: [with_result(lane, result)], details: :reverses(undone) }
}

fn approve(lane: Lane, number: Int) -> Outcome {
  proposal = open_proposal(lane)
  var result = lane.result_so_far()
  retiming = Retiming { from: lane.time_so_far(), to: proposal.time }
  result.corrections.push(Correction { entry: number, time: proposal.time })
  Outcome {
    lanes: [Lane { ..lane, proposal: none, result }],
    details: :retimes(proposal.entry, retiming),
  }
}

fn reject(lane: Lane) -> Outcome {
  (proposal, time) = (open_proposal(lane), lane.time_so_far())
  retiming = Retiming { from: time, to: time }
  Outcome { lanes: [Lane { ..lane, proposal: none }], details: :retimes(proposal.entry, retiming) }
}

fn open_proposal(lane: Lane) -> Correction {
  lane.proposal else fail calls.invalid("No correction is waiting for {lane.mention()}.")
}

fn reverse_correction(lane: Lane) -> Outcome {
  var result = lane.result_so_far()
  undone = result.corrections.pop()
    else fail calls.invalid("{lane.mention()}'s time has no correction to reverse.")
  reversed = with_result(lane, result)
  retiming = Retiming { from: undone.time, to: reversed.time_so_far() }
  Outcome { lanes: [reversed], details: :retimes(undone.entry, retiming) }
}

fn settle_swim_off(sheet: Sheet, order: [Spot], number: Int) -> Outcome {
  claim if succeeds { keeps_recorded(result.lanes, sheet) }

  tied = sheet.next_to_swim_off()
  if tied.is_empty() {
    fail calls.invalid("Nobody is tied for the last place in the final, or for reserve.")
  }

  if sheet.lanes.any(lane => not lane.is_confirmed()) {
    fail calls.invalid("A swim-off has to wait until every lane of the event is confirmed.")
  }

  if order.sorted() != tied.map(lane => lane.spot) {
    names = tied.map(lane => lane.mention()).join(" and ")
    fail calls.invalid("The swim-off is between {names}, and each needs one place.")
  }

  lanes = List.filled_by(order.size, i => {
    lane = sheet.lane(order[i])
    var result = lane.result_so_far()
    result.swim_offs.push(SwimOffFinish { entry: number, finish: i + 1 })
    with_result(lane, result)
  })

  Outcome { lanes }
}

fn reverse_swim_off(sheet: Sheet, lane: Lane) -> Outcome {
  claim if succeeds { keeps_recorded(result.lanes, sheet) }

  undone = lane.result?.swim_offs.last()?.entry
    else fail calls.invalid("{lane.mention()} hasn't been in a swim-off.")
  rivals = sheet.lanes.filter(rival => rival.result?.finish_in(undone) is not none)
  Outcome {
    lanes: rivals.map(rival => without_swim_off(rival, undone)),
    details: :reverses(undone),
  }
}

fn without_swim_off(lane: Lane, entry: Int) -> Lane {
  var result = lane.result_so_far()
  result.swim_offs.retain(it => it.entry != entry)
  with_result(lane, result)
}

// An entry made before the first reading would fix the event's name too soon.
fn resize(sheet: Sheet, size: FinalSize) -> Outcome {
  if sheet.lanes.all(lane => lane.readings is none) {
    fail calls.invalid("This event has no readings yet, so edit the event instead.")
  }

  if size == sheet.final_size {
    fail calls.invalid("The final already has {size.with_noun("place", "places")}.")
  }

  Outcome { lanes: [], details: :resizes(Resizing { from: sheet.final_size, to: size }) }
}

// A declaration is about those on its list, and anyone who had a lane on the one before.
fn declare(sheet: Sheet, clubs: Clubs, draw: [Spot], number: Int) -> Outcome {
  if why_not_declare(sheet) is some(problem) { fail calls.invalid(problem) }
  issued = seeding.draw_up(sheet, clubs, draw, number)
  lanes = sheet.lanes.filter(lane => {
    issued.lines.any(line => line.qualifier.spot == lane.spot)
      or sheet.final_lists.last()?.lane_of(lane.spot) is not none
  })

  Outcome { lanes, details: :declares(sheet.final_lists.size + 1, issued) }
}

fn why_not_declare(sheet: Sheet) -> Text? {
  if sheet.current_list() is not none {
    return "The final is already declared, and start list {sheet.final_lists.size} is current."
  }

  if sheet.lanes.any(lane => not lane.is_confirmed()) {
    return "The final can't be declared until every lane of the event is confirmed."
  }

  if sheet.lanes.first_where(lane => lane.proposal is not none) is some(disputed) {
    return "Decide the correction for {disputed.mention()} first."
  }

  positions = sheet.positions()
  if positions.any(it => it.status is :swim_off) {
    return "The last place in the final is tied, so record its swim-off first."
  }

  if positions.any(it => it.status is :in_final) { none } else { "Nobody is in the final." }
}

fn relist(sheet: Sheet, lane: Lane, clubs: Clubs, typed_swimmer: Str, typed_club: Str) -> Outcome {
  _ = lane.entered()
  (swimmer, club) = (as_name(typed_swimmer, "name"), as_name(typed_club, "club"))
  from = Listing {
    swimmer: lane.swimmer,
    club_id: lane.club_id,
    club: clubs.get(lane.club_id) else panic("a club is added with its first swimmer"),
  }

  // An older register may have two clubs that look alike, and correcting a name mustn't swap them.
  club_id = if club == from.club { copy from.club_id } else { start_list.club_id_for(clubs, club) }
  if club_id == from.club_id and words.look_the_same(swimmer, from.swimmer) {
    fail calls.invalid("This lane is already listed as {lane.mention()} of {isolated(from.club)}.")
  }

  others = sheet.lanes.filter(it => it.spot != lane.spot).map(it => it.swim())
  if start_list.repeat_in(others, swimmer, club_id) is some(problem) { fail calls.invalid(problem) }

  to = Listing { swimmer, club_id, club: clubs.get(club_id) else club }
  relisted = Lane { ..lane, swimmer, club_id, entered_as: lane.entered_as else lane.swimmer }
  Outcome { lanes: [relisted], details: :relists(Relisting { from, to }) }
}

fn as_name(typed: Str, what: Str) -> TypedName {
  TypedName.of(unicode.trim(typed))
    else fail calls.invalid("Enter a {what} of up to 100 characters.")
}

fn with_result(lane: Lane, take result: Result) -> Lane { Lane { ..lane, result } }

// Only confirming a heat fixes the time that a lane's readings give, and that then stays recorded.
pub spec fn keeps_first_time(was: Lane, now: Lane, ruling: Ruling) -> Bool {
  later = now.result else return was.result is none
  if was.result?.recorded is none and ruling == :confirm_heat(was.spot.heat) {
    was.readings is some(entered) and later.recorded is some(it) and it.time == entered.time()
  } else {
    later.recorded == was.result?.recorded
  }
}

spec fn keeps_recorded(lanes: [Lane], sheet: Sheet) -> Bool {
  every now in lanes {
    any was in sheet.lanes {
      was.spot == now.spot and now.result is some(later) and later.recorded == was.result?.recorded
    }
  }
}
