// Plays generated meets on the register and on the plain model in model.tests, and compares the
// two after every step.
import ../share/position { Position, Status }
import ./records { Swim }
import ./state { broken_rule, one_event, ruth }
import ./final_sizes
import ./history
import ./story
import ./desk { ada, bea, cleo, hal, ivy }
import ./model { CloseTime, Model, Slip, SmallFinal, StartList, Verdict, Who, everyone }

const spots = [ada, bea, cleo, hal, ivy]
const otto = Signature { user_id: "otto", name: "Otto", role: :operator, at: Moment.epoch() }

type Lag = Int where 1 <= it <= 3  // how many entries the referee's screen has missed

// The steps that do two things make it likely that a ruling has something to decide.
type Step =
  | enter(Who, Slip)
  | late_reading(Who, Device, CloseTime)
  | propose(Who, CloseTime?)
  | correct(Who, CloseTime?)
  | turn_down(Who, CloseTime?)
  | bar_for_a_while(Who, Device, CloseTime)  // with a reading before they're reinstated
  | swim_off(is_backward: Bool)
  | withdraw_or_return(Who)
  | declare(is_backward: Bool)
  | resize(SmallFinal)
  | rule(Verdict)
  | rule_late(Verdict, Lag)
  | overtaken(Verdict, by: Who, CloseTime)

data Both { db: State, model: Model }

fn start(final_size: SmallFinal) -> Both {
  var db = one_event(final_size)
  db.names.insert("ruth", "Ruth")
  db.names.insert("otto", "Otto")
  db.clubs.insert("otters", "Otters")
  for who, spot in spots {
    db.swims.insert((1, spot), Swim { swimmer: "Swimmer {who}", club_id: "otters" })
  }

  Both { db, model: Model { final_size } }
}

test "an event whose lanes are all official agrees with a plain model" (
  final_size: SmallFinal,
  pads: [CloseTime; 5],
  steps: List<Step>,
) {
  set_time_limit(120s)
  var both = start(final_size)
  for who in everyone() { both.enter(who, [pads[who], none, none, none]) }
  both.rule(:confirm_heat_of(0))
  both.rule(:confirm_heat_of(4))
  for step in steps { both.take_step(step) }
}

test "an event that's partly swum agrees with a plain model" (
  final_size: SmallFinal,
  slips: [Slip?; 5],
  steps: List<Step>,
) {
  set_time_limit(120s)
  var both = start(final_size)
  for who in everyone() {
    if slips[who] is some(slip) { both.enter(who, slip) }
  }

  for step in steps { both.take_step(step) }
}

test "an event that's ruled on before its heats are confirmed agrees with a plain model" (
  final_size: SmallFinal,
  pads: [CloseTime; 5],
  corrections: [CloseTime?; 5],
  rounds: [(Step, Who); 4],
) {
  set_time_limit(120s)
  var both = start(final_size)
  for who in everyone() {
    both.enter(who, [pads[who], none, none, none])
    if corrections[who] is some(time) { both.take_step(:correct(who, time)) }
  }

  for (step, who) in rounds {
    both.take_step(step)
    both.rule(:confirm_heat_of(who))
  }
}

// Each round disqualifies or reinstates someone, and then settles any tie or reverses a swim-off.
type Sequel = forward | backward | reverse(Who)

test "an event with swim-off after swim-off agrees with a plain model" (
  is_final_of_two: Bool,
  rounds: [(Who, Sequel); 16],
) {
  set_time_limit(120s)
  var both = all_tied(is_final_of_two)
  for (who, sequel) in rounds {
    both.rule(in_or_out(both.model, who))
    both.rule(verdict_for(both.model, sequel))
  }
}

test "an event with withdrawals among its swim-offs agrees with a plain model" (
  is_final_of_two: Bool,
  rounds: [(Who, Bool, Sequel); 16],
) {
  set_time_limit(120s)
  var both = all_tied(is_final_of_two)
  for (who, is_withdrawal, sequel) in rounds {
    both.rule(
      if is_withdrawal { withdraw_or_return(both.model, who) } else { in_or_out(both.model, who) }
    )
    both.rule(verdict_for(both.model, sequel))
    both.take_step(:declare(is_withdrawal))
  }
}

test "an event that's declared whenever it can be agrees with a plain model" (
  final_size: SmallFinal,
  pads: [CloseTime; 5],
  rounds: [(Bool, Step); 16],
) {
  set_time_limit(120s)
  var both = start(final_size)
  for who in everyone() { both.enter(who, [pads[who], none, none, none]) }
  both.rule(:confirm_heat_of(0))
  both.rule(:confirm_heat_of(4))
  for (is_backward, step) in rounds {
    if is_backward { both.take_step(:swim_off(true)) }
    both.take_step(:declare(is_backward))
    both.take_step(step)
  }
}

test "an event whose final keeps changing size agrees with a plain model" (
  pads: [CloseTime; 5],
  rounds: [(SmallFinal, Sequel, Step); 10],
) {
  set_time_limit(120s)
  var both = start(2)
  for who in everyone() { both.enter(who, [pads[who], none, none, none]) }
  both.rule(:confirm_heat_of(0))
  both.rule(:confirm_heat_of(4))
  for (size, sequel, step) in rounds {
    both.rule(:resize(size))
    both.rule(verdict_for(both.model, sequel))
    both.take_step(:declare(sequel is :backward))
    both.take_step(step)
  }
}

fn withdraw_or_return(model: Model, who: Who) -> Verdict {
  if model.swimmers[who].is_withdrawn { :reverse_withdrawal(who) } else { :withdraw(who) }
}

fn all_tied(is_final_of_two: Bool) -> Both {
  var both = start(if is_final_of_two { 2 } else { 1 })
  for who in everyone() { both.enter(who, [1, none, none, none]) }
  both.rule(:confirm_heat_of(0))
  both.rule(:confirm_heat_of(4))
  both.rule(:disqualify(3))
  both.rule(:disqualify(4))
  both
}

fn in_or_out(model: Model, who: Who) -> Verdict {
  if model.swimmers[who].is_disqualified { :reinstate(who) } else { :disqualify(who) }
}

fn verdict_for(model: Model, sequel: Sequel) -> Verdict {
  match sequel {
    :forward => :swim_off(model.tied())
    :backward => :swim_off(model.tied().reversed())
    :reverse(who) => :reverse_swim_off(who)
  }
}

test "an event that the first version saved opens as it was, and has its swim-offs back" (
  is_final_of_two: Bool,
  earlier: [(Who, Sequel); 8],
  later: [(Who, Sequel); 8],
) {
  set_time_limit(120s)
  var both = all_tied(is_final_of_two), was_right = true
  for (who, sequel) in earlier {
    was_right = both.rule_as_first_version(in_or_out(both.model, who))
      and both.rule_as_first_version(verdict_for(both.model, sequel))
    if not was_right { break }
  }

  both.upgrade()
  for (who, sequel) in later {
    both.rule_after_upgrade(in_or_out(both.model, who), was_right)
    both.rule_after_upgrade(:change_club(who, :seals), was_right)
    both.rule_after_upgrade(verdict_for(both.model, sequel), was_right)
  }
}

test "a saved event's first swim-off counts again, unless it has already been passed over" {
  var both = all_tied(false)
  verdicts: [Verdict] = [
    :disqualify(2),
    :swim_off([0, 1]),
    :disqualify(1),
    :reinstate(2),
    :swim_off([0, 2]),
    :reinstate(1),
  ]
  for verdict in verdicts { expect both.rule_as_first_version(verdict) }

  if each(true, false) {
    both.upgrade()
    both.rule(:disqualify(2))
    expect sheet.load(both.db, 1).positions()[0].status is :in_final
  } else {
    expect not both.rule_as_first_version(:disqualify(2))
    both.upgrade()
    both.rule_after_upgrade(:change_club(0, :seals), false)
    expect sheet.load(both.db, 1).positions()[0].status is :swim_off
  }
}

test "after a withdrawal, a story doesn't cite a swim-off that the first version passed over" {
  var both = all_tied(false)
  earlier: [Verdict] = [
    :disqualify(2),
    :swim_off([0, 1]),
    :disqualify(1),
    :reinstate(2),
    :swim_off([0, 2]),
    :reinstate(1),
  ]
  for verdict in earlier { expect both.rule_as_first_version(verdict) }
  expect not both.rule_as_first_version(:disqualify(2))
  both.upgrade()

  // Swimmer 3 is put ahead, and then joins the tie, which is level either way.
  for who in [0, 1, 2] {
    propose(edit both.db, otto, 1, spots[who], 2, "Soft touch")
    rule(edit both.db, ruth, 1, :approve(spots[who]), both.db.latest_entry(1), "So ruled")
  }

  propose(edit both.db, otto, 1, hal, 2, "Soft touch")
  later: [Ruling] = [:reinstate(cleo), :withdraw(cleo), :reinstate(hal), :approve(hal)]
  for ruling in later {
    rule(edit both.db, ruth, 1, ruling, both.db.latest_entry(1), "So ruled")
  }

  expect story.chapters_of(both.db, 1, sheet.load(both.db, 1), bea)[0].causes
    == ["Swimmer 3 is now level, with 0.02"]
}

// The standings have to stay as they were.
fn Both.upgrade(edit self) {
  saved = sheet.load(@db, 1).positions()
  for spot in spots {
    _ = @db.results.update((1, spot), row => row.is_upgraded = true)
  }

  expect sheet.load(@db, 1).positions() == saved
}

// Rules as the first version did, which kept only each swimmer's latest swim-off. Returns whether
// the standings are still right.
fn Both.rule_as_first_version(edit self, verdict: Verdict) -> Bool {
  seen = @db.latest_entry(1)
  rule(edit @db, ruth, 1, ruling_of(verdict), seen, "So ruled") catch _ { return true }
  expect @model.rule(verdict, seen)
  for spot in spots {
    _ = @db.results.update(
      (1, spot),
      row => row.swim_offs.remove_range(0, max(0, row.swim_offs.size - 1)),
    )
  }

  sheet.load(@db, 1).positions() == @model.positions()
}

// If the first version had gone wrong, a tie may be flagged again, but is never settled wrongly.
fn Both.rule_after_upgrade(edit self, verdict: Verdict, was_right: Bool) {
  if was_right { return @rule(verdict) }
  (before, seen) = (copy @db, @db.latest_entry(1))
  rule(edit @db, ruth, 1, ruling_of(verdict), seen, "So ruled") catch _ { return }
  expect @model.rule(verdict, seen)
  expect broken_rule(before, @db) == ""
  (shown, right) = (sheet.load(@db, 1).positions(), @model.positions())
  for who in everyone() {
    expect everyone().all(
      rival => lead(shown, rival, who) is 0 or lead(shown, rival, who) == lead(right, rival, who)
    )
  }
}

fn Both.take_step(edit self, step: Step) {
  match step {
    :enter(who, slip) => @enter(who, slip)
    :late_reading(who, device, time) => {
      var slip: Slip = [none; 4]
      slip[Int(device)] = time
      @enter(who, slip)
    }
    :propose(who, time) => @propose(who, time)
    :correct(who, time) | :turn_down(who, time) => {
      @propose(who, time)
      @rule(if step is :correct(_, _) { :approve(who) } else { :reject(who) })
    }
    :bar_for_a_while(who, device, time) => {
      @rule(:disqualify(who))
      @take_step(:late_reading(who, device, time))
      @rule(:reinstate(who))
    }
    :swim_off(is_backward) =>
      @rule(:swim_off(if is_backward { @model.tied().reversed() } else { @model.tied() }))
    :withdraw_or_return(who) => @rule(withdraw_or_return(@model, who))
    :declare(is_backward) => @rule(:declare(@model.draw(is_backward)))
    :resize(size) => @rule(:resize(size))
    :rule(verdict) => @rule(verdict)
    :rule_late(verdict, lag) => @rule(verdict, lag: lag)
    :overtaken(verdict, who, time) => {
      seen = @model.history.size
      @propose(who, time)
      @rule(verdict, lag: @model.history.size - seen)
    }
  }
}

fn Both.enter(edit self, who: Who, slip: Slip) {
  before = copy self
  is_accepted = @model.enter(who, slip)
  expect is_accepted != (enter(edit @db, otto, 1, spots[who], readings_of(slip)) fails _)
  @expect_agreement(before, otto)
}

fn readings_of(slip: Slip) -> Readings {
  Readings { pad: slip[0], watch_1: slip[1], watch_2: slip[2], watch_3: slip[3] }
}

fn Both.propose(edit self, who: Who, time: CloseTime?) {
  before = copy self
  is_accepted = @model.propose(who, time)
  expect is_accepted != (propose(edit @db, otto, 1, spots[who], time, "Soft touch") fails _)
  @expect_agreement(before, otto)
}

fn Both.rule(edit self, verdict: Verdict, lag: Int = 0) {
  (before, seen) = (copy self, @model.history.size - lag)
  var is_refused = false, is_outdated = false
  rule(edit @db, ruth, 1, ruling_of(verdict), seen, "So ruled") catch refusal {
    (is_refused, is_outdated) = (true, refusal.code == "changed_elsewhere")
  }

  expect is_outdated == @model.is_outdated(verdict, seen)
  expect is_refused != @model.rule(verdict, seen)
  @expect_agreement(before, ruth)
}

fn ruling_of(verdict: Verdict) -> Ruling {
  match verdict {
    :confirm_heat_of(who) => :confirm_heat(spots[who].heat)
    :approve(who) => :approve(spots[who])
    :reject(who) => :reject(spots[who])
    :reverse_correction(who) => :reverse_correction(spots[who])
    :disqualify(who) => :disqualify(spots[who])
    :reinstate(who) => :reinstate(spots[who])
    :swim_off(order) => :settle_swim_off(order.map(who => spots[who]))
    :reverse_swim_off(who) => :reverse_swim_off(spots[who])
    :change_club(who, club) => :relist(spots[who], "Swimmer {who}", club.name)
    :withdraw(who) => :withdraw(spots[who])
    :reverse_withdrawal(who) => :reverse_withdrawal(spots[who])
    :declare(draw) => :declare(draw.map(who => spots[who]))
    :resize(size) => :resize(size)
  }
}

fn Both.expect_agreement(self, before: Both, signer: Signature) {
  expect @db.latest_entry(1) == @model.history.size
  if @model.history.size == before.model.history.size {
    expect sheet.load(@db, 1) == sheet.load(before.db, 1)
    return
  }

  sheet = sheet.load(@db, 1)
  expect sheet.final_size == @model.final_size and sheet.positions() == @model.positions()
  for who, swimmer in @model.swimmers {
    expect sheet.lanes[who].club_id == swimmer.club.name
    expect sheet.lanes[who].is_confirmed() == (swimmer.confirmed is not none)
    expect sheet.lanes[who].readings == swimmer.slip.map(readings_of)
    expect sheet.lanes[who].proposal.map(it => it.time) == swimmer.proposed.first()
  }

  expect sheet.final_lists.size == @model.lists.size
  for i, list in sheet.final_lists {
    expect_list(list, @model.lists[i])
    expect final_sizes.load(@db, 1).after(list.entry) == @model.lists[i].lanes.size
  }

  expect_explained(@db, before.model, @model)

  // The rules for saving mustn't refuse a fair change.
  expect broken_rule(before.db, @db, signer: signer) == ""
}

fn expect_list(list: FinalList, right: StartList) {
  expect (list.superseded_by is none) == right.is_current
  for who, spot in spots {
    expect list.lane_of(spot) == right.lanes.find(who).map(at => at + 1)
    listed = list.lines.filter(line => line.qualifier.spot == spot)
    expect listed.size <= 1
      and listed.first()
          .map(it => (it.qualifier.reserve, it.club.lower_ascii(), some(it.qualifier.time)))
        == right.field.details[who].map(it => (it.0, Text(it.1.name), it.2))
  }
}

// Everyone who moved finds the newest entry in their story. Unless her own result changed, she's
// told who or what moved her, and the entry lists her or counts her.
fn expect_explained(db: State, was: Model, now: Model) {
  (sheet, before, after) = (sheet.load(db, 1), was.positions(), now.positions())
  consequences = copy history.newest_first(db, 1, sheet)[0].consequences
  var unlisted = 0
  for who, spot in spots {
    chapters = story.chapters_of(db, 1, sheet, spot)
    newest =
      chapters.first_where(it => it.entry.number == db.latest_entry(1) and it.move is not none)
    expect (newest is not none) == (before[who] != after[who])
    told = newest else continue
    expect told.move?.before == before[who] and told.move?.after == after[who]
    expect told.causes.is_empty() == (own_result(was, who) != own_result(now, who))
    if not told.causes.is_empty() {
      expect_causes(told.causes, who, was, now)
      if not consequences.moves.any(move => move.spot == spot) { unlisted += 1 }
    }
  }

  expect consequences.others_moved == unlisted
}

// All of a swimmer's standing that owes nothing to anyone else's swim.
data OwnResult { time: Time?, unplaced_as: Status?, is_withdrawn: Bool, swim_offs: List<List<Who>> }

fn own_result(model: Model, who: Who) -> OwnResult {
  position = model.positions()[who]
  OwnResult {
    time: position.time,
    unplaced_as: if position.place is none { position.status } else { none },
    is_withdrawn: model.swimmers[who].is_withdrawn,
    swim_offs: model.swim_offs.filter(order => order.has(who)),
  }
}

// A story names each rival who has withdrawn or come back, or has passed the swimmer, drawn level
// or fallen back by place or in the qualifying order, and nobody else. If the two have the same
// time and are apart, only their swim-off can explain that. It also gives any change of size.
fn expect_causes(causes: [Text], who: Who, was: Model, now: Model) {
  resizes =
    causes.count(it => it.starts_with("the final went from {was.final_size} to {now.final_size} "))
  expect resizes == if was.final_size == now.final_size { 0 } else { 1 }

  (before, after) = (was.positions(), now.positions())
  for rival in everyone() {
    told = causes.filter(cause => cause.contains("Swimmer {rival}"))
    if was.swimmers[rival].is_withdrawn != now.swimmers[rival].is_withdrawn {
      expect told.size == 1 and told[0].contains("withdr")
      continue
    }

    has_moved = lead(before, rival, who) != lead(after, rival, who)
      or (not now.swimmers[who].is_withdrawn
        and lead(ranks(was), rival, who) != lead(ranks(now), rival, who))
    expect told.size == if has_moved { 1 } else { 0 }
    is_swum_off = after[rival].place is not none
      and after[rival].time == after[who].time
      and after[rival].place != after[who].place
    if is_swum_off { expect told.all(cause => cause.contains("swim-off")) }
  }
}

fn ranks(model: Model) -> List<Position> {
  order = model.qualifying_order()
  everyone().map(who => Position { place: order.find_where(group => group.has(who)) })
}

// This is 1 if the rival is ahead, 0 if they're level, and -1 if they're behind or have no place.
fn lead(board: [Position], rival: Who, who: Who) -> Int {
  ((board[who].place else 99) - (board[rival].place else 99)).clamp(-1, 1)
}
