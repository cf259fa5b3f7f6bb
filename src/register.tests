// Plays generated meets on the register and on the plain model in model.tests, and compares the
// two after every step.
import server/saved_state
import ../share/position { Position }
import ./records { Swim }
import ./state { one_event }
import ./story
import ./desk { ada, bea, cleo, dot, eve }
import ./model { CloseTime, Model, Slip, Verdict, Who, everyone }

const spots = [ada, bea, cleo, dot, eve]
const ruth = Signature { user_id: "ruth", name: "Ruth", role: :referee, at: Moment.epoch() }
const otto = Signature { user_id: "otto", name: "Otto", role: :operator, at: Moment.epoch() }

type SmallFinal = Int where 1 <= it <= 4
type Lag = Int where 1 <= it <= 3  // how many entries the referee's screen has missed

// The steps that do two things make it likely that a ruling has something to decide.
type Step =
  | enter(Who, Slip)
  | late_reading(Who, Device, CloseTime)
  | propose(Who, CloseTime?)
  | correct(Who, CloseTime?)
  | turn_down(Who, CloseTime?)
  | bar_for_a_while(Who, Device, CloseTime)  // with a reading before they're reinstated
  | swim_off(is_backward: Bool)
  | rule(Verdict)
  | rule_late(Verdict, Lag)
  | overtaken(Verdict, by: Who, CloseTime)

data Both { db: State, model: Model }

fn start(final_size: SmallFinal) -> Both {
  var db = one_event(final_size)
  db.names.insert("ruth", "Ruth")
  db.names.insert("otto", "Otto")
  db.clubs.insert("otters", "Otters")
  for who, spot in spots {
    db.swims.insert((1, spot), Swim { swimmer: "Swimmer {who}", club_id: "otters" })
  }

  Both { db, model: Model { final_size } }
}

test "an event whose lanes are all official agrees with a plain model" (
  final_size: SmallFinal,
  pads: [CloseTime; 5],
  steps: List<Step>,
) {
  set_time_limit(120s)
  var both = start(final_size)
  for who in everyone() { both.enter(who, [pads[who], none, none, none]) }
  both.rule(:confirm_heat_of(0))
  both.rule(:confirm_heat_of(4))
  for step in steps { both.take_step(step) }
}

test "an event that's partly swum agrees with a plain model" (
  final_size: SmallFinal,
  slips: [Slip?; 5],
  steps: List<Step>,
) {
  set_time_limit(120s)
  var both = start(final_size)
  for who in everyone() {
    if slips[who] is some(slip) { both.enter(who, slip) }
  }

  for step in steps { both.take_step(step) }
}

// Each round disqualifies or reinstates someone, and then settles any tie or reverses a swim-off.
type Sequel = forward | backward | reverse(Who)

test "an event with swim-off after swim-off agrees with a plain model" (
  is_final_of_two: Bool,
  rounds: [(Who, Sequel); 16],
) {
  set_time_limit(120s)
  var both = start(if is_final_of_two { 2 } else { 1 })
  for who in everyone() { both.enter(who, [1, none, none, none]) }
  both.rule(:confirm_heat_of(0))
  both.rule(:confirm_heat_of(4))
  both.rule(:disqualify(3))
  both.rule(:disqualify(4))
  for (who, sequel) in rounds {
    is_out = both.model.swimmers[who].is_disqualified
    both.rule(if is_out { :reinstate(who) } else { :disqualify(who) })
    match sequel {
      :forward | :backward => both.take_step(:swim_off(sequel is :backward))
      :reverse(swimmer) => both.rule(:reverse_swim_off(swimmer))
    }
  }
}

fn Both.take_step(edit self, step: Step) {
  match step {
    :enter(who, slip) => @enter(who, slip)
    :late_reading(who, device, time) => {
      var slip: Slip = [none; 4]
      slip[Int(device)] = time
      @enter(who, slip)
    }
    :propose(who, time) => @propose(who, time)
    :correct(who, time) | :turn_down(who, time) => {
      @propose(who, time)
      @rule(if step is :correct(_, _) { :approve(who) } else { :reject(who) })
    }
    :bar_for_a_while(who, device, time) => {
      @rule(:disqualify(who))
      @take_step(:late_reading(who, device, time))
      @rule(:reinstate(who))
    }
    :swim_off(is_backward) =>
      @rule(:swim_off(if is_backward { @model.tied().reversed() } else { @model.tied() }))
    :rule(verdict) => @rule(verdict)
    :rule_late(verdict, lag) => @rule(verdict, lag: lag)
    :overtaken(verdict, who, time) => {
      seen = @model.history.size
      @propose(who, time)
      @rule(verdict, lag: @model.history.size - seen)
    }
  }
}

fn Both.enter(edit self, who: Who, slip: Slip) {
  before = copy self
  is_accepted = @model.enter(who, slip)
  expect is_accepted != (enter(edit @db, otto, 1, spots[who], readings_of(slip)) fails _)
  @expect_agreement(before, otto)
}

fn readings_of(slip: Slip) -> Readings {
  Readings { pad: slip[0], watch_1: slip[1], watch_2: slip[2], watch_3: slip[3] }
}

fn Both.propose(edit self, who: Who, time: CloseTime?) {
  before = copy self
  is_accepted = @model.propose(who, time)
  expect is_accepted != (propose(edit @db, otto, 1, spots[who], time, "Soft touch") fails _)
  @expect_agreement(before, otto)
}

fn Both.rule(edit self, verdict: Verdict, lag: Int = 0) {
  (before, seen) = (copy self, @model.history.size - lag)
  var is_refused = false, is_outdated = false
  rule(edit @db, ruth, 1, ruling_of(verdict), seen, "So ruled") catch refusal {
    (is_refused, is_outdated) = (true, refusal.code == "changed_elsewhere")
  }

  expect is_outdated == @model.is_outdated(verdict, seen)
  expect is_refused != @model.rule(verdict, seen)
  @expect_agreement(before, ruth)
}

fn ruling_of(verdict: Verdict) -> Ruling {
  match verdict {
    :confirm_heat_of(who) => :confirm_heat(spots[who].heat)
    :approve(who) => :approve(spots[who])
    :reject(who) => :reject(spots[who])
    :reverse_correction(who) => :reverse_correction(spots[who])
    :disqualify(who) => :disqualify(spots[who])
    :reinstate(who) => :reinstate(spots[who])
    :swim_off(order) => :settle_swim_off(order.map(who => spots[who]))
    :reverse_swim_off(who) => :reverse_swim_off(spots[who])
    :change_club(who, club) => :relist(spots[who], "Swimmer {who}", club.name)
  }
}

fn Both.expect_agreement(self, before: Both, signer: Signature) {
  results = sheet.load(@db, 1)
  expect @db.latest_entry(1) == @model.history.size
  if @model.history.size == before.model.history.size {
    expect results == sheet.load(before.db, 1)
    return
  }

  expect results.positions() == @model.positions()
  for who, swimmer in @model.swimmers {
    expect results.lanes[who].club_id == swimmer.club.name
    expect results.lanes[who].is_confirmed() == (swimmer.confirmed is not none)
    expect results.lanes[who].readings == swimmer.slip.map(readings_of)
    expect results.lanes[who].proposal.map(it => it.time) == swimmer.proposed.first()
  }

  expect_explained(@db, before.model.positions(), @model.positions())

  // The rules for saving mustn't refuse a fair change.
  var tx = saved_state.fake_tx(signer.user_id, Moment.epoch(), signer.role.rank)
  saved_state.run_rules(before.db, @db, edit tx)
  expect tx.broken_rule is none
}

// Everyone who moved finds the newest entry in their story, as their own or with its causes.
fn expect_explained(db: State, before: [Position], after: [Position]) {
  results = sheet.load(db, 1)
  for who, spot in spots {
    chapters = story.chapters_of(db, 1, results, spot)
    newest =
      chapters.first_where(it => it.entry.number == db.latest_entry(1) and it.move is not none)
    expect (newest is not none) == (before[who] != after[who])
    if newest is some(told) {
      expect told.move?.before == before[who] and told.move?.after == after[who]
      expect told.is_own or not told.causes.is_empty()
      if not told.is_own { expect_causes(told.causes, who, before, after) }
    }
  }
}

// A story names each rival who has passed the swimmer, drawn level or fallen back, and nobody else.
// If the two have the same time and are apart, only their swim-off can explain that.
fn expect_causes(causes: [Text], who: Who, before: [Position], after: [Position]) {
  for rival in everyone() {
    told = causes.filter(cause => cause.contains("Swimmer {rival}"))
    expect told.size == if lead(before, rival, who) == lead(after, rival, who) { 0 } else { 1 }
    is_swum_off = after[rival].place is not none
      and after[rival].time == after[who].time
      and after[rival].place != after[who].place
    if is_swum_off { expect told.all(cause => cause.contains("swim-off")) }
  }
}

// This is 1 if the rival is ahead, 0 if they're level, and -1 if they're behind or have no place.
fn lead(board: [Position], rival: Who, who: Who) -> Int {
  ((board[who].place else 99) - (board[rival].place else 99)).clamp(-1, 1)
}
