// Plays generated meets on the register and on a plain model of the rules, and compares the two.
import server/saved_state
import ../share/pool { FinalSize }
import ../share/position { Position, Status }
import ./records { Event, Meet, Swim }
import ./story
import ./desk { ada, bea, cleo, dot, eve }
import ./setup { meet_day }

const spots = [ada, bea, cleo, dot, eve]

type Who = Int where 0 <= it < 5
type CloseTime = Int where 1 <= it <= 3  // With so few, ties are common.

type Step =
  | correct(Who, CloseTime?)
  | reverse_correction(Who)
  | disqualify(Who)
  | reinstate(Who)
  | swim_off(is_backward: Bool)
  | reverse_swim_off(Who)

// `times` has each time that they've been given, and `swim_off` is which one and their finish.
data Swimmer { times: List<Time?>, is_disqualified: Bool = false, swim_off: (Int, Int)? = none }

fn Swimmer.time(self) -> Time? { @times[@times.size - 1] }

// Goes from the fastest time to the slowest, handing out places until the final is full.
fn model_positions(swimmers: [Swimmer], final_size: Int) -> List<Position> {
  var board = swimmers.map(it => Position {
    status: if it.is_disqualified { :disqualified } else { :no_time },
    time: it.time(),
  })

  var placed = 0
  for time in 1..=3 {
    for group in groups_with(swimmers, time) {
      var status = Status.swim_off
      if placed >= final_size { status = :out }
      if placed + group.size <= final_size { status = :in_final }
      for who in group { board[who] = Position { status, place: placed + 1, time } }
      placed += group.size
    }
  }

  board
}

// Those with this time are one group, unless they all swam off together.
fn groups_with(swimmers: [Swimmer], time: Time) -> List<List<Int>> {
  level =
    everyone().filter(who => not swimmers[who].is_disqualified and swimmers[who].time() == time)
  swim_offs = Set.of(level.map(who => swimmers[who].swim_off?.0))
  if swim_offs.size > 1 or swim_offs.has(none) { return [level] }
  level.sorted_by(who => swimmers[who].swim_off?.1 else 0).map(who => List.filled(1, who))
}

fn everyone() -> List<Int> { [0, 1, 2, 3, 4] }

// Returns the ruling that the step stands for, and whether the model accepts it.
fn model_step(
  edit swimmers: List<Swimmer>,
  step: Step,
  serial: Int,
  tied: [Int],
) -> (Ruling, Bool) {
  match step {
    :correct(who, time) => {
      is_new = swimmers[who].time() != time
      if is_new { swimmers[who].times.push(time) }
      (:approve(spots[who]), is_new)
    }
    :reverse_correction(who) => (
      :reverse_correction(spots[who]),
      swimmers[who].times.size > 1 and swimmers[who].times.pop() is not none,
    )
    :disqualify(who) =>
      (:disqualify(spots[who]), not replace(edit swimmers[who].is_disqualified, true))
    :reinstate(who) => (:reinstate(spots[who]), replace(edit swimmers[who].is_disqualified, false))
    :swim_off(is_backward) => {
      order = if is_backward { tied.reversed() } else { tied.map(who => who) }
      for finish, who in order { swimmers[who].swim_off = (serial, finish) }
      (:settle_swim_off(order.map(who => spots[who])), not tied.is_empty())
    }
    :reverse_swim_off(who) => {
      which = swimmers[who].swim_off?.0
      for edit swimmer in swimmers {
        if swimmer.swim_off?.0 == which { swimmer.swim_off = none }
      }

      (:reverse_swim_off(spots[who]), which is not none)
    }
  }
}

const signed = Signature { user_id: "ruth", name: "Ruth", role: :referee, at: Moment.epoch() }

fn official_heats(final_size: FinalSize, pads: [CloseTime; 5]) -> State {
  var db = State {}
  db.names.insert("ruth", "Ruth")
  db.meets.insert(1, Meet { name: "Gala", date: meet_day })
  db.events.insert(1, Event { meet_id: 1, name: "100 Free", final_size })
  for who, spot in spots {
    db.swims.insert((1, spot), Swim { swimmer: "Swimmer {who}", club_id: "otters" })
    enter(edit db, signed, 1, spot, Readings { pad: pads[who] })
  }

  rule(edit db, signed, 1, :confirm_heat(1), 5, "Checked")
  rule(edit db, signed, 1, :confirm_heat(2), 6, "Checked")
  db
}

fn take_step(edit db: State, step: Step, ruling: Ruling) {
  if step is :correct(who, time) { propose(edit db, signed, 1, spots[who], time, "Soft touch") }
  rule(edit db, signed, 1, ruling, db.latest_entry(1), "So ruled")
}

type SmallFinal = Int where 1 <= it <= 4

test "standings, history and stories agree with a plain model" (
  final_size: SmallFinal,
  pads: [CloseTime; 5],
  steps: List<Step>,
) {
  set_time_limit(120s)
  var db = official_heats(final_size, pads)
  var swimmers = pads.map(pad => Swimmer { times: [pad] })
  for serial, step in steps {
    (saved, before) = (copy db, model_positions(swimmers, final_size))
    tied = everyone().filter(who => before[who].status is :swim_off)
    (ruling, is_accepted) = model_step(edit swimmers, step, serial, tied)
    expect is_accepted != (take_step(edit db, step, ruling) fails _)

    after = model_positions(swimmers, final_size)
    expect sheet.load(db, 1).positions() == after
    if is_accepted { expect_explained(db, before, after) }

    var tx = saved_state.fake_tx("ruth", Moment.epoch(), signed.role.rank)
    saved_state.run_rules(saved, db, edit tx)
    expect tx.broken_rule is none
  }
}

// Everyone who moved finds the newest entry in their story, as their own or with a cause.
fn expect_explained(db: State, before: [Position], after: [Position]) {
  for who, spot in spots {
    newest = copy story.chapters_of(db, 1, sheet.load(db, 1), spot)[0]
    is_told = newest.entry.number == db.latest_entry(1) and newest.move is not none
    expect is_told == (before[who] != after[who])
    if is_told {
      expect newest.move?.before == before[who] and newest.move?.after == after[who]
      expect newest.is_own or not newest.causes.is_empty()
    }
  }
}
