// Each test has the register make a real entry, and then tampers with the change before it's saved.
import ../share/ruling { Ruling }
import ../share/times { Time }
import ./audit
import ./desk { ada, bea, cleo, hal }
import ./records { Listing, Swim }
import ./register
import ./state { State, broken_rule, one_event, ruth }

const misstated = "an entry does just what it says"

// Ada and Bea are tied for the only place. Cleo has a corrected time, a disqualification and an
// open proposal.
fn saved_rows() -> State {
  var db = one_event(1)
  db.names.insert("ruth", "Ruth")
  db.clubs.insert("otters", "Otters")
  swim(edit db, ada, 6000)
  swim(edit db, bea, 6000)
  swim(edit db, cleo, 6100)
  sign(edit db, :confirm_heat(1))
  register.propose(edit db, ruth, 1, cleo, 6200, "Early touch")
  sign(edit db, :approve(cleo))
  sign(edit db, :disqualify(cleo))
  register.propose(edit db, ruth, 1, cleo, 6300, "Earlier still")
  db
}

fn swim(edit db: State, spot: Spot, pad: Time) {
  db.swims.insert((1, spot), Swim { swimmer: spot.words(), club_id: "otters" })
  register.enter(edit db, ruth, 1, spot, Readings { pad })
}

fn sign(edit db: State, ruling: Ruling) {
  register.rule(edit db, ruth, 1, ruling, db.latest_entry(1), "So ruled")
}

data Change { before: State, after: State, spot: Spot }

// Tries each kind of ruling. `spot` is a lane that it's about.
fn a_ruling() -> Change {
  (ruling, spot): (Ruling, Spot) = each(
    (:confirm_heat(2), hal),
    (:disqualify(ada), ada),
    (:reinstate(cleo), cleo),
    (:approve(cleo), cleo),
    (:reject(cleo), cleo),
    (:reverse_correction(cleo), cleo),
    (:settle_swim_off([bea, ada]), ada),
    (:reverse_swim_off(bea), ada),
    (:relist(cleo, "Cleo", "Seals"), cleo),
    (:withdraw(ada), ada),
    (:reverse_withdrawal(ada), ada),
  )

  var before = saved_rows()
  if ruling is :confirm_heat(_) { swim(edit before, hal, 5900) }
  if ruling is :reverse_swim_off(_) { sign(edit before, :settle_swim_off([ada, bea])) }
  if ruling is :reverse_withdrawal(_) { sign(edit before, :withdraw(ada)) }
  var after = copy before
  sign(edit after, ruling)
  expect broken_rule(before, after) == ""
  Change { before, after, spot }
}

fn rewrite_newest(edit db: State, rewrite: fn(edit Entry)) {
  expect db.history.update((1, db.latest_entry(1)), rewrite)
}

type Part = time | disqualification | swim_off | withdrawal

test "a ruling changes no more of its lane's result than it says" {
  (Change { before, after, spot }, part) =
    (a_ruling(), each(Part.time, :disqualification, :swim_off, :withdrawal))
  var tampered = copy after
  _ = tampered.results.update((1, spot), official => match part {
    :time => official.corrections.push(Correction { entry: 1, time: 9000 })
    :disqualification => official.disqualification = 1
    :swim_off => official.swim_offs.push(SwimOffFinish { entry: 1, finish: 1 })
    :withdrawal => official.withdrawal = 1
  })

  expect broken_rule(before, tampered) == misstated
}

test "a disqualification doesn't fix the time of a lane that's still to be confirmed" {
  var before = saved_rows()
  swim(edit before, hal, 5900)
  var after = copy before
  sign(edit after, :disqualify(hal))
  expect broken_rule(before, after) == ""
  _ = after.results.update((1, hal), early => early.recorded = Recorded { time: 5900 })
  expect broken_rule(before, after) == misstated
}

test "a ruling that's in the history is carried out" {
  Change { before, after, .. } = a_ruling()
  var only_written = copy before
  number = after.latest_entry(1)
  only_written.history.insert((1, number), after.history.get((1, number)) else panic("it's new"))
  expect broken_rule(before, only_written) == misstated
}

type Lie = extra_lane | answers | retiming | resizing

test "a ruling's entry is true about its lanes, what it answers, the time and the final" {
  (Change { before, after, .. }, lie) =
    (a_ruling(), each(Lie.extra_lane, :answers, :retiming, :resizing))
  var tampered = copy after
  rewrite_newest(edit tampered, entry => {
    if edit entry.deed is :ruled(decision) {
      if lie is :answers { decision.answers = 1 }
      if lie is :retiming { decision.retiming = Retiming { from: 6200, to: 1 } }
      if lie is :resizing { decision.resizing = Resizing { from: 1, to: 2 } }
    }

    if lie is :extra_lane {
      entry.lanes.push(if entry.lanes.has(cleo) { bea } else { cleo })
    }
  })

  expect broken_rule(before, tampered) == misstated
}

test "a swim-off is saved in its entry's order, and only for those who are tied" {
  before = saved_rows()
  var after = copy before
  sign(edit after, :settle_swim_off([ada, bea]))
  order: List<Spot> = each([bea, ada], [ada, bea, cleo], [ada, bea, ada], [ada, bea, hal])
  if order.has(cleo) {
    finish = SwimOffFinish { entry: after.latest_entry(1), finish: 3 }
    _ = after.results.update((1, cleo), official => official.swim_offs.push(finish))
    rewrite_newest(edit after, entry => entry.lanes.push(cleo))
  }

  rewrite_newest(edit after, entry => {
    if edit entry.deed is :ruled(decision) { decision.ruling = :settle_swim_off(order) }
  })

  expect broken_rule(before, after) == misstated
}

test "a swim-off is reversed newest first for its swimmer, and takes no other with it" {
  var before = saved_rows()
  sign(edit before, :settle_swim_off([ada, bea]))
  swim(edit before, hal, 6000)
  sign(edit before, :confirm_heat(2))
  sign(edit before, :disqualify(bea))
  sign(edit before, :settle_swim_off([ada, hal]))
  var after = copy before
  sign(edit after, :reverse_swim_off(bea))
  expect broken_rule(before, after) == ""

  if each(true, false) {
    _ = after.results.update((1, ada), official => official.swim_offs.clear())
  } else {
    rewrite_newest(edit after, entry => {
      if edit entry.deed is :ruled(decision) { decision.ruling = :reverse_swim_off(ada) }
    })
  }

  expect broken_rule(before, after) == misstated
}

test "a ruling leaves its lane with no other swimmer than it says, and with its first name" {
  Change { before, after, spot } = a_ruling()
  var tampered = copy after
  swim = after.swim(1, spot)
  tampered.swims.put(
    (1, spot),
    each(
      Swim { ..swim, swimmer: "Zoe" },
      Swim { ..swim, club_id: "pikes" },
      Swim { ..swim, entered_as: "Zoe" },
    ),
  )

  expect broken_rule(before, tampered)
    == "a lane that has been entered only changes its swimmer by a ruling"
}

test "a corrected name or club is the one that was typed, and the entry names the real clubs" {
  before = saved_rows()
  var after = copy before
  sign(edit after, :relist(ada, "Ada", "Seals"))
  lie = each(0..4)
  rewrite_newest(edit after, entry => {
    if edit entry.deed is :ruled(decision) and edit decision.relisting is some(change) {
      match lie {
        0 => decision.ruling = :relist(ada, "Zoe", "Seals")
        1 => decision.ruling = :relist(ada, "Ada", "Pikes")
        2 => change.from.club = "Pikes"
        else => change.to.club = "SEALS"
      }
    }
  })

  expect broken_rule(before, after) == misstated
}

test "an entry can't report a reading or a proposal that wasn't saved" {
  before = saved_rows()
  deed: Deed = each(
    :entered(ada, Readings { watch_1: 6010 }),
    :entered(ada, Readings { pad: each(5900, 6000) }),
    :entered(ada, Readings {}),
    :proposed(ada, Retiming { from: 6000, to: 5900 }, "Soft touch"),
  )

  var after = copy before
  after.history.insert((1, 9), Entry { deed, lanes: [ada], signature: ruth })
  expect broken_rule(before, after) == misstated
}

test "a proposal gives the lane's real time" {
  before = saved_rows()
  var after = copy before
  register.propose(edit after, ruth, 1, ada, 5900, "Soft touch")
  expect broken_rule(before, after) == ""
  retiming = Retiming { from: 7000, to: 5900 }
  rewrite_newest(edit after, entry => entry.deed = :proposed(ada, retiming, "Soft touch"))
  expect broken_rule(before, after) == misstated
}

test "an entry can't be slipped in before the others, or leave a gap" {
  before = saved_rows()
  var after = copy before
  register.enter(edit after, ruth, 1, ada, Readings { watch_1: 6010 })
  entry = after.history.get((1, 9)) else panic("it's new")
  number = each(0, 10)
  if number == 10 { after.history.remove((1, 9)) }
  after.history.insert((1, number), entry)
  expect broken_rule(before, after) == misstated
}

fn ruled(ruling: Ruling) -> Deed {
  :ruled(Decision { ruling, reason: "So ruled", seen: 0, answers: none })
}

// Whether the entry could be made in an event that has just these lanes, and one place.
fn can_make(lanes: List<Lane>, deed: Deed, about: List<Spot>) -> Bool {
  Rows { final_size: 1, lanes }.after(
    9,
    Entry { deed, lanes: about, signature: ruth },
    one_event(1).clubs,
  ) is not none
}

test "an entry that the register would refuse can't be replayed either" {
  listed = Swim { swimmer: "Ada", club_id: "otters" }
  entered = Lane {
    spot: ada,
    swim: listed,
    readings: Readings { pad: 6000 },
    proposal: none,
    result: none,
  }

  disputed = Lane { ..entered, proposal: Correction { entry: 2, time: 5800 } }
  expect can_make([entered], ruled(:confirm_heat(1)), [ada])
  expect not can_make([disputed], ruled(:confirm_heat(1)), [ada])
  expect not can_make([entered], ruled(:confirm_heat(2)), [])

  faster: Deed = :proposed(ada, Retiming { from: 6000, to: 5900 }, "Soft touch")
  expect can_make([entered], faster, [ada]) and not can_make([disputed], faster, [ada])
  expect not can_make([entered], :proposed(ada, Retiming { from: 6000, to: 6000 }, "Same"), [ada])

  official = Lane { ..entered, result: Result { recorded: Recorded { time: 6000 } } }
  disqualified = Lane {
    ..entered,
    result: Result { recorded: Recorded { time: 6000 }, disqualification: 3 },
  }

  expect can_make([official], ruled(:disqualify(ada)), [ada])
  expect not can_make([disqualified], ruled(:disqualify(ada)), [ada])

  withdrawn = Lane {
    ..entered,
    result: Result { recorded: Recorded { time: 6000 }, withdrawal: 3 },
  }

  expect can_make([official], ruled(:withdraw(ada)), [ada])
  expect [entered, disqualified, withdrawn].all(it => not can_make([it], ruled(:withdraw(ada)), [
    ada,
  ]))

  tied: List<Lane> = [official, Lane { ..official, spot: bea }]
  swim_off = ruled(:settle_swim_off([ada, bea]))
  expect can_make(tied, swim_off, [ada, bea])
  early: Result? = each(none, Result { disqualification: 3 })
  expect not can_make(tied + [Lane { ..entered, spot: cleo, result: early }], swim_off, [ada, bea])
}

test "a move is recorded in the entry that caused it, and not in a neighbor" {
  before = saved_rows()
  var after = copy before, moves = List<Effect>()
  sign(edit after, :disqualify(ada))
  register.enter(edit after, ruth, 1, bea, Readings { watch_1: 6010 })
  expect broken_rule(before, after) == ""
  _ = after.history.update((1, 9), entry => moves = replace(edit entry.effects, []))
  rewrite_newest(edit after, entry => entry.effects = moves)
  expect broken_rule(before, after) == "the history records every move in the standings"
}

// Ada and Bea are level in a final of two, which is declared in entry 5. Cleo is the reserve.
fn a_declaration() -> Change {
  var before = one_event(2)
  before.names.insert("ruth", "Ruth")
  before.clubs.insert("otters", "Otters")
  for (spot, pad) in [(ada, 6000), (bea, 6000), (cleo, 6100)] { swim(edit before, spot, Time(pad)) }
  sign(edit before, :confirm_heat(1))
  var after = copy before
  sign(edit after, :declare([bea, ada]))
  expect broken_rule(before, after) == ""
  Change { before, after, spot: ada }
}

test "a start list has just the present qualifiers, in the lanes that its entry's draw gives" {
  (Change { before, after, .. }, lie) = (a_declaration(), each(0..9))
  var tampered = copy after
  _ = tampered.final_lists.update((1, 1), list => match lie {
    0 => list.lines[0].lane = 2
    1 => list.lines[2].lane = 3
    2 => list.lines.truncate(2)
    3 => list.lines[0].qualifier.time = 5900
    4 => list.lines[0].club = "Seals"
    5 => list.superseded_by = 5
    else => {}
  })

  rewrite_newest(edit tampered, entry => {
    if lie == 6 { entry.lanes.truncate(2) }
    if edit entry.deed is :ruled(decision) {
      if lie == 7 {
        decision.ruling = :declare(each([ada, bea], [bea, ada, cleo], [bea]))
      }

      if lie == 8 { decision.answers = 1 }
    }
  })

  expect broken_rule(before, tampered) == misstated
}

test "a ruling supersedes the list just when it leaves it untrue, and its entry says so" {
  (is_needed, is_only_in_entry) = (each(true, false), each(true, false))
  var before = a_declaration().after
  swim(edit before, hal, 6200)
  var after = copy before
  sign(edit after, :disqualify(if is_needed { cleo } else { hal }))
  expect broken_rule(before, after) == ""

  rewrite_newest(edit after, entry => {
    if edit entry.deed is :ruled(decision) {
      decision.supersedes = if is_needed { none } else { 1 }
    }
  })

  if not is_only_in_entry {
    _ = after.final_lists.update((1, 1), it => it.superseded_by = if is_needed { none } else { 7 })
  }

  expect broken_rule(before, after)
    == if is_needed and is_only_in_entry { unruled } else { misstated }
}

const unruled = "a final's start list is issued and superseded by a ruling"

test "a start list isn't issued or superseded without a ruling" {
  before = a_declaration().after
  list = before.final_lists.get((1, 1)) else panic("it's been issued")
  var after = copy before
  after.final_lists.put((1, each(1, 2)), FinalList { ..list, superseded_by: 5 })
  expect broken_rule(before, after) == unruled
}

test "a start list that's been issued isn't changed, removed or brought back" {
  var before = a_declaration().after
  sign(edit before, :withdraw(ada))
  var after = copy before
  match each(0..4) {
    0 => after.final_lists.remove((1, 1))
    1 => _ = after.final_lists.update((1, 1), list => list.superseded_by = none)
    2 => _ = after.final_lists.update((1, 1), list => list.lines[0].qualifier.swimmer = "Zoe")
    else => _ = after.final_lists.update((1, 1), list => list.entry = 1)
  }

  expect broken_rule(before, after) == "a final's start list never changes, or comes back"
}

// That final goes from two places to one in entry 6, which supersedes its list.
fn a_resizing() -> Change {
  before = copy a_declaration().after
  var after = copy before
  sign(edit after, :resize(1))
  expect broken_rule(before, after) == ""
  Change { before, after, spot: ada }
}

test "a change of size leaves the event with the size that it says, and with its name" {
  (Change { before, after, .. }, is_renamed) = (a_resizing(), each(true, false))
  var tampered = copy after
  _ = tampered.events.update(1, event => {
    if is_renamed { event.name = "200 Free" } else { event.final_size = 3 }
  })

  expect broken_rule(before, tampered)
    == "an event that has begun only changes its final's size, by a ruling"
}

test "a change of size is carried out, supersedes the list, and says no more than that" {
  (Change { before, after, .. }, lie) = (a_resizing(), each(0..5))
  var tampered = copy after
  if lie == 0 { tampered.events.put(1, before.event(1)) }
  if lie == 1 {
    _ = tampered.final_lists.update((1, 1), list => list.superseded_by = none)
  }

  rewrite_newest(edit tampered, entry => {
    if lie == 2 { entry.lanes.push(ada) }
    if edit entry.deed is :ruled(decision) {
      if lie == 1 { decision.supersedes = none }
      if lie == 3 { decision.ruling = :resize(3) }
      if lie == 4 { decision.answers = 1 }
    }
  })

  expect broken_rule(before, tampered) == misstated
}

test "no kind of ruling has an entry that gives another kind's details" {
  Change { before, after, .. } = match each(0..3) {
    0 => a_ruling()
    1 => a_declaration()
    else => a_resizing()
  }

  zoe = Listing { swimmer: "Zoe", club_id: "otters", club: "Otters" }
  var tampered = copy after
  rewrite_newest(edit tampered, entry => {
    if edit entry.deed is :ruled(decision) {
      match each(0..6) {
        0 => decision.answers = 1
        1 => decision.retiming = Retiming { from: 6200, to: 1 }
        2 => decision.relisting = Relisting { from: zoe, to: zoe }
        3 => decision.resizing = Resizing { from: 3, to: 4 }
        4 => decision.issues = 2
        else => decision.supersedes = 2
      }
    }
  })

  expect audit.explains_rows(before, after, 1) and not audit.explains_rows(before, tampered, 1)
}

test "a change of size records whom it moved" {
  Change { before, after, .. } = a_resizing()
  var tampered = copy after
  rewrite_newest(edit tampered, entry => entry.effects.clear())
  expect broken_rule(before, tampered) == "the history records every move in the standings"
}
