// These tests break each rule in `State.rules` on purpose. The mutations never do, so nothing else
// would notice if a rule were weakened or removed.

import time
import ../share/pool { FinalSize }
import ../share/position { Position }
import ../share/words { NoteText }
import ./records { Decision, Deed, Effect, Recorded, Retiming, Signature }

const spot = Spot { heat: 1, lane: 4 }
const unswum = Spot { heat: 2, lane: 4 }
const day = time.date(Moment.epoch())

// A register with one event, which has no swimmers yet.
pub fn one_event(final_size: FinalSize, is_sample: Bool = false) -> State {
  var rows = State {}
  rows.meets.insert(1, Meet { name: "Gala", date: day, is_sample })
  rows.events.insert(1, Event { meet_id: 1, name: "100 Free", final_size })
  rows
}

pub const ruth = Signature { user_id: "ruth", name: "Ruth", role: :referee, at: Moment.epoch() }

// Returns the rule that stops this change from being saved, or "" if none does.
pub fn broken_rule(before: State, after: State, signer: Signature = ruth) -> Text {
  var tx = saved_state.fake_tx(signer.user_id, signer.at, signer.role.rank)
  saved_state.run_rules(before, after, edit tx)
  if tx.broken_rule is some(rule) { "{rule.text()}" } else { "" }
}

fn saved_rows() -> State {
  var rows = one_event(1, is_sample: true)
  rows.names.insert("ann", "Ann")
  rows.swims.insert((1, spot), Swim { swimmer: "Ada", club_id: "otters" })
  rows.swims.insert((1, unswum), Swim { swimmer: "Bea", club_id: "otters" })
  rows.readings.insert((1, spot), Readings { pad: 6000 })
  rows.history.insert((1, 1), entry_by("otto"))
  rows.notes.insert((1, spot, 1), note_for("otters", "Cramp"))
  rows
}

fn note_for(club_id: Str, text: NoteText, signed_as: Entry = entry_by("ann")) -> Private<Note> {
  Private(club_id, Note { text, signature: signed_as.signature })
}

fn entry_by(
  user_id: Str,
  name: Name = "Ann",
  role: Role = :operator,
  at: Moment = Moment.epoch(),
) -> Entry {
  signature = Signature { user_id, name, role, at }
  Entry { deed: :entered(spot, Readings { pad: 6000 }), lanes: [spot], signature }
}

// Returns the rule that stops "ann" from making this edit in that role, or "" if none does.
fn rule_against(role: Role, make_edit: fn(edit State)) -> Text {
  rule_against_in(saved_rows(), role, make_edit)
}

fn rule_against_in(before: State, role: Role, make_edit: fn(edit State)) -> Text {
  var after = copy before
  make_edit(edit after)
  broken_rule(before, after, signer: entry_by("ann", role: role).signature)
}

test "only the referee changes a name, or gives someone one" {
  user_id = each("ann", "bo")
  expect rule_against(:referee, db => db.names.put(user_id, "Bo")) == ""
  expect rule_against(each(:coach, :operator), db => db.names.put(user_id, "Bo"))
    == "only the referee changes a name, or gives someone one"
  expect rule_against_in(State {}, :coach, db => db.names.put("ann", "Ann")) == ""
}

test "nobody is given another account's name, though two who already share one can work" {
  name: Name = each("Ann", "ANN ", "A\u{200b}nn")
  expect rule_against(:referee, db => db.names.put("bo", name))
    == "nobody is given another account's name"
  expect rule_against(:referee, db => db.names.put("ann", name)) == ""

  var rows = saved_rows()
  rows.names.put("bo", name)
  expect rule_against_in(rows, :operator, db => add_watch(edit db, entry_by("ann"))) == ""
}

test "only the referee sets up a meet" {
  meet = Meet { name: "Open", date: day }
  expect rule_against(:referee, db => db.meets.put(2, meet)) == ""
  (role, rule) = (each(Role.coach, Role.operator), "only the referee sets up a meet")
  expect rule_against(role, db => db.meets.put(2, meet)) == rule
  expect rule_against(role, db => db.coaches.put("ann", "otters")) == rule
  expect rule_against(role, db => db.clubs.put("herons", "Herons")) == rule
  expect rule_against(role, db => db.events.put(2, Event { meet_id: 1, name: "IM", final_size: 8 }))
    == rule
  expect rule_against(role, db => db.swims.remove((1, spot))) == rule
}

test "a reading is never changed or removed, even by the referee" {
  rule = "a reading is never changed or removed"
  expect rule_against(:referee, db => db.readings.put((1, spot), Readings { pad: 5999 })) == rule
  expect rule_against(:referee, db => db.readings.put((1, spot), Readings {})) == rule
  expect rule_against(:referee, db => db.readings.remove((1, spot))) == rule

  expect rule_against(:operator, db => add_watch(edit db, entry_by("ann"))) == ""
  expect rule_against(:coach, db => db.readings.put((1, spot), filled_in))
    == "only officials write in the register"
}

const late_watch = Readings { watch_1: 6010 }
const filled_in = Readings { pad: 6000, watch_1: 6010 }

// Fills in the saved lane's first watch, with an entry that's signed as this one is.
fn add_watch(edit db: State, signed_as: Entry) {
  db.readings.put((1, spot), filled_in)
  db.history.put((1, 2), Entry { ..signed_as, deed: :entered(spot, late_watch) })
}

test "a new reading has an entry that says the same" {
  rule = "a new reading has an entry that says the same"
  expect rule_against(:operator, db => db.readings.put((1, spot), filled_in)) == rule
  expect rule_against(:operator, db => db.readings.put((1, unswum), Readings {})) == rule

  honest = Entry { ..entry_by("ann"), deed: :entered(spot, late_watch) }
  entry = each(
    Entry { ..honest, deed: :entered(spot, Readings { watch_1: 6011 }) },
    Entry { ..honest, deed: :entered(spot, Readings { watch_2: 6010 }) },
    Entry { ..honest, deed: :entered(unswum, late_watch) },
    Entry { ..honest, lanes: [] },  // This would outdate no screen.
  )

  misreported = rule_against(:operator, db => {
    db.readings.put((1, spot), filled_in)
    db.history.put((1, 2), entry)
  })

  expect misreported == rule
}

// Proposes 59.00 for the saved lane, in the event's second entry.
fn propose(edit db: State, role: Role = :operator, lanes: List<Spot> = [spot]) {
  retiming = Retiming { from: 6000, to: 5900 }
  signed = entry_by("ann", role: role)
  db.history.put((1, 2), Entry { ..signed, deed: :proposed(spot, retiming, "Soft touch"), lanes })
  db.proposals.put((1, spot), Correction { entry: 2, time: 5900 })
}

test "a proposal is made by an entry that says the same" {
  rule = "a proposal is made by an entry, and closed by a ruling"
  expect rule_against(:operator, db => propose(edit db)) == ""
  expect rule_against(:operator, db => propose(edit db, lanes: [unswum])) == rule

  (lane, proposal) = each(
    (spot, Correction { entry: 2, time: 5800 }),
    (spot, Correction { entry: 1, time: 5900 }),
    (spot, Correction { entry: 3, time: 5900 }),
    (unswum, Correction { entry: 2, time: 5900 }),
  )

  misreported = rule_against(:operator, db => {
    propose(edit db)
    db.proposals.put((1, lane), proposal)
  })

  expect misreported == rule
}

test "an open proposal isn't changed or dropped without a ruling" {
  rule = "a proposal is made by an entry, and closed by a ruling"
  var rows = saved_rows()
  propose(edit rows)
  expect rule_against_in(rows, :referee, db => db.proposals.remove((1, spot))) == rule
  faster = Correction { entry: 2, time: 5800 }
  expect rule_against_in(rows, :referee, db => db.proposals.put((1, spot), faster)) == rule
}

test "a lane that has been entered keeps its swimmer, unless there's a ruling" {
  rule = "a lane that has been entered only changes its swimmer by a ruling"
  other = Swim { swimmer: "Bea", club_id: "otters" }
  expect rule_against(:referee, db => db.swims.put((1, spot), other)) == rule
  expect rule_against(:referee, db => db.swims.remove((1, spot))) == rule
}

test "a history entry is never changed or removed, even by the referee" {
  rule = "a history entry is never changed or removed"
  expect rule_against(:referee, db => db.history.put((1, 1), entry_by("ann"))) == rule
  expect rule_against(:referee, db => db.history.remove((1, 1))) == rule
}

test "an entry is signed by the official who makes it, at that time" {
  expect rule_against(:operator, db => add_watch(edit db, entry_by("ann"))) == ""
  expect rule_against(:coach, db => db.history.put((1, 2), entry_by("ann")))
    == "only officials write in the register"

  forged = forgery()
  expect rule_against(:operator, db => add_watch(edit db, forged))
    == "an entry is signed by whoever makes it"
}

// An entry that Ann, an operator, has signed falsely in one way.
fn forgery() -> Entry {
  each(
    entry_by("otto"),
    entry_by("ann", name: "Otto"),
    entry_by("ann", role: :referee),
    entry_by("ann", at: Moment.epoch() + 1m),
  )
}

const into_final = Effect {
  spot,
  before: Position {},
  after: Position { status: :in_final, place: 1, time: 6000 },
}

// Makes the saved lane official, with an entry that says this.
fn confirm(edit db: State, effects: List<Effect>, seen: Int = 1, role: Role = :referee) {
  decision = Decision { ruling: :confirm_heat(1), reason: "Checked", seen, answers: none }
  db.results.put((1, spot), Result { recorded: Recorded { time: 6000 } })
  db.history.put((1, 2), Entry { ..entry_by("ann", role: role), deed: :ruled(decision), effects })
}

test "only the referee changes an official result, and only by a ruling" {
  expect rule_against(:referee, db => confirm(edit db, [into_final])) == ""
  expect rule_against(:operator, db => confirm(edit db, [into_final], role: :operator))
    == "only the referee changes an official result"
  expect rule_against(:referee, db => db.results.put((1, spot), Result {
    recorded: Recorded { time: 6000 },
  })) == "a result only changes by a ruling in the history"
}

test "a result starts with the time that its readings give, and keeps it" {
  rule = "a result keeps the time that its readings gave"
  misread = rule_against(:referee, db => {
    confirm(edit db, [into_final])
    db.results.put((1, spot), Result { recorded: Recorded { time: 5900 } })
  })

  expect misread == rule

  var rows = saved_rows()
  confirm(edit rows, [into_final])
  rewritten: Result? = each(
    Result { recorded: Recorded { time: 5900 }, disqualification: 3 },
    Result { disqualification: 3 },
    none,
  )
  decision = Decision { ruling: :disqualify(spot), reason: "Turn", seen: 2, answers: none }
  entry = Entry { ..entry_by("ann", role: :referee), deed: :ruled(decision) }
  overwritten = rule_against_in(rows, :referee, db => {
    db.history.put((1, 3), entry)
    if rewritten is some(row) {
      db.results.put((1, spot), row)
    } else {
      db.results.remove((1, spot))
    }
  })

  expect overwritten == rule
}

test "only the referee makes a ruling, even one that changes no result" {
  expect rule_against(:referee, db => reject(edit db, :referee)) == ""
  expect rule_against(:operator, db => reject(edit db, :operator))
    == "only the referee makes a ruling"
}

// Makes a proposal, and rejects it.
fn reject(edit db: State, role: Role) {
  propose(edit db, role: role)
  retiming = Retiming { from: 6000, to: 6000 }
  decision = Decision { ruling: :reject(spot), reason: "It stands", seen: 2, answers: 2, retiming }
  db.history.put((1, 3), Entry { ..entry_by("ann", role: role), deed: :ruled(decision) })
  db.proposals.remove((1, spot))
}

test "the history records every move in the standings, and no others" {
  rule = "the history records every move in the standings"
  elsewhere = Position { status: :out, place: 2, time: 6000 }
  effects: List<Effect> = each(
    [],
    [Effect { ..into_final, after: elsewhere }],
    [Effect { ..into_final, before: elsewhere }],
    [into_final, Effect { ..into_final, spot: Spot { heat: 2, lane: 2 } }],
  )
  expect rule_against(:referee, db => confirm(edit db, effects)) == rule
}

test "an event that has begun isn't resized without a ruling, or removed" {
  rule = "an event that has begun only changes its final's size, by a ruling"
  larger_final = Event { meet_id: 1, name: "100 Free", final_size: 8 }
  expect rule_against(:referee, db => db.events.put(1, larger_final)) == rule
  expect rule_against(:referee, db => db.events.remove(1)) == rule
}

test "no ruling is made from an outdated screen" {
  expect rule_against(:referee, db => confirm(edit db, [into_final], seen: each(0, 2)))
    == "no ruling is made from an outdated screen"
}

test "a note is written by an official, for the swimmer's own club, and stays as written" {
  rule = "a note is for the swimmer's own club, and stays as written"
  note = note_for("otters", "Better now")
  expect rule_against(:operator, db => db.notes.put((1, spot, 2), note)) == ""
  expect rule_against(:coach, db => db.notes.put((1, spot, 2), note))
    == "only officials write in the register"
  expect rule_against(:referee, db => db.notes.put((1, spot, 2), note_for("herons", "Hm"))) == rule
  expect rule_against(:referee, db => db.notes.put((1, spot, 1), note)) == rule
  expect rule_against(:referee, db => db.notes.remove((1, spot, 1))) == rule
  expect rule_against(:operator, db => db.notes.put((1, unswum, 1), note)) == rule
}

test "a note is signed by the official who writes it, at that time" {
  note = note_for("otters", "Better now", signed_as: forgery())
  expect rule_against(:operator, db => db.notes.put((1, spot, 2), note))
    == "a note is signed by whoever writes it"
}

test "only a sample that's being added has made-up signatures, and they have its loader's id" {
  rule = "an entry is signed by whoever makes it"
  made_up = entry_by("ann", name: "Sam", at: Moment.epoch() - 1h)
  expect rule_against(:referee, db => add_meet(edit db, true, made_up)) == ""
  expect rule_against(:referee, db => add_meet(edit db, false, made_up)) == rule
  expect rule_against(:referee, db => add_meet(edit db, true, entry_by("otto"))) == rule
}

// Adds a meet whose one lane has been entered.
fn add_meet(edit db: State, is_sample: Bool, entry: Entry) {
  db.meets.put(2, Meet { name: "Open", date: day, is_sample })
  db.events.put(2, Event { meet_id: 2, name: "IM", final_size: 8 })
  db.swims.put((2, spot), Swim { swimmer: "Ada", club_id: "otters" })
  db.readings.put((2, spot), Readings { pad: 6000 })
  db.history.put((2, 1), entry)
}

test "a new name or reason can be seen, though an old one that can't stops nothing" {
  (rule, blank) = ("a new name or reason can be seen", "\u{200b}")
  unnamed = Swim { swimmer: blank, club_id: "otters" }
  expect rule_against(:referee, db => db.names.put("bo", blank)) == rule
  expect rule_against(:referee, db => db.clubs.put("herons", blank)) == rule
  expect rule_against(:referee, db => db.swims.put((1, unswum), unnamed)) == rule

  deed: Deed = each(
    :proposed(spot, Retiming { from: 6000, to: 5900 }, blank),
    :ruled(Decision { ruling: :confirm_heat(1), reason: blank, seen: 1, answers: none }),
  )

  entry = Entry { ..entry_by("ann", role: :referee), deed }
  expect rule_against(:referee, db => db.history.put((1, 2), entry)) == rule

  var rows = saved_rows()
  rows.swims.put((1, spot), unnamed)
  expect rule_against_in(rows, :operator, db => add_watch(edit db, entry_by("ann"))) == ""
}
