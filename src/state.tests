// These tests break each rule in `State.rules` on purpose. The mutations never do, so nothing else
// would notice if a rule were weakened or removed.

import time

const spot = Spot { heat: 1, lane: 4 }
const day = time.date(Moment.epoch())

fn saved_rows() -> State {
  var rows = State {}
  rows.meets.insert(1, Meet { name: "Gala", date: day })
  rows.events.insert(1, Event { meet_id: 1, name: "100 Free", final_size: 1 })
  rows.swims.insert((1, spot), Swim { swimmer: "Ada", club_id: "otters" })
  rows
}

// Returns the rule that stops "ann" from making this edit in that role, or "" if none does.
fn broken_rule(role: Role, make_edit: fn(edit State)) -> Text {
  before = saved_rows()
  var after = copy before, tx = saved_state.fake_tx("ann", Moment.epoch(), role.rank)
  make_edit(edit after)
  saved_state.run_rules(before, after, edit tx)
  if tx.broken_rule is some(rule) { "{rule.text()}" } else { "" }
}

test "only the referee can set someone else's name" {
  expect broken_rule(:referee, db => db.names.put("bo", "Bo")) == ""
  expect broken_rule(each(:coach, :operator), db => db.names.put("bo", "Bo"))
    == "only the referee can set someone else's name"
}

test "only the referee sets up a meet" {
  meet = Meet { name: "Open", date: day }
  expect broken_rule(:referee, db => db.meets.put(2, meet)) == ""
  (role, rule) = (each(Role.coach, Role.operator), "only the referee sets up a meet")
  expect broken_rule(role, db => db.meets.put(2, meet)) == rule
  expect broken_rule(role, db => db.clubs.put("herons", "Herons")) == rule
  expect broken_rule(role, db => db.events.put(2, Event { meet_id: 1, name: "IM", final_size: 8 }))
    == rule
  expect broken_rule(role, db => db.swims.remove((1, spot))) == rule
}
