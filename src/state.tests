// These tests break each rule in `State.rules` on purpose. The mutations never do, so nothing else
// would notice if a rule were weakened or removed.

const day = time.date(Moment.epoch())

fn saved_rows() -> State {
  var rows = State {}
  rows.meets.insert(1, Meet { name: "Gala", date: day })
  rows
}

// Returns the rule that stops "ann" from making this edit in that role, or "" if none does.
fn broken_rule(role: Role, make_edit: fn(edit State)) -> Text {
  before = saved_rows()
  var after = copy before, tx = saved_state.fake_tx("ann", Moment.epoch(), role.rank)
  make_edit(edit after)
  saved_state.run_rules(before, after, edit tx)
  if tx.broken_rule is some(rule) { "{rule.text()}" } else { "" }
}

test "only the referee can set someone else's name" {
  expect broken_rule(:referee, db => db.names.put("bo", "Bo")) == ""
  expect broken_rule(each(:coach, :operator), db => db.names.put("bo", "Bo"))
    == "only the referee can set someone else's name"
}

test "only the referee sets up a meet" {
  meet = Meet { name: "Open", date: day }
  expect broken_rule(:referee, db => db.meets.put(2, meet)) == ""
  expect broken_rule(each(:coach, :operator), db => db.meets.put(2, meet))
    == "only the referee sets up a meet"
}
