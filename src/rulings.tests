import server/scenarios { anonymous, kill, start }
import ./desk { ada, bea, cleo, event, hal, ivy, one_heat, open_desk }
import ./events { Board }
import ./history { EntryKind }
import ./main { play }
import ./people { invited }
import ./setup
import ./timing { TypedReadings }

with scenarios

test "readings place nobody until the referee confirms their heat" {
  play(() => {
    desk = open_desk()
    desk.touch([(ada, "61.00"), (bea, "60.00")])
    expect desk.standings() == "Ada waiting, Bea waiting, Cleo waiting, Hal waiting, Ivy waiting"
    expect desk.refusal(:confirm_heat(1)) == "Cleo's lane hasn't been entered yet."

    desk.enter(cleo, TypedReadings { is_no_time: true })
    desk.rule(:confirm_heat(1))
    expect desk.standings()
      == "Ada 2 in_final, Bea 1 in_final, Cleo no_time, Hal waiting, Ivy waiting"
    expect desk.refusal(:confirm_heat(1)).contains("no lanes left to confirm")

    desk.enter(cleo, TypedReadings { pad: "50.00" })
    expect desk.standings().contains("Cleo no_time")
  })
}

test "a disqualification and its reversal each record whom they moved, and outlast a restart" {
  play(() => {
    desk = open_desk().after_heats()
    desk.rule(:disqualify(bea))
    expect desk.standings()
      == "Ada 2 in_final, Bea disqualified, Cleo 3 out, Hal 1 in_final, Ivy 4 out"
    expect desk.last_moves() == ["Ada into_final", "Bea out_of_final"]
    Consequences { moves, others_moved, .. } = desk.board().history[0].consequences
    expect moves.map(it => copy it.swimmer) == ["Ada", "Cleo", "Ivy", "Bea"] and others_moved == 1
    expect desk.refusal(:disqualify(bea)) == "Bea is already disqualified."
    expect desk.refusal(:reinstate(ada)) == "Ada isn't disqualified."

    desk.rule(:reinstate(bea))
    kill()
    start([])
    expect desk.standings() == "Ada 3 out, Bea 1 in_final, Cleo 4 out, Hal 2 in_final, Ivy 5 out"
    expect desk.last_moves() == ["Bea into_final", "Ada out_of_final"]
    earlier = copy desk.board().history[1]
    expect earlier.headline == "Bea disqualified" and earlier.answer == "Reversed by #9"
  })
}

test "a disqualification before the heat is confirmed survives the confirmation" {
  play(() => {
    desk = open_desk()
    desk.touch([(hal, "60.00"), (ivy, "61.00")])
    desk.rule(:disqualify(hal))
    desk.rule(:confirm_heat(2))
    expect desk.standings().ends_with("Hal disqualified, Ivy 1 in_final")
  })
}

test "a ruling from an outdated screen alters nothing, even if all is back as it was" {
  play(() => {
    desk = open_desk().after_heats()
    seen = desk.board().latest_entry
    desk.rule(:disqualify(bea))
    desk.rule(:reinstate(bea))
    expect desk.is_outdated(:disqualify(each(bea, ivy)), each(seen, -1, seen + 3))
  })
}

test "a reading only outdates a ruling that's about its lane" {
  play(() => {
    desk = open_desk().after_heats()
    seen = desk.board().latest_entry
    desk.enter(ada, TypedReadings { watch_1: "61.05" })
    expect desk.is_outdated(:disqualify(ada), seen)
    desk.referee.send(Server.rulings.sign(event, :disqualify(bea), seen, "Turn"))
  })
}

test "through any crash, a ruling is saved whole or not at all, and is kept once it's accepted" {
  play(() => {
    desk = open_desk().after_heats()
    before = desk.board()
    ruling = Server.rulings.sign(event, :disqualify(bea), before.latest_entry, "Turn")
    is_accepted = simulate(() => not (desk.referee.send(ruling) fails _))
    if desk.board() == before {
      expect not is_accepted
    } else {
      expect desk.board().latest_entry == before.latest_entry + 1
      expect desk.standings().starts_with("Ada 2 in_final, Bea disqualified")
      expect desk.last_moves() == ["Ada into_final", "Bea out_of_final"]
    }
  })
}

test "nobody but the referee can rule" {
  play(() => {
    desk = open_desk().after_heats()
    expect desk.refusal_to(each(copy desk.operator, invited("Cy").0), :disqualify(bea)).message
      == "Only the referee can change an official result."
    expect desk.refusal_to(anonymous(), :disqualify(bea)).kind is :signed_out
  })
}

test "the referee can't rule without a reason, even without the page" {
  play(() => {
    desk = open_desk().after_heats()
    with_reason = reason_body(each("", " ", "\u{a0}"))
    expect desk.referee.post("/_calls/rulings/sign", with_reason).status() == 400
    expect desk.referee.post("/_calls/rulings/sign", reason_body("Turn")).status() == 200
  })
}

fn reason_body(reason: Str) -> Text {
  `{"event_id":1,"ruling":{"disqualify":{"heat":1,"lane":2}},"seen":7,"reason":"` + reason + `"}`
}

test "a reason that nobody can see doesn't count as one" {
  play(() => {
    desk = open_desk().after_heats()
    expect desk.referee.post("/_calls/rulings/sign", reason_body("\u{200b}")).status() == 400
    expect desk.board().latest_entry == 7
  })
}

test "nor is anything else that's typed accepted if nobody can see it" {
  play(() => {
    desk = open_desk().after_heats()
    lane = `"event_id":1,"spot":{"heat":1,"lane":2}`
    details = `{"name":"50 Free","final_size":2}`
    _ = desk.referee.send(Server.setup.add_event(1, "50 Free", 2, "1,1,Ada,Otters"))
    (name, body): (Str, Text) = each(
      ("timing/propose", `{` + lane + `,"typed":{"time":"59.00","reason":"TEXT"}}`),
      ("notes/add", `{` + lane + `,"text":"TEXT"}`),
      ("people/invite", `{"name":"TEXT","email":"cy@example.com","role":"operator"}`),
      ("account/rename", `{"name":{"was":"Meet referee","now":"TEXT"}}`),
      ("setup/add_meet", `{"name":"TEXT","date":"2027-03-01"}`),
      ("setup/add_event", `{"meet_id":1,"name":"TEXT","final_size":2,"start_list":"1,1,A,B"}`),
      ("setup/add_swimmers", `{"event_id":1,"start_list":"3,1,TEXT,Otters"}`),
      ("setup/add_swimmers", `{"event_id":1,"start_list":"3,1,Joy,TEXT"}`),
      (
        "setup/change_event",
        `{"id":2,"details":{"was":` + details + `,"now":{"name":"TEXT","final_size":2}}}`,
      ),
    )

    expect desk.referee.post("/_calls/{name}", body.replace("TEXT", "\u{200b}")).status() == 400
    expect desk.referee.post("/_calls/{name}", body.replace("TEXT", "Plain")).status() == 200
  })
}

test "a preview says all that the history does about each entry that the referee has missed" {
  play(() => {
    desk = open_desk().after_heats()
    desk.correct(ada, "60.50")
    desk.rule(:settle_swim_off([hal, ada]))
    desk.propose(ivy, "59.00")
    rest: [Ruling] = [
      :reject(ivy),
      :reverse_swim_off(ada),
      :reverse_correction(ada),
      :disqualify(bea),
      :reinstate(bea),
      :relist(bea, "Bee", "Pikes"),
      :declare([]),
      :withdraw(bea),
      :reverse_withdrawal(bea),
      :resize(3),
    ]
    for ruling in rest { desk.rule(ruling) }

    entries = desk.board().history.reversed()
    expect Set.of(entries.map(entry => entry.kind)).size == EntryKind.all.size
    missed = desk.referee.send(Server.rulings.preview(event, :reverse_swim_off(ada), 0)).missed
    expect missed.size == entries.size
    for i, entry in entries {
      for part in [entry.headline, entry.detail, entry.reason else "", entry.signer.name] {
        expect missed[i].summary.contains(part)
      }

      expect missed[i].lines == entry.lines
    }
  })
}

test "with no touchpad, two watches are averaged with no warning, however far apart they are" {
  play(() => {
    desk = one_heat(swimmers: 2)
    desk.enter(ada, TypedReadings { watch_1: "59.00", watch_2: "1:09.03" })
    desk.touch([(bea, "1:00.00")])
    preview = desk.preview(:confirm_heat(1))
    expect preview.problem is none and preview.doubtful.is_empty()
    desk.rule(:confirm_heat(1))
    expect desk.standings() == "Ada 2 out, Bea 1 in_final" and desk.reserves() == "Ada first"
    expect desk.row("Ada").position.time == 6401
  })
}

type Turn = confirm | disqualify | reinstate | use_watch | use_pad | reverse

test "any ruling that places a swimmer by a doubtful touchpad warns of it, and no other does" (
  turns: [Turn; 5],
) {
  set_time_limit(120s)
  play(() => {
    desk = open_desk()
    desk.enter(hal, TypedReadings { pad: "59.00", watch_1: "61.00" })
    desk.enter(ivy, TypedReadings { pad: "63.00", watch_1: "63.30" })
    for turn in turns {
      if turn is :use_watch | :use_pad {
        desk.propose(hal, if turn is :use_pad { "59.00" } else { "61.00" }) catch _ { continue }
      }

      ruling: Ruling = match turn {
        :confirm => :confirm_heat(2)
        :disqualify => :disqualify(hal)
        :reinstate => :reinstate(hal)
        :use_watch | :use_pad => :approve(hal)
        :reverse => :reverse_correction(hal)
      }

      before = desk.board()
      shown = desk.preview(ruling)
      if shown.problem is none { desk.rule(ruling) }
      is_newly_placed = is_placed_by_pad(desk.board()) and not is_placed_by_pad(before)
      expect shown.doubtful.join(", ") == if is_newly_placed { "Hal" } else { "" }
    }
  })
}

fn is_placed_by_pad(board: Board) -> Bool {
  board.lanes.any(lane => lane.position.place is not none and lane.position.time == 5900)
}
