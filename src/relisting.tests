// Correcting the name or the club of a lane that has been entered.
import test_tabs { becomes_true, css }
import server/scenarios { TestClient }
import server/two_worlds
import ../share/readings { Readings }
import ../share/ruling { Ruling }
import ./desk { Desk, ada, bea, desk_for, event, one_heat, open_desk, secret }
import ./main { play }
import ./people { invited }
import ./screens { screen_of, sign }
import ./events
import ./notes
import ./outcome
import ./records { Swim }
import ./rulings
import ./sheet
import ./state { one_event }
import ./setup

with scenarios

// Ada is an Otter, but is listed under the Seals. She's first, and has a note.
fn mislisted_desk() -> Desk {
  desk = desk_for("1, 1, Ada Lind, Seals\n1, 2, Bea, Otters", 1)
  desk.touch([(ada, "59.90"), (bea, "1:00.00")])
  desk.rule(:confirm_heat(1))
  desk.operator.send(Server.notes.add(event, ada, secret))
  desk
}

const mending: Ruling = :relist(ada, "Ada Lindh", "Otters")

fn mend(desk: Desk) {
  desk.referee.send(Server.rulings.sign(event, mending, desk.board().latest_entry, "Entry form"))
}

test "once her club is corrected, a swimmer's notes go to her own coach and no other" {
  play(() => {
    desk = mislisted_desk()
    (otter, seal) = (invited("Olga", club_id: "otters").0, invited("Sam", club_id: "seals").0)
    mend(desk)
    desk.operator.send(Server.notes.add(event, ada, "Better now"))
    expect notes_on_ada(otter) == [secret, "Better now"].join(" / ") and notes_on_ada(seal) is none
    expect seal.post_call(Server.notes.on_swim(event, ada)).body
      == seal.post_call(Server.notes.on_swim(event, bea)).body

    desk.rule(:relist(ada, "Ada Lindh", "Seals"))
    expect notes_on_ada(seal) == [secret, "Better now"].join(" / ") and notes_on_ada(otter) is none
  })
}

fn notes_on_ada(reader: TestClient) -> Text? {
  (try reader.send(Server.notes.on_swim(event, ada))).map(note => copy note.text).join(" / ")
}

test "the correction moves nobody, and its entry has both names and both clubs" {
  play(() => {
    desk = mislisted_desk()
    mend(desk)
    board = desk.board()
    expect desk.standings() == "Ada Lindh 1 in_final, Bea 2 out"
    expect board.lanes[0].position.time == 5990 and board.lanes[0].club == "Otters"
    entry = board.history[0]
    expect entry.detail == "Ada Lind, Seals → Ada Lindh, Otters"
    expect entry.reason == "Entry form" and entry.signer.name == "Meet referee"
    expect entry.consequences.moves.is_empty() and entry.consequences.others_moved == 0
    expect desk.story(ada)[0].entry == entry
  })
}

test "it needs an entered lane, doesn't make it official, and covers just the one event" {
  play(() => {
    desk = one_heat(swimmers: 2)
    other = desk.referee.send(Server.setup.add_event(1, "50 Free", 1, "1, 1, Ada, Otters"))
    expect desk.refusal(mending) == "Ada's lane hasn't been entered yet."
    desk.touch([(ada, "59.90")])
    desk.propose(ada, "59.00")
    mend(desk)
    expect desk.standings() == "Ada Lindh waiting, Bea waiting"
    expect desk.board().lanes[0].proposal == 2
    expect desk.referee.send(Server.events.board(other)).lanes[0].swimmer == "Ada"
  })
}

test "the start list's rules apply, and a correction has to change something" {
  play(() => {
    desk = one_heat(swimmers: 3)
    desk.touch([(ada, "59.90"), (bea, "1:00.00")])
    unchanged = "This lane is already listed as Ada of Otters."
    (swimmer, club, refusal): (Text, Text, Text) = each(
      ("Bea", "Otters", "Bea is in this event twice. If there are two, add an initial."),
      ("CLEO", "otters", "CLEO is in this event twice. If there are two, add an initial."),
      ("Ada", "Otters", unchanged),
      (" A\u{200b}da", "OTTERS ", unchanged),
      ("\u{200b}", "Pikes", "Enter a name of up to 100 characters."),
      ("a".repeat(101), "Pikes", "Enter a name of up to 100 characters."),
      ("Ada", " ", "Enter a club of up to 100 characters."),
    )

    expect desk.refusal(:relist(ada, swimmer, club)) == refusal
    expect desk.referee.send(Server.people.clubs()).size == 1

    desk.rule(:relist(ada, "ADA", " otters"))
    desk.rule(:relist(ada, " Bea ", " Sea Lions "))
    expect desk.board().history[..2].map(entry => copy entry.detail)
      == ["ADA, Otters → Bea, Sea Lions", "Ada, Otters → ADA, Otters"]
  })
}

test "it takes the referee, a reason and a screen that's up to date" {
  play(() => {
    desk = one_heat(swimmers: 2)
    desk.touch([(ada, "59.90"), (bea, "1:00.00")])
    desk.rule(:disqualify(bea))
    before = desk.board()
    ruling: Ruling = :relist(ada, "Ada Lindh", "Seals")
    for other in [copy desk.operator, invited("Olga", club_id: "otters").0] {
      expect desk.refusal_to(other, ruling).kind is :forbidden
    }

    expect desk.is_outdated(ruling, 2)
    typed = `{"relist":[{"heat":1,"lane":1},"Ada Lindh","Seals"]}`
    body = `{"event_id":1,"seen":3,"reason":"WHY","ruling":` + typed + `}`
    expect desk.referee.post("/_calls/rulings/sign", body.replace("WHY", "")).status() == 400
    expect desk.board() == before
    expect desk.referee.post("/_calls/rulings/sign", body).status() == 200
  })
}

test "the referee corrects her from her page, and both coaches' open pages follow" with test_tabs {
  play(() => {
    desk = mislisted_desk()
    address = screen_of(ada)
    otter = invited("Olga", club_id: "otters").0.open_tab(address, browser: "otter")
    seal = invited("Sam", club_id: "seals").0.open_tab(address, browser: "seal")
    expect seal.is_visible(secret) and not otter.is_visible(secret)

    tab = desk.referee.open_tab(address)
    tab.click("Correct the name or club")
    expect tab.value("Name") == "Ada Lind" and tab.value("Club") == "Seals"
    expect tab.is_focused("Name") and tab.is_disabled("Sign")
    tab.type("Name", "Ada Lindh")
    tab.type("Club", "ott")
    tab.click(css("[role=option]", text: "Otters"))
    expect tab.texts(css(".forecast .entry-detail")) == ["Ada Lind, Seals → Ada Lindh, Otters"]
    sign(tab, "Entry form")
    expect tab.texts(css("main hgroup > *"))[1..]
      == ["Ada Lindh", "Otters, heat 1, lane 1", "First entered as Ada Lind"]
    expect tab.texts(css(".entry-relisting .entry-detail"))
      == ["Ada Lind, Seals → Ada Lindh, Otters"]

    expect becomes_true(15s, () => otter.is_visible(secret) and not seal.is_visible(secret))
    expect seal.is_visible("Only the officials and the coaches of Otters can read these.")
  })
}

test "the boards show the name that a lane was first entered under, while it has another"
    with test_tabs {
  play(() => {
    desk = mislisted_desk()
    mend(desk)
    desk.rule(:relist(ada, "Ada Voss", "Otters"))
    desk.rule(:relist(bea, "Bea", "Pikes"))
    tab = desk.operator.open_tab(each("/events/1", "/events/1?tab=heats", "/meets/1"))
    expect tab.texts(css(".swimmer b")) == ["Ada Voss", "Bea"]
    expect tab.texts(css(".swimmer small")) == ["Otters", "First entered as Ada Lind", "Pikes"]

    tab.visit("/meets/1")
    tab.type("Find a swimmer", "Lind")
    expect becomes_true(5s, () => tab.texts(css(".swimmer b")) == ["Ada Voss"])
    desk.rule(:relist(ada, "Ada Lind", "Otters"))
    expect desk.board().lanes[0].entered_as is none
  })
}

// This plays the scene with the second note and without it, and fails if anything that the old
// club's coach is sent is different.
test "the old club's coach can't tell whether she has had another note" {
  set_time_limit(5m)
  two_worlds.run(play, worlds => {
    desk = open_desk().after_heats()
    outsiders = [invited("Olga", club_id: "otters").0]
    desk.operator.send(Server.notes.add(event, ada, "First aid has seen her"))
    desk.rule(:relist(ada, "Ada", "Herons"))
    _ = worlds.secretly(owner: desk.operator, outsiders: outsiders, () => {
      desk.operator.post_call(Server.notes.add(event, ada, secret))
    })

    desk.rule(:relist(ada, "Ada", "Pikes"))
    desk.try_calls(outsiders)
  })
}

test "a dialog that has caught up doesn't undo what another referee has just corrected"
    with test_tabs {
  play(() => {
    desk = mislisted_desk()
    tab = desk.referee.open_tab(screen_of(ada))
    tab.click("Correct the name or club")
    tab.type("Reason", "Entry form")
    if each(true, false) {
      tab.type("Name", "Ada Lindh")
      desk.rule(:relist(ada, "Ada Lind", "Otters"))
    } else {
      tab.type("Club", "Otters")
      desk.rule(:relist(ada, "Ada Lindh", "Seals"))
    }

    test_tabs.wait(3s)
    expect tab.is_disabled("Sign")
    tab.click("I've read this")
    tab.click("Sign")
    board = desk.board()
    expect board.latest_entry == 5
    expect board.lanes[0].swimmer == "Ada Lindh" and board.lanes[0].club == "Otters"
  })
}

test "correcting a name leaves her in her club, though an older register has one that looks alike" {
  var db = one_event(1)
  db.clubs.insert("sea lions", "Sea Lions")
  db.clubs.insert("sea  lions", "Sea  Lions")
  db.swims.insert((1, ada), Swim { swimmer: "Ada", club_id: "sea  lions" })
  db.readings.insert((1, ada), Readings {})
  (club, id) = each(("Sea  Lions", "sea  lions"), ("Sea Lions", "sea lions"))
  ruled = outcome.of(sheet.load(db, 1), db.clubs, :relist(ada, "Ada Lindh", club), 2)
  expect ruled.lanes[0].club_id == id
}
