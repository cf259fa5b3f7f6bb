// Changing the number of places in a final, once its event has begun.
import calls { Edit }
import test_tabs { BrowserTab, becomes_true, css }
import server/scenarios { kill, start }
import ../share/pool { FinalSize }
import ./desk {
  Desk, a_second_apart, ada, bea, cleo, confirmed_heat, dot, eve, event, gia, hal, heat_of_seven,
  ivy, one_heat, open_desk, timed_heat,
}
import ./main { play }
import ./people { invited }
import ./screens { screen_of, sign }
import ./setup { EventDetails }
import ./timing { TypedReadings }
import ./events
import ./rulings

with scenarios

// Seven swimmers for a final of 8, in seven entries. Their heat isn't confirmed.
fn touched() -> Desk { timed_heat(8, a_second_apart) }

test "a final that's changed before any heat is confirmed goes by its new size, and keeps it" {
  play(() => {
    desk = touched()
    desk.rule(:resize(4))
    desk.rule(:confirm_heat(1))
    board = desk.board()
    expect desk.named(:in_final) == "Ada Bea Cleo Dot" and board.cut == 6200
    expect desk.reserves() == "Eve first, Fay second"
    kill()
    start([])
    expect desk.board() == board
  })
}

test "a change between heats keeps every time and place, and applies at once" {
  play(() => {
    desk = open_desk(final_size: 8)
    desk.touch([(ada, "59.00"), (bea, "1:00.00"), (cleo, "1:01.00")])
    desk.touch([(hal, "1:02.00"), (ivy, "1:03.00")])
    desk.rule(:confirm_heat(1))
    before = desk.board()
    expect before.cut is none
    desk.rule(:resize(3))
    expect desk.board().lanes == before.lanes and desk.board().cut == 6100
    desk.rule(:confirm_heat(2))
    expect desk.reserves() == "Hal first, Ivy second"
  })
}

test "the newest size decides who swims off" {
  play(() => {
    desk =
      timed_heat(8, ["59.00", "1:00.00", "1:01.00", "1:02.00", "1:02.00", "1:04.00", "1:05.00"])
    desk.rule(:resize(6))
    desk.rule(:resize(4))
    desk.rule(:confirm_heat(1))
    expect desk.named(:swim_off) == "Dot Eve" and desk.reserves() == "Fay second"
  })
}

test "withdrawals, disqualifications, corrections and swim-offs stand" {
  play(() => {
    desk = heat_of_seven(final_size: 8)
    desk.rule(:withdraw(ada))
    desk.rule(:disqualify(bea))
    desk.correct(eve, "1:02.00")
    desk.rule(:resize(2))
    expect desk.last_moves()
      == ["Dot into_swim_off", "Eve into_swim_off", "Fay out_of_final", "Gia out_of_final"]
    desk.rule(:settle_swim_off([eve, dot]))
    settled = desk.board().lanes
    desk.rule(:resize(1))
    expect desk.named(:in_final) == "Cleo" and desk.reserves() == "Dot second, Eve first"
    desk.rule(:resize(2))
    expect desk.board().lanes == settled and desk.named(:in_final) == "Cleo Eve"
  })
}

test "any change supersedes the current list, which keeps the lanes that it was issued with" {
  play(() => {
    desk = heat_of_seven(final_size: 8)
    desk.rule(:declare([]))
    (size, reseeded): (FinalSize, Str) = each(
      (4, "Cleo, Ada, Bea, Dot, first Eve, second Fay"),
      (7, "Gia, Eve, Cleo, Ada, Bea, Dot, Fay"),
      (10, "empty, Gia, Eve, Cleo, Ada, Bea, Dot, Fay, empty, empty"),
    )

    shown = desk.preview(:resize(size))
    desk.rule(:resize(size))
    expect shown.consequences.supersedes == 1 and not desk.board().declared.is_current
    expect desk.board().history[0].consequences == shown.consequences
    desk.rule(:declare([]))
    desk.rule(:resize(8))
    expect not desk.board().declared.is_current
    desk.rule(:resize(1))
    expect desk.seeding(1) == "Gia, Eve, Cleo, Ada, Bea, Dot, Fay, empty (superseded)"
    expect desk.seeding(2) == "{reseeded} (superseded)"
  })
}

test "a change outdates a screen and is outdated by a ruling, but not by a reading" {
  play(() => {
    desk = touched()
    desk.enter(gia, TypedReadings { watch_1: "1:05.10" })
    desk.referee.send(Server.rulings.sign(event, :resize(6), 7, "Six lanes"))
    expect desk.is_outdated(each(:confirm_heat(1), :resize(4)), 8)
  })
}

test "the server takes just a whole number from 1 to 10" {
  play(() => {
    desk = touched()
    before = desk.board()
    for size in ["0", "11", "-1", "4.5", `""`, "null"] {
      expect status_for(desk, size) == 400 and desk.board() == before
    }

    for size in [1, 10] {
      expect status_for(desk, "{size}") == 200 and desk.board().event.final_size == size
    }
  })
}

fn status_for(desk: Desk, size: Str) -> Int {
  rest = `"event_id": 1, "reason": "Pool", "seen": ` + "{desk.board().latest_entry}"
  desk.referee.post("/_calls/rulings/sign", `{"ruling": {"resize": ` + size + "}, " + rest + "}")
    .status()
}

test "a change by anyone but the referee, to the same size or of the name is refused" {
  play(() => {
    desk = touched()
    before = desk.board()
    for caller in [copy desk.operator, invited("Cy").0] {
      expect desk.refusal_to(caller, :resize(6)).kind is :forbidden
    }

    expect desk.refusal(:resize(8)) == "The final already has 8 places."
    saved = EventDetails { name: "100 Free", final_size: 8 }
    renamed = Edit.of(saved, EventDetails { name: "200 Free", final_size: each(6, 8) })
    expect desk.referee.send(Server.setup.change_event(event, renamed)) fails e
      and e.message.contains("its name is fixed")
    expect desk.board() == before
  })
}

test "before the first reading there's no such ruling, so the event can still be renamed" {
  play(() => {
    expect one_heat(final_size: 8).refusal(:resize(6))
      == "This event has no readings yet, so edit the event instead."
  })
}

fn ask_for(tab: BrowserTab, places: Str) {
  tab.click("Change the number of places")
  tab.type("Places in the final", places)
  tab.type("Reason", "Pool")
}

test "the referee sees whom a change would move, and open screens follow it" with test_tabs {
  play(() => {
    desk = heat_of_seven(final_size: 8)
    other = desk.referee.send(Server.setup.add_event(1, "200 Free", 8, "1, 1, Ada, Otters"))
    coach = invited("Cy").0
    (board, meet) = (coach.open_tab("/events/1"), coach.open_tab("/meets/1"))
    expect board.texts(css(".totals dd")) == ["1 of 1", "8", "–"]
    for tab in [copy board, desk.operator.open_tab("/events/1")] {
      expect not tab.is_visible("Change the number of places")
    }

    tab = desk.referee.open_tab("/events/1")
    ask_for(tab, "6")
    expect tab.texts(css(".forecast .entry-detail")) == ["8 → 6 places"]
    expect tab.texts(css(".forecast .move")) == ["Gia out of the final, first reserve (7th)"]
    tab.click("Sign")

    expect becomes_true(15s, () => board.texts(css(".totals dd")) == ["1 of 1", "6", "1:04.00"])
    expect board.texts(css(".entry h3"))[0] == "Final changed to 6 places #9"
    expect board.texts(css(".above-cut b")) == ["Fay"]
    expect becomes_true(15s, () => meet.texts(css(".cut-time b")) == ["1:04.00", "–:––.––"])
    expect coach.send(Server.events.board(other)).event.final_size == 8
  })
}

test "a larger final is declared with spare lanes, and has a line for each swimmer" with test_tabs {
  play(() => {
    desk = heat_of_seven(final_size: 8)
    tab = desk.referee.open_tab("/events/1?tab=history")
    ask_for(tab, "10")
    expect tab.texts(css(".forecast .ripple")) == ["Nobody moves into or out of the final."]
    tab.click("Sign")
    expect tab.texts(css(".entry-resizing .ripple")) == ["Nobody moves into or out of the final."]
    tab.click("Declare the final")
    lines: List<Text> = [
      "Lane 2: Gia",
      "Lane 3: Eve",
      "Lane 4: Cleo",
      "Lane 5: Ada",
      "Lane 6: Bea",
      "Lane 7: Dot",
      "Lane 8: Fay",
    ]
    expect tab.texts(css(".forecast .list-lines p")) == lines
    sign(tab, "No protests")
    expect tab.texts(css(".entry .list-lines p")) == lines
    expect desk.seeding(1) == "empty, Gia, Eve, Cleo, Ada, Bea, Dot, Fay, empty, empty"

    tab.click("Changes to the final")
    expect tab.texts(css(".entry h3"))[..2]
      == ["Final declared #10", "Final changed to 10 places #9"]
    ask_for(tab, "9")
    expect tab.has_text(css(".caution"), "Signing supersedes start list 1")
  })
}

test "a number that doesn't fit can't be signed, even after one that did" with test_tabs {
  play(() => {
    desk = touched()
    before = desk.board()
    tab = desk.referee.open_tab("/events/1")
    ask_for(tab, "4")
    expect tab.is_enabled("Sign")
    tab.type("Places in the final", each("0", "11", "4.5", ""))
    expect tab.is_visible("Enter a whole number from 1 to 10.") and tab.is_disabled("Sign")
    tab.press_in("Places in the final", "enter")
    expect desk.board() == before and tab.count(css(".forecast")) == 0
  })
}

test "a dialog that catches up with another change keeps the number and the reason" with test_tabs {
  play(() => {
    desk = confirmed_heat(4, ["59.00"])
    tab = desk.referee.open_tab("/events/1")
    ask_for(tab, "6")
    expect tab.texts(css(".forecast .entry-detail")) == ["4 → 6 places"]
    desk.rule(:resize(6))
    expect becomes_true(15s, () => tab.is_visible("This happened after your screen was drawn"))
    expect tab.is_disabled("Sign")

    tab.click("I've read this")
    expect tab.value("Places in the final") == "6" and tab.count(css(".missed")) == 0
    expect tab.is_visible("The final already has 6 places.") and tab.is_disabled("Sign")
    tab.type("Places in the final", "5")
    expect tab.texts(css(".forecast .entry-detail")) == ["6 → 5 places"]
    expect tab.value("Reason") == "Pool"
    tab.click("Sign")
    expect desk.board().event.final_size == 5
  })
}

test "before the first reading the same button edits the event, with no entry" with test_tabs {
  play(() => {
    desk = one_heat(final_size: 8)
    tab = desk.referee.open_tab("/events/1")
    tab.resize(1280, 800)
    tab.click("Change the number of places")
    box = tab.bounding_box(css("dialog"))
    expect (box.x + box.width / 2.0 - 640.0).abs() < 10.0
    tab.type("Places in the final", "6")
    tab.click("Save")
    expect desk.board().event.final_size == 6 and desk.board().latest_entry == 0
  })
}

test "a swimmer's story and chart put her move down to the change of size" with test_tabs {
  play(() => {
    desk = heat_of_seven(final_size: 8)
    tab = invited("Cy").0.open_tab(screen_of(eve))
    expect tab.texts(css(".place-chart .ripple")) == ["The top 8 are above the dashed line."]
    desk.rule(:resize(6))  // This doesn't move Eve, so it isn't part of her story.
    desk.rule(:resize(4))
    expect becomes_true(15s, () => tab.texts(css(".scoreboard .lamp")) == ["First reserve"])
    expect tab.texts(css(".impact")) == [
      "5th out of the final, first reserve Because the final went from 6 to 4 places",
      "5th into the final From the ruling on this swim",
    ]
    expect tab.texts(css(".place-chart .ripple")) == [
      "The top 4 are above the dashed line.",
      "The final had a different number of places at some of these steps.",
    ]

    desk.rule(:withdraw(ada))
    expect becomes_true(
      15s,
      () => tab.is_visible("A withdrawal can put a lower place in the final."),
    )
  })
}
