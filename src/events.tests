// What the board shows, and what the referee does from it.
import test_tabs { becomes_true, css }
import server/scenarios
import ./desk { ada, bea, cleo, hal, ivy, open_desk }
import ./main { play }
import ./people { invited }
import ./screens { screen_of, sign }
import ./timing { TypedReadings }

with scenarios, test_tabs

test "the standings give each place, time and gap, and follow the referee's rulings" {
  play(() => {
    desk = open_desk()
    desk.touch([(ada, "61.00"), (bea, "59.90"), (cleo, "61.25")])
    tab = invited("Cy").0.open_tab("/events/1")
    expect tab.texts(css(".standings .official")) == ["–", "–", "–", "–", "–"]
    expect tab.count(css(".above-cut")) == 0

    desk.rule(:confirm_heat(1))
    desk.touch([(hal, "61.25"), (ivy, "58.00")])
    desk.rule(:disqualify(ivy))
    desk.rule(:confirm_heat(2))
    expect becomes_true(15s, () => tab.has_text(css("aside"), "Heat 2 made official"))
    expect tab.texts(css(".standings .swimmer b")) == ["Bea", "Ada", "Cleo", "Hal", "Ivy"]
    expect tab.texts(css(".standings .place")) == ["1", "2", "=3", "=3", "DQ"]
    expect tab.texts(css(".standings .official"))
      == ["59.90", "1:01.00", "1:01.25", "1:01.25", "58.00"]
    expect tab.texts(css(".standings .gap")) == ["−1.10", "+0.00", "+0.25", "+0.25"]
    expect tab.texts(css(".standings .lamp")) == [
      "Provisional finalist",
      "Provisional finalist",
      "Tied for reserve",
      "Tied for reserve",
      "Disqualified",
    ]
    expect tab.texts(css(".above-cut .swimmer b")) == ["Ada"]
    expect tab.texts(css(".stats dd")) == ["2 of 2", "2", "1:01.00"]
    expect tab.texts(css(".standings td:nth-child(3)"))
      == ["1 / 2", "1 / 1", "1 / 3", "2 / 3", "2 / 4"]

    tab.click("Heats")
    expect tab.texts(css(".heat .official")) == ["1:01.00", "59.90", "1:01.25", "1:01.25", "58.00"]
    expect tab.texts(css(".heat .struck")) == ["58.00"]
  })
}

test "the referee sees whom a heat would move, gives a reason and signs" {
  play(() => {
    desk = open_desk()
    desk.touch([(ada, "61.00"), (bea, "60.00"), (cleo, "62.00")])
    desk.rule(:confirm_heat(1))
    desk.touch([(hal, "60.50"), (ivy, "63.00")])
    expect not desk.operator.open_tab("/events/1?tab=heats").is_visible("Confirm heat 2")
    tab = desk.referee.open_tab("/events/1?tab=heats", browser: "desk")
    tab.click("Confirm heat 2")
    moves: List<Text> = [
      "Hal into the final (2nd)",
      "Ada out of the final, first reserve (2nd → 3rd)",
      "Cleo second reserve (3rd → 4th)",
    ]
    expect tab.texts(css(".forecast .move")) == moves
    expect tab.count(css(".forecast .ripple")) == 0

    tab.click("Sign")
    expect tab.is_visible("Give a reason, in up to 300 characters.")
    sign(tab, "All agreed")
    expect not tab.is_visible("Confirm heat 2")
    tab.click("History")
    expect tab.texts(css(".entry:first-child .move")) == moves
    expect tab.texts(css(".entry:first-child .reason")) == ["All agreed"]
    expect tab.texts(css(".entry:first-child .signer")) == ["Meet referee, referee"]
  })
}

test "a ruling that's overtaken on its way is refused, and the referee reads why before signing" {
  play(() => {
    desk = open_desk()
    desk.touch([(ada, "61.00"), (bea, "60.00"), (cleo, "62.00")])
    tab = desk.referee.open_tab("/events/1?tab=heats")
    tab.click("Confirm heat 1")
    tab.type("Reason", "All agreed")
    tab.set_network(:late_request(2s))
    tab.click("Sign")
    desk.rule(:disqualify(bea))
    tab.set_network(:ok)
    expect becomes_true(15s, () => tab.has_text(css("dialog"), "this ruling wasn't made"))
    expect becomes_true(15s, () => tab.is_visible("I've read this"))
    expect desk.standings().starts_with("Ada waiting, Bea disqualified")
    expect tab.texts(css(".missed li"))
      == ["Bea disqualified, by Meet referee · As seen from the deck"]
    expect tab.is_disabled("Sign") and tab.value("Reason") == "All agreed"

    tab.click("I've read this")
    tab.click("Sign")
    expect desk.standings().starts_with("Ada 1 in_final, Bea disqualified, Cleo 2 in_final")
  })
}

test "a ruling whose reply is lost is made once, and isn't taken for an outdated one" {
  play(() => {
    desk = open_desk()
    desk.touch([(hal, "60.50"), (ivy, "63.00")])
    tab = desk.referee.open_tab("/events/1?tab=heats")
    tab.click("Confirm heat 2")
    tab.type("Reason", "All agreed")
    tab.set_network(each(:lost_request(1), :lost_reply(1)), only: "/_calls/rulings/sign")
    tab.click("Sign")
    expect becomes_true(45s, () => tab.is_visible("Signed and entered in the history."))
    expect desk.board().latest_entry == 3
  })
}

test "the referee is led to a heat that's waiting, and warned of a doubtful touchpad" {
  play(() => {
    desk = open_desk()
    desk.enter(hal, TypedReadings { pad: "61.00", watch_1: "60.50" })
    tab = desk.referee.open_tab("/events/1")
    expect tab.count(css(".heats-waiting")) == 0
    desk.enter(ivy, TypedReadings { pad: "63.00", watch_1: "62.90" })
    expect becomes_true(15s, () => tab.is_visible("1 heat is timed, and waiting for the referee."))
    tab.click("See the readings")
    expect tab.texts(css(".heat header .lamp"))
      == ["0 of 3 lanes entered", "Waiting for the referee"]
    tab.click("Confirm heat 2")
    expect tab.has_text(css(".caution"), "from the watches for Hal.")
  })
}

test "the history narrows to rulings, or to what changed the final" {
  play(() => {
    desk = open_desk().after_heats()
    desk.correct(ivy, "62.90")
    tab = desk.operator.open_tab("/events/1?tab=history")
    expect tab.count(css(".entry")) == 9
    tab.click("Rulings")
    expect tab.texts(css(".entry-number")) == ["#9", "#7", "#4"]
    tab.click("Changes to the final")
    expect tab.texts(css(".entry-number")) == ["#7", "#4"]
  })
}

test "the referee is shown a new proposal's time and reason before saying that they've read it" {
  play(() => {
    desk = open_desk().after_heats()
    desk.propose(ada, "50.00")
    tab = desk.referee.open_tab("/events/1")
    tab.click("Reject the correction for Ada")
    desk.rule(:reject(ada))
    desk.propose(ada, "60.90")
    expect becomes_true(15s, () => tab.count(css(".missed li")) == 2)
    expect tab.texts(css(".missed li"))[1]
      == "Correction proposed for Ada, by Otto · 1:01.00 → 1:00.90 · Soft touch"
  })
}

test "a reinstatement warns of a doubtful touchpad, which confirming the heat didn't" {
  play(() => {
    desk = open_desk()
    desk.enter(hal, TypedReadings { pad: "16.00", watch_1: "61.00" })
    desk.touch([(ivy, "63.00")])
    desk.rule(:disqualify(hal))
    desk.rule(:confirm_heat(2))
    tab = desk.referee.open_tab(screen_of(hal))
    tab.click("Reinstate")
    expect tab.count(css(".caution")) == 1 and tab.has_text(css(".caution"), "watches for Hal.")
  })
}
