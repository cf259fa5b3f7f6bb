import test_tabs { css }
import server/scenarios { kill, start }
import ./desk { ada, bea, event, open_desk }
import ./main { play }
import ./people { invited }
import ./screens { screen_of }
import ./setup

with scenarios

test "an operator goes down a heat, and the board and the history show each reading"
    with test_tabs {
  play(() => {
    tab = open_desk().operator.open_tab("/events/1?tab=heats")
    tab.click("Enter readings for Ada")
    tab.type("Touchpad", "102.3")
    tab.click("Save readings")
    expect tab.is_visible("Enter a time such as 58.42 or 1:02.35.")
    tab.type("Touchpad", "10235")
    tab.type("Watch 2", "1:02.40")
    tab.click("Save readings")

    expect tab.is_visible("Readings for heat 1, lane 2") and tab.value("Touchpad") == ""
    expect tab.is_focused("Touchpad")
    tab.type("Touchpad", "59.90")
    tab.type("Watch 1", "59.10")
    tab.click("Save readings")

    tab.click("Save readings")
    expect tab.is_visible("Enter a time.")
    tab.click("No time (didn't start or didn't finish)")
    tab.click("Save readings")
    expect not tab.is_visible("Save readings")

    expect tab.texts(css(".reading-pad")) == ["1:02.35", "59.90"]
    expect tab.texts(css(".reading-watch_1")) == ["59.10"]
    expect tab.texts(css(".reading-watch_2")) == ["1:02.40"]
    expect tab.texts(css(".doubtful")) == ["59.90"]
    tab.click("History")
    expect tab.texts(css(".entry-detail"))
      == ["No time", "Touchpad 59.90 · Watch 1 59.10", "Touchpad 1:02.35 · Watch 2 1:02.40"]
    expect tab.texts(css(".signer"))[0] == "Otto, timing operator"
  })
}

test "a late watch can be filled in, but no reading can be overwritten" {
  play(() => {
    desk = open_desk()
    desk.enter(ada, TypedReadings { pad: "60.00" })
    desk.enter(ada, TypedReadings { watch_1: "60.10" })
    expect desk.enter(ada, TypedReadings { pad: "59.00", watch_2: "59.00" }) fails e
      and e.message.starts_with("Touchpad is already entered as 1:00.00 for Ada")
    expect desk.enter(ada, TypedReadings { is_no_time: true }) fails e
      and e.message == "Ada's lane has already been entered."
    expect desk.enter(bea, TypedReadings { pad: "60.00", is_no_time: true }) fails e
      and e.message.ends_with("but not both.")
    expect desk.board().lanes[0].readings == Readings { pad: 6000, watch_1: 6010 }
    expect desk.board().history.size == 2
  })
}

test "readings are saved once, through a lost reply and a restart" with test_tabs {
  play(() => {
    desk = open_desk()
    tab = desk.operator.open_tab("/events/1?tab=heats")
    tab.click("Enter readings for Ada")
    tab.type("Touchpad", "60.00")
    tab.set_network(:lost_reply(1))
    tab.click("Save readings")
    kill()
    start([])
    expect test_tabs.becomes_true(45s, () => tab.is_visible("Readings for heat 1, lane 2"))
    expect desk.board().history.size == 1
  })
}

test "a lane can change hands until it has been entered" with test_tabs {
  play(() => {
    desk = open_desk()
    tab = desk.referee.open_tab("/events/1?tab=heats")
    tab.click("Remove Ada")
    tab.click("Remove")
    tab.click("Add swimmers")
    tab.type("Start list", "1, 1, Zoe, Otters")
    tab.click("Add them")
    expect tab.texts(css(".swimmer b")) == ["Zoe", "Bea", "Cleo", "Hal", "Ivy"]

    typed = TypedReadings { pad: "60.00" }
    expect desk.operator.send(Server.timing.enter(event, ada, Seen.of("Ada"), typed)) fails e
      and e.code == "changed_elsewhere"
    desk.enter(ada, typed)
    expect desk.referee.send(Server.setup.remove_swimmer(event, ada, Seen.of("Zoe"))) fails e
      and e.message == "Zoe's lane has been entered, so it stays in the register."
  })
}

test "a coach has no buttons on the heats, and can't enter readings without them" with test_tabs {
  play(() => {
    (_, (coach, _)) = (open_desk(), invited("Cy"))
    expect coach.open_tab("/events/1?tab=heats").count(css(".heat td button")) == 0
    entering = Server.timing.enter(event, ada, Seen.of("Ada"), TypedReadings { pad: "60.00" })
    expect coach.send(entering) fails e and e.kind is :forbidden
  })
}

test "each screen that marks a touchpad says why, with no need to hover" with test_tabs {
  play(() => {
    desk = open_desk()
    desk.enter(ada, TypedReadings { pad: "60.00" })
    tab = desk.operator.open_tab(each("/events/1?tab=heats", screen_of(ada)))
    explanation = "This marks a touchpad that's more than 0.30 s from the watches."
    expect not tab.is_visible(explanation)
    desk.enter(ada, TypedReadings { watch_1: "61.00" })
    expect test_tabs.becomes_true(15s, () => tab.count(css(".doubtful")) == 1)
    expect tab.is_visible(explanation)
  })
}
