import test_tabs { css }
import server/scenarios
import ../share/times { TypedTime }
import ./desk { ada, bea, cleo, confirmed_heat, hal, ivy, open_desk }
import ./main { play }
import ./people { invited }
import ./screens { expect_times_fit, screen_of, sign }
import ./timing { TypedReadings }

with scenarios, test_tabs

test "a coach opens a swimmer, and finds the other swims that moved her" {
  play(() => {
    desk = open_desk().after_heats()
    desk.rule(:disqualify(ivy))  // This is behind Ada, so it isn't part of her story.
    desk.rule(:disqualify(bea))
    desk.rule(:reinstate(bea))

    tab = invited("Cy").0.open_tab("/events/1")
    tab.click(css(".standings a", text: "Ada"))
    expect tab.texts(css(".scoreboard dd"))
      == ["3rd", "First reserve", "1:01.00", "1:01.00", "–", "–", "–"]
    expect tab.texts(css(".entry h3")) == [
      "Bea reinstated #10",
      "Bea disqualified #9",
      "Heat 2 made official #7",
      "Heat 1 made official #4",
      "Readings entered for Ada #1",
    ]
    expect tab.texts(css(".impact b")) == ["2nd → 3rd", "3rd → 2nd", "2nd → 3rd", "2nd"]
    expect tab.texts(css(".impact span")) == [
      "Because Bea went ahead with 1:00.00",
      "Because Bea left the standings",
      "Because Hal went ahead with 1:00.50",
      "From the ruling on this swim",
    ]
    expect tab.count(css(".actions button")) == 0
  })
}

test "the chart draws places in the final above the cut, and the rest below it" {
  play(() => {
    desk = open_desk().after_heats()
    desk.rule(:disqualify(bea))
    tab = desk.referee.open_tab(screen_of(ada))
    expect tab.texts(css(".step")) == ["2nd", "3rd", "2nd"]
    cut = tab.bounding_box(css(".cut-line")).y
    expect tab.bounding_boxes(css(".step")).map(box => box.y + box.height < cut)
      == [true, false, true]
  })
}

test "the referee disqualifies and reinstates from a swimmer's screen" {
  play(() => {
    tab = open_desk().after_heats().referee.open_tab(screen_of(bea))
    tab.click("Disqualify")
    expect tab.texts(css(".forecast .move")) == [
      "Ada into the final (3rd → 2nd)",
      "Cleo first reserve (4th → 3rd)",
      "Ivy second reserve (5th → 4th)",
      "Bea out of the final (1st → disqualified)",
    ]
    expect tab.texts(css(".forecast .ripple")) == ["1 other swimmer changed place."]
    sign(tab, "False start")
    expect tab.texts(css(".scoreboard .place")) == ["DQ"]

    tab.click("Reinstate")
    sign(tab, "Wrong lane")
    expect tab.texts(css(".step")) == ["1st", "DQ", "1st"]
    expect tab.texts(css(".answer")) == ["Reversed by #9"]
  })
}

test "a swimmer's screen offers each role just what it can do for her" {
  play(() => {
    desk = confirmed_heat(1, ["1:00.00", "59.00"])
    desk.correct(ada, "59.00")
    desk.rule(:settle_swim_off([ada, bea]))
    desk.rule(:withdraw(ada))
    desk.rule(:disqualify(ada))
    buttons = [copy desk.referee, copy desk.operator, invited("Cy").0].map(reader => {
      reader.open_tab(screen_of(ada)).texts(css(".actions button"))
    })

    expect buttons[0] == [
      "Propose a correction",
      "Reverse the correction",
      "Reverse the swim-off",
      "Reverse the withdrawal",
      "Correct the name or club",
      "Reinstate",
    ]
    expect buttons[1] == ["Propose a correction"] and buttons[2].is_empty()
  })
}

test "a lane that hasn't been swum has no story yet, and an empty one says so" {
  play(() => {
    tab = open_desk().referee.open_tab(screen_of(bea))
    expect tab.is_visible("This lane hasn't been entered yet.") and not tab.is_visible("Disqualify")
    tab.visit("/events/1/heats/1/lanes/9")
    expect tab.is_visible("Nobody is in heat 1, lane 9.")
  })
}

test "a long story keeps every chapter, and its chart has the latest" {
  play(() => {
    desk = open_desk().after_heats()
    for _ in 0..2 {
      desk.rule(:disqualify(bea))
      desk.rule(:reinstate(bea))
    }

    desk.correct(bea, "61.50")
    tab = desk.operator.open_tab(screen_of(ada))
    expect tab.count(css(".impact")) == 7
    expect tab.texts(css(".impact span"))[0] == "Because Bea dropped behind with 1:01.50"
    expect tab.texts(css(".step")) == ["3rd", "2nd", "3rd", "2nd", "3rd", "2nd"]
  })
}

test "a story says so when an earlier swim-off is what moves her" {
  play(() => {
    desk = open_desk().after_heats()
    desk.correct(ada, "60.50")
    desk.rule(:settle_swim_off([hal, ada]))
    desk.correct(cleo, "59.00")  // From here on, Hal stays third.
    desk.correct(ivy, "60.50")
    desk.rule(:disqualify(ivy))
    tab = desk.operator.open_tab(screen_of(ada))
    expect tab.texts(css(".impact"))[..2] == [
      "3rd → 4th second reserve Because the swim-off against Hal counts again and Ivy left the standings",
      "4th → 3rd tied for reserve Because the swim-off against Hal no longer counts and Ivy is now level, with 1:00.50",
    ]
  })
}

test "on a phone, the last watch's time isn't cut off" {
  play(() => {
    desk = open_desk()
    watch: TypedTime = "1:01.09"
    desk.enter(ada, TypedReadings {
      pad: "1:01.79",
      watch_1: watch,
      watch_2: watch,
      watch_3: watch,
    })

    tab = desk.operator.open_tab(screen_of(ada))
    tab.resize(390, 800)
    (board, last) =
      (tab.bounding_box(css(".scoreboard")), tab.bounding_box(css(".reading-watch_3")))
    expect last.x + last.width <= board.x + board.width
  })
}

test "at any width, the longest times fit on a swimmer's scoreboard and in their heat" {
  set_time_limit(120s)
  play(() => {
    desk = open_desk()
    watch: TypedTime = "58:58.08"
    desk.enter(ada, TypedReadings {
      pad: "59:59.99",
      watch_1: watch,
      watch_2: watch,
      watch_3: watch,
    })

    desk.touch([(bea, "60.00"), (cleo, "62.00")])
    desk.rule(:confirm_heat(1))
    tab = desk.operator.open_tab(screen_of(ada))
    for width in [320, 360, 390, 480, 700, 720, 1000, 1400] {
      tab.resize(width, 800)
      expect_times_fit(tab, ".scoreboard")
    }

    tab.visit("/events/1?tab=heats")
    for width in [320, 360, 390, 480, 700] {  // A wider heat is a table, which scrolls.
      tab.resize(width, 800)
      expect_times_fit(tab, ".heat[data-heat='1']")
    }
  })
}
