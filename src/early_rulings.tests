// Rulings on a lane whose heat hasn't been confirmed.
import test_tabs { css }
import server/scenarios
import ../share/pool { Spot }
import ../share/times { Time }
import ./desk { Desk, ada, bea, cleo, desk_for, hal, ivy, one_heat }
import ./main { play }
import ./screens { screen_of, sign }
import ./timing { TypedReadings }

with scenarios

// Ada's touchpad hasn't come in yet.
fn desk_without_touchpad() -> Desk {
  desk = one_heat(swimmers: 2)
  desk.enter(ada, TypedReadings { watch_1: "1:00.10" })
  desk.touch([(bea, "1:00.00")])
  desk
}

fn time_of_ada(desk: Desk) -> Time? { desk.board().lanes[0].position.time }

test "a swimmer who was disqualified early is reinstated with the time that was confirmed" {
  play(() => {
    desk = desk_without_touchpad()
    desk.rule(:disqualify(ada))
    expect desk.standings() == "Ada disqualified, Bea waiting"
    desk.touch([(ada, "59.90")])
    desk.rule(:confirm_heat(1))
    expect desk.standings() == "Ada disqualified, Bea 1 in_final"

    desk.rule(:reinstate(ada))
    expect desk.standings() == "Ada 1 in_final, Bea 2 out" and time_of_ada(desk) == 5990
    expect desk.last_moves() == ["Ada into_final", "Bea out_of_final"]
  })
}

test "a swimmer who is reinstated before her heat is confirmed waits with the rest" {
  play(() => {
    desk = desk_without_touchpad()
    desk.rule(:disqualify(ada))
    desk.touch([(ada, "59.90")])
    desk.rule(:reinstate(ada))
    expect desk.standings() == "Ada waiting, Bea waiting"

    desk.rule(:confirm_heat(1))
    expect desk.standings() == "Ada 1 in_final, Bea 2 out" and time_of_ada(desk) == 5990
    desk.enter(ada, TypedReadings { watch_2: "1:00.20" })
    expect desk.standings() == "Ada 1 in_final, Bea 2 out" and time_of_ada(desk) == 5990
  })
}

test "reversing an early correction gives the time that was confirmed" {
  play(() => {
    desk = desk_without_touchpad()
    desk.correct(ada, "1:00.05")
    expect desk.standings() == "Ada 1 in_final, Bea waiting"
    desk.touch([(ada, "59.90")])
    desk.rule(:confirm_heat(1))
    expect desk.standings() == "Ada 2 out, Bea 1 in_final" and time_of_ada(desk) == 6005

    desk.rule(:reverse_correction(ada))
    expect desk.standings() == "Ada 1 in_final, Bea 2 out" and time_of_ada(desk) == 5990
  })
}

test "a swimmer waits only once none of her early rulings stands" with test_tabs {
  play(() => {
    desk = desk_without_touchpad()
    desk.correct(ada, "1:00.05")
    desk.rule(:disqualify(ada))
    desk.rule(:reinstate(ada))
    expect desk.standings() == "Ada 1 in_final, Bea waiting"

    desk.rule(:disqualify(ada))
    desk.rule(:reverse_correction(ada))
    tab = desk.operator.open_tab(screen_of(ada))
    expect tab.texts(css(".headline-figure dd")) == ["DQ", "Disqualified", "–"]
    desk.rule(:reinstate(ada))
    expect desk.standings() == "Ada waiting, Bea waiting"
  })
}

test "a heat whose lanes have all been ruled on is still confirmed, and a swim-off waits for that"
    with test_tabs {
  play(() => {
    desk = desk_without_touchpad()
    desk.correct(ada, "59.00")
    desk.correct(bea, "59.00")
    expect desk.refusal(:settle_swim_off([ada, bea])).contains("every lane")

    tab = desk.referee.open_tab("/events/1?tab=heats")
    expect tab.texts(css(".totals dd"))[0] == "0 of 1" and not tab.is_visible("Record the swim-off")
    tab.click("Confirm heat 1")
    sign(tab, "Checked")
    expect tab.texts(css(".heat .official")) == ["59.00", "59.00"]
    expect tab.texts(css(".heat .lamp")) == ["Official"] and tab.is_visible("Record the swim-off")
  })
}

// Ada's soft touch has been corrected, and her heat is waiting to be confirmed.
fn after_soft_touch(desk: Desk) {
  desk.touch([(ada, "1:02.50"), (bea, "1:00.00"), (cleo, "1:01.00")])
  desk.correct(ada, "1:02.00")
}

const first_heat = "1,1,Ada,Otters\n1,2,Bea,Otters\n1,3,Cleo,Otters"
const passed_by = "Because Bea went ahead with 1:00.00 and Cleo went ahead with 1:01.00"

test "a swimmer who was corrected early is told who in her own heat passed her, and is counted"
    with test_tabs {
  play(() => {
    desk = desk_for("{first_heat}\n2,3,Hal,Otters\n2,4,Ivy,Otters\n2,5,Joy,Otters", 1)
    desk.touch([(hal, "57.00"), (ivy, "58.00"), (Spot { heat: 2, lane: 5 }, "59.00")])
    desk.rule(:confirm_heat(2))
    after_soft_touch(desk)

    tab = desk.referee.open_tab("/events/1?tab=heats")
    tab.click("Confirm heat 1")
    previewed = tab.texts(css(".forecast .ripple"))
    sign(tab, "Checked")
    tab.visit(screen_of(ada))
    expect tab.texts(css(".impact"))[0] == "4th → 6th {passed_by}"
    expect previewed == ["No change to the final.", "1 other swimmer changed place."]
    expect tab.texts(css(".entry-heat .ripple")) == previewed

    tab.visit(screen_of(bea))
    expect tab.texts(css(".impact")) == ["4th From the ruling on this swim"]
  })
}

test "if her own heat puts her out of the final, she's told by whom, and is listed" with test_tabs {
  play(() => {
    desk = desk_for(first_heat, 2)
    after_soft_touch(desk)
    desk.rule(:confirm_heat(1))
    tab = desk.operator.open_tab(screen_of(ada))
    expect tab.texts(css(".impact"))[0] == "1st → 3rd out of the final, first reserve {passed_by}"
    expect desk.last_moves() == ["Bea into_final", "Cleo into_final", "Ada out_of_final"]
    expect desk.board().history[0].consequences.others_moved == 0
  })
}
