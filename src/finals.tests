// Declaring a final, and what becomes of its start list.
import test_tabs { becomes_true, css }
import server/scenarios { kill, start }
import ../share/pool { Heat, LaneNumber, Spot }
import ../share/ruling { Ruling }
import ../share/times { TypedTime }
import ./desk {
  ada, bea, cleo, confirmed_heat, desk_for, dot, eve, event, fay, gia, hal, heat_of_seven,
}
import ./main { play }
import ./people { invited }
import ./screens { expect_times_fit, screen_of, sign }
import ./setup
import ./timing { TypedReadings }

with scenarios

test "a withdrawal supersedes the list, and declaring again seeds afresh and says who moved" {
  play(() => {
    desk = heat_of_seven()
    expect not desk.board().declared.is_current and desk.row("Bea").final_lane is none
    desk.rule(:declare([]))
    expect desk.seeding(1) == "Cleo, Ada, Bea, Dot, first Eve, second Fay"
    expect desk.final_list(1).lanes[2].finalist
      == Entrant { swimmer: "Bea", club: "Otters", time: 6000 }
    expect desk.board().declared.is_current and desk.row("Bea").final_lane == 3

    desk.rule(:withdraw(bea))
    expect desk.seeding(1) == "Cleo, Ada, Bea, Dot, first Eve, second Fay (superseded)"
    expect desk.board().history[0].consequences.supersedes == 1
    expect not desk.board().declared.is_current and desk.row("Ada").final_lane is none

    desk.rule(:declare([]))
    expect desk.seeding(2) == "Dot, Ada, Cleo, Eve, first Fay, second Gia"
    history = desk.board().history
    expect history[0].consequences.lane_changes.map(
      it => "{it.swimmer} {it.from else 0} {it.to else 0}"
    ) == ["Cleo 1 3", "Dot 4 1", "Eve 0 4", "Bea 3 0"]
    expect history[2].answer == "Superseded by #10"
    told = desk.story(cleo)[0].lane
    expect told?.from == 1 and told?.to == 3

    issued = (desk.final_list(1), desk.final_list(2))
    kill()
    start([])
    expect (desk.final_list(1), desk.final_list(2)) == issued
  })
}

test "only a change to what's on the list supersedes it, and undoing that doesn't bring it back" {
  play(() => {
    desk = heat_of_seven()
    desk.rule(:declare([]))
    desk.correct(gia, "1:04.50")
    expect desk.final_list(1).superseded is none
    desk.correct(ada, "59.10")
    expect desk.final_list(1).superseded?.entry == 13
      and desk.final_list(1).lanes[1].finalist?.time == 5900
    desk.rule(:reverse_correction(ada))
    expect desk.final_list(1).superseded?.entry == 13 and not desk.board().declared.is_current

    desk.rule(:declare([]))
    desk.rule(:relist(fay, "Faye", "Otters"))
    expect desk.seeding(2) == "Cleo, Ada, Bea, Dot, first Eve, second Fay (superseded)"
  })
}

test "the preview warns of just the rulings that then supersede the list" {
  play(() => {
    desk = heat_of_seven()
    desk.rule(:declare([]))
    desk.propose(eve, "1:03.50")
    (ruling, supersedes): (Ruling, Int?) = each(
      (:approve(eve), 1),
      (:reject(eve), none),
      (:relist(dot, "Dot", "Seals"), 1),
      (:relist(gia, "Gina", "Seals"), none),
      (:withdraw(fay), 1),
      (:withdraw(gia), none),
      (:disqualify(gia), none),
    )

    shown = desk.preview(ruling)
    desk.rule(ruling)
    expect shown.consequences.supersedes == supersedes
    expect desk.board().history[0].consequences == shown.consequences
    expect desk.board().declared.is_current == (supersedes is none)
  })
}

test "a tie for reserve is declared as it is, but a tie for the last place isn't" {
  play(() => {
    desk = heat_of_seven()
    desk.correct(fay, "1:03.00")
    desk.rule(:declare([]))
    expect desk.seeding(1) == "Cleo, Ada, Bea, Dot, tied Eve, tied Fay"
    desk.rule(:withdraw(ada))
    expect desk.refusal(:declare([]))
      == "The last place in the final is tied, so record its swim-off first."
  })
}

test "finalists who are level draw lots, which decide only their lanes" {
  play(() => {
    desk = heat_of_seven()
    desk.correct(cleo, "1:00.00")
    desk.correct(gia, "1:04.00")
    desk.rule(:settle_swim_off([gia, fay]))
    expect desk.refusal(:declare([])).contains("enter the order")
    wrong: [List<Spot>] = [
      [dot, cleo, bea],
      [cleo, dot, bea],
      [cleo],
      [cleo, cleo],
      [cleo, bea, hal],
    ]
    for draw in wrong {
      expect desk.refusal(:declare(draw)).starts_with("The draw has to")
    }

    desk.rule(:declare([cleo, bea]))
    expect desk.seeding(1) == "Bea, Ada, Cleo, Dot, first Eve, second Gia"
    expect desk.standings().contains("Bea 2 in_final, Cleo 2 in_final")
    expect desk.board().history[0].detail == "Start list 1"
    expect desk.board().history[0].lines == [
      "Lane 1: Bea",
      "Lane 2: Ada",
      "Lane 3: Cleo",
      "Lane 4: Dot",
      "Lots: Cleo before Bea",
      "Reserves: Eve, Gia",
    ]
  })
}

test "reversing the swim-off that ordered two finalists supersedes the list" {
  play(() => {
    desk = heat_of_seven()
    desk.correct(eve, "1:02.00")
    desk.rule(:settle_swim_off([dot, eve]))
    desk.rule(:withdraw(ada))
    desk.rule(:declare([]))
    desk.rule(:reverse_swim_off(dot))
    expect desk.named(:in_final) == "Bea Cleo Dot Eve" and not desk.board().declared.is_current
  })
}

test "a final has as many lanes as places, and its spare lanes stay empty" {
  play(() => {
    is_eight = each(true, false)
    desk = heat_of_seven(final_size: if is_eight { 8 } else { 5 })
    desk.rule(:declare([]))
    expect desk.seeding(1)
      == if is_eight {
        "Gia, Eve, Cleo, Ada, Bea, Dot, Fay, empty"
      } else {
        "Eve, Cleo, Ada, Bea, Dot, first Fay, second Gia"
      }
  })
}

test "a final isn't declared over an unconfirmed lane or a correction, twice, or with nobody in it" {
  play(() => {
    desk = heat_of_seven()
    desk.referee.send(Server.setup.add_swimmers(event, "2, 3, Hal, Otters"))
    desk.touch([(hal, "1:09.00")])
    expect desk.refusal(:declare([])).contains("every lane of the event is confirmed")
    desk.rule(:confirm_heat(2))
    desk.propose(gia, "1:05.50")
    expect desk.refusal(:declare([])) == "Decide the correction for Gia first."
    desk.rule(:reject(gia))
    desk.rule(:declare([]))
    expect desk.refusal(:declare([]))
      == "The final is already declared, and start list 1 is current."
    for spot in [ada, bea, cleo, dot, eve, fay, gia, hal] { desk.rule(:withdraw(spot)) }
    expect desk.refusal(:declare([])) == "Nobody is in the final." and desk.board().cut is none
  })
}

test "a final isn't declared from a screen that missed a late watch for someone outside it" {
  play(() => {
    desk = heat_of_seven()
    seen = desk.board().latest_entry
    desk.enter(gia, TypedReadings { watch_1: "1:05.10" })
    expect desk.is_outdated(:declare([]), seen)
  })
}

test "an operator or a coach can't declare a final, but can open its list" {
  play(() => {
    desk = heat_of_seven()
    caller = each(copy desk.operator, invited("Cy").0)
    expect desk.refusal_to(caller, :declare([])).kind is :forbidden
    expect caller.post_call(Server.finals.start_list(event, 1)).status() == 404
    desk.rule(:declare([]))
    opening = Server.finals.start_list(event, 1)
    expect caller.send(opening) == desk.referee.send(opening)
    expect scenarios.anonymous().post_call(opening).status() == 401
  })
}

test "every screen calls the final provisional, except while a list is current" with test_tabs {
  play(() => {
    desk = heat_of_seven()
    tab = invited("Cy").0.open_tab("/")
    for ruling in [Ruling.relist(gia, "Gina", "Otters"), :declare([]), :withdraw(bea)] {
      desk.rule(ruling)
      (state, badge) = if ruling is :declare(_) {
        ("declared", "Final, lane 2")
      } else {
        ("provisional", "Provisional finalist")
      }

      tab.visit("/meets/1")
      expect tab.texts(css(".flags li")) == ["1 of 1 heat official", "Final {state}"]
      expect tab.texts(css(".finder .lamp"))[0] == badge
      for address in ["/events/1", screen_of(ada)] {
        tab.visit(address)
        expect tab.texts(css(".final-notice b")) == ["The final is {state}"]
        expect tab.texts(css(".board .lamp"))[0] == badge
          and not tab.is_visible("Declare the final")
      }
    }
  })
}

test "the referee declares, is warned before superseding the list, and declares again"
    with test_tabs {
  play(() => {
    desk = heat_of_seven()
    tab = desk.referee.open_tab("/events/1")
    tab.click("Declare the final")
    expect tab.texts(css(".forecast p")) == [
      "Start list 1", "Lane 1: Cleo", "Lane 2: Ada", "Lane 3: Bea", "Lane 4: Dot",
      "Reserves: Eve, Fay",
    ]
    sign(tab, "No protests")
    expect not tab.is_visible("Declare the final")

    tab.visit(screen_of(bea))
    tab.click("Withdraw")
    expect tab.has_text(css(".caution"), "Signing supersedes start list 1")
    sign(tab, "She's ill")
    expect tab.texts(css(".entry .supersedes")) == ["This superseded start list 1."]

    tab.visit("/events/1")
    tab.click("Declare the final")
    changes: List<Text> = [
      "Cleo from lane 1 to 3",
      "Dot from lane 4 to 1",
      "Eve into lane 4",
      "Bea out of lane 3",
    ]
    expect tab.texts(css(".forecast .lane-change")) == changes
    sign(tab, "Bea withdrew")
    expect tab.texts(css(".entry .lane-change")) == changes
    expect tab.texts(css(".final-notice a")) == ["Start list 2", "Start list 1 (superseded)"]
    tab.visit(screen_of(cleo))
    expect tab.texts(css(".impact"))[..2] == ["Cleo from lane 1 to 3", "Cleo into lane 1"]
  })
}

test "a second declaration tells each swimmer what became of her lane" with test_tabs {
  play(() => {
    desk = confirmed_heat(2, ["59.00", "1:00.00", "1:01.00", "1:02.00", "1:03.00"])
    for ruling in [Ruling.declare([]), :withdraw(bea), :declare([])] { desk.rule(ruling) }
    expect desk.board().history[0].lines == ["Lane 1: Ada", "Lane 2: Cleo", "Reserves: Dot, Eve"]

    tab = desk.operator.open_tab("/events/1")
    for (spot, told) in [
      (ada, "Ada stays in lane 1"),
      (bea, "Bea out of lane 2"),
      (cleo, "Cleo into lane 2"),
      (dot, "Dot is listed as a reserve"),
      (eve, "Eve is listed as a reserve"),
    ] {
      tab.visit(screen_of(spot))
      expect tab.texts(css(".entry:first-child .impact")) == [told]
    }
  })
}

test "the referee has to enter the lots, and again if others are level by then" with test_tabs {
  play(() => {
    desk = heat_of_seven()
    desk.correct(cleo, "1:00.00")
    tab = desk.referee.open_tab("/events/1")
    tab.click("Declare the final")
    tab.type("Reason", "Lots drawn")
    expect tab.is_disabled("Sign")
    tab.click("They were drawn in this order")
    expect becomes_true(5s, () => tab.is_enabled("Sign"))

    desk.correct(dot, "1:00.00")
    expect becomes_true(15s, () => tab.count(css(".missed li")) == 2)
    tab.click("I've read this")
    expect becomes_true(5s, () => tab.count(css(".missed li")) == 0) and tab.is_disabled("Sign")
    tab.drag(css(".finish-order li", showing: "Dot"), css(".finish-order li", showing: "Bea"))
    expect becomes_true(5s, () => tab.has_text(css("dialog"), "Lots: Dot before Bea before Cleo"))
    tab.click("Sign")
    expect desk.seeding(1) == "Bea, Ada, Dot, Cleo, first Eve, second Fay"
  })
}

test "a declaration has a line for each lane, each draw and the reserves, wherever it's shown"
    with test_tabs {
  play(() => {
    desk = heat_of_seven()
    for (spot, time) in [(bea, "59.00"), (dot, "1:01.00"), (fay, "1:03.00")] {
      desk.correct(spot, TypedTime(time))
    }

    tab = desk.referee.open_tab(screen_of(ada))
    tab.click("Withdraw")
    desk.rule(:declare([bea, ada, cleo, dot]))
    lines: List<Text> = [
      "Lane 1: Cleo",
      "Lane 2: Bea",
      "Lane 3: Ada",
      "Lane 4: Dot",
      "Lots: Bea before Ada",
      "Lots: Cleo before Dot",
      "Reserves: Eve (tied), Fay (tied)",
    ]
    expect becomes_true(15s, () => tab.texts(css(".missed .list-lines p")) == lines)
    tab.click("Cancel")
    for address in [screen_of(ada), "/events/1", "/events/1?tab=history", "/meets/1"] {
      tab.visit(address)
      expect tab.texts(css(".entry .list-lines p")) == lines
    }
  })
}

test "a coach opens the list, which is marked as soon as it's superseded" with test_tabs {
  play(() => {
    desk = heat_of_seven(final_size: 5)
    desk.correct(gia, "1:04.00")
    desk.rule(:declare([]))
    tab = invited("Cy").0.open_tab("/events/1")
    tab.click("Start list 1")
    expect tab.texts(css("hgroup > *")) == ["Spring Gala", "100 Free", "Final, start list 1"]
    rows: List<Text> = [
      "1 Eve Otters 1:03.00",
      "2 Cleo Otters 1:01.00",
      "3 Ada Otters 59.00",
      "4 Bea Otters 1:00.00",
      "5 Dot Otters 1:02.00",
    ]
    expect tab.texts(css(".lanes tbody tr")) == rows
    expect tab.texts(css(".reserves li"))
      == ["Tied for reserve: Fay, Otters, 1:04.00", "Tied for reserve: Gia, Otters, 1:04.00"]
    expect tab.has_text(css(".issued"), "Signed by Meet referee, referee, Mar 1, 2027")
    expect tab.count(css(".superseded")) == 0

    desk.rule(:relist(ada, "Adah", "Seals"))
    expect becomes_true(15s, () => tab.is_visible("Final, start list 1 (superseded)"))
    expect tab.texts(css(".lanes tbody tr")) == rows
    for spot in [ada, bea, cleo] { desk.rule(:withdraw(spot)) }
    desk.rule(:declare([gia, fay]))
    expect becomes_true(15s, () => tab.is_visible("The newest is start list 2"))
    tab.click("The newest is start list 2")
    expect tab.texts(css(".lanes tbody tr"))[..2] == ["1 Empty", "2 Gia Otters 1:04.00"]
    expect tab.is_visible("There are no reserves.")
  })
}

test "the longest names, and a crowd of tied reserves, print on one page that's marked"
    with test_tabs {
  set_time_limit(120s)
  play(() => {
    spots = List.filled_by(each(12, 40), i => Spot {
      heat: Heat(i / 10 + 1),
      lane: LaneNumber(i % 10 + 1),
    })

    long = "Wolfeschlegel ".repeat(7)
    lines = spots.map(it => "{it.heat}, {it.lane}, {it.heat}{it.lane % 10}{long}, {long}")
    desk = desk_for(lines.join("\n"), 10)
    for i, spot in spots { desk.touch([(spot, TypedTime("{50 + min(i, 10)}.00"))]) }
    for heat in 1..=spots[spots.size - 1].heat { desk.rule(:confirm_heat(Heat(heat))) }
    desk.rule(:declare([]))
    desk.rule(:withdraw(spots[0]))

    // This is what both A4 and Letter have inside the margins.
    tab = desk.operator.open_tab("/events/1/final/1")
    tab.resize(718, 980)
    tab.set_printing(true)
    signature = tab.bounding_box(css(".issued"))
    expect signature.y + signature.height <= 980.0
    expect_times_fit(tab, ".lanes")
    expect tab.is_visible("Superseded. Don't swim from this list.") and not tab.is_visible("Print")
  })
}

test "a phone shows who the reserves are, and doesn't cut off a list's times" with test_tabs {
  play(() => {
    desk = heat_of_seven()
    desk.rule(:relist(ada, "Ada Lindqvist-Okafor", "Larkhaven Harbor Otters"))
    desk.rule(:declare([]))
    tab = desk.operator.open_tab("/events/1")
    tab.resize(360, 800)
    expect tab.texts(css(".standings .reserve-note")) == ["First reserve", "Second reserve"]
    tab.click("Start list 1")
    expect_times_fit(tab, ".lanes")
  })
}
