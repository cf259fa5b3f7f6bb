// Leaving a screen while a ruling's dialog is open over it.
import calls { Seen }
import test_tabs { BrowserTab, css, wait }
import server/scenarios
import ./desk { Desk, ada, heat_of_seven }
import ./main { play }
import ./events
import ./setup
import ./timing { TypedReadings }

with scenarios, test_tabs

fn has_dialog(tab: BrowserTab) -> Bool { tab.count(css("dialog.ruling")) > 0 }

// The size of an event's final, and how many entries it has.
fn summary(desk: Desk, event_id: Int) -> (Int, Int) {
  board = desk.referee.send(Server.events.board(event_id))
  (board.event.final_size, board.latest_entry)
}

test "Back closes a ruling's dialog, and Forward doesn't bring it back" {
  play(() => {
    desk = heat_of_seven()
    _ = desk.referee.send(Server.setup.add_event(1, "200 Free", 8, "1,1,Ada,Otters"))
    tab = desk.referee.open_tab("/events/2")
    tab.click("Spring Gala")
    tab.click(css(".event-card a", text: "100 Free"))
    if each(true, false) {
      tab.click("Change the number of places")
    } else {
      tab.click(css(".standings a", text: "Ada"))
      tab.click("Disqualify")
    }

    expect has_dialog(tab)
    for is_back in [true, true, false, false] {
      if is_back { tab.back() } else { tab.forward() }
      expect not has_dialog(tab)
    }

    expect summary(desk, 1) == (4, 8) and summary(desk, 2) == (8, 0)
  })
}

// A screen in the tab's history, with the link that led to it and the button of a ruling on it.
data Stop { link: Text, button: Text }

const trail: List<Stop> = [
  Stop { link: "", button: "Change the number of places" },
  Stop { link: "Zoe", button: "Disqualify" },
  Stop { link: "Spring Gala", button: "" },
  Stop { link: "100 Free", button: "Change the number of places" },
  Stop { link: "Ada", button: "Correct the name or club" },
]

// In a slow move, the referee presses the old screen's button again while the next one loads.
type Step = move(is_back: Bool, is_slow: Bool) | reload | change_behind

test "a ruling's dialog is open from its press until its screen is left, however that happens" (
  steps: [Step; 6],
) {
  set_time_limit(120s)
  play(() => {
    desk = heat_of_seven()
    _ = desk.referee.send(Server.setup.add_event(1, "200 Free", 8, "1,1,Zoe,Otters"))
    typed = TypedReadings { pad: "59.00" }
    desk.operator.send(Server.timing.enter(2, ada, Seen.of("Zoe"), typed))
    tab = desk.referee.open_tab("/events/2")
    for stop in trail[1..] { tab.click(css("main a:not(aside *)", text: stop.link)) }

    var at = trail.size - 1, is_open = false
    for step in steps {
      button = trail[at].button
      if not is_open and not button.is_empty() {
        tab.click(button)
        is_open = true
      }

      match step {
        :move(is_back, is_slow) => {
          next = at + if is_back { -1 } else { 1 }
          if trail.get(next) is none { continue }
          title = tab.title()
          if is_slow {
            tab.set_network(:late_reply(2s), only: "/_calls/", optional: true)
          }

          if is_back { tab.back() } else { tab.forward() }
          expect not has_dialog(tab)
          if tab.title() == title and not button.is_empty() { tab.click(button) }
          (at, is_open) = (next, false)
        }
        :reload => {
          tab.reload()
          is_open = false
        }
        :change_behind => desk.rule(:resize(if summary(desk, 1).0 == 4 { 5 } else { 4 }))
      }

      wait(5s)
      expect has_dialog(tab) == is_open
    }
  })
}
