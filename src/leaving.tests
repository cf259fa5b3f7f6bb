// Leaving a screen while a ruling's dialog is open over it.
import test_tabs { BrowserTab, css }
import server/scenarios
import ./desk { Desk, heat_of_seven }
import ./main { play }
import ./events
import ./setup

with scenarios, test_tabs

fn has_dialog(tab: BrowserTab) -> Bool { tab.count(css("dialog.ruling")) > 0 }

// The size of an event's final, and how many entries it has.
fn summary(desk: Desk, event_id: Int) -> (Int, Int) {
  board = desk.referee.send(Server.events.board(event_id))
  (board.event.final_size, board.latest_entry)
}

test "Back closes a ruling's dialog, and Forward doesn't bring it back" {
  play(() => {
    desk = heat_of_seven()
    _ = desk.referee.send(Server.setup.add_event(1, "200 Free", 8, "1,1,Ada,Otters"))
    tab = desk.referee.open_tab("/events/2")
    tab.click("Spring Gala")
    tab.click(css(".event-card a", text: "100 Free"))
    if each(true, false) {
      tab.click("Change the number of places")
    } else {
      tab.click(css(".standings a", text: "Ada"))
      tab.click("Disqualify")
    }

    expect has_dialog(tab)
    for is_back in [true, true, false, false] {
      if is_back { tab.back() } else { tab.forward() }
      expect not has_dialog(tab)
    }

    expect summary(desk, 1) == (4, 8) and summary(desk, 2) == (8, 0)
  })
}
