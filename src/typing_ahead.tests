// An operator who types down a heat with her eyes on the slips, while the network is slow.
import test_tabs { BrowserTab, css, wait }
import server/scenarios
import ../share/readings { Readings }
import ./desk { Desk, open_desk }
import ./main { play }

with scenarios, test_tabs

// Each key goes wherever the focus happens to be.
fn key_in(tab: BrowserTab, digits: Str) {
  for digit in digits.chars { tab.press("{digit}") }
  tab.press("enter")
}

fn first_heat(desk: Desk) -> List<Readings?> { desk.board().lanes[..3].map(lane => lane.readings) }

fn is_warning(tab: BrowserTab) -> Bool { tab.count(css(".unsaved-typing")) == 1 }

test "typing during a slow save stops the form, until a lane is picked again" {
  play(() => {
    desk = open_desk()
    tab = desk.operator.open_tab("/events/1?tab=heats")
    tab.click("Enter readings for Ada")
    tab.set_network(:late_reply(1800ms))
    key_in(tab, "10111")
    wait(500ms)
    key_in(tab, "10222")
    for digits in ["10333", "10444"] {
      wait(2s)
      key_in(tab, digits)
    }

    wait(1m)
    expect first_heat(desk) == [Readings { pad: 6111 }, none, none]
    expect tab.has_text(css(".unsaved-typing"), "Some typing wasn't saved")

    tab.click("Enter readings for Bea")
    for digits in ["10222", "10333"] {
      key_in(tab, digits)
      wait(1s)
    }

    expect first_heat(desk)
      == [Readings { pad: 6111 }, Readings { pad: 6222 }, Readings { pad: 6333 }]
    expect not is_warning(tab)
  })
}

test "an operator who waits for each lane's form goes down the heat, however slow the replies" {
  play(() => {
    desk = open_desk()
    tab = desk.operator.open_tab("/events/1?tab=heats")
    tab.press_in("Enter readings for Ada", "enter")
    for i, digits in ["10111", "10222", "10333"] {
      expect tab.is_visible("Readings for heat 1, lane {i + 3}") and not is_warning(tab)
      tab.set_network(:late_reply(1800ms))
      key_in(tab, digits)
      wait(2s)
    }

    expect first_heat(desk)
      == [Readings { pad: 6111 }, Readings { pad: 6222 }, Readings { pad: 6333 }]
    expect not is_warning(tab) and not tab.is_visible("Save readings")
  })
}
