// An operator who types down a heat with her eyes on the slips, while the network is slow.
import test_server { NetworkMode }
import test_tabs { BrowserTab, css, wait }
import server/scenarios
import ../share/readings { Readings }
import ../share/times { Time }
import ./desk { Desk, one_heat, open_desk }
import ./main { play }

with scenarios, test_tabs

// Each key goes wherever the focus happens to be.
fn key_in(tab: BrowserTab, digits: Str) {
  for digit in digits.chars { tab.press("{digit}") }
  tab.press("enter")
}

fn first_heat(desk: Desk) -> List<Readings?> { desk.board().lanes[..3].map(lane => lane.readings) }

fn is_warning(tab: BrowserTab) -> Bool { tab.count(css(".unsaved-typing")) == 1 }

test "typing during a slow save stops the form, until a lane is picked again" {
  play(() => {
    desk = open_desk()
    tab = desk.operator.open_tab("/events/1?tab=heats")
    tab.click("Enter readings for Ada")
    tab.set_network(:late_reply(1800ms))
    key_in(tab, "10111")
    wait(500ms)
    key_in(tab, "10222")
    for digits in ["10333", "10444"] {
      wait(2s)
      key_in(tab, digits)
    }

    wait(1m)
    expect first_heat(desk) == [Readings { pad: 6111 }, none, none]
    expect tab.has_text(css(".unsaved-typing"), "Some typing wasn't saved")

    tab.click("Enter readings for Bea")
    for digits in ["10222", "10333"] {
      key_in(tab, digits)
      wait(1s)
    }

    expect first_heat(desk)
      == [Readings { pad: 6111 }, Readings { pad: 6222 }, Readings { pad: 6333 }]
    expect not is_warning(tab)
  })
}

test "an operator who waits for each lane's form goes down the heat, however slow the replies" {
  play(() => {
    desk = open_desk()
    tab = desk.operator.open_tab("/events/1?tab=heats")
    tab.press_in("Enter readings for Ada", "enter")
    for i, digits in ["10111", "10222", "10333"] {
      expect tab.is_visible("Readings for heat 1, lane {i + 3}") and not is_warning(tab)
      tab.set_network(:late_reply(1800ms))
      key_in(tab, digits)
      wait(2s)
    }

    expect first_heat(desk)
      == [Readings { pad: 6111 }, Readings { pad: 6222 }, Readings { pad: 6333 }]
    expect not is_warning(tab) and not tab.is_visible("Save readings")
  })
}

type Save = prompt | late_reply | late_request | lost_reply
type Tenths = Int where 0 <= it <= 30

// How one slip is typed, and what the network does with its save. `pause` comes after its Enter.
data Slip { has_watch: Bool, save: Save, delay: Tenths, pause: Tenths }

fn Slip.readings(self, lane: Int) -> Readings {
  Readings { pad: Time(5900 + lane), watch_1: if @has_watch { Time(5910 + lane) } else { none } }
}

fn Slip.keys(self, lane: Int) -> List<Text> {
  var keys: List<Text> = ["5", "9", "0", "{lane}"]
  if @has_watch { keys.extend(["tab", "5", "9", "1", "{lane}"]) }
  keys.push("enter")
  keys
}

fn Slip.network(self) -> NetworkMode {
  match @save {
    :prompt => :ok
    :late_reply => :late_reply(100ms * (@delay + 1))
    :late_request => :late_request(100ms * (@delay + 1))
    :lost_reply => :lost_reply(1)
  }
}

test "whatever the network and her pace, a lane gets its own slip or nothing, and she's told" (
  slips: [Slip; 6],
) {
  set_time_limit(120s)
  play(() => {
    desk = one_heat(["Ada", "Bea", "Cleo", "Dot", "Eve", "Fay"])
    tab = desk.operator.open_tab("/events/1?tab=heats")
    tab.click("Enter readings for Ada")
    for lane, slip in slips {
      tab.set_network(slip.network(), optional: true)
      for key in slip.keys(lane) {
        wait(150ms)
        tab.press(key)
      }

      wait(100ms * slip.pause)
    }

    wait(1m)
    saved = desk.board().lanes.map(lane => lane.readings)
    for lane, slip in slips {
      expect saved[lane] is none or saved[lane] == slip.readings(lane)
    }

    expect saved[0] is not none and is_warning(tab) == saved.has(none)
  })
}
