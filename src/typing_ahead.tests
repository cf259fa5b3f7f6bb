// An operator who types down a heat with her eyes on the slips, while the network is slow.
import test_server { NetworkMode }
import test_tabs { BrowserTab, css, wait }
import server/scenarios
import ../share/readings { Readings }
import ../share/times { Time }
import ./desk { Desk, ada, one_heat, open_desk }
import ./main { play }

with scenarios, test_tabs

// Each key goes wherever the focus happens to be.
fn key_in(tab: BrowserTab, digits: Str) {
  for digit in digits.chars { tab.press("{digit}") }
  tab.press("enter")
}

fn first_heat(desk: Desk) -> List<Readings?> { desk.board().lanes[..3].map(lane => lane.readings) }

fn is_warning(tab: BrowserTab) -> Bool { tab.count(css(".unsaved-typing")) == 1 }

test "typing during a slow save stops the form, until a lane is picked again" {
  play(() => {
    desk = open_desk()
    tab = desk.operator.open_tab("/events/1?tab=heats")
    tab.click("Enter readings for Ada")
    tab.set_network(:late_reply(1800ms))
    key_in(tab, "10111")
    wait(500ms)
    key_in(tab, "10222")
    for digits in ["10333", "10444"] {
      wait(2s)
      key_in(tab, digits)
    }

    wait(1m)
    expect first_heat(desk) == [Readings { pad: 6111 }, none, none]
    expect tab.has_text(css(".unsaved-typing"), "Some typing wasn't saved")

    tab.click("Enter readings for Bea")
    for digits in ["10222", "10333"] {
      key_in(tab, digits)
      wait(1s)
    }

    expect first_heat(desk)
      == [Readings { pad: 6111 }, Readings { pad: 6222 }, Readings { pad: 6333 }]
    expect not is_warning(tab)
  })
}

test "an operator who waits for each lane's form goes down the heat, however slow the replies" {
  play(() => {
    desk = open_desk()
    tab = desk.operator.open_tab("/events/1?tab=heats")
    tab.press_in("Enter readings for Ada", "enter")
    for i, digits in ["10111", "10222", "10333"] {
      expect tab.is_visible("Readings for heat 1, lane {i + 1}") and not is_warning(tab)
      tab.set_network(:late_reply(1800ms))
      key_in(tab, digits)
      wait(2s)
    }

    expect first_heat(desk)
      == [Readings { pad: 6111 }, Readings { pad: 6222 }, Readings { pad: 6333 }]
    expect not is_warning(tab) and not tab.is_visible("Save readings")
  })
}

// Ada's touchpad has been sent, and the reply won't come for five seconds.
fn saving_ada(desk: Desk) -> BrowserTab {
  tab = desk.operator.open_tab("/events/1?tab=heats")
  tab.click("Enter readings for Ada")
  tab.set_network(:late_reply(5s))
  key_in(tab, "10111")
  wait(1s)
  tab
}

test "a digit, a Tab or a paste counts as typing, but a second Enter or a Shift doesn't" {
  play(() => {
    tab = saving_ada(open_desk())
    (key, is_typing) =
      each(("1", true), ("tab", true), ("paste", true), ("enter", false), ("shift", false))
    if key == "paste" { tab.paste("Touchpad", "10222") } else { tab.press(key) }
    wait(10s)
    expect is_warning(tab) == is_typing
    expect tab.is_visible("Readings for heat 1, lane 2") != is_typing
  })
}

test "a lane that's picked before the late reply gets only what's typed for it" {
  play(() => {
    desk = open_desk()
    tab = saving_ada(desk)
    if each(true, false) { key_in(tab, "10222") } else { tab.paste("Touchpad", "10222") }
    wait(1s)
    tab.click("Enter readings for Cleo")
    wait(each(0s, 5s))
    expect tab.is_visible("Readings for heat 1, lane 3") and tab.value("Touchpad") == ""
    key_in(tab, "10333")
    wait(10s)
    expect first_heat(desk) == [Readings { pad: 6111 }, none, Readings { pad: 6333 }]
  })
}

test "after Escape, a lane can be picked by the keyboard" {
  play(() => {
    tab = saving_ada(open_desk())
    key_in(tab, "10222")
    wait(10s)
    tab.press("tab")
    expect tab.is_focused(css(".unsaved-typing"))
    tab.press("escape")
    for _ in 0..6 {
      if not tab.is_focused("Enter readings for Bea") { tab.press("tab") }
    }

    tab.press("enter")
    expect tab.is_visible("Readings for heat 1, lane 2") and not is_warning(tab)
  })
}

test "if the slow save is refused, she's told why, and the next slip doesn't take its place" {
  play(() => {
    desk = open_desk()
    tab = desk.operator.open_tab("/events/1?tab=heats")
    tab.click("Enter readings for Ada")
    tab.set_network(:late_request(2s))
    key_in(tab, "10111")
    desk.touch([(ada, "1:01.10")])
    for digits in ["10222", "10333", "10444"] {
      key_in(tab, digits)
      wait(3s)
    }

    expect first_heat(desk) == [Readings { pad: 6110 }, none, none] and is_warning(tab)
    expect tab.has_text(css("body"), "Touchpad is already entered as 1:01.10 for Ada")
  })
}

type Save = prompt | late_reply | late_request | lost_reply
type Tenths = Int where 0 <= it <= 30

// How one slip is typed, and what the network does with its save. `pause` comes after its Enter.
data Slip { has_watch: Bool, save: Save, delay: Tenths, pause: Tenths }

fn Slip.readings(self, lane: Int) -> Readings {
  Readings { pad: Time(5900 + lane), watch_1: if @has_watch { Time(5910 + lane) } else { none } }
}

fn Slip.keys(self, lane: Int) -> List<Text> {
  var keys: List<Text> = ["5", "9", "0", "{lane}"]
  if @has_watch { keys.extend(["tab", "5", "9", "1", "{lane}"]) }
  keys.push("enter")
  keys
}

fn Slip.network(self) -> NetworkMode {
  match @save {
    :prompt => :ok
    :late_reply => :late_reply(100ms * (@delay + 1))
    :late_request => :late_request(100ms * (@delay + 1))
    :lost_reply => :lost_reply(1)
  }
}

test "whatever the network and her pace, a lane gets its own slip or nothing, and she's told" (
  slips: [Slip; 6],
) {
  set_time_limit(120s)
  play(() => {
    desk = one_heat(swimmers: 6)
    tab = desk.operator.open_tab("/events/1?tab=heats")
    tab.click("Enter readings for Ada")
    for lane, slip in slips {
      tab.set_network(slip.network(), optional: true)
      for key in slip.keys(lane) {
        wait(150ms)
        tab.press(key)
      }

      wait(100ms * slip.pause)
    }

    wait(1m)
    saved = desk.board().lanes.map(lane => lane.readings)
    for lane, slip in slips {
      expect saved[lane] is none or saved[lane] == slip.readings(lane)
    }

    expect saved[0] is not none and is_warning(tab) == saved.has(none)
  })
}
