import test_tabs { BrowserTab, becomes_true, css }
import server/scenarios
import ../share/words { Name }
import ./account { sign_in_by_form, signed_in }
import ./main { play }
import ./people { invited }
import ./sample
import ./setup { meet_day }

with scenarios

test "a meet's screen shows what each event is waiting for, and the latest changes" with test_tabs {
  play(() => {
    referee = signed_in("referee")
    _ = referee.send(Server.sample.load())
    tab = referee.open_tab("/")
    expect tab.texts(css(".cut-time b")) == ["1:01.04", "1:12.36", "–:––.––"]
    expect tab.texts(css(".flags li")) == [
      "3 of 3 heats official",
      "1 correction to decide",
      "Final provisional",
      "2 of 2 heats official",
      "Swim-off needed",
      "Final provisional",
      "1 of 3 heats official",
      "1 heat to confirm",
      "Final provisional",
    ]
    expect tab.texts(css("aside .entry h3")) == [
      "Correction proposed for Elin Sato #26",
      "Heat 1 made official #6",
      "Correction approved for Priya Raman #25",
      "Correction proposed for Priya Raman #24",
      "Felix Oyama disqualified #15",
    ]
  })
}

test "a coach starts from their own club's swims, and can find anyone's" with test_tabs {
  play(() => {
    _ = signed_in("referee").send(Server.sample.load())
    tab = invited("Olga", club_id: "harbor otters").0.open_tab("/")
    expect Set.of(tab.texts(css(".finder .swimmer small"))) == Set.of(["Harbor Otters"])
    tab.type("Find a swimmer", "maya")
    expect becomes_true(5s, () => tab.texts(css(".finder .place")) == ["9", "–"])
    expect tab.texts(css(".finder .official")) == ["1:01.18", "–"]

    tab.click("Only my club")
    tab.type("Find a swimmer", "zoe")
    expect becomes_true(5s, () => tab.texts(css(".finder .swimmer b")) == ["Zoë Castellan"])
    tab.click(css(".finder .swimmer a"))
    expect tab.address() == "/events/1/heats/3/lanes/6"
  })
}

test "the first screen has the real meet that's nearest to today" {
  play(() => {
    referee = signed_in("referee")
    expect referee.send(Server.meets.current(meet_day)) is none
    for (name, days_away) in [("Last year", -365), ("Yesterday", -1), ("Next month", 30)] {
      _ = referee.send(Server.setup.add_meet(name, meet_day.plus_days(days_away) else never))
    }

    _ = referee.send(Server.sample.load())
    expect referee.send(Server.meets.current(meet_day))?.meet.name == "Yesterday"
  })
}

// Opens the first screen in that zone, so long after Monday 09:00 UTC. There's a meet on
// each day from Sunday to Wednesday.
fn first_screen(zone: Str, later: Duration) -> BrowserTab {
  referee = signed_in("referee")
  for i, name in ["Sunday", "Monday", "Tuesday", "Wednesday"] {
    _ = referee.send(Server.setup.add_meet(Name(name), meet_day.plus_days(i - 1) else never))
  }

  scenarios.wait(later)
  tab = test_tabs.open_blank_tab()
  tab.set_time_zone(zone)
  tab.visit("/")
  sign_in_by_form(tab, "referee", "a-password")
  tab
}

test "at five in the afternoon in California, the first screen still has that day's meet"
    with test_tabs {
  play(() => {
    expect first_screen("America/Los_Angeles", 16h).texts(css("h1")) == ["Monday"]
  })
}

test "the first screen changes to the next day's meet at the reader's own midnight" with test_tabs {
  play(() => {
    (zone, hours_to_midnight) =
      each(("Australia/Sydney", 4), ("UTC", 15), ("Europe/Berlin", 14), ("America/New_York", 20))
    tab = first_screen(zone, 1h * hours_to_midnight - 2m)
    expect tab.texts(css("h1")) == ["Monday"]
    test_tabs.wait(4m)
    expect tab.texts(css("h1")) == ["Tuesday"]
  })
}
