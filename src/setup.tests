import test_tabs { css }
import unicode
import server/scenarios { anonymous }
import ./account { signed_in }
import ./desk { ada, open_desk }
import ./main { play }
import ./meets
import ./people { invited }
import ./state { one_event }

with scenarios

pub const meet_day = time.Date.of(2027, 3, 1) else panic("that's a date")

test "the referee starts a meet and adds an event, and a coach's screen follows" with test_tabs {
  play(() => {
    (desk, stand) = (signed_in("referee").open_tab("/"), invited("cy").0.open_tab("/"))
    expect stand.is_visible("No meet has been set up yet.")
    expect not stand.is_visible("Start the meet")
    desk.type("Name of the meet", "Spring Gala")
    desk.type("Date", "2027-03-01")
    desk.click("Start the meet")
    expect test_tabs.becomes_true(15s, () => stand.has_text(css("main"), "Spring Gala"))

    desk.click("Add an event")
    desk.type("Event", "100 Free")
    desk.type("Start list", "1, 4, Ada, Otters\n1, 4, Bea, Herons")
    desk.click("Add the event")
    expect desk.is_visible("Ada and Bea can't both be in heat 1, lane 4.")
    desk.type("Start list", "1, 4, Ada, Otters\n1, 5, Bea, Herons")
    desk.click("Add the event")
    stand.visit("/meets/1")
    expect stand.texts(css(".event-card h2")) == ["100 Free"]
    expect not stand.is_visible("Add an event")
  })
}

test "a start list with a mistake adds nobody, and a swimmer can be taken off one" {
  play(() => {
    referee = signed_in("referee")
    meet = referee.send(Server.setup.add_meet("Gala", meet_day))
    event = referee.send(Server.setup.add_event(meet, "100 Free", 8, "1,1,Ada,Otters"))
    expect referee.send(Server.setup.add_swimmers(event, "1,2,Bea,Otters\n1,3,ADA,otters")) fails e
      and e.message.starts_with("ADA is in this event twice.")
    referee.send(Server.setup.add_swimmers(event, "1,2,Ada,Herons"))
    expect referee.send(Server.meets.overview(meet)).swims.size == 2

    spot = Spot { heat: 1, lane: 2 }
    expect referee.send(Server.setup.remove_swimmer(event, spot, Seen.of("Bea"))) fails e
      and e.code == "changed_elsewhere"
    referee.send(Server.setup.remove_swimmer(event, spot, Seen.of("Ada")))
    expect referee.send(Server.meets.overview(meet)).swims.size == 1
  })
}

test "ditto marks are refused by their line, and add no event, swimmer or club" {
  play(() => {
    referee = signed_in("referee")
    meet = referee.send(Server.setup.add_meet("Gala", meet_day))
    event = referee.send(Server.setup.add_event(meet, "100 Free", 8, "2,1,Eve,Pikes"))
    before = (referee.send(Server.meets.overview(meet)), referee.send(Server.people.clubs()))

    lines = [`1,1,Ada,Otters`, `1,2,Bea,"`, `1,3,Cleo,"`, `1,4,Dot,Herons`]
    list = lines.join("\n").replace(",", each(",", "\t"))
    refusal = "Line 2 has a quotation mark that's out of place."
    expect referee.send(Server.setup.add_event(meet, "200 Free", 8, list)) fails e
      and e.message == refusal
    expect referee.send(Server.setup.add_swimmers(event, list)) fails e and e.message == refusal
    expect (referee.send(Server.meets.overview(meet)), referee.send(Server.people.clubs()))
      == before

    referee.send(Server.setup.add_swimmers(event, `1,4,"Voss, Ada",Otters`))
    expect referee.send(Server.meets.overview(meet)).swims[0].lane.swimmer == "Voss, Ada"
  })
}

test "nobody else can set up a meet, and a visitor can't list them" {
  play(() => {
    (member, _) = invited("ann", each(:coach, :operator))
    expect member.send(Server.setup.add_meet("Gala", meet_day)) fails e
      and e.message == "Only the referee can set up a meet."
    expect anonymous().send(Server.meets.list()) fails e and e.kind is :signed_out
  })
}

test "an event's final can be resized until its first reading" with test_tabs {
  play(() => {
    desk = open_desk()
    tab = desk.referee.open_tab("/events/1?tab=heats")
    tab.click("Edit the event")
    tab.type("Places in the final", "3")
    tab.click("Save")
    expect desk.board().event.final_size == 3

    tab.click("Edit the event")
    tab.type("Places in the final", "4")
    desk.touch([(ada, "61.00")])
    tab.click("Save")
    expect tab.has_text(css("dialog"), "This event has readings now")
    expect desk.board().event.final_size == 3
  })
}

table Gap  | text: Str {
  space    | " "
  no_break | "\u{a0}"
  thin     | "\u{2009}"
}

table Hidden  | text: Str {
  zero_width  | "\u{200b}"
  soft_hyphen | "\u{ad}"
  direction   | "\u{200e}"
}

// One way to write a name of two words, which a reader couldn't tell from another but for its case.
data Spelling { gap: Gap, second_gap: Gap?, hidden: [Hidden?; 3], is_upper: Bool }

fn Spelling.of(self, first: Str, second: Str) -> Text {
  (hidden, gap) =
    (@hidden.map(it => Text(it?.text else "")), @gap.text + (@second_gap?.text else ""))
  written: Text = "{hidden[0]}{first}{hidden[1]}{gap}{second}{hidden[2]}"
  if @is_upper { unicode.upper(written) } else { written }
}

test "names that look alike are one club or one swimmer, and no others are" (
  first: Spelling,
  second: Spelling,
) {
  var db = one_event(8)
  (club, other_club) = (second.of("Sea", "Lions"), second.of("Séa", "Lions"))
  add_starters(edit db, 1, "1,1,{first.of("Ada", "Voss")},{first.of("Sea", "Lions")}")
  add_starters(edit db, 1, "1,2,Bea,{club}\n1,3,Cleo,SeaLions\n1,4,Dot,{other_club}")
  clubs = db.swims.all().values().map(swim => copy swim.club_id)
  expect clubs[0] == clubs[1] and Set.of(clubs).size == 3
  expect add_starters(edit db, 1, "1,5,{second.of("Ada", "Voss")},{club}") fails e
    and e.message.contains("in this event twice")
}

test "a club that an older register saved with odd spacing keeps its id, and so its coaches" {
  var db = one_event(8)
  db.clubs.insert("sea  lions", "Sea  Lions")
  add_starters(edit db, 1, "1,1,Ada,{each("Sea  Lions", "Sea Lions")}")
  expect db.swim(1, Spot { heat: 1, lane: 1 }).club_id == "sea  lions" and db.clubs.size() == 1
}
