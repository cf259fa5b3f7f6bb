import test_tabs { css }
import server/scenarios { anonymous }
import ./account { signed_in }
import ./main { play }
import ./people { invited }

with scenarios

pub const meet_day = time.Date.of(2027, 3, 1) else panic("that's a date")

test "the referee starts a meet, and a coach's screen follows" with test_tabs {
  play(() => {
    (desk, stand) = (signed_in("referee").open_tab("/"), invited("cy").0.open_tab("/"))
    expect stand.is_visible("No meet has been set up yet.")
    expect not stand.is_visible("Start the meet")
    desk.type("Name of the meet", "Spring Gala")
    desk.type("Date", "2027-03-01")
    desk.click("Start the meet")
    expect test_tabs.becomes_true(15s, () => stand.has_text(css("main"), "Spring Gala"))
  })
}

test "nobody else can start a meet, and a visitor can't list them" {
  play(() => {
    (member, _) = invited("ann", each(:coach, :operator))
    expect member.send(Server.meets.add("Gala", meet_day)) fails e
      and e.message == "Only the referee can set up a meet."
    expect anonymous().send(Server.meets.list()) fails e and e.kind is :signed_out
  })
}
