import calls { Seen }
import server/access_test { Customer }
import server/scenarios { TestClient, anonymous }
import server/two_worlds
import ./account { signed_in }
import ./desk { ada }
import ./main { play }
import ./people { invited }
import ./setup { meet_day }
import ./timing { TypedCorrection, TypedReadings }
import ./rulings
import ./notes

// Everyone who is signed in shares one register, so this tests the roles. It finds each export by
// itself, and fails if a role can use one that isn't listed for it below.
test "each role is refused whatever isn't meant for it" with scenarios {
  set_time_limit(5m)
  access_test.run(play, set_up_users, [:shared("/*")])
}

// This plays a scene twice, changing only a secret, and fails if any route then sends an outsider
// something different.
test "only the referee can tell what someone's email address is" with scenarios {
  set_time_limit(5m)
  two_worlds.run(play, worlds => {
    (referee, (bo, _)) = (signed_in("referee"), invited("bo", :operator))
    _ = worlds.secretly_either(
      owner: referee,
      outsiders: [bo, anonymous()],
      () => referee.post_call(Server.people.invite("Ann", "ann@example.com", :coach)),
      () => referee.post_call(Server.people.invite("Ann", "amy@example.com", :coach)),
    )
  })
}

// Each role is refused everything but what's listed, so an export that's added later is refused
// too.
const for_visitors =
  "/_calls/account/join /_calls/account/sign_in /_calls/reset/* /_calls/session /_calls/sign_out"

const for_coaches = """
  {for_visitors} /_calls/account/me /_calls/account/change_password /_calls/meets/*
  /_calls/events/* /_calls/story/* /_calls/notes/on_swim
  """

fn set_up_users(name: Str) -> Customer {
  referee = signed_in("referee")
  ((coach, _), (operator, _)) = (invited(name), invited("timer-{name}", :operator))
  (leaver, leaver_id) = invited("left-{name}", :referee)
  referee.send(Server.people.set_disabled(leaver_id, true))
  hold_a_meet(referee, name)
  Customer {
    people: [referee, copy operator, copy coach],
    refused: [
      (leaver, "/_calls/* except {for_visitors}"),
      (coach, "/_calls/* except {for_coaches}"),
      (operator, "/_calls/* except {for_coaches} /_calls/timing/* /_calls/notes/add"),
    ],
  }
}

// The test can't guess these requests, so it copies them.
fn hold_a_meet(referee: TestClient, name: Str) {
  meet = referee.send(Server.setup.add_meet("Gala of {name}", meet_day))
  event = referee.send(Server.setup.add_event(meet, "100 Free", 1, "1,3,Ada,{name}"))
  typed = TypedReadings { pad: "60.00", watch_1: "60.01", watch_2: "60.02", watch_3: "60.03" }
  referee.send(Server.timing.enter(event, ada, Seen.of("Ada"), typed))
  referee.send(Server.rulings.sign(event, :confirm_heat(1), 1, "Checked"))
  referee.send(Server.notes.add(event, ada, "A note for {name}"))
  referee.send(Server.timing.propose(event, ada, TypedCorrection { time: "59.00", reason: "Soft" }))
}
