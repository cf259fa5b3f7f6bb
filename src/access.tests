import calls { Edit, Seen }
import server/access_test { Customer }
import server/request_search
import server/scenarios { TestClient, anonymous }
import server/two_worlds
import ./account { signed_in }
import ../share/roles { Role }
import ../share/ruling { Ruling }
import ./desk { ada, bea, open_desk }
import ./main { play }
import ./people { Duty, invited }
import ./setup { EventDetails, meet_day }
import ./timing { TypedCorrection, TypedReadings }
import ./events
import ./rulings
import ./notes

// Everyone who is signed in shares one register, so this tests the roles. It finds each export by
// itself, and fails if a role can use one that isn't listed for it below.
test "each role is refused whatever isn't meant for it" with scenarios {
  set_time_limit(5m)
  access_test.run(play, set_up_users, [:shared("/*")])
}

// This replays the set-up's requests as other people, in other orders and with other values.
test "no request breaks a rule or gets a 500" (seed: request_search.Seed) with scenarios {
  set_time_limit(5m)

  // Nobody may join, and setting a password takes a code that's been mailed.
  never_save: [Str] = ["POST /_calls/account/join", "POST /_calls/reset/set_password"]
  request_search.run(play, seed, set_up_users, except: never_save)
}

// This plays a scene twice, changing only a secret, and fails if any route then sends an outsider
// something different.
test "only the referee can tell what someone's email address is" with scenarios {
  set_time_limit(5m)
  two_worlds.run(play, worlds => {
    desk = open_desk().after_heats()
    _ = worlds.secretly_either(
      owner: desk.referee,
      outsiders: [copy desk.operator, anonymous()],
      () => desk.referee.post_call(Server.people.invite("Ann", "ann@example.com", :coach)),
      () => desk.referee.post_call(Server.people.invite("Ann", "amy@example.com", :coach)),
    )

    desk.try_calls([copy desk.operator, anonymous()])
  })
}

// Each role is refused everything but what's listed, so an export that's added later is refused
// too.
const for_visitors =
  "/_calls/account/join /_calls/account/sign_in /_calls/reset/* /_calls/session /_calls/sign_out"

const for_coaches = """
  {for_visitors} /_calls/account/me /_calls/account/change_password /_calls/meets/*
  /_calls/events/* /_calls/finals/* /_calls/story/* /_calls/notes/on_swim
  """

fn set_up_users(name: Str) -> Customer {
  referee = signed_in("referee")
  ((coach, _), (operator, _)) = (invited(name), invited("timer-{name}", :operator))
  (leaver, leaver_id) = invited("left-{name}", :referee)
  referee.send(Server.people.set_disabled(leaver_id, true))
  hold_a_meet(referee, name)
  give_each_duty(referee, name)
  Customer {
    people: [referee, copy operator, copy coach],
    refused: [
      (leaver, "/_calls/* except {for_visitors}"),
      (coach, "/_calls/* except {for_coaches}"),
      (operator, "/_calls/* except {for_coaches} /_calls/timing/* /_calls/notes/add"),
    ],
  }
}

// The test can't guess these requests, so it copies them. There's one of each kind of ruling.
fn hold_a_meet(referee: TestClient, name: Str) {
  meet = referee.send(Server.setup.add_meet("Gala of {name}", meet_day))
  event = referee.send(Server.setup.add_event(meet, "100 Free", 2, "1,1,Ada,{name}"))
  details = EventDetails { name: "100 Free", final_size: 2 }
  referee.send(Server.setup.add_swimmers(event, "1,2,Bea,{name}"))
  _ = referee.send(Server.setup.change_event(event, Edit.of(details, EventDetails {
    ..details,
    final_size: 1,
  })))

  typed = TypedReadings { pad: "60.00", watch_1: "60.01", watch_2: "60.02", watch_3: "60.03" }
  referee.send(Server.timing.enter(event, ada, Seen.of("Ada"), typed))
  referee.send(Server.timing.enter(event, bea, Seen.of("Bea"), typed))
  referee.send(Server.notes.add(event, ada, "A note for {name}"))
  rulings: [Ruling] = [
    :confirm_heat(1),
    :settle_swim_off([bea, ada]),
    :declare([]),
    :reverse_swim_off(ada),
    :disqualify(ada),
    :reinstate(ada),
    :reject(ada),
    :approve(ada),
    :reverse_correction(ada),
    :relist(bea, "Bee", name),
    :withdraw(bea),
    :reverse_withdrawal(bea),
    :resize(2),
  ]

  proposing = Server.timing.propose(event, ada, TypedCorrection { time: "59.00", reason: "Soft" })
  for ruling in rulings {
    if ruling is :reject(_) | :approve(_) { referee.send(proposing) }
    seen = referee.send(Server.events.board(event)).latest_entry
    referee.send(Server.rulings.sign(event, ruling, seen, "Checked"))
  }

  referee.send(proposing)
}

fn give_each_duty(referee: TestClient, name: Str) {
  (_, id) = invited("spare-{name}")
  var duty = Duty { role: :coach, club_id: none }
  for role in [Role.operator, :referee, :coach] {
    chosen = Duty { role, club_id: if role is :coach { name } else { none } }
    duty = referee.send(Server.people.set_duty(id, Edit.of(duty, chosen)))
  }
}
