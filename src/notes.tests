import calls { Edit }
import test_tabs { becomes_true, css }
import server/scenarios { anonymous }
import server/two_worlds
import ./desk { ada, bea, cleo, event, open_desk, secret }
import ./main { play }
import ./people { Duty, invited }
import ./screens { screen_of }
import ./setup

with scenarios

test "a note reaches the officials and the swimmer's own coach, and no other" with test_tabs {
  play(() => {
    desk = open_desk().after_heats()
    console = desk.operator.open_tab(screen_of(ada))
    console.type("New note", secret)
    console.click("Add the note")
    desk.referee.send(Server.notes.add(event, ada, "First aid has seen her"))
    expect console.value("New note") == ""

    own = invited("Olga", club_id: "otters").0.open_tab("/events/1", browser: "own")
    expect own.texts(css(".swimmer.own b")) == ["Ada", "Cleo"]
    own.visit(screen_of(ada))
    expect own.texts(css(".note-text")) == [secret, "First aid has seen her"]
    expect own.texts(css(".note .signer")) == ["Otto, timing operator", "Meet referee, referee"]
    expect not own.is_visible("Add the note")
    own.visit(screen_of(cleo))
    expect own.is_visible("There are no notes on this swim.")

    rival = invited("Hugo", club_id: each(some("herons"), none)).0
    other = rival.open_tab(screen_of(ada), browser: "other")
    expect other.is_visible("Only the officials and the coaches of Otters can read these.")
    expect not other.received_text().contains("shoulder")
  })
}

test "a coach who is moved to another club loses the old one's notes" with test_tabs {
  play(() => {
    desk = open_desk().after_heats()
    desk.operator.send(Server.notes.add(event, ada, secret))
    (coach, _) = invited("Olga", club_id: "otters")
    stand = coach.open_tab(screen_of(ada))
    expect stand.is_visible(secret)
    office = desk.referee.open_tab("/people", browser: "desk")
    office.type("Club of olga@example.com", each("Herons", "No club"))
    office.click("Save olga@example.com")
    expect coach.send(Server.notes.on_swim(event, ada)) is none
    expect becomes_true(15s, () => not stand.is_visible(secret))
  })
}

fn move_to(club_id: Text) -> Edit<Duty> {
  Edit.of(Duty { role: :coach, club_id: "otters" }, Duty { role: :coach, club_id })
}

test "a coach can't write a note or choose their own club" {
  play(() => {
    desk = open_desk()
    expect desk.operator.send(Server.notes.add(event, ada, secret)) fails e
      and e.message == "A note has to wait until Ada's lane has been entered."
    desk.touch([(ada, "61.00")])
    (coach, id) = invited("Olga", club_id: "otters")
    expect coach.send(Server.notes.add(event, ada, secret)) fails e and e.kind is :forbidden
    expect coach.send(Server.people.set_duty(id, move_to("herons"))) fails e
      and e.kind is :forbidden
    expect desk.referee.send(Server.people.set_duty(id, move_to("sharks"))) fails e
      and e.kind is :not_found
  })
}

// This plays the scene with the note and without it, and fails if anything that the outsiders are
// sent is different.
test "another club's coach can't tell that there is a note" {
  set_time_limit(5m)
  two_worlds.run(play, worlds => {
    desk = open_desk().after_heats()
    outsiders = [invited("Hugo", club_id: "herons").0, invited("Cy").0, anonymous()]
    _ = worlds.secretly(owner: desk.operator, outsiders: outsiders, () => {
      desk.operator.post_call(Server.notes.add(event, ada, secret))
    })

    desk.rule(:disqualify(ada))
    desk.try_calls(outsiders)
  })
}

// Olga may read the notes on Ada and Cleo, which come before and after the secret one on Bea. Pia
// could read them all until she stopped being an operator, and Hugo until he left the Herons.
test "nor can a coach who has notes of their own, or who could once have read it" {
  set_time_limit(5m)
  two_worlds.run(play, worlds => {
    desk = open_desk().after_heats()
    olga = invited("Olga", club_id: "otters").0
    ((pia, pia_id), (hugo, hugo_id)) =
      (invited("Pia", :operator), invited("Hugo", club_id: "herons"))
    desk.operator.send(Server.notes.add(event, ada, "First aid has seen her"))
    pia.send(Server.notes.add(event, bea, "Slow to the blocks"))
    pikes = Duty { role: :coach, club_id: "pikes" }
    for (id, was) in [
      (pia_id, Duty { role: :operator, club_id: none }),
      (hugo_id, Duty { role: :coach, club_id: "herons" }),
    ] {
      _ = desk.referee.send(Server.people.set_duty(id, Edit.of(was, pikes)))
    }

    outsiders = [olga, pia, hugo]
    _ = worlds.secretly(owner: desk.operator, outsiders: outsiders, () => {
      desk.operator.post_call(Server.notes.add(event, bea, secret))
    })

    desk.operator.send(Server.notes.add(event, cleo, "Wore the wrong cap"))
    expect outsiders[0].send(Server.notes.on_swim(event, cleo))?.size == 1
    for outsider in outsiders {
      expect outsider.send(Server.notes.on_swim(event, bea)) is none
    }

    desk.try_calls(outsiders)
  })
}

// A page follows each save as it happens, which could itself give a note away.
test "a note sends nothing to the open page of another club's coach" with test_tabs {
  play(() => {
    desk = open_desk().after_heats()
    address = each("/meets/1", "/events/1", screen_of(ada))
    stand = invited("Hugo", club_id: "herons").0.open_tab(address)
    test_tabs.wait(3s)
    received = stand.received_text()
    desk.operator.send(Server.notes.add(event, ada, secret))
    test_tabs.wait(3s)
    expect stand.received_text() == received

    desk.rule(:disqualify(ada))
    expect becomes_true(3s, () => stand.received_text().contains("Ada disqualified"))
  })
}

test "a coach reads the notes on her swimmer, even if the club was pasted with a no-break space" {
  play(() => {
    desk = open_desk()
    desk.referee.send(Server.setup.add_swimmers(event, "3, 1, Joy, Kestrel Bay"))
    coach = invited("Kay", club_id: "kestrel bay").0
    desk.referee.send(Server.setup.add_swimmers(event, "3, 2, Kim, Kestrel\u{a0}Bay"))
    kim = Spot { heat: 3, lane: 2 }
    desk.touch([(kim, "61.00")])
    desk.operator.send(Server.notes.add(event, kim, secret))
    expect coach.send(Server.notes.on_swim(event, kim))?.size == 1
  })
}
