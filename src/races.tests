// Several officials act at once. A simulation only tries about ten orders of a scene this long, so
// each test also generates when each caller starts.
import calls { Seen }
import tasks
import server/scenarios { Reply, wait }
import ../share/ruling { Ruling }
import ./desk { ada, bea, event, hal, ivy, open_desk }
import ./main { play }
import ./people { invited }
import ./timing { TypedCorrection, TypedReadings }
import ./finals
import ./notes
import ./rulings
import ./setup

with scenarios

type Delay = Int where 0 <= it <= 7  // in milliseconds

// Starts each call after its own delay, and returns the replies.
fn race(delays: [Delay], call: concurrent fn(Int) -> Reply) -> List<Reply> {
  simulate(only: [], () => {
    tasks.map_index(delays.size, i => {
      wait(1ms * delays[i])
      call(i)
    })
  })
}

// Which call was accepted. All the others have to have been refused.
fn only_winner(replies: [Reply]) -> Int {
  expect replies.count(reply => 400 <= reply.status() < 500) == replies.size - 1
  replies.find_where(reply => reply.status() == 200) else panic("no call was accepted")
}

test "of several referees who rule at once, only one is heard" (delays: [Delay; 3]) {
  play(() => {
    desk = open_desk().after_heats()
    referees = [copy desk.referee, invited("Ruth", :referee).0, invited("Raj", :referee).0]
    (seen, spots) = (desk.board().latest_entry, [ada, bea, hal])
    replies = race(delays, i => {
      referees[i].post_call(Server.rulings.sign(event, :disqualify(spots[i]), seen, "Turn"))
    })

    (board, winner) = (desk.board(), only_winner(replies))
    expect replies.count(reply => reply.contains("changed_elsewhere")) == 2
    expect board.lanes.filter(it => it.position.status is :disqualified).map(it => it.spot)
      == [spots[winner]]
    expect board.history[0].signer.name == ["Meet referee", "Ruth", "Raj"][winner]
    expect board.latest_entry == seen + 1
  })
}

test "of two operators who enter a lane at once, one is refused" (delays: [Delay; 2]) {
  play(() => {
    desk = open_desk()
    operators = [copy desk.operator, invited("Pia", :operator).0]
    replies = race(delays, i => {
      typed = TypedReadings { pad: if i == 0 { "60.00" } else { "61.00" } }
      operators[i].post_call(Server.timing.enter(event, ada, Seen.of("Ada"), typed))
    })

    (board, winner) = (desk.board(), only_winner(replies))
    expect board.lanes[0].readings?.pad == [6000, 6100][winner]
    expect board.history.map(entry => copy entry.signer.name) == [["Otto", "Pia"][winner]]
  })
}

test "a heat is never confirmed over a touchpad or a proposal that the referee hasn't seen" (
  delays: [Delay; 2],
  is_proposal: Bool,
) {
  play(() => {
    desk = open_desk()
    desk.enter(hal, TypedReadings { watch_1: "60.50" })
    desk.touch([(ivy, "63.00")])
    late = if is_proposal {
      Server.timing.propose(event, hal, TypedCorrection { time: "59.00", reason: "Slow thumb" })
    } else {
      Server.timing.enter(event, hal, Seen.of("Hal"), TypedReadings { pad: "59.00" })
    }

    confirming = Server.rulings.sign(event, :confirm_heat(2), 2, "Checked")
    replies = race(delays, i => {
      if i == 0 { desk.referee.post_call(confirming) } else { desk.operator.post_call(late) }
    })

    board = desk.board()
    expect replies[1].status() == 200 and board.history[0].signer.name == "Otto"
    if replies[0].status() == 200 {
      expect board.lanes[3].position.time == 6050 and board.latest_entry == 4
    } else {
      expect replies[0].contains("changed_elsewhere")
      expect board.lanes[3].position.status is :waiting and board.latest_entry == 3
    }
  })
}

test "a swimmer is either taken off the start list or timed, and never both" (delays: [Delay; 2]) {
  play(() => {
    desk = open_desk()
    removing = Server.setup.remove_swimmer(event, ada, Seen.of("Ada"))
    entering = Server.timing.enter(event, ada, Seen.of("Ada"), TypedReadings { pad: "60.00" })
    replies = race(delays, i => {
      if i == 0 { desk.referee.post_call(removing) } else { desk.operator.post_call(entering) }
    })

    board = desk.board()
    if only_winner(replies) == 0 {
      expect board.lanes[0].swimmer == "Bea" and board.latest_entry == 0
    } else {
      expect board.lanes[0].readings?.pad == 6000 and board.latest_entry == 1
    }
  })
}

test "of two referees who correct swimmers to one name, one is heard, and a note isn't lost" (
  delays: [Delay; 3],
) {
  play(() => {
    desk = open_desk().after_heats()
    (referees, spots) = ([copy desk.referee, invited("Ruth", :referee).0], [ada, bea])
    (coach, seen) = (invited("Pat", club_id: "pikes").0, desk.board().latest_entry)
    replies = race(delays, i => {
      if i == 2 {
        return desk.operator.post_call(Server.notes.add(event, ada, "Cramp"))
      }

      ruling = Server.rulings.sign(event, :relist(spots[i], "Zoe", "Pikes"), seen, "Entry form")
      referees[i].post_call(ruling)
    })

    winner = only_winner(replies[..2])
    expect desk.board().lanes.filter(it => it.swimmer == "Zoe").map(it => it.spot)
      == [spots[winner]]
    expect coach.send(Server.notes.on_swim(event, ada))?.size
      == if winner == 0 { some(1) } else { none }
  })
}

test "when a declaration races a withdrawal and a proposal, no list is current that shouldn't be" (
  delays: [Delay; 3],
) {
  play(() => {
    desk = open_desk().after_heats()
    (ruth, seen) = (invited("Ruth", :referee).0, desk.board().latest_entry)
    correction = TypedCorrection { time: "59.00", reason: "Slow thumb" }
    replies = race(delays, i => match i {
      0 => desk.referee.post_call(Server.rulings.sign(event, :declare([]), seen, "All in"))
      1 => ruth.post_call(Server.rulings.sign(event, :withdraw(bea), seen, "She's ill"))
      else => desk.operator.post_call(Server.timing.propose(event, ivy, correction))
    })

    board = desk.board()
    expect replies[2].status() == 200 and board.latest_entry == seen + 2
    if only_winner(replies[..2]) == 0 {
      expect board.history[1].issues == 1 and board.declared.is_current
      list = ruth.send(Server.finals.start_list(event, 1))
      expect list.lanes.filter_map(it => it.finalist?.swimmer) == ["Bea", "Hal"]
    } else {
      expect board.declared.lists == 0 and desk.named(:in_final) == "Ada Hal"
    }
  })
}

test "of two changes of size and a declaration, only one is heard" (delays: [Delay; 3]) {
  play(() => {
    desk = open_desk().after_heats()
    referees = [copy desk.referee, invited("Ruth", :referee).0, invited("Raj", :referee).0]
    seen = desk.board().latest_entry
    asked: [Ruling] = [:declare([]), :resize(1), :resize(3)]
    replies =
      race(delays, i => referees[i].post_call(Server.rulings.sign(event, asked[i], seen, "Agreed")))

    (board, winner) = (desk.board(), only_winner(replies))
    expect board.event.final_size == [2, 1, 3][winner] and board.latest_entry == seen + 1
    expect desk.named(:in_final) == ["Bea Hal", "Bea", "Ada Bea Hal"][winner]
    expect board.declared.lists == if winner == 0 { 1 } else { 0 }
  })
}
