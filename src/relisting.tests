// Correcting the name or the club of a lane that has been entered.
import server/scenarios
import ./desk { Desk, ada, bea, desk_for, event }
import ./main { play }
import ./people { invited }
import ./notes

with scenarios

const secret = "She said that her shoulder hurt"

// Ada is an Otter, but is listed under the Seals. She's first, and has a note.
fn mislisted_desk() -> Desk {
  desk = desk_for("1, 3, Ada Lind, Seals\n1, 4, Bea, Otters", 1)
  desk.touch([(ada, "59.90"), (bea, "1:00.00")])
  desk.rule(:confirm_heat(1))
  desk.operator.send(Server.notes.add(event, ada, secret))
  desk
}

test "once her club is corrected, a swimmer's notes go to her own coach and no other" {
  play(() => {
    desk = mislisted_desk()
    (otter, seal) = (invited("Olga", club_id: "otters").0, invited("Sam", club_id: "seals").0)
    ruling = `{"relist":{"spot":{"heat":1,"lane":3},"swimmer":"Ada Lindh","club":"Otters"}}`
    body = `{"event_id":1,"seen":3,"reason":"Entry form","ruling":` + ruling + `}`
    expect desk.referee.post("/_calls/rulings/sign", body).status() == 200
    expect otter.send(Server.notes.on_swim(event, ada))?.size == 1
    expect seal.send(Server.notes.on_swim(event, ada)) is none
  })
}
