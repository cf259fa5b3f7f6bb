// Withdrawing from the final, and who is in reserve.
import server/scenarios
import ../share/pool { Spot }
import ./desk { Desk, event, heat_of_seven, lane_of, open_desk }
import ./main { play }
import ./people { invited }
import ./rulings
import ./setup
import ./story

with scenarios

const bea = lane_of("Bea")
const dot = lane_of("Dot")
const eve = lane_of("Eve")
const fay = lane_of("Fay")
const gia = lane_of("Gia")

fn latest_causes(desk: Desk, spot: Spot) -> List<Text> {
  desk.referee.send(Server.story.of_swim(event, spot)).chapters[0].causes
}

test "a withdrawal lets the next swimmer in, changes no place, and stands until it's reversed" {
  play(() => {
    desk = heat_of_seven()
    desk.rule(:withdraw(bea))
    withdrawn = "Ada 1 in_final, Bea 2 withdrawn, Cleo 3 in_final, Dot 4 in_final, Eve 5 in_final, Fay 6 out, Gia 7 out"
    expect desk.standings() == withdrawn
    expect desk.row("Bea").position.time == 6000 and desk.board().cut == 6300
    expect desk.last_moves() == ["Bea out_of_final", "Eve into_final"]
    expect latest_causes(desk, eve) == ["Bea withdrew"]
    expect desk.reserves() == "Fay first, Gia second"
    expect latest_causes(desk, gia) == ["Bea withdrew"]

    desk.rule(:disqualify(bea))
    expect desk.row("Bea").is_withdrawn
    desk.rule(:reinstate(bea))
    desk.correct(bea, "59.50")
    expect desk.standings() == withdrawn

    desk.rule(:reverse_withdrawal(bea))
    expect desk.named(:in_final) == "Ada Bea Cleo Dot" and desk.board().cut == 6200
    expect desk.reserves() == "Eve first, Fay second"
    expect desk.board().history.first_where(it => it.number == 9)?.answer == "Reversed by #14"
  })
}

test "a swim-off leaves out a withdrawn swimmer, who still shares its swimmers' place" {
  play(() => {
    desk = heat_of_seven()
    desk.correct(eve, "1:02.00")
    desk.correct(fay, "1:02.00")
    expect desk.named(:swim_off) == "Dot Eve Fay"
    desk.rule(:withdraw(fay))
    expect desk.refusal(:settle_swim_off([eve, dot, fay]))
      == "The swim-off is between Dot and Eve, and each needs one place."

    desk.rule(:settle_swim_off([eve, dot]))
    expect desk.standings().ends_with("Dot 4 out, Eve 4 in_final, Fay 4 withdrawn, Gia 7 out")
    expect desk.reserves() == "Dot first, Gia second"
    desk.rule(:reverse_withdrawal(fay))
    expect desk.named(:swim_off) == "Dot Eve Fay"
    expect latest_causes(desk, eve)
      == ["the swim-off against Dot no longer counts", "Fay's withdrawal was reversed"]
  })
}

test "a tie for reserve becomes one for the last place, and its swim-off outlasts the withdrawal" {
  play(() => {
    desk = heat_of_seven()
    desk.correct(fay, "1:03.00")
    expect desk.reserves() == "Eve tied, Fay tied"
    desk.rule(:withdraw(lane_of("Ada")))
    expect desk.named(:swim_off) == "Eve Fay" and desk.reserves() == "Gia second"

    desk.rule(:settle_swim_off([fay, eve]))
    expect desk.standings().ends_with("Eve 6 out, Fay 5 in_final, Gia 7 out")
    expect desk.reserves() == "Eve first, Gia second"
    desk.rule(:reverse_withdrawal(lane_of("Ada")))
    expect desk.reserves() == "Eve second, Fay first" and desk.named(:swim_off) == ""
  })
}

test "a swim-off for reserve waits until every lane is confirmed and the last place isn't tied" {
  play(() => {
    desk = heat_of_seven()
    desk.correct(gia, "1:04.00")
    desk.correct(eve, "1:02.00")
    expect desk.reserves() == "Fay tied, Gia tied"
    expect desk.refusal(:settle_swim_off([gia, fay])).contains("between Dot and Eve")

    desk.rule(:reverse_correction(eve))
    desk.referee.send(Server.setup.add_swimmers(event, "2, 1, Hal, Otters"))
    expect desk.refusal(:settle_swim_off([gia, fay])).contains("every lane")
    desk.touch([(Spot { heat: 2, lane: 1 }, "1:09.00")])
    desk.rule(:confirm_heat(2))
    desk.rule(:settle_swim_off([gia, fay]))
    expect desk.reserves() == "Eve first, Gia second" and desk.row("Gia").position.place == 6
  })
}

test "only a swimmer who has a place can be withdrawn, and only once" {
  play(() => {
    desk = heat_of_seven()
    desk.rule(:disqualify(bea))
    expect desk.refusal(:withdraw(bea)) == "Bea has no place, so can't be withdrawn from the final."
    expect desk.refusal(:reverse_withdrawal(fay)) == "Fay hasn't withdrawn."
    desk.rule(:withdraw(fay))
    expect desk.refusal(:withdraw(fay)) == "Fay has already withdrawn."
  })
}

test "a swimmer can't be withdrawn while her lane waits" {
  play(() => {
    waiting = open_desk()
    waiting.touch([(desk.ada, "61.00")])
    expect waiting.refusal(:withdraw(desk.ada)).contains("has no place")
  })
}

test "an operator or a coach can't withdraw a swimmer" {
  play(() => {
    desk = heat_of_seven()
    (before, caller) = (desk.board(), each(copy desk.operator, invited("Cy").0))
    call = Server.rulings.sign(event, :withdraw(bea), before.latest_entry, "She's ill")
    expect caller.post_call(call).status() == 403 and desk.board() == before
  })
}
