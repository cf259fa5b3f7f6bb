// Withdrawing from the final, and who is in reserve.
import test_tabs { css }
import server/scenarios
import ./desk { ada, bea, dot, eve, event, fay, gia, hal, heat_of_seven, open_desk }
import ./main { play }
import ./people { invited }
import ./screens { screen_of, sign }
import ./setup

with scenarios

test "a withdrawal lets the next swimmer in, changes no place, and stands until it's reversed" {
  play(() => {
    desk = heat_of_seven()
    desk.rule(:withdraw(bea))
    withdrawn = "Ada 1 in_final, Bea 2 withdrawn, Cleo 3 in_final, Dot 4 in_final, Eve 5 in_final, Fay 6 out, Gia 7 out"
    expect desk.standings() == withdrawn
    expect desk.row("Bea").position.time == 6000 and desk.board().cut == 6300
    expect desk.last_moves() == ["Bea out_of_final", "Eve into_final"]
    expect desk.story(eve)[0].causes == ["Bea withdrew"]
    expect desk.reserves() == "Fay first, Gia second"
    expect desk.story(gia)[0].causes == ["Bea withdrew"]

    desk.rule(:disqualify(bea))
    expect desk.row("Bea").is_withdrawn
    desk.rule(:reinstate(bea))
    desk.correct(bea, "59.50")
    expect desk.standings() == withdrawn

    desk.rule(:reverse_withdrawal(bea))
    expect desk.named(:in_final) == "Ada Bea Cleo Dot" and desk.board().cut == 6200
    expect desk.reserves() == "Eve first, Fay second"
    expect desk.board().history.first_where(it => it.number == 9)?.answer == "Reversed by #14"
  })
}

test "a swim-off leaves out a withdrawn swimmer, who still shares its swimmers' place" {
  play(() => {
    desk = heat_of_seven()
    desk.correct(eve, "1:02.00")
    desk.correct(fay, "1:02.00")
    expect desk.named(:swim_off) == "Dot Eve Fay"
    desk.rule(:withdraw(fay))
    expect desk.refusal(:settle_swim_off([eve, dot, fay]))
      == "The swim-off is between Dot and Eve, and each needs one place."

    desk.rule(:settle_swim_off([eve, dot]))
    expect desk.standings().ends_with("Dot 4 out, Eve 4 in_final, Fay 4 withdrawn, Gia 7 out")
    expect desk.reserves() == "Dot first, Gia second"
    desk.rule(:reverse_withdrawal(fay))
    expect desk.named(:swim_off) == "Dot Eve Fay"
    expect desk.story(eve)[0].causes
      == ["the swim-off against Dot no longer counts", "Fay's withdrawal was reversed"]
  })
}

test "a tie for reserve becomes one for the last place, and its swim-off outlasts the withdrawal" {
  play(() => {
    desk = heat_of_seven()
    desk.correct(fay, "1:03.00")
    expect desk.reserves() == "Eve tied, Fay tied"
    desk.rule(:withdraw(ada))
    expect desk.named(:swim_off) == "Eve Fay" and desk.reserves() == "Gia second"

    desk.rule(:settle_swim_off([fay, eve]))
    expect desk.standings().ends_with("Eve 6 out, Fay 5 in_final, Gia 7 out")
    expect desk.reserves() == "Eve first, Gia second"
    desk.rule(:reverse_withdrawal(ada))
    expect desk.reserves() == "Eve second, Fay first" and desk.named(:swim_off) == ""
  })
}

test "a swim-off for reserve waits until every lane is confirmed and the last place isn't tied" {
  play(() => {
    desk = heat_of_seven()
    desk.correct(gia, "1:04.00")
    desk.correct(eve, "1:02.00")
    expect desk.reserves() == "Fay tied, Gia tied"
    expect desk.refusal(:settle_swim_off([gia, fay])).contains("between Dot and Eve")

    desk.rule(:reverse_correction(eve))
    desk.referee.send(Server.setup.add_swimmers(event, "2, 3, Hal, Otters"))
    expect desk.refusal(:settle_swim_off([gia, fay])).contains("every lane")
    desk.touch([(hal, "1:09.00")])
    desk.rule(:confirm_heat(2))
    desk.rule(:settle_swim_off([gia, fay]))
    expect desk.reserves() == "Eve first, Gia second" and desk.row("Gia").position.place == 6
  })
}

test "only a swimmer who has a place can be withdrawn, and only once" {
  play(() => {
    desk = heat_of_seven()
    desk.rule(:disqualify(bea))
    expect desk.refusal(:withdraw(bea)) == "Bea has no place, so can't be withdrawn from the final."
    expect desk.refusal(:reverse_withdrawal(fay)) == "Fay hasn't withdrawn."
    desk.rule(:withdraw(fay))
    expect desk.refusal(:withdraw(fay)) == "Fay has already withdrawn."
  })
}

test "a swimmer can't be withdrawn while her lane waits" {
  play(() => {
    desk = open_desk()
    desk.touch([(ada, "61.00")])
    expect desk.refusal(:withdraw(ada)).contains("has no place")
  })
}

test "an operator or a coach can't withdraw a swimmer" {
  play(() => {
    desk = heat_of_seven()
    caller = each(copy desk.operator, invited("Cy").0)
    expect desk.refusal_to(caller, :withdraw(bea)).kind is :forbidden
  })
}

test "the referee withdraws a swimmer from her page, and the next one's story says so"
    with test_tabs {
  play(() => {
    desk = heat_of_seven()
    tab = desk.referee.open_tab(screen_of(bea))
    tab.click("Withdraw")
    expect tab.texts(css(".forecast .move")) == [
      "Bea out of the final, withdrawn (2nd)",
      "Eve into the final (5th)",
      "Fay first reserve (6th)",
      "Gia second reserve (7th)",
    ]
    sign(tab, "Saving herself for the relay")
    expect tab.texts(css(".scoreboard dd"))[..3] == ["2nd", "Withdrawn", "1:00.00"]

    tab.visit(screen_of(eve))
    expect tab.texts(css(".impact"))[0] == "5th into the final Because Bea withdrew"
    tab.visit("/events/1")
    expect tab.texts(css(".standings .place")) == ["1", "2", "3", "4", "5", "6", "7"]
    expect tab.texts(css(".standings .lamp"))[5..] == ["First reserve", "Second reserve"]
    expect tab.texts(css(".standings .tag")) == ["withdrawn"]
    expect tab.texts(css(".above-cut .swimmer b")) == ["Eve"]
    expect tab.texts(css(".stats dd"))[2] == "1:03.00"

    desk.rule(:disqualify(bea))
    tab.visit(screen_of(bea))
    expect tab.texts(css(".scoreboard .lamp")) == ["Disqualified", "Withdrawn"]
    tab.click("Reverse the withdrawal")
    sign(tab, "The wrong lane")
    expect tab.texts(css(".scoreboard .lamp")) == ["Disqualified"]
    expect not tab.is_visible("Withdraw")
  })
}

test "of those who share a place, the board draws its line under the one who qualifies"
    with test_tabs {
  play(() => {
    desk = heat_of_seven()
    desk.correct(eve, "1:02.00")
    desk.correct(fay, "1:02.00")
    desk.rule(:withdraw(fay))
    desk.rule(:settle_swim_off([eve, dot]))
    tab = desk.operator.open_tab("/events/1")
    expect tab.texts(css(".standings .swimmer b"))[3..] == ["Eve", "Dot", "Fay", "Gia"]
    expect tab.texts(css(".standings .place"))[3..] == ["=4", "=4", "=4", "7"]
    expect tab.texts(css(".above-cut .swimmer b")) == ["Eve"]
    expect tab.texts(css(".standings .lamp"))[4..]
      == ["First reserve", "Withdrawn", "Second reserve"]
  })
}

test "the board shows a tie for reserve, and the referee records its swim-off" with test_tabs {
  play(() => {
    desk = heat_of_seven()
    desk.correct(gia, "1:04.00")
    expect not desk.operator.open_tab("/events/1").is_visible("Record the swim-off")
    tab = desk.referee.open_tab("/events/1", browser: "desk")
    expect tab.texts(css(".standings .lamp"))[4..]
      == ["First reserve", "Tied for reserve", "Tied for reserve"]
    expect tab.texts(css(".reserve-tie p"))
      == ["Fay and Gia are tied for reserve at 1:04.00, and may swim off."]
    tab.click("Record the swim-off")
    expect tab.texts(css(".forecast .move"))
      == ["Fay second reserve (6th)", "Gia no longer a reserve (6th → 7th)"]
    sign(tab, "Swum after event 4")
    expect desk.reserves() == "Eve first, Fay second" and tab.count(css(".reserve-tie")) == 0
    expect tab.texts(css(".standings .lamp"))[6] == "Outside the final"
  })
}
