// A tie for the last place in the final.
import test_tabs { css }
import server/scenarios
import ../share/pool { Spot }
import ../share/ruling { Ruling }
import ./desk { Desk, ada, bea, cleo, confirmed_heat, dot, hal, ivy, open_desk }
import ./main { play }
import ./screens { screen_of, sign }

with scenarios

// Ada and Hal are then level in second place.
fn tied_desk() -> Desk {
  desk = open_desk().after_heats()
  desk.correct(ada, "60.50")
  desk
}

test "a tie for the last place is flagged, and the referee records who won" with test_tabs {
  play(() => {
    desk = tied_desk()
    expect desk.last_moves() == ["Ada into_swim_off", "Hal into_swim_off"]
    console = desk.operator.open_tab(screen_of(hal))
    expect console.texts(css(".impact span"))[0] == "Because Ada is now level, with 1:00.50"
    console.visit("/events/1")
    expect console.texts(css(".swim-off p"))
      == ["Swim-off needed", "Ada and Hal are tied at 1:00.50, with 1 place left in the final."]
    expect not console.is_visible("Record the swim-off")

    tab = desk.referee.open_tab("/events/1", browser: "desk")
    expect tab.texts(css(".standings .place")) == ["1", "=2", "=2", "4", "5"]
    tab.click("Record the swim-off")
    tab.drag(css(".finish-order li", showing: "Hal"), css(".finish-order li", showing: "Ada"))
    expect test_tabs.becomes_true(5s, () => {
      tab.texts(css(".forecast .move"))
        == ["Hal into the final (2nd)", "Ada out of the final, first reserve (2nd → 3rd)"]
    })

    sign(tab, "Swum after event 4")
    expect tab.texts(css(".standings .swimmer b")) == ["Bea", "Hal", "Ada", "Cleo", "Ivy"]
    expect tab.texts(css(".standings .tag")) == ["swim-off", "corrected", "swim-off"]
    expect tab.count(css(".swim-off")) == 0
    expect desk.board().history[0].detail == "1st Hal · 2nd Ada"
  })
}

test "a swim-off has to rank just those who are tied, once each" {
  play(() => {
    desk = tied_desk()
    order: List<Spot> = each([], [ada], [ada, ada], [ada, bea], [ada, hal, cleo], [ada, hal, ada])
    expect desk.refusal(:settle_swim_off(order))
      == "The swim-off is between Ada and Hal, and each needs one place."
  })
}

test "a swim-off needs a tie, and waits until every lane is confirmed" {
  play(() => {
    desk = open_desk()
    expect desk.refusal(:settle_swim_off([])).contains("Nobody is tied")
    desk.touch([(ada, "61.00"), (bea, "60.00"), (cleo, "61.00")])
    desk.rule(:confirm_heat(1))
    expect desk.standings().starts_with("Ada 2 swim_off, Bea 1 in_final, Cleo 2 swim_off")
    expect desk.refusal(:settle_swim_off([ada, cleo])).contains("every lane")
  })
}

test "a newcomer to the tie brings the flag back, and so does reversing the swim-off"
    with test_tabs {
  play(() => {
    desk = tied_desk()
    desk.rule(:settle_swim_off([hal, ada]))
    desk.correct(ivy, "60.50")
    expect desk.last_moves() == ["Ada into_swim_off", "Hal into_swim_off", "Ivy into_swim_off"]
    desk.rule(:reverse_correction(ivy))
    expect desk.standings() == "Ada 3 out, Bea 1 in_final, Cleo 4 out, Hal 2 in_final, Ivy 5 out"

    tab = desk.referee.open_tab(screen_of(ada))
    tab.click("Reverse the swim-off")
    sign(tab, "The order was misheard")
    expect desk.last_moves() == ["Ada into_swim_off", "Hal into_swim_off"]
    expect desk.refusal(:reverse_swim_off(hal)) == "Hal hasn't been in a swim-off."
  })
}

test "a second swim-off outranks the first, which counts again if the second is reversed" {
  play(() => {
    desk = tied_desk()
    desk.rule(:settle_swim_off([hal, ada]))
    desk.correct(ivy, "60.50")
    desk.rule(:settle_swim_off([ada, ivy, hal]))
    desk.rule(:reverse_correction(ivy))
    expect desk.standings() == "Ada 2 in_final, Bea 1 in_final, Cleo 4 out, Hal 3 out, Ivy 5 out"
    desk.rule(:reverse_swim_off(ada))
    expect desk.last_moves() == ["Hal into_final", "Ada out_of_final"]
  })
}

test "a swim-off can still be signed after someone joins the tie behind its dialog" with test_tabs {
  play(() => {
    desk = tied_desk()
    tab = desk.referee.open_tab("/events/1")
    tab.click("Record the swim-off")
    desk.correct(ivy, "60.50")
    expect test_tabs.becomes_true(15s, () => tab.count(css(".missed li")) == 2)
    test_tabs.wait(1s)
    tab.click("I've read this")
    expect tab.texts(css(".finish-order b")) == ["Ada", "Hal", "Ivy"]
    expect not tab.is_disabled("Sign")
  })
}

test "whoever joins or leaves the tie meanwhile, the swim-off that's signed is the one that's listed"
    with test_tabs {
  play(() => {
    desk = tied_desk()
    desk.correct(cleo, "60.50")
    tab = desk.referee.open_tab("/events/1")
    tab.click("Record the swim-off")
    tab.type("Reason", "Swum after event 4")
    (leaver, joiner): (Spot?, Spot?) = each((ada, none), (none, ivy), (cleo, ivy))
    if leaver is some(spot) { desk.rule(:disqualify(spot)) }
    if joiner is some(spot) { desk.correct(spot, "60.50") }
    test_tabs.wait(3s)
    tab.click("I've read this")

    listed = tab.texts(css(".finish-order b"))
    tab.click("Sign")
    swum = desk.board().lanes.filter(it => it.has_swum_off).sorted_by(it => it.position.order())
    expect swum.map(lane => copy lane.swimmer) == listed
  })
}

// Ada has beaten Bea for the only place, in entry 5, and Cleo is a second behind them.
fn desk_after_swim_off() -> Desk {
  desk = confirmed_heat(1, ["1:00.00", "1:00.00", "1:01.00"])
  desk.rule(:settle_swim_off([ada, bea]))
  desk
}

const all_flagged = "Ada 1 swim_off, Bea 1 swim_off, Cleo 1 swim_off"

test "reversing a second swim-off leaves the first standing" with test_tabs {
  play(() => {
    desk = desk_after_swim_off()
    desk.correct(cleo, "1:00.00")
    desk.rule(:settle_swim_off([cleo, bea, ada]))
    tab = desk.referee.open_tab(screen_of(ada))
    tab.click("Reverse the swim-off")
    expect tab.texts(css(".forecast .entry-detail"))
      == ["Undoes swim-off #8: 1st Cleo · 2nd Bea · 3rd Ada"]
    sign(tab, "Cleo shouldn't have swum")
    expect desk.standings() == all_flagged

    desk.rule(:reverse_correction(cleo))
    expect desk.standings() == "Ada 1 in_final, Bea 2 out, Cleo 3 out"
    swim_offs = desk.board().history.filter(entry => entry.kind is :swim_off)
    expect swim_offs.map(entry => "#{entry.number} {entry.answer else "stands"}")
      == ["#8 Reversed by #9", "#5 stands"]
    expect desk.story(bea)[0].causes[0] == "the swim-off against Ada counts again (#5)"
  })
}

// Ada has also beaten Cleo, in entry 9, while Bea was disqualified. All three are now tied.
fn desk_after_two_swim_offs() -> Desk {
  desk = desk_after_swim_off()
  desk.rule(:disqualify(bea))
  desk.correct(cleo, "1:00.00")
  desk.rule(:settle_swim_off([ada, cleo]))
  desk.rule(:reinstate(bea))
  desk
}

test "two swim-offs aren't combined, and the first counts once only its swimmers are tied"
    with test_tabs {
  play(() => {
    desk = desk_after_two_swim_offs()
    expect desk.standings() == all_flagged
    desk.rule(:disqualify(cleo))
    expect desk.standings() == "Ada 1 in_final, Bea 2 out, Cleo disqualified"

    tab = desk.operator.open_tab(screen_of(bea))
    expect tab.texts(css(".impact span"))[0]
      == "Because the swim-off against Ada counts again (#5) and Cleo left the standings"
    tab.visit(screen_of(ada))
    expect tab.texts(css(".impact span"))[1]
      == "Because Bea is now level, with 1:00.00 and the swim-off against Cleo no longer counts (#9)"
  })
}

test "reversing undoes that swimmer's newest swim-off for all who swam in it, and no other" {
  play(() => {
    desk = desk_after_two_swim_offs()
    desk.rule(:reverse_swim_off(bea))
    desk.rule(:disqualify(bea))
    expect desk.standings() == "Ada 1 in_final, Bea disqualified, Cleo 2 out"
    desk.rule(:reverse_swim_off(ada))
    expect desk.board().lanes.all(lane => not lane.has_swum_off)
  })
}

test "a swim-off still counts if its swimmers are corrected to the same new time" {
  play(() => {
    desk = desk_after_swim_off()
    desk.correct(bea, "59.50")
    desk.correct(ada, "59.50")
    expect desk.standings() == "Ada 1 in_final, Bea 2 out, Cleo 3 out"
  })
}

test "a story names the newer swim-off when that takes over from an older one" {
  play(() => {
    desk = confirmed_heat(1, ["1:00.00", "1:00.00", "1:00.00", "1:01.00"])
    desk.rule(:settle_swim_off([ada, bea, cleo]))
    desk.rule(:disqualify(cleo))
    desk.correct(dot, "1:00.00")
    desk.rule(:settle_swim_off([bea, ada, dot]))
    desk.rule(:reverse_correction(dot))
    desk.rule(:reinstate(cleo))
    desk.rule(:disqualify(cleo))
    chapters = desk.story(ada)
    expect chapters[..2].map(chapter => chapter.causes.join(", ")) == [
      "the swim-off against Bea counts again (#10)",
      "the swim-off against Bea counts again (#6)",
    ]
  })
}

test "a swim-off's order is in its entry, and in the preview of its reversal" {
  play(() => {
    desk = confirmed_heat(1, ["59.00", "59.00"])
    steps: [(Ruling, Int, Text, Text)] = [
      (:settle_swim_off([bea, ada]), 4, "", "1st Bea · 2nd Ada"),
      (:reverse_swim_off(bea), 5, "Undoes swim-off #4: 1st Bea · 2nd Ada", ""),
    ]
    for (ruling, number, previewed, recorded) in steps {
      preview = desk.preview(ruling)
      desk.rule(ruling)
      entry = copy desk.board().history[0]
      expect preview.detail == previewed and entry.detail == recorded and entry.number == number
      expect preview.consequences == entry.consequences and entry.consequences.moves.size == 2
    }
  })
}

test "places and the final can go by different swim-offs, and a story follows the places" {
  play(() => {
    desk = confirmed_heat(1, ["59.00", "59.00", "59.00", "59.00"])
    desk.rule(:disqualify(dot))
    desk.rule(:settle_swim_off([ada, bea, cleo]))
    desk.rule(:withdraw(cleo))
    desk.rule(:reinstate(dot))
    desk.rule(:settle_swim_off([bea, ada, dot]))
    desk.rule(:disqualify(dot))
    expect desk.standings() == "Ada 1 out, Bea 2 in_final, Cleo 3 withdrawn, Dot disqualified"
    expect desk.reserves() == "Ada first" and desk.story(ada)[0].entry.number == 10

    told = copy desk.story(bea)[0]
    expect told.entry.number == 11 and told.move?.before.place == 1 and told.move?.after.place == 2
    expect told.causes == [
      "the swim-off against Ada counts again (#7)",
      "the swim-off against Cleo counts again (#7)",
      "Dot left the standings",
    ]
  })
}
