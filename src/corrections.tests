// Proposing a correction, deciding it and reversing it.
import test_tabs { becomes_true, css }
import server/scenarios
import ./desk { ada, bea, cleo, event, hal, ivy, open_desk }
import ./main { play }
import ./people { invited }
import ./screens { screen_of, sign }
import ./timing { TypedCorrection, TypedReadings }

with scenarios

test "a proposal changes nothing until it's approved, and the reading stays even then"
    with test_tabs {
  play(() => {
    desk = open_desk().after_heats()
    desk.enter(cleo, TypedReadings { watch_1: "60.18", watch_2: "60.23" })
    console = desk.operator.open_tab(screen_of(cleo))
    expect console.texts(css(".actions button")) == ["Propose a correction"]
    console.click("Propose a correction")
    expect console.texts(css(".backup")) == ["1:00.20"]
    console.type("Corrected time", "1:00.20")
    console.type("Reason", "Soft touch")
    console.click("Send to the referee")
    expect console.texts(css(".scoreboard .official")) == ["1:02.00"]
    expect console.texts(css(".proposal .entry-detail")) == ["1:02.00 → 1:00.20"]
    expect console.texts(css("main button")) == ["Add the note"]

    tab = desk.referee.open_tab("/events/1", browser: "desk")
    tab.click("Approve the correction for Cleo")
    expect tab.texts(css(".forecast .entry-detail")) == ["1:02.00 → 1:00.20"]
    expect tab.texts(css(".forecast .move")) == [
      "Cleo into the final (4th → 2nd)",
      "Hal out of the final, first reserve (2nd → 3rd)",
      "Ada second reserve (3rd → 4th)",
    ]
    sign(tab, "The watches agree")
    expect tab.texts(css(".standings .swimmer b")) == ["Bea", "Cleo", "Hal", "Ada", "Ivy"]
    expect tab.count(css(".proposal")) == 0

    expect becomes_true(15s, () => console.is_visible("Approved by #10"))
    expect console.texts(css(".scoreboard .digits"))[..3] == ["2nd", "1:00.20", "1:02.00"]
  })
}

test "a rejected proposal stays in the history, and makes way for another" {
  play(() => {
    desk = open_desk().after_heats()
    before = desk.standings()
    desk.propose(ivy, "50.00")
    expect desk.propose(ivy, "51.00") fails e and e.message.contains("already waiting")
    desk.rule(:reject(ivy))
    expect desk.standings() == before
    expect desk.board().history[0].detail == "Stays at 1:03.00"
    expect desk.board().history[1].answer == "Rejected by #9"
    expect desk.refusal(each(:approve(ivy), :reject(ivy))) == "No correction is waiting for Ivy."
    expect desk.propose(ivy, "63.00") fails e and e.message == "Ivy's time is already 1:03.00."
    desk.propose(ivy, "51.00")
  })
}

test "corrections are reversed newest first, each by a new entry" with test_tabs {
  play(() => {
    desk = open_desk().after_heats()
    desk.correct(cleo, "60.20")
    desk.correct(cleo, "59.00")
    desk.rule(:reverse_correction(cleo))
    expect desk.board().lanes[2].position.time == 6020

    tab = desk.referee.open_tab(screen_of(cleo))
    tab.click("Reverse the correction")
    sign(tab, "Wrong slip")
    expect tab.texts(css(".scoreboard .digits"))[..2] == ["4th", "1:02.00"]
    expect tab.texts(css(".answer"))
      == ["Reversed by #12", "Approved by #11", "Reversed by #13", "Approved by #9"]
    expect desk.last_moves() == ["Hal into_final", "Cleo out_of_final"]
    expect not tab.is_visible("Reverse the correction")
    expect desk.refusal(:reverse_correction(cleo)).contains("no correction")
  })
}

test "an approval can't land on a proposal that the referee hasn't seen" {
  play(() => {
    desk = open_desk().after_heats()
    desk.propose(ada, "60.90")
    seen = desk.board().latest_entry
    desk.rule(:reject(ada))
    desk.propose(ada, "50.00")
    expect desk.is_outdated(:approve(ada), seen)
  })
}

test "a heat waits for its proposals, and a correction doesn't lift a disqualification" {
  play(() => {
    desk = open_desk()
    expect desk.propose(hal, "60.00") fails e and e.message.contains("hasn't been entered yet")
    desk.touch([(hal, "16.00"), (ivy, "63.00")])
    desk.propose(hal, "61.00")
    expect desk.refusal(:confirm_heat(2)) == "Decide the correction for Hal first."
    desk.rule(:disqualify(hal))
    desk.rule(:approve(hal))
    desk.rule(:confirm_heat(2))
    expect desk.standings().ends_with("Hal disqualified, Ivy 1 in_final")
    desk.rule(:reinstate(hal))
    expect desk.board().lanes[3].position.time == 6100
  })
}

test "a time can be corrected to no time, though not by a coach" {
  play(() => {
    desk = open_desk().after_heats()
    typed = TypedCorrection { time: none, is_no_time: true, reason: "That was lane 5's touch" }
    proposing = Server.timing.propose(event, bea, typed)
    expect invited("Cy").0.send(proposing) fails e and e.kind is :forbidden
    desk.operator.send(proposing)
    desk.rule(:approve(bea))
    expect desk.standings().starts_with("Ada 2 in_final, Bea no_time")
  })
}
