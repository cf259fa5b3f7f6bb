import test_tabs { css }
import server/scenarios
import ./account { signed_in }
import ./main { play }
import ./people { invited }

with scenarios

test "the sample says why Maya was eighth ten minutes ago, and is now ninth" with test_tabs {
  play(() => {
    tab = signed_in("referee").open_tab("/")
    tab.click("Load the sample meet")
    expect tab.address() == "/meets/1"
    tab.visit("/events/1/heats/2/lanes/2")
    expect tab.texts(css("h1")) == ["Maya Lindqvist"]
    expect tab.texts(css(".step")) == ["4th", "8th", "7th", "8th", "9th"]
    expect tab.texts(css(".impact span"))[0] == "Because Priya Raman went ahead with 1:01.04"
    expect tab.texts(css(".entry:first-child .move")) == [
      "Priya Raman into the final (12th → 8th)",
      "Maya Lindqvist out of the final, first reserve (8th → 9th)",
      "Wren Ashby second reserve (9th → 10th)",
      "Greta Novak no longer a reserve (10th → 11th)",
    ]
    expect tab.texts(css(".entry:first-child time")) == ["9 minutes ago"]

    expect tab.texts(css(".many-moves summary")) == [
      "4 into the final, 4 out of the final, 4 changes of reserve",
      "6 into the final, 4 out of the final, 2 changes of reserve",
    ]

    tab.visit("/events/2")
    expect tab.texts(css(".is-swim_off .swimmer b")) == ["Jonas Ekberg", "Mateo Quill"]
  })
}

test "only the referee loads the sample, and only once" {
  play(() => {
    (referee, (operator, _)) = (signed_in("referee"), invited("Otto", :operator))
    expect operator.send(Server.sample.load()) fails e and e.kind is :forbidden
    _ = referee.send(Server.sample.load())
    expect referee.send(Server.sample.load()) fails e and e.message.contains("already been loaded")
  })
}
