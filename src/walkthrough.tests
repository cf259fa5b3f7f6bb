// The example in README.md, step by step.
import test_tabs { css, open_tab }
import server/scenarios
import ./account { sign_in_by_form }
import ./main { play }
import ./screens { sign }

test "a first event goes as README.md says" with scenarios, test_tabs {
  set_time_limit(120s)
  play(() => {
    tab = open_tab("/")
    sign_in_by_form(tab, "referee", "a-password")
    tab.type("Name of the meet", "Spring Gala")
    tab.type("Date", "2027-03-01")
    tab.click("Start the meet")

    tab.click("Add an event")
    tab.type("Event", "100 Free")
    tab.type("Places in the final", "2")
    tab.type("Start list", "1, 1, Ada, Otters\n1, 2, Bea, Herons\n1, 3, Cleo, Otters")
    tab.click("Add the event")

    tab.click(css(".event-card a", text: "100 Free"))
    tab.click("Heats")
    tab.click("Enter readings for Ada")
    for pad in ["59.00", "1:00.00", "1:01.00"] {
      tab.type("Touchpad", pad)
      tab.click("Save readings")
    }

    tab.click("Confirm heat 1")
    expect tab.texts(css(".forecast .move-into_final b")) == ["Ada", "Bea"]
    sign(tab, "Checked")

    tab.click(css(".heat a", text: "Cleo"))
    tab.click("Propose a correction")
    tab.type("Corrected time", "59.50")
    tab.type("Reason", "Soft touch")
    tab.click("Send to the referee")
    tab.click("Approve the correction for Cleo")
    expect tab.texts(css(".forecast .move"))
      == ["Cleo into the final (3rd → 2nd)", "Bea out of the final, first reserve (2nd → 3rd)"]
    sign(tab, "The judge agrees")

    tab.click(css(".entry-correction a", text: "Bea"))
    expect tab.texts(css(".entry h3"))[0] == "Correction approved for Cleo #6"
    expect tab.texts(css(".impact"))[0]
      == "2nd → 3rd out of the final, first reserve Because Cleo went ahead with 59.50"

    tab.click("100 Free")
    tab.click("Declare the final")
    sign(tab, "No protests")
    tab.click("Start list 1")
    expect tab.texts(css(".lanes tbody tr")) == ["1 Ada Otters 59.00", "2 Cleo Otters 59.50"]
    expect tab.texts(css(".reserves li")) == ["First reserve: Bea, Herons, 1:00.00"]

    tab.click("Meets")
    tab.click("Load the sample meet")
    expect tab.has_text(css("main"), "Maya Lindqvist")
  })
}
