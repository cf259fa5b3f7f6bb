fn complaint(text: Str) -> Text {
  _ = parse(text) catch e { return copy e.message }
  ""
}

test "a list may be typed, or pasted from a spreadsheet with its heading" {
  text = each(
    `2, 4, Ada Voss, Otters` + "\n  \n" + `1,10,"Lund, Bea",Herons`,
    "Heat\tLane\tName\tClub\r\n2\t4\tAda Voss\tOtters\r\n1\t10\tLund, Bea\tHerons\r\n",
  )
  expect parse(text) == [
    Starter { spot: Spot { heat: 2, lane: 4 }, swimmer: "Ada Voss", club: "Otters" },
    Starter { spot: Spot { heat: 1, lane: 10 }, swimmer: "Lund, Bea", club: "Herons" },
  ]
}

expect complaint(" \n") == "Enter at least one swimmer."

expect complaint("1,1,Ada,Otters\n\n1,2,Bea")
  == "Line 3 needs four things: heat, lane, swimmer and club."

expect complaint("first,1,Ada,Otters") == "Line 1 needs a heat from 1 to 30."
expect complaint("1,11,Ada,Otters") == "Line 1 needs a lane from 1 to 10."
expect complaint("1,1, ,Otters") == "Line 1 needs a name of 1 to 100 characters."
expect complaint("1,1,Ada,") == "Line 1 needs a club of 1 to 100 characters."
expect complaint(`1,1,"Ada,Otters`) == "Line 1 has a quotation mark that's out of place."

test "no text makes it panic" (text: Text) { _ = complaint(text) }
