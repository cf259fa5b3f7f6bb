fn complaint(text: Str) -> Text {
  _ = parse(text) catch e { return copy e.message }
  ""
}

test "a list may be typed, or pasted from a spreadsheet with its heading" {
  text = each(
    `2, 4, Ada Voss, Otters` + "\n  \n" + `1,10,"Lund, Bea",Herons`,
    "Heat\tLane\tName\tClub\r\n2\t4\tAda Voss\tOtters\r\n1\t10\tLund, Bea\tHerons\r\n",
  )
  expect parse(text) == [
    Starter { spot: Spot { heat: 2, lane: 4 }, swimmer: "Ada Voss", club: "Otters" },
    Starter { spot: Spot { heat: 1, lane: 10 }, swimmer: "Lund, Bea", club: "Herons" },
  ]
}

expect complaint(" \n") == "Enter at least one swimmer."

expect complaint("1,1,Ada,Otters\n\n1,2,Bea")
  == "Line 3 needs four things: heat, lane, swimmer and club."

expect complaint("first,1,Ada,Otters") == "Line 1 needs a heat from 1 to 30."
expect complaint("1,11,Ada,Otters") == "Line 1 needs a lane from 1 to 10."
expect complaint("1,1, ,Otters") == "Line 1 needs a name of 1 to 100 characters."
expect complaint("1,1,Ada,") == "Line 1 needs a club of 1 to 100 characters."
expect complaint(`1,1,"Ada,Otters`) == "Line 1 has a quotation mark that's out of place."

expect complaint("1,2,Bea,\"\r1,3,Cleo,\"") == "Line 1 has a quotation mark that's out of place."

expect parse("\u{feff}1,1,Ada,Otters\r\r\n,,,\r\r\n1,2,Bea,Otters").size == 2

test "no text makes it panic" (text: Text) { _ = complaint(text) }

// A way to write a name or a club, and what it then stands for if it's well formed.
table Cell | written: Str  | meant: Str? {
  plain    | `Ada`         | "Ada"
  quoted   | `"Voss, Ada"` | "Voss, Ada"
  doubled  | `"""Mo"""`    | `"Mo"`
  ditto    | `"`           | none
  unclosed | `"Ada`        | none
  unopened | `Ada"`        | none
}

table Ending | text: Str {
  unix       | "\n"
  windows    | "\r\n"
}

// A line that's none is blank.
test "each line gives its own swimmer, or else the first that can't is refused by its number" (
  lines: [(Cell, Cell)?; 4],
  has_heading: Bool,
  has_tabs: Bool,
  ending: Ending,
) {
  separator = if has_tabs { "\t" } else { "," }
  var written = List<Text>(), right = List<Starter>(), first_bad: Int? = none
  if has_heading {
    written.push(["Heat", "Lane", "Name", "Club"].join(separator))
  }

  for i, line in lines {
    (name, club) = line else {
      written.push("")
      continue
    }

    written.push("1{separator}{i + 1}{separator}{name.written}{separator}{club.written}")
    if name.meant is some(swimmer) and club.meant is some(its_club) {
      spot = Spot { heat: 1, lane: LaneNumber(i + 1) }
      right.push(Starter { spot, swimmer: TypedName(swimmer), club: TypedName(its_club) })
    } else {
      first_bad = first_bad else written.size
    }
  }

  text = written.join(ending.text)
  match first_bad {
    some(number) => expect complaint(text).starts_with("Line {number} ")
    none => expect if right.is_empty() { parse(text) fails _ } else { parse(text) == right }
  }
}
