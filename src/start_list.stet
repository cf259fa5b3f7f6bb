// Reads a start list that's typed, or pasted from a spreadsheet. Each line has a heat, a lane, a
// swimmer and a club.
import calls { CallError }
import csv
import unicode
import ../share/pool { Heat, LaneNumber, Spot }
import ../share/words { TypedName }

pub data Starter { spot: Spot, swimmer: TypedName, club: TypedName }

pub fn parse(text: Str) -> List<Starter> {
  var reader = csv.reader(text, if text.has('\t') { '\t' } else { ',' })
  var starters = List<Starter>()
  while next_line(edit reader) {
    cells = reader.row.map(cell => Text(unicode.trim(cell)))
    if cells.all(cell => cell.is_empty()) { continue }
    is_heading = starters.is_empty() and cells[0].equals_no_case_ascii("heat")
    if not is_heading { starters.push(starter_on(reader.line, cells)) }
  }

  if starters.is_empty() { fail mistake("Enter at least one swimmer.") }
  starters
}

fn next_line(edit reader: csv.Reader) -> Bool {
  reader.next() catch e {
    fail mistake("Line {e.line} has a quotation mark that's out of place.")
  }
}

fn starter_on(line: Int, cells: [Text]) -> Starter {
  [heat, lane, swimmer, club] =
    cells else fail mistake("Line {line} needs four things: heat, lane, swimmer and club.")
  spot = Spot {
    heat: Heat.of(heat.to_int() else 0) else fail mistake("Line {line} needs a heat from 1 to 30."),
    lane: LaneNumber.of(lane.to_int() else 0)
      else fail mistake("Line {line} needs a lane from 1 to 10."),
  }

  Starter {
    spot,
    swimmer: TypedName.of(swimmer)
      else fail mistake("Line {line} needs a name of 1 to 100 characters."),
    club: TypedName.of(club) else fail mistake("Line {line} needs a club of 1 to 100 characters."),
  }
}

// The form shows this under its start list.
pub fn mistake(message: Str) -> CallError { calls.invalid(message, field: "start_list") }
