// Reads a start list that's typed, or pasted from a spreadsheet. Each line has a heat, a lane, a
// swimmer and a club. A correction to one of its lines follows the same rules.
import calls { CallError }
import csv
import unicode
import server/store
import ../share/direction { isolated }
import ../share/pool { Heat, LaneNumber, Spot }
import ../share/words { Name, TypedName }
import ./records { Swim }

pub data Starter { spot: Spot, swimmer: TypedName, club: TypedName }

pub fn parse(text: Str) -> List<Starter> {
  var reader = csv.line_reader(if text.has('\t') { '\t' } else { ',' })
  var starters = List<Starter>()
  for i, line in text.lines() {
    cells = cells_on(edit reader, line)
      else fail mistake("Line {i + 1} has a quotation mark that's out of place.")
    if cells.all(cell => cell.is_empty()) { continue }
    is_heading = starters.is_empty() and cells[0].equals_no_case_ascii("heat")
    if not is_heading { starters.push(starter_on(i + 1, cells)) }
  }

  if starters.is_empty() { fail mistake("Enter at least one swimmer.") }
  starters
}

// In CSV a quoted cell may run over a line's end, even one that's a lone carriage return. Here that
// would swallow the next swimmer.
fn cells_on(edit reader: csv.LineReader, line: Str) -> List<Text>? {
  match reader.add_line(line) {
    :row if reader.row.all(cell => not cell.has('\r')) =>
      reader.row.map(cell => Text(unicode.trim(cell)))
    :need_input if not reader.is_mid_row() => some([])
    else => none
  }
}

fn starter_on(line: Int, cells: [Text]) -> Starter {
  [heat, lane, swimmer, club] =
    cells else fail mistake("Line {line} needs four things: heat, lane, swimmer and club.")
  spot = Spot {
    heat: Heat.of(heat.to_int() else 0) else fail mistake("Line {line} needs a heat from 1 to 30."),
    lane: LaneNumber.of(lane.to_int() else 0)
      else fail mistake("Line {line} needs a lane from 1 to 10."),
  }

  Starter {
    spot,
    swimmer: TypedName.of(swimmer)
      else fail mistake("Line {line} needs a name of 1 to 100 characters."),
    club: TypedName.of(club) else fail mistake("Line {line} needs a club of 1 to 100 characters."),
  }
}

pub type Clubs = store.Table<Text, Name>

// The id that the club with this name has, or will have once it's added.
pub fn club_id_for(clubs: Clubs, name: Str) -> Text {
  key = words.key_of(name)
  if clubs.has(key) { return key }

  // In an older register, a club's id may still have the odd spacing that it was first typed with.
  copy (clubs.all().keys().first_where(id => words.key_of(id) == key) else key)
}

// Returns what to say if this swimmer is already one of the others.
pub fn repeat_in(others: [Swim], swimmer: Str, club_id: Str) -> Text? {
  name = words.key_of(swimmer)
  if not others.any(it => it.club_id == club_id and words.key_of(it.swimmer) == name) {
    return none
  }

  "{isolated(swimmer)} is in this event twice. If there are two, add an initial."
}

// The form shows this under its start list.
pub fn mistake(message: Str) -> CallError { calls.invalid(message, field: "start_list") }
