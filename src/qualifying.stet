// Decides who is in the final, and who the reserves are. Places count every swimmer, and the
// qualifying order counts only those who haven't withdrawn.
import ../share/pool { FinalSize }
import ../share/position { Position, Reserve }
import ./records { Result }
import ./standings

// Gives each lane's position as it would be if the withdrawn swimmers had never swum.
pub fn order(results: [Result?], final_size: FinalSize) -> List<Position> {
  standings.positions(results.map(unless_withdrawn), final_size)
}

fn unless_withdrawn(lane: Result?) -> Result? {
  if lane?.withdrawal is none { copy lane } else { none }
}

// Gives each lane's time and place, and what the qualifying order makes of it.
pub fn positions(results: [Result?], final_size: FinalSize) -> List<Position> {
  places = standings.positions(results, final_size)
  is_everyone_in = results.all(lane => lane?.withdrawal is none)
  ranks = if is_everyone_in { copy places } else { order(results, final_size) }
  List.filled_by(results.size, i => {
    if places[i].place is none { return places[i] }
    if ranks[i].place is none { return Position { ..places[i], status: :withdrawn } }
    Position { ..places[i], status: ranks[i].status, reserve: reserve(ranks[i], ranks, final_size) }
  })
}

fn reserve(rank: Position, ranks: [Position], final_size: FinalSize) -> Reserve? {
  beyond = try rank.place - final_size
  if beyond is not 1 | 2 { return none }
  if ranks.count(it => it.place == rank.place) > 1 { return :tied }
  if beyond == 1 { :first } else { :second }
}
