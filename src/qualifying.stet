// Decides who is in the final, and who the reserves are. Places count every swimmer, and the
// qualifying order counts only those who haven't withdrawn.
import ../share/pool { FinalSize }
import ../share/position { Position, Reserve }
import ./records { Result }
import ./standings

// Gives each lane's position as it would be if the withdrawn swimmers had never swum.
pub fn order(results: [Result?], final_size: FinalSize) -> List<Position> {
  standings.positions(results.map(unless_withdrawn), final_size)
}

fn unless_withdrawn(lane: Result?) -> Result? {
  if lane?.withdrawal is none { copy lane } else { none }
}

// Gives each lane's time and place, and what the qualifying order makes of it.
pub fn positions(results: [Result?], final_size: FinalSize) -> List<Position> {
  spec in_order = order(results, final_size)
  claim result.size == results.size

  // Times and places go by everyone's results, whoever has withdrawn.
  claim every i, it in result {
    counting_all = standings.positions(results, final_size)[i]
    it.time == counting_all.time and it.place == counting_all.place
  }

  // A withdrawn swimmer is never a finalist or a reserve, and never has to swim off.
  claim every i, it in result {
    if results[i]?.withdrawal is not none {
      it.status is not (:in_final | :swim_off) and it.reserve is none
    }
  }

  claim every i, it in result {
    (it.status is :withdrawn) == (it.place is not none and results[i]?.withdrawal is not none)
  }

  // For the others, the qualifying order decides the final, and the next two spots in it are the
  // reserves'.
  claim every i, it in result {
    if results[i]?.withdrawal is none {
      level = in_order.count(other => other.place == in_order[i].place)
      it.status == in_order[i].status and match it.reserve {
        some(:first) => in_order[i].place == final_size + 1 and level == 1
        some(:second) => in_order[i].place == final_size + 2 and level == 1
        some(:tied) => final_size < (in_order[i].place else 0) <= final_size + 2 and level > 1
        none => not (final_size < (in_order[i].place else 0) <= final_size + 2)
      }
    }
  }

  claim result.count(it => it.status is :in_final) <= final_size

  // Nobody qualifies, even as a reserve, ahead of someone faster who hasn't withdrawn.
  claim every a in result {
    every b in result {
      if a.place is not none and a.status is not :withdrawn and (a.time else 0) < (b.time else 0) {
        (b.status is not (:in_final | :swim_off) or a.status is :in_final)
          and (b.reserve is none or a.status is :in_final | :swim_off or a.reserve is not none)
          and (b.reserve != :first or a.reserve is none)
      }
    }
  }

  // A finalist only keeps out someone with her time by having beaten her in a swim-off.
  claim every i, a in result {
    every j, b in result {
      if a.status is :in_final and b.status is :swim_off | :out and a.time == b.time {
        any entry: Int {
          results[i]?.finish_in(entry) is some(mine)
            and results[j]?.finish_in(entry) is some(theirs)
            and mine < theirs
        }
      }
    }
  }

  places = standings.positions(results, final_size)
  is_everyone_in = results.all(lane => lane?.withdrawal is none)
  ranks = if is_everyone_in { copy places } else { order(results, final_size) }
  List.filled_by(results.size, i => {
    if places[i].place is none { return places[i] }
    if ranks[i].place is none { return Position { ..places[i], status: :withdrawn } }
    Position { ..places[i], status: ranks[i].status, reserve: reserve(ranks[i], ranks, final_size) }
  })
}

// The size of the final has no bearing on anyone's time or place.
pub proof fn size_alters_no_place(results: [Result?], one: FinalSize, other: FinalSize) {
  claim every i, it in positions(results, one) {
    it.time == positions(results, other)[i].time and it.place == positions(results, other)[i].place
  }
}

fn reserve(rank: Position, ranks: [Position], final_size: FinalSize) -> Reserve? {
  beyond = try rank.place - final_size
  if beyond is not 1 | 2 { return none }
  if ranks.count(it => it.place == rank.place) > 1 { return :tied }
  if beyond == 1 { :first } else { :second }
}
