// Ranks official results, and says which of them fit in the final. This knows nothing of
// withdrawals, so other files go through src/qualifying.stet.
import ../share/pool { FinalSize }
import ../share/position { Position, Status }
import ../share/times { Time }
import ./records { Result }

// What a swim is ranked by. `tie_break` is its finish in a swim-off, or 0 if none counts.
data Mark { time: Time, tie_break: Int }

fn Mark.beats(self, other: Mark) -> Bool {
  @time < other.time or (@time == other.time and @tie_break < other.tie_break)
}

// Gives each lane's position. A lane that has never been ruled on has no result.
pub fn positions(results: [Result?], final_size: FinalSize) -> List<Position> {
  claim result.size == results.size
  claim every i, it in result { it.time == results[i]?.time() }

  // A lane has a place just when it has an official time and isn't disqualified.
  claim every i, it in result {
    (it.place is not none)
      == (results[i] is some(official)
        and official.disqualification is none
        and official.time() is not none)
  }

  claim every it in result {
    (it.place is not none) == (it.status is :in_final | :swim_off | :out)
  }

  // A lane waits just when it isn't confirmed, and no correction or disqualification stands.
  claim every i, it in result {
    (it.status is :waiting)
      == (results[i] is not some(ruled)
        or (ruled.recorded is none
          and ruled.corrections.is_empty()
          and ruled.disqualification is none))
  }

  // A swimmer's place is one more than the number who are placed ahead of them.
  claim every a in result {
    if a.place is some(place) {
      place == 1 + result.count(b => b.place is some(other) and other < place)
    }
  }

  // The final never has too many swimmers.
  claim result.count(it => it.status is :in_final) <= final_size

  // A place that's within the final is in it, unless it's shared by more swimmers than there's room
  // for. Then it's flagged for a swim-off.
  claim every a in result {
    if a.place is some(place) {
      sharing = result.count(b => b.place == place)
      (a.status is :out) == (place > final_size)
        and (a.status is :swim_off) == (place <= final_size < place + sharing - 1)
    }
  }

  // Nobody is placed, or given a chance at the final, ahead of someone faster.
  claim every a in result {
    every b in result {
      if a.place is some(a_place)
          and b.place is some(b_place)
          and (a.time else 0) < (b.time else 0) {
        a_place < b_place and (b.status is :out or a.status is :in_final)
      }
    }
  }

  // Nothing but a swim-off separates two swimmers who have the same time.
  claim every i, a in result {
    every b in result {
      is_tie = a.place is not none and b.place is not none and a.time == b.time
      if is_tie and results[i]?.swim_offs.is_empty() == true { a == b }
    }
  }

  // Those who have one time are placed as they finished the newest swim-off that they were all in.
  claim every i, a in result {
    every j, b in result {
      every entry: Int {
        if a.place is some(a_place)
            and b.place is some(b_place)
            and a.time == b.time
            and is_newest_for_all(results, a.time, entry) {
          results[i]?.finish_in(entry) is some(mine)
            and results[j]?.finish_in(entry) is some(theirs)
            and (a_place < b_place) == (mine < theirs)
        }
      }
    }
  }

  // If there's no such swim-off, they all share a place.
  claim every a in result {
    every b in result {
      is_tie = a.place is not none and b.place is not none and a.time == b.time
      if is_tie and (every entry: Int { not all_swam_off(results, a.time, entry) }) { a == b }
    }
  }

  // Of two swimmers with the same time, one only gets the better of the other by having beaten them
  // in the same swim-off.
  claim every i, a in result {
    every j, b in result {
      if a.time == b.time and b.place is not none and is_better_off(a, b) {
        any entry: Int {
          results[i]?.finish_in(entry) is some(mine)
            and results[j]?.finish_in(entry) is some(theirs)
            and mine < theirs
        }
      }
    }
  }

  marks = results.map(lane => mark_of(lane, results))
  all = List.filled_by(results.size, i => match marks[i] {
    some(mark) => placed(mark, marks, final_size)
    none => unplaced(results[i])
  })

  // Each tie-break is a finish in the newest swim-off of all who have that time, if there is one.
  prove every i in 0..all.size {
    if marks[i] is some(mark) and results[i] is some(official) {
      match deciding_swim_off(official, mark.time, results) {
        some(entry) => is_newest_for_all(results, mark.time, entry)
          and official.finish_in(entry) == mark.tie_break
        none => mark.tie_break == 0
          and every entry: Int { not all_swam_off(results, mark.time, entry) }
      }
    }
  }

  prove every i in 0..all.size {
    if marks[i] is some(mark) {
      count_ahead(marks, mark) + all.count(b => b.place == all[i].place)
        == count_ahead_or_level(marks, mark)
    }
  } by {
    places_follow_marks(marks, all, i)
  }

  prove every i in 0..all.size {
    if all[i].place is some(place) {
      place == 1 + all.count(b => b.place is some(other) and other < place)
    }
  } by {
    places_follow_marks(marks, all, i)
  }

  // Whoever is ahead of a swimmer, or level with them, is ahead of anyone that they beat.
  prove every i in 0..all.size {
    every j in 0..all.size {
      if marks[i] is some(mark) and marks[j] is some(other) and mark.beats(other) {
        count_ahead(marks, mark) < count_ahead_or_level(marks, mark) <= count_ahead(marks, other)
      }
    }
  }

  proof finalists_fit(marks, final_size)
  prove every i in 0..all.size {
    (all[i].status is :in_final) == qualifies(marks[i], marks, final_size)
  }

  prove all.count(it => it.status is :in_final)
    == marks.count(it => qualifies(it, marks, final_size))
  all
}

// The time that a lane is ranked by, if it's ranked at all.
fn ranked_time(lane: Result?) -> Time? {
  official = try lane
  if official.disqualification is none { official.time() } else { none }
}

fn mark_of(lane: Result?, results: [Result?]) -> Mark? {
  time = try ranked_time(lane)
  entry = deciding_swim_off(try lane, time, results) else return Mark { time, tie_break: 0 }
  Mark { time, tie_break: lane?.finish_in(entry) else panic("it's one of this lane's swim-offs") }
}

// The newest of a swimmer's swim-offs that everyone with their time swam in.
fn deciding_swim_off(official: Result, time: Time, results: [Result?]) -> Int? {
  claim if result is some(entry) { all_swam_off(results, time, entry) }
  claim every entry: Int {
    if official.finish_in(entry) is not none and all_swam_off(results, time, entry) {
      result is some(newest) and entry <= newest
    }
  }

  shared = official.swim_offs.filter(it => {
    results.all(other => ranked_time(other) != time or other?.finish_in(it.entry) is not none)
  })

  shared.map(it => it.entry).max()
}

fn placed(mark: Mark, marks: [Mark?], final_size: FinalSize) -> Position {
  (ahead, ahead_or_level) = (count_ahead(marks, mark), count_ahead_or_level(marks, mark))
  status: Status = if ahead_or_level <= final_size {
    :in_final
  } else if ahead < final_size {
    :swim_off
  } else {
    :out
  }

  Position { status, place: ahead + 1, time: mark.time }
}

fn count_ahead(marks: [Mark?], mark: Mark) -> Int {
  marks.count(it => it is some(other) and other.beats(mark))
}

// This counts the swimmer too.
fn count_ahead_or_level(marks: [Mark?], mark: Mark) -> Int {
  marks.count(it => it is some(other) and not mark.beats(other))
}

fn unplaced(lane: Result?) -> Position {
  official = lane else return Position {}
  if official.disqualification is not none {
    return Position { status: :disqualified, time: official.time() }
  }

  Position { status: if official.is_timed() { :no_time } else { :waiting } }
}

// Whether everyone who has this time, and isn't disqualified, was in that entry's swim-off.
spec fn all_swam_off(results: [Result?], time: Time?, entry: Int) -> Bool {
  every lane in results {
    if lane is some(official) and official.disqualification is none and official.time() == time {
      official.finish_in(entry) is not none
    }
  }
}

spec fn is_newest_for_all(results: [Result?], time: Time?, entry: Int) -> Bool {
  all_swam_off(results, time, entry) and every later: Int {
    if later > entry { not all_swam_off(results, time, later) }
  }
}

spec fn is_better_off(a: Position, b: Position) -> Bool {
  (a.place is some(mine) and b.place is some(theirs) and mine < theirs)
    or (a.status is :in_final and b.status is not :in_final)
    or (a.status is :swim_off and b.status is :out)
}

spec fn qualifies(lane: Mark?, marks: [Mark?], final_size: FinalSize) -> Bool {
  lane is some(mark) and count_ahead_or_level(marks, mark) <= final_size
}

// Every finalist is ahead of the slowest one or level with them, and those all fit in the final.
proof fn finalists_fit(marks: [Mark?], final_size: FinalSize) {
  claim marks.count(it => qualifies(it, marks, final_size)) <= final_size

  finalists = marks.filter(it => qualifies(it, marks, final_size))
  if slowest(finalists) is some(last) {
    prove every it in marks {
      if qualifies(it, marks, final_size) { it is some(mark) and not last.beats(mark) }
    }

    prove count_ahead_or_level(marks, last) <= final_size
  }
}

spec fn slowest(marks: [Mark?]) -> Mark? {
  claim result is none or marks.has(result)
  claim every it in marks {
    if it is some(mark) { result is some(last) and not last.beats(mark) }
  }

  if marks.is_empty() { return none }
  other = slowest(marks[1..]) else return marks[0]
  if marks[0] is some(first) and other.beats(first) { marks[0] } else { some(other) }
}

// Those who share a swimmer's place are level with them, and those with a better one are ahead.
proof fn places_follow_marks(marks: [Mark?], all: [Position], at: Int) {
  require 0 <= at < marks.size and all.size == marks.size
  require every i, lane in marks {
    if lane is some(mark) {
      all[i].place == count_ahead(marks, mark) + 1
    } else {
      all[i].place is none
    }
  }

  claim if marks[at] is some(mark) {
    count_ahead(marks, mark) + all.count(b => b.place == all[at].place)
      == count_ahead_or_level(marks, mark)
  }

  claim if all[at].place is some(place) {
    place == 1 + all.count(b => b.place is some(other) and other < place)
  }

  if marks[at] is some(mark) and all[at].place is some(place) {
    prove every i in 0..all.size { (all[i].place == all[at].place) == (marks[i] == marks[at]) }
    prove all.count(b => b.place == all[at].place) == marks.count(it => it == marks[at])
    prove every i in 0..all.size {
      (all[i].place is some(other) and other < place)
        == (marks[i] is some(rival) and rival.beats(mark))
    }

    prove all.count(b => b.place is some(other) and other < place) == count_ahead(marks, mark)
  }
}
