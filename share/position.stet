// Where a swimmer stands in an event.
import ./times { Time }

pub table Status | title: Str {
  waiting        | "Not official yet"
  in_final       | "In the final"
  swim_off       | "Swim-off"
  out            | "Outside the final"
  no_time        | "No time"
  disqualified   | "Disqualified"
  withdrawn      | "Withdrawn"
}

pub table Reserve | title: Str {
  first           | "First reserve"
  second          | "Second reserve"
  tied            | "Tied for reserve"
}

// A disqualified swimmer keeps any official time, but has no place. A withdrawn one keeps both.
pub data Position {
  status: Status = :waiting,
  place: Int? = none,
  time: Time? = none,
  reserve: Reserve? = none,  // Entries from before the app had reserves never have one.
}

// As in "8th", or else why there's no place.
pub fn Position.words(self) -> Text { ordinal(@place else return @status.title.lower_ascii()) }

pub fn ordinal(place: Int) -> Text {
  if place % 100 is 11..=13 { return "{place}th" }
  match place % 10 {
    1 => "{place}st"
    2 => "{place}nd"
    3 => "{place}rd"
    else => "{place}th"
  }
}

expect [1, 2, 3, 4, 11, 12, 13, 21, 112].map(ordinal).join(" ")
  == "1st 2nd 3rd 4th 11th 12th 13th 21st 112th"

// Sorts a board by place, and then those who have none. Of those who share a place, the ones who
// qualify come first.
pub fn Position.order(self) -> (Int, Int, Int, Int) {
  match @place {
    some(place) => (0, place, Int(@status), @reserve.map(it => Int(it)) else Reserve.all.size)
    none => if @status is :waiting { (2, 0, 0, 0) } else { (1, 0, Int(@status), 0) }
  }
}

// As a scoreboard would have it.
pub fn Position.short_words(self) -> Text {
  match @place {
    some(place) => ordinal(place)
    none => if @status is :disqualified { "DQ" } else { "–" }
  }
}

// As in "8th → 9th".
pub fn Position.words_to(self, after: Position) -> Text {
  if @status is :waiting or @words() == after.words() {
    after.words()
  } else {
    "{@words()} → {after.words()}"
  }
}
