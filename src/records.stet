// The rows that the register saves.
import time
import server/store
import ../share/pool { FinalSize, Spot }
import ../share/position { Position, Reserve }
import ../share/readings { Readings }
import ../share/roles { Role }
import ../share/ruling { Ruling }
import ../share/times { Time }
import ../share/words { Name, NoteText, Reason }

pub data Meet { name: Name, date: time.Date, is_sample: Bool = false }
pub data Event { meet_id: Int, name: Name, final_size: FinalSize }

// One line of an event's start list. Once it's been corrected, `entered_as` is the name that the
// lane was first entered under.
pub data Swim { swimmer: Name, club_id: Text, entered_as: Name? = none }

// The name and the role are as they were at the time, whatever becomes of the account.
pub data Signature { user_id: Text, name: Name, role: Role, at: Moment }

pub type Deed =
  | entered(spot: Spot, readings: Readings)  // just the readings that this entry added
  | proposed(spot: Spot, retiming: Retiming, reason: Reason)
  | ruled(Decision)

pub data Retiming { from: Time?, to: Time? }

pub data Resizing { from: FinalSize, to: FinalSize }

pub data Listing { swimmer: Name, club_id: Text, club: Name }
pub data Relisting { from: Listing, to: Listing }

pub fn Listing.is_of(self, swim: Swim) -> Bool {
  @swimmer == swim.swimmer and @club_id == swim.club_id
}

// A ruling, as it's saved. src/details.stet says which kinds of ruling fill which fields.
pub data Decision {
  ruling: Ruling,
  reason: Reason,
  seen: Int,      // the newest entry that the referee's screen had
  answers: Int?,  // the entry that this one decides or reverses
  retiming: Retiming? = none,
  relisting: Relisting? = none,
  issues: Int? = none,      // the number of the final's start list, if this declares it
  supersedes: Int? = none,  // and of the one that this puts out of date
  resizing: Resizing? = none,
}

pub fn Deed.reason(self) -> Text? {
  match self {
    :entered(_, _) => none
    :proposed(_, _, reason) => reason
    :ruled(decision) => decision.reason
  }
}

pub fn Deed.ruling(self) -> Ruling? {
  if self is :ruled(decision) { decision.ruling } else { none }
}

pub fn Deed.issues(self) -> Int? {
  if self is :ruled(decision) { decision.issues } else { none }
}

pub fn Deed.supersedes(self) -> Int? {
  if self is :ruled(decision) { decision.supersedes } else { none }
}

pub fn Deed.resizing(self) -> Resizing? {
  if self is :ruled(decision) { decision.resizing } else { none }
}

// What an entry did to one swimmer, whether or not it was about their swim.
pub data Effect { spot: Spot, before: Position, after: Position }

// One line of an event's history. `lanes` are those that it's about.
pub data Entry { deed: Deed, lanes: List<Spot>, signature: Signature, effects: List<Effect> = [] }

// Whether a referee has to have seen this entry before making that ruling. Any other ruling counts,
// since it can change whom this one moves.
pub fn Entry.bears_on(self, ruling: Ruling) -> Bool {
  @deed is :ruled(_) or @lanes.any(spot => ruling.depends_on(spot))
}

// What the referee has ruled about a lane. Each `entry` here is the number of the history entry
// that did it.
pub data Result {
  recorded: Recorded? = none,           // none until the lane's heat is confirmed
  corrections: List<Correction> = [],   // those that haven't been reversed, oldest first
  swim_offs: List<SwimOffFinish> = [],  // likewise
  disqualification: Int? = none,
  withdrawal: Int? = none,
  is_upgraded: Bool = false,  // whether the first version saved it, as src/first_version.stet says
}

// What a lane's readings gave when it was confirmed.
pub data Recorded { time: Time? }

pub data Correction { entry: Int, time: Time? }
pub data SwimOffFinish { entry: Int, finish: Int }

// Whether the lane has an official time, even if that's "no time".
pub fn Result.is_timed(self) -> Bool { @recorded is not none or not @corrections.is_empty() }

pub fn Result.time(self) -> Time? {
  claim result
    == if @corrections.is_empty() {
      @recorded?.time
    } else {
      @corrections[@corrections.size - 1].time
    }

  (@corrections.last() else return @recorded?.time).time
}

// Where the swimmer came in that entry's swim-off, if they swam in it and it stands.
pub fn Result.finish_in(self, entry: Int) -> Int? {
  claim (result is none) == (every it in @swim_offs { it.entry != entry })
  claim if result is some(finish) { @swim_offs.has(SwimOffFinish { entry, finish }) }

  @swim_offs.first_where(it => it.entry == entry)?.finish
}

// A result that the first version saved counts as confirmed.
pub Result is store.Row {
  version = 2
  fn upgrade(take old: ResultV1) -> Result {
    Result {
      recorded: Recorded { time: old.recorded },
      corrections: old.corrections,
      disqualification: old.disqualification,
      swim_offs: if old.swim_off is some(newest) { [newest] } else { [] },
      is_upgraded: true,
    }
  }
}

data ResultV1 {
  recorded: Time?,
  corrections: List<Correction> = [],
  disqualification: Int? = none,
  swim_off: SwimOffFinish? = none,
}

pub ResultV1 is store.Row

// A finalist or a reserve. `rank` is her place in the qualifying order.
pub data Qualifier {
  spot: Spot,
  swimmer: Name,
  club_id: Text,
  time: Time,
  rank: Int,
  reserve: Reserve?,
}

// A reserve has no lane.
pub data FinalLine { qualifier: Qualifier, club: Name, lane: Int? }

// A final's start list, with its finalists as they were seeded and then its reserves. `entry` and
// `superseded_by` are the numbers of history entries.
pub data FinalList { entry: Int, lines: List<FinalLine>, superseded_by: Int? = none }

// Whether this is still the list that was issued, and is still superseded if it was.
pub fn FinalList.keeps(self, earlier: FinalList) -> Bool {
  @entry == earlier.entry
    and @lines == earlier.lines
    and (earlier.superseded_by is none or @superseded_by == earlier.superseded_by)
}

pub fn FinalList.lane_of(self, spot: Spot) -> Int? {
  @lines.first_where(line => line.qualifier.spot == spot)?.lane
}

pub data Note { text: NoteText, signature: Signature }
