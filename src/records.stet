// The rows that the register saves.
import time
import ../share/pool { FinalSize, Spot }
import ../share/readings { Readings }
import ../share/roles { Role }
import ../share/times { Time }
import ../share/words { Name }

pub data Meet { name: Name, date: time.Date }
pub data Event { meet_id: Int, name: Name, final_size: FinalSize }

// One line of an event's start list.
pub data Swim { swimmer: Name, club_id: Text }

// The name and the role are as they were at the time, whatever becomes of the account.
pub data Signature { user_id: Text, name: Name, role: Role, at: Moment }

pub type Deed =
  | entered(spot: Spot, readings: Readings)  // just the readings that this entry added

// One line of an event's history.
pub data Entry { deed: Deed, signature: Signature }

// A lane's official result. Each `entry` here is the number of the history entry that did it.
pub data Result {
  recorded: Time?,                     // what the readings gave when the lane became official
  corrections: List<Correction> = [],  // those that haven't been reversed, oldest first
  disqualification: Int? = none,
  swim_off: SwimOffFinish? = none,
}

pub data Correction { entry: Int, time: Time? }
pub data SwimOffFinish { entry: Int, finish: Int }

pub fn Result.time(self) -> Time? { (@corrections.last() else return @recorded).time }
