// The rows that the register saves.
import time
import ../share/pool { FinalSize }
import ../share/words { Name }

pub data Meet { name: Name, date: time.Date }
pub data Event { meet_id: Int, name: Name, final_size: FinalSize }

// One line of an event's start list.
pub data Swim { swimmer: Name, club_id: Text }
