// Heats, lanes and the final.
import json { Json }

pub type Heat = Int where 1 <= it <= 30
pub type LaneNumber = Int where 1 <= it <= 10
pub type FinalSize = Int where 1 <= it <= 10, "A final has from 1 to 10 places."

// Where someone swims, which also tells their swim from the others in an event.
pub data Spot { heat: Heat, lane: LaneNumber }

pub Spot is Ordered, Json

pub fn Spot.words(self) -> Text { "heat {@heat}, lane {@lane}" }
