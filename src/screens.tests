// Steps that scenes share, on any screen.
import ../share/pool { Spot }
import ./desk { event }

// The address of a swimmer's screen.
pub fn screen_of(spot: Spot) -> Text { "/events/{event}/heats/{spot.heat}/lanes/{spot.lane}" }
