// What the referee can decide.
import json { Json }
import ./pool { FinalSize, Heat, Spot }

pub type Ruling =
  | confirm_heat(Heat)
  | disqualify(Spot)
  | reinstate(Spot)
  | approve(Spot)
  | reject(Spot)
  | reverse_correction(Spot)
  | settle_swim_off(List<Spot>)                    // in order of finish
  | reverse_swim_off(Spot)                         // this swimmer's newest that stands
  | relist(spot: Spot, swimmer: Text, club: Text)  // corrects who swam, to this as it was typed
  | withdraw(Spot)
  | reverse_withdrawal(Spot)
  | declare(draw: List<Spot>)  // just the finalists who are level, as the lots fell
  | resize(FinalSize)          // gives the final this many places

pub Ruling is Json

// Whether a new reading or proposal for this lane could change the referee's mind.
pub fn Ruling.depends_on(self, spot: Spot) -> Bool {
  match self {
    :confirm_heat(heat) => spot.heat == heat
    :disqualify(lane)
      | :reinstate(lane)
      | :approve(lane)
      | :reject(lane)
      | :reverse_correction(lane)
      | :relist(lane, _, _)
      | :withdraw(lane)
      | :reverse_withdrawal(lane) => spot == lane
    :settle_swim_off(_) | :reverse_swim_off(_) | :declare(_) => true
    :resize(_) => false  // Readings and proposals give nobody a place.
  }
}
