// What each kind of ruling comes to, beyond what the referee chose. A saved `Decision` has a field
// for each of these, and this file converts between the two.
import ../share/ruling { Ruling }
import ../share/words { Reason }
import ./records { Decision, FinalList, Relisting, Resizing, Retiming }

// Each `entry` is the number of the one that the ruling answers.
pub type Details =
  | plain                                    // a heat, disqualification, swim-off or withdrawal
  | reverses(entry: Int)                     // the undoing of one of those last three
  | retimes(entry: Int, retiming: Retiming)  // a correction's approval, rejection or reversal
  | relists(Relisting)
  | declares(number: Int, list: FinalList)
  | resizes(Resizing)

pub fn Details.to_decision(
  self,
  ruling: Ruling,
  reason: Reason,
  seen: Int,
  supersedes: Int?,
) -> Decision {
  bare = Decision { ruling, reason, seen, answers: none, supersedes }
  match self {
    :plain => bare
    :reverses(entry) => Decision { ..bare, answers: entry }
    :retimes(entry, retiming) => Decision { ..bare, answers: entry, retiming }
    :relists(relisting) => Decision { ..bare, relisting }
    :declares(number, _) => Decision { ..bare, issues: number }
    :resizes(resizing) => Decision { ..bare, resizing }
  }
}

// `final_lists` are those of the decision's event, oldest first.
pub fn Details.of(decision: Decision, final_lists: [FinalList]) -> Details {
  if decision.relisting is some(change) { return :relists(change) }
  if decision.issues is some(number) { return :declares(number, final_lists[number - 1]) }
  if decision.resizing is some(change) { return :resizes(change) }
  entry = decision.answers else return :plain
  if decision.retiming is some(retiming) { :retimes(entry, retiming) } else { :reverses(entry) }
}
