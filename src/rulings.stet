// What the referee does.
import server/backend { Tx }
import ../share/ruling { Ruling }
import ../share/words { Reason }
import ./access
import ./register
import ./state { State }

// `seen` is the number of the newest history entry that the referee's screen had.
// allow(mass-assignment): a Ruling is the referee's to choose, and the server works out the rest.
export mutation sign(
  edit db: State,
  edit tx: Tx,
  event_id: Int,
  ruling: Ruling,
  seen: Int,
  reason: Reason,
) {
  access.permit(tx.role, :rule)
  register.rule(edit db, register.sign(db, tx), event_id, ruling, seen, reason)
}
