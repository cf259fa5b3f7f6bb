// What timing operators do.
import calls { Seen }
import server/backend { Tx }
import ../share/pool { Spot }
import ../share/readings { Readings }
import ../share/times { Time, TypedTime }
import ../share/words { TypedReason }
import ./access
import ./register
import ./state { State }

// `is_no_time` has to be ticked for a lane with no readings, so that a stray Enter can't record
// one.
pub data TypedReadings {
  pad: TypedTime? = none,
  watch_1: TypedTime? = none,
  watch_2: TypedTime? = none,
  watch_3: TypedTime? = none,
  is_no_time: Bool = false,
}

// `swimmer` is the name that the operator saw in the lane, which may have gone to someone else.
// allow(mass-assignment): a Spot only says which lane is meant.
export mutation enter(
  edit db: State,
  edit tx: Tx,
  event_id: Int,
  spot: Spot,
  swimmer: Seen<Text>,
  typed: TypedReadings,
) {
  access.permit(tx.role, :keep_time)
  swimmer.check_unchanged(db.swim(event_id, spot).swimmer)
  readings = Readings {
    pad: time_in(typed.pad),
    watch_1: time_in(typed.watch_1),
    watch_2: time_in(typed.watch_2),
    watch_3: time_in(typed.watch_3),
  }

  check_time_or_tick(readings.time(), typed.is_no_time)
  register.enter(edit db, register.sign(db, tx), event_id, spot, readings)
}

pub data TypedCorrection { time: TypedTime?, is_no_time: Bool = false, reason: TypedReason }

// allow(mass-assignment): a Spot only says which lane is meant.
export mutation propose(
  edit db: State,
  edit tx: Tx,
  event_id: Int,
  spot: Spot,
  typed: TypedCorrection,
) {
  access.permit(tx.role, :keep_time)
  time = time_in(typed.time)
  check_time_or_tick(time, typed.is_no_time)
  register.propose(edit db, register.sign(db, tx), event_id, spot, time, typed.reason)
}

fn time_in(field: TypedTime?) -> Time? { times.of_typed(try field) }

fn check_time_or_tick(time: Time?, is_no_time: Bool) {
  if time is none and not is_no_time { fail calls.invalid("Enter a time.") }
  if time is not none and is_no_time {
    fail calls.invalid("Enter a time or tick “No time”, but not both.")
  }
}
