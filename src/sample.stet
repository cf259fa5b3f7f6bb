// Loads the sample meet. It goes through the same code as a real one, so its history is just as
// true to its results.
import calls
import time
import server/backend { Tx }
import ../share/pool { LaneNumber, Spot }
import ../share/readings { Readings }
import ../share/times { Time }
import ./access
import ./notes
import ./records { Meet, Signature }
import ./register
import ./sample_story { Step }
import ./setup
import ./state { State }

export mutation load(edit db: State, edit tx: Tx) -> Int {
  access.permit(tx.role, :set_up)
  if db.has_sample() {
    fail calls.invalid("The sample meet has already been loaded.")
  }

  meet = Meet { name: "Larkhaven Invitational", date: time.date(tx.now), is_sample: true }
  meet_id = setup.put_meet(edit db, meet)
  for event in sample_story.events() {
    invariant keeps_record(db, old db)

    event_id = setup.put_event(edit db, meet_id, event.name, 8, event.start_list)
    for (minutes_ago, step) in event.steps {
      invariant keeps_record(db, old db)

      take_step(edit db, event_id, signature(step, tx.user_id, tx.now - 1m * minutes_ago), step)
    }
  }

  meet_id
}

// The names are made up, and the id is that of whoever loads the sample.
fn signature(step: Step, user_id: Str, at: Moment) -> Signature {
  match step {
    :rule(_, _) | :note(_, _) => Signature { user_id, name: "Ruth Okafor", role: :referee, at }
    else => Signature { user_id, name: "Sam Delgado", role: :operator, at }
  }
}

fn take_step(edit db: State, event_id: Int, signed: Signature, step: Step) {
  claim if succeeds { keeps_record(db, old db) }

  match step {
    :heat(heat, finishes) => for i, finish in finishes {
      invariant keeps_record(db, old db)

      lane = LaneNumber.of(i + 1) else panic("the sample's pool has six lanes")
      register.enter(edit db, signed, event_id, Spot { heat, lane }, readings_near(finish))
    }
    :enter(spot, readings) => register.enter(edit db, signed, event_id, spot, readings)
    :propose(spot, time, reason) => register.propose(edit db, signed, event_id, spot, time, reason)
    :rule(ruling, reason) =>
      register.rule(edit db, signed, event_id, ruling, db.latest_entry(event_id), reason)
    :note(spot, text) => notes.write(edit db, signed, event_id, spot, text)
  }
}

// Thumbs are a few hundredths off, and not always by the same amount.
fn readings_near(pad: Time) -> Readings {
  Readings {
    pad,
    watch_1: Time.of(pad - 4 - pad % 4),
    watch_2: Time.of(pad - pad % 13),
    watch_3: Time.of(pad + 2 - pad % 7 * 2),
  }
}

// What `State.rules` needs to know of the loops above: no reading, entry or list has been lost.
spec fn keeps_record(db: State, earlier: State) -> Bool {
  keeps_readings = every key: (Int, Spot) {
    if earlier.readings.row(key) is some(saved) {
      db.readings.row(key) is some(now) and now.keeps(saved)
    }
  }

  keeps_history = every key: (Int, Int) {
    if earlier.history.row(key) is some(saved) {
      db.history.row(key) is some(now) and identical(now, saved)
    }
  }

  keeps_lists = every key: (Int, Int) {
    if earlier.final_lists.row(key) is some(saved) {
      db.final_lists.row(key) is some(now) and now.keeps(saved)
    }
  }

  keeps_readings and keeps_history and keeps_lists
}
