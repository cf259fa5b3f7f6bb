// The only code that writes readings and history. Each function adds one signed entry, or fails.
import calls
import server/backend { Tx }
import ../share/pool { Spot }
import ../share/readings { Device, Readings }
import ../share/roles
import ../share/times
import ./records { Entry, Signature }
import ./state { State }

pub fn sign(db: State, tx: Tx) -> Signature {
  name = db.names.get(tx.user_id) else panic("every account is added with a name")
  Signature { user_id: tx.user_id, name, role: roles.with_rank(tx.role), at: tx.now }
}

// Enters a lane for the first time, or fills in readings that were left blank.
pub fn enter(edit db: State, signature: Signature, event_id: Int, spot: Spot, added: Readings) {
  swimmer = db.swim(event_id, spot).swimmer
  earlier = db.readings.get((event_id, spot))
  if earlier is some(saved) { check_adds_to(saved, added, swimmer) }
  db.readings.put((event_id, spot), (earlier else Readings {}).filled_from(added))
  append(edit db, event_id, Entry { deed: :entered(spot, added), signature })
}

fn check_adds_to(saved: Readings, added: Readings, swimmer: Str) {
  if added == (Readings {}) {
    fail calls.invalid("{swimmer}'s lane has already been entered.")
  }

  for device in Device.all {
    if added.of(device) is not none and saved.of(device) is some(time) {
      fail calls.invalid(
        "{device.title} is already entered as {times.show(time)} for {swimmer}, and a reading is never overwritten. If it's wrong, propose a correction."
      )
    }
  }
}

fn append(edit db: State, event_id: Int, take entry: Entry) {
  db.history.insert((event_id, db.latest_entry(event_id) + 1), entry)
}
