// An event's history, put into words.
import ../share/readings { Device, Readings }
import ../share/roles { Role }
import ../share/times
import ./records { Entry, Signature }
import ./sheet { Sheet }
import ./state { State }

pub type EntryKind = readings

pub data Signer { name: Text, role: Role, at: Moment }

pub data ShownEntry {
  key number: Int,
  kind: EntryKind,
  headline: Text,
  detail: Text,
  signer: Signer,
}

pub fn newest_first(db: State, event_id: Int, sheet: Sheet) -> List<ShownEntry> {
  db.history.all().under(event_id).reversed().map(row => show(sheet, row.key().1, row.value()))
}

fn show(sheet: Sheet, number: Int, entry: Entry) -> ShownEntry {
  :entered(spot, added) = entry.deed
  ShownEntry {
    number,
    kind: :readings,
    headline: "Readings entered for {sheet.name_in(spot)}",
    detail: readings_words(added),
    signer: signer(entry.signature),
  }
}

pub fn signer(signature: Signature) -> Signer {
  Signer { name: signature.name, role: signature.role, at: signature.at }
}

fn readings_words(readings: Readings) -> Text {
  parts = Device.all.filter_map(device => "{device.title} {times.show(try readings.of(device))}")
  if parts.is_empty() { "No time" } else { parts.join(" · ") }
}
