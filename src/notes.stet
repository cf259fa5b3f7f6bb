// Officials' notes on a swim. They're kept apart from the history, so that another club's coach
// can't even tell from its numbering that there is one.
import calls
import server/backend { Tx, User }
import server/private_rows { Private }
import ../share/pool { Spot }
import ../share/words { NoteText }
import ./access
import ./history { Signer }
import ./records { Note, Signature }
import ./register
import ./state { State }

pub data ShownNote { key number: Int, text: Text, signer: Signer }

// Returns the notes oldest first, or none if this user may not read them.
// allow(mass-assignment): a Spot only says which lane is meant.
export query on_swim(user: User, db: State, event_id: Int, spot: Spot) -> List<ShownNote>? {
  if not access.may_read_notes(db, user, db.swim(event_id, spot).club_id) { return none }
  db.notes.all().under((event_id, spot)).to_list().filter_map(((key, stored)) => {
    note = try access.read_note(db, user, stored)
    ShownNote { number: key.2, text: note.text, signer: history.signer(note.signature) }
  })
}

// allow(mass-assignment): a Spot only says which lane is meant.
export mutation add(edit db: State, edit tx: Tx, event_id: Int, spot: Spot, text: NoteText) {
  access.permit(tx.role, :keep_time)
  write(edit db, register.sign(db, tx), event_id, spot, text)
}

pub fn write(edit db: State, signature: Signature, event_id: Int, spot: Spot, text: NoteText) {
  swim = db.swim(event_id, spot)

  // Until then the lane could go to another club's swimmer.
  if not db.readings.has((event_id, spot)) {
    fail calls.invalid("A note has to wait until {swim.swimmer}'s lane has been entered.")
  }

  number = db.notes.count_under((event_id, spot)) + 1
  db.notes.insert((event_id, spot, number), Private(swim.club_id, Note { text, signature }))
}
