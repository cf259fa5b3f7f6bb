// Officials' notes on a swim. They're kept apart from the history, so that another club's coach
// can't even tell from its numbering that there is one.
import calls
import server/backend { Tx, User }
import server/private_rows { Private }
import ../share/direction { isolated }
import ../share/pool { Spot }
import ../share/roles { Role }
import ../share/words { NoteText, TypedNote }
import ./access
import ./history { Signer }
import ./records { Note, Signature }
import ./register
import ./state { State }

pub data ShownNote { key number: Int, text: Text, signer: Signer }

// Returns the notes oldest first, or none if this user may not read them.
// allow(mass-assignment): a Spot only says which lane is meant.
export query on_swim(user: User, db: State, event_id: Int, spot: Spot) -> List<ShownNote>? {
  // The officials and the coaches of the club that the swimmer is in now get all of her notes.
  // Nobody else gets any.
  claim if succeeds {
    if user.role >= Role.operator.rank
        or db.coaches.row(user.id) == db.swims.row((event_id, spot))?.club_id {
      result?.size == db.notes_on(event_id, spot).count(note => note is not none)
    } else {
      result is none
    }
  }

  shown(try access.read_notes(db, user, event_id, spot))
}

fn shown(notes: [Note?]) -> List<ShownNote> {
  var all = List<ShownNote>()
  for i, readable in notes {
    note = readable else continue
    all.push(ShownNote { number: i + 1, text: note.text, signer: history.signer(note.signature) })
  }

  all
}

// allow(mass-assignment): a Spot only says which lane is meant.
export mutation add(edit db: State, edit tx: Tx, event_id: Int, spot: Spot, text: TypedNote) {
  // A note leaves no trace in anything that every coach reads.
  claim db.differs_only_in_notes(old db)

  access.permit(tx.role, :keep_time)
  write(edit db, register.sign(db, tx), event_id, spot, text)
}

pub fn write(edit db: State, signature: Signature, event_id: Int, spot: Spot, text: NoteText) {
  swim = db.swim(event_id, spot)

  // Until then the lane could go to another club's swimmer.
  if not db.readings.has((event_id, spot)) {
    fail calls.invalid("A note has to wait until {isolated(swim.swimmer)}'s lane has been entered.")
  }

  db.add_note(event_id, spot, Private(swim.club_id, Note { text, signature }))
}
