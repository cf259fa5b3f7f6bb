// Proves that a coach can't tell whether another club's swimmer has a note. Nothing calls this
// code. A claim in main.stet shows that `notes.on_swim` is the only export that reads the notes.
import server/backend { User }
import ../share/pool { Spot }
import ../share/roles { Role }
import ./notes
import ./records { Note }
import ./state { State }

type Answer<T, E> = replied(T) | refused(E)

fn answer<T, E>(ask: fn() -> T fails E) -> Answer<T, E> {
  :replied(ask() catch refusal { return :refused(refusal) })
}

pub data SwimId { event_id: Int, spot: Spot }

// Writing a note on someone else's swimmer makes no difference to the reply or the refusal that a
// coach gets, whichever swim they ask about.
pub fn hidden_note_changes_no_reply(
  edit db: State,
  coach: User,
  asked: SwimId,
  noted: SwimId,
  note: Note,
) -> ProofOnly<Bool> fails nothing {
  claim result

  // This doesn't call src/access.stet, or a mistake there would change the rule along with the
  // code.
  swim = db.swims.get((noted.event_id, noted.spot)) else return proof_only(true)
  if coach.role >= Role.operator.rank or db.coaches.get(coach.id) == swim.club_id {
    return proof_only(true)
  }

  before = answer(() => notes.on_swim(coach, db, asked.event_id, asked.spot))
  _ = answer(() => notes.write(edit db, note.signature, noted.event_id, noted.spot, note.text))
  after = answer(() => notes.on_swim(coach, db, asked.event_id, asked.spot))
  proof_only(identical(before, after))
}
