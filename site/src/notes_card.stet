// The officials' notes on a swim.
import icons { Icon }
import ../../share/direction { isolated }
import ../../src/events { LaneRow }
import ../../src/notes { ShownNote }
import ./entry_card { Signed }

// `notes` is none if they're closed to this reader.
pub view NotesCard(event_id: Int, lane: LaneRow, notes: List<ShownNote>?, may_write: Bool) {
  <section class="card stack notes">
    <h2 class="eyebrow"><Icon name={icons.lock}/>"Officials' notes"</h2>
    if notes is some(readable) {
      for note in readable {
        <div class="note"><p class="note-text">{note.text}</p><Signed signer={note.signer}/></div>
      }
      if readable.is_empty() { <p class="muted">"There are no notes on this swim."</p> }
    } else {
      <p class="muted">
        "Only the officials and the coaches of {isolated(lane.club)} can read these."
      </p>
    }
    if may_write and lane.readings is not none {
      <form
        key={lane.spot}
        on.submit={
          await Server.notes.add(event_id, lane.spot, form)
          form.reset()
        }
      >
        <div>
          <label>
            "New note"
            <textarea name="text" aria-label="New note" data-never-store=""></textarea>
            <small>
              "For the officials and the coaches of {isolated(lane.club)}. It can't be edited afterward."
            </small>
          </label>
        </div>
        <button>"Add the note"</button>
      </form>
    }
  </section>
}
