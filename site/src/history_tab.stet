// An event's whole history, newest first.
import ../../src/events { Board }
import ../../src/history { ShownEntry }
import ./entry_card { EntryList }

table Scope  | title: Str {
  everything | "Everything"
  rulings    | "Rulings"
  moves      | "Changes to the final"
}

fn Scope.has(self, entry: ShownEntry) -> Bool {
  match self {
    :everything => true
    :rulings => entry.kind is not :readings | :proposal
    :moves => entry.kind is :declaration | :resizing
      or entry.consequences.supersedes is not none
      or entry.consequences.moves.any(move => move.crossing is not none)
  }
}

pub view HistoryTab(board: Board) {
  var scope = Scope.everything

  <div class="row">
    <div class="segmented" role="group" aria-label="Entries to show">
      for choice in Scope.all key choice {
        <button aria-pressed={choice == @scope} on.click={@scope = choice}>{choice.title}</button>
      }
    </div>
  </div>
  <EntryList event_id={board.event.id} entries={board.history.filter(entry => @scope.has(entry))}/>
}
