// The sizes that an event's final has had.
import ../share/pool { FinalSize }
import ./state { State }

// The final had `from` places until that entry.
data Change { entry: Int, from: FinalSize }

pub type FinalSizes { now: FinalSize, changes: List<Change> }

pub fn load(db: State, event_id: Int) -> FinalSizes {
  var changes = List<Change>()
  for row in db.history.all().under(event_id) {
    resizing = row.value().deed.resizing() else continue
    changes.push(Change { entry: row.key().1, from: resizing.from })
  }

  FinalSizes { now: db.event(event_id).final_size, changes }
}

// How many places the final had just after that entry.
pub fn FinalSizes.after(self, entry: Int) -> FinalSize {
  @changes.first_where(change => change.entry > entry)?.from else @now
}
