// The sizes that an event's final has had.
import ../share/pool { FinalSize }
import ./state { State }

// The final had `from` places until that entry.
data Change { entry: Int, from: FinalSize }

pub type FinalSizes { since: Int, now: FinalSize, changes: List<Change> }

// Reads the history only as far back as the entry `since`.
pub fn load(db: State, event_id: Int, since: Int = 0) -> FinalSizes {
  var changes = List<Change>()
  for row in db.history.all().under(event_id).after((event_id, since)) {
    resizing = row.value().deed.resizing() else continue
    changes.push(Change { entry: row.key().1, from: resizing.from })
  }

  FinalSizes { since, now: db.event(event_id).final_size, changes }
}

// How many places the final had just after that entry.
pub fn FinalSizes.after(self, entry: Int) -> FinalSize {
  require entry >= @since

  @changes.first_where(change => change.entry > entry)?.from else @now
}
