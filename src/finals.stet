// A final's start lists, as they were issued.
import calls
import fields
import server/backend { User }
import ../share/position { Reserve }
import ../share/times { Time }
import ./events { EventTitle }
import ./final_sizes
import ./history { Signer }
import ./records { FinalLine }
import ./state { State }

pub data Entrant { swimmer: Text, club: Text, time: Time }

// A spare lane has nobody in it.
pub data FinalLane { key lane: Int, finalist: Entrant? }

pub FinalLane is fields.Fields

pub data ListedReserve { reserve: Reserve, entrant: Entrant }

// The entry that put a list out of date.
pub data Supersession { entry: Int, at: Moment }

pub data ShownList {
  event: EventTitle,
  lanes: List<FinalLane>,  // from lane 1 up
  reserves: List<ListedReserve>,
  signer: Signer,
  superseded: Supersession?,
  newest: Int,  // the number of the event's newest list
}

export query start_list(_user: User, db: State, event_id: Int, number: Int) -> ShownList {
  event = events.title(db, event_id)
  list =
    db.final_lists.get((event_id, number)) else fail calls.not_found("There's no such start list.")

  size = final_sizes.load(db, event_id, since: list.entry).after(list.entry)
  ShownList {
    event,
    lanes: List.filled_by(size, i => FinalLane {
      lane: i + 1,
      finalist: list.lines.first_where(line => line.lane == i + 1).map(line => entrant(line)),
    }),
    reserves: list.lines.filter_map(line => ListedReserve {
      reserve: try line.qualifier.reserve,
      entrant: entrant(line),
    }),
    signer: history.signer(db.entry(event_id, list.entry).signature),
    superseded: list.superseded_by.map(entry => Supersession {
      entry,
      at: db.entry(event_id, entry).signature.at,
    }),
    newest: db.final_lists.count_under(event_id),
  }
}

fn entrant(line: FinalLine) -> Entrant {
  Entrant { swimmer: line.qualifier.swimmer, club: line.club, time: line.qualifier.time }
}
