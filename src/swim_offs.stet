// An event's swim-offs, as its history has them.
import ../share/pool { Spot }
import ./records { Entry }
import ./state { State }

// `entry` and `reversal` are the numbers of the entries that signed it and undid it.
pub data SwimOff { entry: Int, reversal: Int?, order: List<Spot> }

pub fn oldest_first(db: State, event_id: Int) -> List<SwimOff> {
  claim every it in result {
    order_in(db.history.row((event_id, it.entry))) == it.order
      and (it.reversal is none) == is_unreversed(db, event_id, it.entry)
  }

  claim every number: Int {
    order_in(db.history.row((event_id, number))) is none or result.any(it => it.entry == number)
  }

  rows = db.history.all().under(event_id).to_list()
  prove every row in rows {
    row.0.0 == event_id and db.history.row((event_id, row.0.1)) == row.1
  }

  prove every number: Int {
    if db.history.row((event_id, number)) is some(entry) {
      any row in rows { row.0.1 == number and row.1 == entry }
    }
  }

  rows.filter_map(row => SwimOff {
    order: try order_in(row.1),
    entry: row.0.1,
    reversal: rows.last_where(later => answered_by(later.1) == row.0.1)?.0.1,
  })
}

pub fn order_in(entry: read Entry?) -> List<Spot>? {
  :ruled(decision) = (try entry).deed else return none
  if decision.ruling is :settle_swim_off(order) { order } else { none }
}

fn answered_by(entry: read Entry?) -> Int? {
  :ruled(decision) = (try entry).deed else return none
  decision.answers
}

// The one that a tie goes by, just after that entry.
pub fn deciding(all: [SwimOff], number: Int, tied: [Spot]) -> Int? {
  all.last_where(it => {
    it.entry <= number < (it.reversal else Int.max_value()) and tied.all(spot => it.order.has(spot))
  })?.entry
}

pub spec fn is_unreversed(db: State, event_id: Int, entry: Int) -> Bool {
  every number: Int {
    db.history.row((event_id, number))?.deed is not some(:ruled(other)) or other.answers != entry
  }
}
