// An event's swim-offs, as its history has them.
import ../share/pool { Spot }
import ./records { Entry, Result, SwimOffFinish }
import ./state { State }

// `entry` and `reversal` are the numbers of the entries that signed it and undid it.
pub data SwimOff { entry: Int, reversal: Int?, order: List<Spot> }

pub fn oldest_first(db: State, event_id: Int) -> List<SwimOff> {
  claim every it in result {
    order_in(db.history.row((event_id, it.entry))) == it.order
      and (it.reversal is none) == is_unreversed(db, event_id, it.entry)
  }

  claim every number: Int {
    order_in(db.history.row((event_id, number))) is none or result.any(it => it.entry == number)
  }

  rows = db.history.all().under(event_id).to_list()
  prove every row in rows {
    row.0.0 == event_id and db.history.row((event_id, row.0.1)) == row.1
  }

  prove every number: Int {
    if db.history.row((event_id, number)) is some(entry) {
      any row in rows { row.0.1 == number and row.1 == entry }
    }
  }

  rows.filter_map(row => SwimOff {
    order: try order_in(row.1),
    entry: row.0.1,
    reversal: rows.last_where(later => answered_by(later.1) == row.0.1)?.0.1,
  })
}

fn order_in(entry: read Entry?) -> List<Spot>? {
  :ruled(decision) = (try entry).deed else return none
  if decision.ruling is :settle_swim_off(order) { order } else { none }
}

fn answered_by(entry: read Entry?) -> Int? {
  :ruled(decision) = (try entry).deed else return none
  decision.answers
}

// The one that a tie goes by, just after that entry.
pub fn deciding(all: [SwimOff], number: Int, tied: [Spot]) -> Int? {
  all.last_where(it => {
    it.entry <= number < (it.reversal else Int.max_value()) and tied.all(spot => it.order.has(spot))
  })?.entry
}

// The swim-offs that the event's upgraded results get back. If the earlier version ever left a tie
// level that one of them should have settled, they keep what was saved instead, since anything else
// could now move a swimmer with no entry.
pub fn to_recall(db: State, event_id: Int) -> List<SwimOff>? {
  claim every spot: Spot {
    if db.results.row((event_id, spot))?.is_upgraded == true {
      (result is none) == was_one_passed_over(db, event_id)
    }
  }

  claim if result is some(standing) { are_all_standing(standing, db, event_id) }

  if not db.results.all().under(event_id).values().any(it => it.is_upgraded) { return none }
  if was_one_passed_over(db, event_id) { return none }
  oldest_first(db, event_id).filter(it => it.reversal is none)
}

fn was_one_passed_over(db: State, event_id: Int) -> Bool {
  all = oldest_first(db, event_id)
  if all.size < 2 { return false }
  var places = Map<Spot, Int?>()
  for row in db.history.all().under(event_id) {
    if row.value().deed is not :ruled(_) { continue }
    for effect in row.value().effects { places[effect.spot] = effect.after.place }

    var sharing = Map<Int, List<Spot>>()
    for spot, place in places { sharing.get_or_insert(place else continue, []).push(spot) }
    if sharing.any((_, tied) => tied.size > 1 and deciding(all, row.key().1, tied) is not none) {
      return true
    }
  }

  false
}

// A lane's saved result, with the swim-offs that it had no room for if it has been upgraded.
pub fn recalled(saved: Result?, spot: Spot, to_recall: List<SwimOff>?) -> Result? {
  claim if saved?.is_upgraded == true and to_recall is some(standing) and result is some(complete) {
    every swum: SwimOffFinish {
      complete.swim_offs.has(swum) == standing.any(it => {
        it.entry == swum.entry and it.order.find(spot) is some(ahead) and swum.finish == ahead + 1
      })
    }
  }

  var complete = copy (try saved)
  if complete.is_upgraded and to_recall is some(standing) {
    complete.swim_offs = standing.filter_map(it => {
      SwimOffFinish { entry: it.entry, finish: try it.order.find(spot) + 1 }
    })
  }

  Result { ..complete, is_upgraded: false }
}

pub proof fn recalls_the_record(db: State, event_id: Int, spot: Spot) {
  claim is_recall_of(
    recalled(db.results.row((event_id, spot)), spot, to_recall(db, event_id)),
    db,
    event_id,
    spot,
  )
}

// Whether this is the lane's saved result, with just the swim-offs that are on record.
pub spec fn is_recall_of(complete: Result?, db: State, event_id: Int, spot: Spot) -> Bool {
  row = db.results.row((event_id, spot)) else return complete is none
  it = complete else return false
  if not row.is_upgraded { return it == row }
  Result { ..it, swim_offs: row.swim_offs, is_upgraded: true } == row
    and every swum: SwimOffFinish {
      it.swim_offs.has(swum) == is_on_record(db, event_id, spot, swum)
    }
}

// A lane's swim-offs are on record in its result. Since the first version had room for only one,
// those of its results are the ones that stand in the history, unless it passed one over.
pub spec fn is_on_record(db: State, event_id: Int, spot: Spot, swum: SwimOffFinish) -> Bool {
  row = db.results.row((event_id, spot)) else return false
  if not row.is_upgraded or was_one_passed_over(db, event_id) { return row.swim_offs.has(swum) }
  db.history.row((event_id, swum.entry))?.deed is some(:ruled(signed))
    and signed.ruling is :settle_swim_off(order)
    and order.find(spot) is some(ahead)
    and swum.finish == ahead + 1
    and is_unreversed(db, event_id, swum.entry)
}

spec fn are_all_standing(standing: [SwimOff], db: State, event_id: Int) -> Bool {
  (every it in standing {
    order_in(db.history.row((event_id, it.entry))) == it.order
      and is_unreversed(db, event_id, it.entry)
  })
    and every number: Int {
      if order_in(db.history.row((event_id, number))) is not none
          and is_unreversed(db, event_id, number) {
        standing.any(it => it.entry == number)
      }
    }
}

spec fn is_unreversed(db: State, event_id: Int, entry: Int) -> Bool {
  every number: Int {
    db.history.row((event_id, number))?.deed is not some(:ruled(other)) or other.answers != entry
  }
}
