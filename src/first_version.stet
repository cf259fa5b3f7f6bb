// All that's special about a meet that the app's first version saved.
//
// That version's results had room for one swim-off each, so a swimmer's second overwrote her first,
// though the history kept both. Such a result has `is_upgraded` set until a ruling saves it again.
// Reading it recalls the lost swim-offs from the history, unless one has been *passed over*. That
// is, the first version once left a tie level that a lost swim-off should have settled.
import ../share/pool { Spot }
import ./records { Result, SwimOffFinish }
import ./sheet { Sheet }
import ./state { State }
import ./swim_offs { SwimOff, deciding, is_unreversed, oldest_first, order_in }

// The swim-offs that the first version's results get back. If one was passed over, they keep what
// was saved instead, since anything else could now move a swimmer with no entry.
pub fn to_recall(db: State, event_id: Int) -> List<SwimOff>? {
  claim every spot: Spot {
    if db.results.row((event_id, spot))?.is_upgraded == true {
      (result is none) == was_one_passed_over(db, event_id)
    }
  }

  claim if result is some(standing) { are_all_standing(standing, db, event_id) }

  if not db.results.all().under(event_id).values().any(it => it.is_upgraded) { return none }
  if was_one_passed_over(db, event_id) { return none }
  oldest_first(db, event_id).filter(it => it.reversal is none)
}

fn was_one_passed_over(db: State, event_id: Int) -> Bool {
  all = oldest_first(db, event_id)
  if all.size < 2 { return false }
  var places = Map<Spot, Int?>()
  for row in db.history.all().under(event_id) {
    if row.value().deed is not :ruled(_) { continue }
    for effect in row.value().effects { places[effect.spot] = effect.after.place }

    var sharing = Map<Int, List<Spot>>()
    for spot, place in places { sharing.get_or_insert(place else continue, []).push(spot) }
    if sharing.any((_, tied) => tied.size > 1 and deciding(all, row.key().1, tied) is not none) {
      return true
    }
  }

  false
}

// A lane's saved result, with the swim-offs that the first version had no room for.
pub fn recalled(saved: Result?, spot: Spot, to_recall: List<SwimOff>?) -> Result? {
  claim if saved?.is_upgraded == true and to_recall is some(standing) and result is some(complete) {
    every swum: SwimOffFinish {
      complete.swim_offs.has(swum) == standing.any(it => {
        it.entry == swum.entry and it.order.find(spot) is some(ahead) and swum.finish == ahead + 1
      })
    }
  }

  var complete = copy (try saved)
  if complete.is_upgraded and to_recall is some(standing) {
    complete.swim_offs = standing.filter_map(it => {
      SwimOffFinish { entry: it.entry, finish: try it.order.find(spot) + 1 }
    })
  }

  Result { ..complete, is_upgraded: false }
}

// The swim-off without anyone whose result lacks it, or lacked it when it was reversed. Only the
// first version dropped anyone.
pub fn as_kept(db: State, event_id: Int, sheet: Sheet, swim_off: SwimOff) -> SwimOff {
  holders = Set.of(match swim_off.reversal {
    some(reversal) => db.entry(event_id, reversal).lanes
    none =>
      sheet.lanes.filter(it => it.result?.finish_in(swim_off.entry) is not none).map(it => it.spot)
  })

  SwimOff { ..swim_off, order: swim_off.order.filter(spot => holders.has(spot)) }
}

pub proof fn recalls_the_record(db: State, event_id: Int, spot: Spot) {
  claim is_recall_of(
    recalled(db.results.row((event_id, spot)), spot, to_recall(db, event_id)),
    db,
    event_id,
    spot,
  )
}

// Whether this is the lane's saved result, with just the swim-offs that are on record.
pub spec fn is_recall_of(complete: Result?, db: State, event_id: Int, spot: Spot) -> Bool {
  row = db.results.row((event_id, spot)) else return complete is none
  it = complete else return false
  if not row.is_upgraded { return it == row }
  Result { ..it, swim_offs: row.swim_offs, is_upgraded: true } == row
    and every swum: SwimOffFinish {
      it.swim_offs.has(swum) == is_on_record(db, event_id, spot, swum)
    }
}

// A lane's swim-offs are on record in its result. Since the first version had room for only one,
// those of its results are the ones that stand in the history, unless it passed one over.
pub spec fn is_on_record(db: State, event_id: Int, spot: Spot, swum: SwimOffFinish) -> Bool {
  row = db.results.row((event_id, spot)) else return false
  if not row.is_upgraded or was_one_passed_over(db, event_id) { return row.swim_offs.has(swum) }
  db.history.row((event_id, swum.entry))?.deed is some(:ruled(signed))
    and signed.ruling is :settle_swim_off(order)
    and order.find(spot) is some(ahead)
    and swum.finish == ahead + 1
    and is_unreversed(db, event_id, swum.entry)
}

spec fn are_all_standing(standing: [SwimOff], db: State, event_id: Int) -> Bool {
  (every it in standing {
    order_in(db.history.row((event_id, it.entry))) == it.order
      and is_unreversed(db, event_id, it.entry)
  })
    and every number: Int {
      if order_in(db.history.row((event_id, number))) is not none
          and is_unreversed(db, event_id, number) {
        standing.any(it => it.entry == number)
      }
    }
}
