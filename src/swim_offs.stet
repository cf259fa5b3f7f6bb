// An event's swim-offs, as its history has them.
import ../share/pool { Spot }
import ./records { Result, SwimOffFinish }
import ./state { State }

// `entry` and `reversal` are the numbers of the entries that signed it and undid it.
pub data SwimOff { entry: Int, reversal: Int?, order: List<Spot> }

pub fn oldest_first(db: State, event_id: Int) -> List<SwimOff> {
  var all = List<SwimOff>()
  for row in db.history.all().under(event_id) {
    :ruled(decision) = row.value().deed else continue
    if decision.ruling is :settle_swim_off(order) {
      all.push(SwimOff { entry: row.key().1, reversal: none, order })
    }

    for edit earlier in all {
      if decision.answers == earlier.entry { earlier.reversal = row.key().1 }
    }
  }

  all
}

// The one that a tie goes by, just after that entry.
pub fn deciding(all: [SwimOff], number: Int, tied: [Spot]) -> Int? {
  all.last_where(it => {
    it.entry <= number < (it.reversal else Int.max_value()) and tied.all(spot => it.order.has(spot))
  })?.entry
}

// The swim-offs that the event's upgraded results get back. If the earlier version ever left a tie
// level that one of them should have settled, there are none, since that could now move a swimmer
// with no entry.
pub fn to_recall(db: State, event_id: Int) -> List<SwimOff> {
  if not db.results.all().under(event_id).values().any(it => it.is_upgraded) { return [] }
  all = oldest_first(db, event_id)
  if all.size < 2 or was_one_passed_over(db, event_id, all) { return [] }
  all.filter(it => it.reversal is none)
}

fn was_one_passed_over(db: State, event_id: Int, all: [SwimOff]) -> Bool {
  var places = Map<Spot, Int?>()
  for row in db.history.all().under(event_id) {
    if row.value().deed is not :ruled(_) { continue }
    for effect in row.value().effects { places[effect.spot] = effect.after.place }

    var sharing = Map<Int, List<Spot>>()
    for spot, place in places { sharing.get_or_insert(place else continue, []).push(spot) }
    if sharing.any((_, tied) => tied.size > 1 and deciding(all, row.key().1, tied) is not none) {
      return true
    }
  }

  false
}

// A lane's saved result, with the swim-offs that it had no room for if it has been upgraded.
pub fn recalled(saved: Result?, spot: Spot, to_recall: [SwimOff]) -> Result? {
  claim is_recall_of(result, saved)

  var complete = copy (try saved)
  if complete.is_upgraded and not to_recall.is_empty() {
    complete.swim_offs = to_recall.filter_map(it => {
      SwimOffFinish { entry: it.entry, finish: try it.order.find(spot) + 1 }
    })
  }

  Result { ..complete, is_upgraded: false }
}

pub spec fn is_recall_of(complete: Result?, saved: Result?) -> Bool {
  row = saved else return complete is none
  if not row.is_upgraded { return complete == row }
  complete is some(it) and Result { ..it, swim_offs: row.swim_offs, is_upgraded: true } == row
}
