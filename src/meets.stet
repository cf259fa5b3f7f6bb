// The meets that the register holds, and each one at a glance.
import fields
import time
import server/backend { User }
import ../share/times { Time }
import ./access
import ./events { Declared, LaneRow, Progress }
import ./history { ShownEntry }
import ./sheet { Sheet }
import ./state { State }

pub data ListedMeet { key id: Int, name: Text, date: time.Date, is_sample: Bool }
pub data MeetList { meets: List<ListedMeet>, may_set_up: Bool }

// The meet that was added last comes first.
export query list(user: User, db: State) -> MeetList {
  MeetList { meets: newest_first(db), may_set_up: access.may(user.role, :set_up) }
}

fn newest_first(db: State) -> List<ListedMeet> {
  db.meets.all().reversed().keys().map(id => listed(db, id))
}

fn listed(db: State, id: Int) -> ListedMeet {
  meet = db.meet(id)
  ListedMeet { id, name: meet.name, date: meet.date, is_sample: meet.is_sample }
}

pub data EventSummary {
  key id: Int,
  name: Text,
  progress: Progress,
  cut: Time?,
  declared: Declared,
  corrections_to_decide: Int,
  needs_swim_off: Bool,
}

pub data MeetSwim { event_id: Int, event: Text, lane: LaneRow }

pub MeetSwim is fields.Fields

pub data MeetChange { event_id: Int, event: Text, entry: ShownEntry }

pub data Overview {
  meet: ListedMeet,
  events: List<EventSummary> = [],
  swims: List<MeetSwim> = [],
  changes: List<MeetChange> = [],  // the latest rulings and proposals, newest first
  may_set_up: Bool,
}

const changes_shown = 5

export query overview(user: User, db: State, id: Int) -> Overview { overview_of(user, db, id) }

// The meet that's nearest to the reader's own date. Any real one comes before the sample.
export query current(user: User, db: State, today: time.Date) -> Overview? {
  meet =
    try newest_first(db).min_by(it => { (it.is_sample, time.days_between(it.date, today).abs()) })

  overview_of(user, db, meet.id)
}

fn overview_of(user: User, db: State, id: Int) -> Overview {
  var shown = Overview { meet: listed(db, id), may_set_up: access.may(user.role, :set_up) }
  for event_id in db.events_of(id) {
    (event, sheet) = (db.event(event_id).name, sheet.load(db, event_id))
    shown.events.push(summary(event_id, event, sheet))
    for lane in events.lane_rows(db, user, sheet) {
      shown.swims.push(MeetSwim { event_id, event, lane })
    }

    for entry in history.newest_first(db, event_id, sheet) {
      if entry.kind is not :readings { shown.changes.push(MeetChange { event_id, event, entry }) }
    }
  }

  shown.changes.sort_with((a, b) => a.entry.signer.at > b.entry.signer.at)
  shown.changes.truncate(changes_shown)
  shown
}

fn summary(id: Int, name: Str, sheet: Sheet) -> EventSummary {
  EventSummary {
    id,
    name,
    progress: events.progress(sheet),
    cut: events.cut(sheet),
    declared: events.declared(sheet),
    corrections_to_decide: sheet.lanes.count(lane => lane.proposal is not none),
    needs_swim_off: not sheet.tied_for_last_place().is_empty(),
  }
}
