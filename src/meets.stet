// The meets that the register holds, and the events in each.
import time
import server/backend { User }
import ./access
import ./state { State }

pub data ListedMeet { key id: Int, name: Text, date: time.Date, is_sample: Bool }
pub data MeetList { meets: List<ListedMeet>, may_set_up: Bool }

// The meet that was added last comes first.
export query list(user: User, db: State) -> MeetList {
  meets = db.meets.all().reversed().keys().map(id => listed(db, id))
  MeetList { meets, may_set_up: access.may(user.role, :set_up) }
}

fn listed(db: State, id: Int) -> ListedMeet {
  meet = db.meet(id)
  ListedMeet { id, name: meet.name, date: meet.date, is_sample: meet.is_sample }
}

pub data EventSummary { key id: Int, name: Text, swimmers: Int }
pub data Overview { meet: ListedMeet, events: List<EventSummary>, may_set_up: Bool }

export query overview(user: User, db: State, id: Int) -> Overview {
  events = db.events_of(id).map(event_id => EventSummary {
    id: event_id,
    name: db.event(event_id).name,
    swimmers: db.swims.count_under(event_id),
  })

  Overview { meet: listed(db, id), events, may_set_up: access.may(user.role, :set_up) }
}
