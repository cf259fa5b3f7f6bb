// The meets that the register holds.
import time
import server/backend { Tx, User }
import ../share/words { Name }
import ./access
import ./state { Meet, State }

pub data ListedMeet { key id: Int, name: Text, date: time.Date }
pub data MeetList { meets: List<ListedMeet>, may_set_up: Bool }

// The meet that was added last comes first.
export query list(user: User, db: State) -> MeetList {
  meets = db.meets.all().reversed().map(row => {
    meet = row.value()
    ListedMeet { id: row.key(), name: meet.name, date: meet.date }
  })

  MeetList { meets, may_set_up: access.may(user.role, :set_up) }
}

export mutation add(edit db: State, edit tx: Tx, name: Name, date: time.Date) -> Int {
  access.permit(tx.role, :set_up)
  id = db.meets.size() + 1
  db.meets.insert(id, Meet { name, date })
  id
}
