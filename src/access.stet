// Who may do what. Everyone who is signed in may read the register, apart from its notes. Queries
// and mutations ask here about the rest, and don't test the user themselves.
import calls
import server/backend { User }
import server/private_rows
import ../share/pool { Spot }
import ../share/roles { Role }
import ./records { Note }
import ./state { State }

pub type Action = set_up | keep_time | rule

table least_role(action: Action) -> Role {
  :set_up    => :referee
  :keep_time => :operator
  :rule      => :referee
}

table refusal(action: Action) -> Str {
  :set_up    => "Only the referee can set up a meet."
  :keep_time => "Only timing operators and the referee can do that."
  :rule      => "Only the referee can change an official result."
}

// `rank` is the caller's `user.role`, or in a mutation `tx.role`.
pub fn may(rank: Int, action: Action) -> Bool { rank >= least_role(action).rank }

pub fn permit(rank: Int, action: Action) {
  if not may(rank, action) { fail calls.forbidden(refusal(action)) }
}

// The page offers just these, so it doesn't test roles itself.
pub fn allowed(user: User) -> List<Action> { Action.all.filter(action => may(user.role, action)) }

// The club whose swimmers are this user's own. Officials have none, even if they used to coach.
pub fn club_of(db: State, user: User) -> Text? {
  if roles.with_rank(user.role) is :coach { db.coaches.get(user.id) } else { none }
}

// Returns a swim's notes, or none if they're closed to this user. That goes by the club that the
// swimmer is in now, and not the one that a note was filed under. This is the only way for a query
// or a mutation to look inside a saved note, as a claim in main.stet says.
pub fn read_notes(db: State, user: User, event_id: Int, spot: Spot) -> List<Note?>? {
  club_id = db.swim(event_id, spot).club_id
  if not may(user.role, :keep_time) and club_of(db, user) != club_id { return none }
  db.notes_on(event_id, spot).map(row => {
    stored = try row
    stored.read(private_rows.read_as(stored.owner))
  })
}
