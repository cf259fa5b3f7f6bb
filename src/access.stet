// Who may do what. Everyone who is signed in may read the register. Queries and mutations ask here
// about the rest, and don't test the user themselves.
import calls
import server/backend { User }
import ../share/roles { Role }

pub type Action = set_up | keep_time | rule

table least_role(action: Action) -> Role {
  :set_up    => :referee
  :keep_time => :operator
  :rule      => :referee
}

table refusal(action: Action) -> Str {
  :set_up    => "Only the referee can set up a meet."
  :keep_time => "Only timing operators and the referee can do that."
  :rule      => "Only the referee can change an official result."
}

// `rank` is the caller's `user.role`, or in a mutation `tx.role`.
pub fn may(rank: Int, action: Action) -> Bool { rank >= least_role(action).rank }

pub fn permit(rank: Int, action: Action) {
  if not may(rank, action) { fail calls.forbidden(refusal(action)) }
}

// The page offers just these, so it doesn't test roles itself.
pub fn allowed(user: User) -> List<Action> { Action.all.filter(action => may(user.role, action)) }
