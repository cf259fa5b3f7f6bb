// Who may do what. Everyone who is signed in may read the register. Queries and mutations ask here
// about the rest, and don't test the user themselves.
import calls
import ../share/roles { Role }

pub type Action = set_up

// `rank` is the caller's `user.role`, or in a mutation `tx.role`.
pub fn may(rank: Int, action: Action) -> Bool { rank >= least_role(action).rank }

table least_role(action: Action) -> Role { :set_up => :referee }

table refusal(action: Action) -> Str { :set_up => "Only the referee can set up a meet." }

pub fn permit(rank: Int, action: Action) {
  if not may(rank, action) { fail calls.forbidden(refusal(action)) }
}
