// Each account has one role, which is saved as its rank (`user.role`). An export that takes `Staff`
// in place of `User` is only for referees.

// The gap in the ranks is for roles that are added later, since a saved rank can't change its
// meaning.
pub table Role | rank: Int | title: Str {
  coach        | 0         | "Coach"
  operator     | 1         | "Timing operator"
  referee      | 5         | "Referee"
}

pub fn with_rank(rank: Int) -> Role {
  if rank >= Role.referee.rank { return :referee }
  if rank >= Role.operator.rank { :operator } else { :coach }
}
