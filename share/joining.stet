// Whether people can create their own accounts. The register names children, so the referee invites
// each person instead.
pub const anyone_may_join = false
