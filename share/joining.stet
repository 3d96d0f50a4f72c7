// Whether people can create their own accounts. Visitors don't need one, and a warden invites each
// ranger.
pub const anyone_may_join = false
