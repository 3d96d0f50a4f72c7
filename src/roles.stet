// Each account has one role, which is saved as its rank (`user.role`). An export that takes `Staff`
// in place of `User` refuses anyone but a warden.

// An account whose role is `visitor` can do no more than someone who has none.
pub type Role = visitor | ranger | warden

// The gap is for roles that are added later, since a saved rank can't change its meaning.
pub table Role.rank(self) -> Int {
  :visitor => 0
  :ranger  => 1
  :warden  => 5
}

pub fn with_rank(rank: Int) -> Role {
  Role.all.filter(role => role.rank() <= rank).max_by(role => role.rank()) else :visitor
}
