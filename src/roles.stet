// Each account has one role, which is saved as its rank (`user.role`). Admins are this app's only
// staff, so an export that takes `Staff` in place of `User` refuses everyone else.

pub type Role = member | coach | admin

// The gap is for roles that are added later, since a saved rank can't change its meaning.
pub table Role.rank(self) -> Int {
  :member => 0
  :coach  => 1
  :admin  => 5
}

pub fn with_rank(rank: Int) -> Role {
  Role.all.filter(role => role.rank() <= rank).max_by(role => role.rank()) else :member
}
