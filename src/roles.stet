// Each account has one role, which is saved as its rank (`user.role`). An admin is a referee too,
// so there's always one. Being an agent isn't a role, since someone can be in several teams.
pub type Role = member | referee | admin

// The gaps are for roles that are added later, since a saved rank can't change its meaning.
pub table Role.rank(self) -> Int {
  :member  => 0
  :referee => 2
  :admin   => 5
}

// The rules and the access claims compare ranks too, so they'd share a mistake here. A new account
// has rank 0.
claim 0 == Role.member.rank() and 0 < Role.referee.rank() < Role.admin.rank()

pub fn with_rank(rank: Int) -> Role {
  Role.all.filter(role => role.rank() <= rank).max_by(role => role.rank()) else :member
}
