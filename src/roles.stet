// Each account has one role, which is saved as its rank (`user.role`).

pub type Role = student | teacher | admin

// The gap leaves room for another role, since a saved rank can't change its meaning.
pub table Role.rank(self) -> Int {
  :student => 0
  :teacher => 1
  :admin   => 5
}

pub fn with_rank(rank: Int) -> Role {
  Role.all.filter(role => role.rank() <= rank).max_by(role => role.rank()) else :student
}
