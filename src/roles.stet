// Each account has one role, which is saved as its rank (`user.role`). An export that takes `Staff`
// in place of `User` refuses anyone who isn't a teacher.

pub type Role = singer | teacher

// The gap is for roles that are added later, since a saved rank can't change its meaning.
pub table Role.rank(self) -> Int {
  :singer  => 0
  :teacher => 5
}

pub fn with_rank(rank: Int) -> Role {
  if rank >= Role.teacher.rank() { :teacher } else { :singer }
}
