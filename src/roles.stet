// Each account has one role, which is saved as its rank (`user.role`). An export that takes `Staff`
// in place of `User` refuses anyone who isn't a teacher.

pub type Role = singer | teacher

// The gap is for roles that are added later, since a saved rank can't change its meaning.
pub table Role.rank(self) -> Int {
  :singer  => 0
  :teacher => 5
}

// This goes by rank alone, so it's true of a teacher who is disabled or only invited. A caller is
// neither, since those can't sign in.
pub fn is_teacher(rank: Int) -> Bool { rank >= Role.teacher.rank() }

pub fn with_rank(rank: Int) -> Role {
  if is_teacher(rank) { :teacher } else { :singer }
}
