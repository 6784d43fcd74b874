// Each account has one role, which is saved as its rank (`user.role`). An export that takes `Staff`
// in place of `User` refuses anyone who isn't a teacher.
import server/members { Member }

pub type Role = singer | teacher

// The gap is for roles that are added later, since a saved rank can't change its meaning.
pub table Role.rank(self) -> Int {
  :singer  => 0
  :teacher => 5
}

pub fn with_rank(rank: Int) -> Role {
  if rank >= Role.teacher.rank() { :teacher } else { :singer }
}

// Someone who is only invited to be a teacher isn't one yet. One who is disabled still is.
pub fn is_teacher(member: Member) -> Bool {
  with_rank(member.role) is :teacher and not member.invited
}
