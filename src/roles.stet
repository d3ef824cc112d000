// Each account has one role, which is saved as its rank (`user.role`). An export that takes `Staff`
// in place of `User` refuses anyone who isn't a teacher.

pub type Role = parent | teacher

// A saved rank can't change its meaning.
pub table Role.rank(self) -> Int {
  :parent  => 0
  :teacher => 1
}

pub fn with_rank(rank: Int) -> Role {
  if rank >= Role.teacher.rank() { :teacher } else { :parent }
}
