// Each account has one role, which is saved as its rank (`user.role`). An export that takes `Staff`
// in place of `User` refuses anyone but an organizer.

pub type Role = relative | organizer

// The gap is for roles that are added later, since a saved rank can't change its meaning.
pub table Role.rank(self) -> Int {
  :relative  => 0
  :organizer => 5
}

pub fn is_organizer(rank: Int) -> Bool {
  claim result == (rank >= 5)

  rank >= Role.organizer.rank()
}
