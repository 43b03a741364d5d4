// Each account has one role, which is saved as its rank (`user.role`). A higher role doesn't
// include a lower one. An export that takes `Staff` in place of `User` is for managers.

// Everyone who joins is a newcomer until a manager gives them another role.
pub type Role = newcomer | photographer | editor | manager

// The gap is for roles that are added later, since a saved rank can't change its meaning.
pub table Role.rank(self) -> Int {
  :newcomer     => 0
  :photographer => 1
  :editor       => 2
  :manager      => 5
}

pub fn with_rank(rank: Int) -> Role {
  Role.all.first_where(role => role.rank() == rank) else :newcomer
}
