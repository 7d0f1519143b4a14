// Each account has one role, which is saved as its rank (`user.role`). A role may do all that the
// ones below it may. An export that takes `Staff` in place of `User` is for supervisors only.

// The gap in the ranks is for roles that are added later, since a saved rank can't change its
// meaning.
pub table Role | rank: Int | title: Str {
  attendant    | 0         | "Attendant"
  leader       | 1         | "Lot leader"
  supervisor   | 5         | "Supervisor"
}

pub fn with_rank(rank: Int) -> Role {
  Role.all.filter(role => role.rank <= rank).max_by(role => role.rank) else :attendant
}
