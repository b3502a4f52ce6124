// Each account has one role, which is saved as its rank (`user.role`). An export that takes `Staff`
// in place of `User` refuses anyone whose rank is below a planner's.
import calls

pub type Role = principal | planner | admin

// The gap is for roles that you add later, since a saved rank can't change its meaning.
pub table Role.rank(self) -> Int {
  :principal => 0
  :planner   => 1
  :admin     => 5
}

pub fn with_rank(rank: Int) -> Role {
  Role.all.filter(role => role.rank() <= rank).max_by(role => role.rank()) else :principal
}

pub fn check_at_least(rank: Int, least: Role) {
  if rank < least.rank() { fail calls.forbidden("You aren't allowed to do that.") }
}

// An admin can do all that a planner can.
pub fn is_planner(rank: Int) -> Bool {
  claim every role: Role {
    if rank == role.rank() { result == (role is :planner | :admin) }
  }

  // A new account has rank 0, and so does a change that nobody is signed in for.
  claim result == (rank > 0)

  rank >= Role.planner.rank()
}
