// Each account has one role, which is saved as its rank (`user.role`). An export that takes `Staff`
// in place of `User` is for supervisors and admins, and refuses counters.
import calls

pub type Role = counter | supervisor | admin

// The gap is for roles that are added later, since a saved rank can't change its meaning.
pub table Role.rank(self) -> Int {
  :counter    => 0
  :supervisor => 1
  :admin      => 5
}

pub table Role.with_article(self) -> Str {
  :counter    => "a counter"
  :supervisor => "a supervisor"
  :admin      => "an admin"
}

pub fn with_rank(rank: Int) -> Role {
  Role.all.filter(role => role.rank() <= rank).max_by(role => role.rank()) else :counter
}

pub fn is_supervisor(rank: Int) -> Bool {
  // The rules and the mutations both ask this, so only this claim would notice a mistake in it.
  claim every role: Role {
    if rank == role.rank() { result == (role is not :counter) }
  }

  rank >= Role.supervisor.rank()
}

pub fn check_at_least(rank: Int, least: Role) {
  if rank < least.rank() { fail calls.forbidden("You aren't allowed to do that.") }
}
