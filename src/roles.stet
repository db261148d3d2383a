// Each account has one role, which is saved as its rank (`user.role`). An export that takes `Staff`
// in place of `User` refuses anyone whose rank is below an official's.
import calls

pub type Role = secretary | official | admin

// Accounts are saved with these numbers, so a role's number can't change.
pub table Role.rank(self) -> Int {
  :secretary => 0
  :official  => 1
  :admin     => 5
}

pub fn with_rank(rank: Int) -> Role {
  Role.all.filter(role => role.rank() <= rank).max_by(role => role.rank()) else :secretary
}

pub fn is_official(rank: Int) -> Bool { rank >= Role.official.rank() }

pub fn check_at_least(rank: Int, least: Role) {
  if rank < least.rank() { fail calls.forbidden("You aren't allowed to do that.") }
}
