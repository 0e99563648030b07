// Each account has one role, which is saved as its rank (`user.role`). "Staff" are the telemetry
// engineers and the admins. An export that takes `Staff` in place of `User` refuses anyone else.
import calls

pub type Role = engineer | telemetry | admin

// The gap is for roles that you add later, since a saved rank can't change its meaning.
pub table Role.rank(self) -> Int {
  :engineer  => 0
  :telemetry => 1
  :admin     => 5
}

pub table Role.may_invite(self, invitee: Role) -> Bool {
  :admin     | _         => true
  :telemetry | :engineer => true
  _          | _         => false
}

pub fn with_rank(rank: Int) -> Role {
  Role.all.filter(role => role.rank() <= rank).max_by(role => role.rank()) else :engineer
}

pub fn check_at_least(rank: Int, least: Role) {
  if rank < least.rank() { fail calls.forbidden("You aren't allowed to do that.") }
}
