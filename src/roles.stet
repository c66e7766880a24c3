// Each account has one role, which is saved as its rank (`user.role`). An export that takes `Staff`
// in place of `User` refuses anyone whose rank is below a host's.

pub type Role = player | host | admin

// These are saved, so a rank can never change its meaning.
pub table Role.rank(self) -> Int {
  :player => 0
  :host   => 1
  :admin  => 5
}

// Everyone joins with rank 0, so the rules about hosts would mean nothing without this.
claim Role.player.rank() == 0 and 0 < Role.host.rank() < Role.admin.rank()

pub fn with_rank(rank: Int) -> Role {
  Role.all.filter(role => role.rank() <= rank).max_by(role => role.rank()) else :player
}
