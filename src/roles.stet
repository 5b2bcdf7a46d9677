// Each account has one role, which is saved as its rank (`user.role`). An export that takes `Staff`
// in place of `User` refuses anyone whose rank is below a lead's.
import calls

pub type Role = forecaster | lead | admin

// The gap is for roles that you add later, since a saved rank can't change its meaning.
pub table Role.rank(self) -> Int {
  :forecaster => 0
  :lead       => 1
  :admin      => 5
}

// The rules and the code both go by these, and an account that joins by itself has rank 0.
pub proof fn ranks_are_in_order() {
  claim 0 == Role.forecaster.rank() < Role.lead.rank() < Role.admin.rank()
}

pub fn with_rank(rank: Int) -> Role {
  Role.all.filter(role => role.rank() <= rank).max_by(role => role.rank()) else :forecaster
}

pub fn check_at_least(rank: Int, least: Role) {
  if rank < least.rank() { fail calls.forbidden("You aren't allowed to do that.") }
}
