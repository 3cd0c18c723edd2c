// Each account has one role, which is saved as its rank (`user.role`). A role may do all that those
// below it may. An export that takes `Staff` in place of `User` is for supervisors alone.

pub table Role | label: Str {
  driver       | "Driver"
  marshal      | "Marshal"
  supervisor   | "Supervisor"
}

// The gap is for roles that are added later, since a saved rank can't change its meaning.
pub table Role.rank(self) -> Int {
  :driver     => 0
  :marshal    => 1
  :supervisor => 5
}

// The rules and the code both go by these ranks, so only this would notice two that were mixed up.
// A new account's rank is 0.
claim 0 == Role.driver.rank() < Role.marshal.rank() < Role.supervisor.rank()

pub fn with_rank(rank: Int) -> Role {
  if rank >= Role.supervisor.rank() { return :supervisor }
  if rank >= Role.marshal.rank() { :marshal } else { :driver }
}
