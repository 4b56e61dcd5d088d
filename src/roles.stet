// Each account has one role, which is saved as its rank (`user.role`). A higher rank doesn't
// include a lower one: `may` says what each role does.

pub type Role = viewer | developer | supervisor | manager

// The gap is for roles that are added later, since a saved rank can't change its meaning.
pub table Role.rank(self) -> Int {
  :viewer     => 0
  :developer  => 1
  :supervisor => 2
  :manager    => 5
}

pub table with_rank(rank: Int) -> Role {
  1    => :developer
  2    => :supervisor
  5    => :manager
  else => :viewer
}

claim every role: Role { with_rank(role.rank()) == role }

pub type Duty = list_systems | plan_runs | make_changes | manage

pub table Role.may(self, duty: Duty) -> Bool {
  :developer  | :list_systems or :make_changes         => true
  :supervisor | :plan_runs                             => true
  :manager    | :list_systems or :plan_runs or :manage => true
  _           | _                                      => false
}

// Nobody who makes changes can move a run out of their way.
claim every role: Role { not (role.may(:make_changes) and role.may(:plan_runs)) }
claim not Role.developer.may(:plan_runs)
