// Each account has one role, which is saved as its rank (`user.role`). Everyone who joins starts
// out waiting.
pub type Role = waiting | volunteer | caseworker | coordinator

// The gap is for roles that are added later, since a saved rank can't change its meaning.
pub table Role.rank(self) -> Int {
  :waiting     => 0
  :volunteer   => 1
  :caseworker  => 2
  :coordinator => 5
}

pub table with_rank(rank: Int) -> Role {
  1    => :volunteer
  2    => :caseworker
  5..  => :coordinator
  else => :waiting
}

claim every role: Role { with_rank(role.rank()) == role }

// Roles aren't one above another, since a caseworker doesn't repair laptops.
pub type Duty = look | repair | casework | coordinate

// The first row that matches wins.
pub table Role.may(self, duty: Duty) -> Bool {
  :waiting     | _         => false
  :coordinator | _         => true
  _            | :look     => true
  :volunteer   | :repair   => true
  :caseworker  | :casework => true
  _            | _         => false
}

// The mutations and the rules both go by that table, so neither would notice a mistake in it.
claim every role: Role {
  role.may(:look) == (role is not :waiting)
    and role.may(:repair) == (role is :volunteer | :coordinator)
    and role.may(:casework) == (role is :caseworker | :coordinator)
    and role.may(:coordinate) == (role is :coordinator)
}
