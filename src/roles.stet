// Each account has one role, which is saved as its rank (`user.role`). access.stet says what each
// may do.

pub type Role = driver | clerk | supervisor | admin

// The gap is for roles that are added later, since a saved rank can't change its meaning.
pub table Role.rank(self) -> Int {
  :driver     => 0
  :clerk      => 1
  :supervisor => 2
  :admin      => 5
}

pub table with_rank(rank: Int) -> Role {
  5    => :admin
  2    => :supervisor
  1    => :clerk
  else => :driver
}

claim every role: Role { with_rank(role.rank()) == role }
