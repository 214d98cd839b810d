// What the page calls things.
import ../../src/roles { Role }
import ../../src/state { Category }

pub table role(of: Role) -> Str {
  :driver     => "Driver"
  :clerk      => "Clerk"
  :supervisor => "Supervisor"
  :admin      => "Admin"
}

pub table category(of: Category) -> Str {
  :drinks => "Drinks"
  :soap   => "Soap"
  :other  => "Other"
}
