// Each account has one role, which is saved as its rank (`user.role`). A higher rank doesn't
// include a lower one's duties: an admin gives out roles, but can't vouch for a section.

// The gap in the ranks is for later roles, since a saved rank can't change its meaning.
pub table Role    | rank: Int | label: Str {
  reader          | 0         | "Reader"
  writer          | 1         | "Writer"
  engineer        | 2         | "Engineer"
  engineer_writer | 3         | "Engineer-writer"
  admin           | 9         | "Admin"
}

pub table with_rank(rank: Int) -> Role {
  1    => :writer
  2    => :engineer
  3    => :engineer_writer
  9    => :admin
  else => :reader
}

claim every role: Role { with_rank(role.rank) == role }
claim every rank: Int { with_rank(rank) is :reader or with_rank(rank).rank == rank }

pub type Duty = list_parts | write | vouch | manage_people

pub table Role.may(self, duty: Duty) -> Bool {
  :reader                               | _              => false
  _                                     | :list_parts    => true
  :writer or :engineer_writer or :admin | :write         => true
  :engineer or :engineer_writer         | :vouch         => true
  :admin                                | :manage_people => true
  _                                     | _              => false
}

// The rules and the mutations both ask `may`, so only these would notice a mistake in it.
claim every role: Role { role.may(:list_parts) == (role is not :reader) }

claim every role: Role {
  role.may(:write) == (role is :writer | :engineer_writer | :admin)
}

claim every role: Role { role.may(:manage_people) == (role is :admin) }
claim every role: Role { role.may(:vouch) == (role is :engineer | :engineer_writer) }
