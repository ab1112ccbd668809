// Each account has one role, which is saved as its rank (`user.role`). Catalogers are the server's
// staff, so an export that takes `Staff` in place of `User` refuses an assistant.
pub type Role = assistant | cataloger

// The gap is for roles that are added later, since a saved rank can't change its meaning.
pub table Role.rank(self) -> Int {
  :assistant => 0
  :cataloger => 5
}

pub fn is_cataloger(rank: Int) -> Bool { rank >= Role.cataloger.rank() }

pub fn with_rank(rank: Int) -> Role {
  if is_cataloger(rank) { :cataloger } else { :assistant }
}

claim every role: Role { with_rank(role.rank()) == role }
