// Whether people can create their own accounts. They can't, since every account sees the shop's
// stock and its customers. A cataloger invites each of them.
pub const anyone_may_join = false
