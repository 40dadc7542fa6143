// Design changes are confidential, so nobody creates their own account. An admin invites them.
pub const anyone_may_join = false
