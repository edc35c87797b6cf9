// Whether people can create their own accounts. They can't, since a second account is a second
// vote, so the committee invites each member.
pub const anyone_may_join = false
