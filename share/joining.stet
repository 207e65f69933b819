// Whether people can create their own accounts. If not, a coordinator has to invite each of them.
// The plan shows when people are away from home, so strangers are kept out.
pub const anyone_may_join = false
