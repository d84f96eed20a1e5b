// Whether people can create their own accounts. If not, staff have to invite each of them.
pub const anyone_may_join = true

// What a pen judge is told, whichever invitation it is.
pub const ask_an_admin = "You're a pen judge, so until the results are out, ask an admin to delete or repeat an invitation."
