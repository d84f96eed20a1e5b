// What a pen judge is told on People, and when they try to delete or repeat any invitation.
pub const ask_an_admin = "You're a pen judge, so until the results are out, ask an admin to delete or repeat an invitation."
