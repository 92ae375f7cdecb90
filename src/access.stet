// Who may do what.

// Managers are the server's staff. Everyone else who signs in is a player.
pub const manager_role = 1

pub fn is_manager(role: Int) -> Bool { role >= manager_role }
