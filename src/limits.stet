// Quotas. A merge holds both workspaces in memory, apart from their messages, so these bound it.
import error

pub const workspaces_per_creator = 100
pub const members_per_workspace = 20_000  // including former members
pub const invitations_per_workspace = 20_000
pub const channels_per_workspace = 5_000
pub const listings_per_workspace = 200_000  // one for each person who is added to each channel

// For a preview, terms, an approval or a merge. At those limits, with the longest addresses, names
// and terms, one takes about 400 MB (test/largest_preview.py).
pub const memory_for_two_workspaces = 768 << 20

// Each keeps one of the server's 16 database connections, and one owner mustn't take them all.
pub const running_merges_per_person = 4

// Fails unless one more fits.
pub fn check_room(used: Int, limit: Int, what: Literal) {
  if used >= limit {
    fail error.conflict("The limit of {limit} {what} has been reached.", code: "full")
  }
}
