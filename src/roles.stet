// What a member is in a workspace, and what that lets them read.
import json { Json }
import sql { Row }

// In order of rank. Someone who has been removed is `former`. They keep their handle, so that their
// messages, and mentions of them, still name them.
pub type Role = former | guest | member | admin | owner
pub Role is Json
pub Role is Row

pub fn Role.is_at_least(self, least: Role) -> Bool { Int(self) >= Int(least) }

// The role after a merge of someone who had these roles, where none means that they weren't there.
pub table merged_role(in_host: Role?, in_incoming: Role?) -> Role {
  some(:owner)  | _                            => :owner
  some(:admin)  | _                            => :admin
  _             | some(:owner) or some(:admin) => :admin
  some(:member) | _                            => :member
  _             | some(:member)                => :member
  some(:guest)  | _                            => :guest
  _             | some(:guest)                 => :guest
  _             | _                            => :former
}

// Nobody is promoted past a role that they had, and only the host's owner owns the result.
claim every in_host: Role? {
  every in_incoming: Role? {
    (merged_role(in_host, in_incoming) == :owner) == (in_host is some(:owner))
      and Int(merged_role(in_host, in_incoming))
        <= max(Int(in_host else :former), Int(in_incoming else :former))
  }
}

// Full members read every public channel. Guests read those that they're listed in, and so does
// everyone if the channel is private, even the owner.
pub table may_read(role: Role?, is_private: Bool, is_listed: Bool) -> Bool {
  none or some(:former) | _     | _    => false
  _                     | _     | true => true
  some(:guest)          | _     | _    => false
  _                     | false | _    => true
  _                     | true  | _    => false
}

// No rank opens a private channel, and a guest reads only what they've been given.
claim every role: Role? { not may_read(role, true, false) }
claim every is_private: Bool { not may_read(:guest, is_private, false) }
