// What a member is in a workspace, and what that lets them read.
import json { Json }
import sql { Row }

// In order of rank. Someone who has been removed is `former`. They keep their handle, so that their
// messages, and mentions of them, still name them.
pub type Role = former | guest | member | admin | owner
pub Role is Json
pub Role is Row

// One that a merge's terms can give.
pub type ChosenRole = Role where it is :guest | :member | :admin

pub fn Role.is_at_least(self, least: Role) -> Bool { Int(self) >= Int(least) }

// The role after a merge of someone who had these roles, where none means that they weren't there.
pub table merged_role(in_host: Role?, in_incoming: Role?) -> Role {
  some(:owner)  | _                            => :owner
  some(:admin)  | _                            => :admin
  _             | some(:owner) or some(:admin) => :admin
  some(:member) | _                            => :member
  _             | some(:member)                => :member
  some(:guest)  | _                            => :guest
  _             | some(:guest)                 => :guest
  _             | _                            => :former
}

// Nobody is promoted past a role that they had, and only the host's owner owns the result.
claim every in_host: Role? {
  every in_incoming: Role? {
    (merged_role(in_host, in_incoming) == :owner) == (in_host is some(:owner))
      and Int(merged_role(in_host, in_incoming))
        <= max(Int(in_host else :former), Int(in_incoming else :former))
  }
}

// The incoming owner becomes an admin, and nobody else loses rank.
claim every in_host: Role? {
  in_host is some(:owner) or merged_role(in_host, :owner) == :admin
}

claim every in_host: Role? {
  every in_incoming: Role? {
    Int(merged_role(in_host, in_incoming)) >= Int(in_host else :former)
      and Int(merged_role(in_host, in_incoming))
        >= min(Int(in_incoming else :former), Int(Role.admin))
  }
}

// Full members read every public channel. Guests read those that they're listed in, and so does
// everyone if the channel is private, even the owner.
pub table may_read(role: Role?, is_private: Bool, is_listed: Bool) -> Bool {
  none or some(:former) | _     | _    => false
  _                     | _     | true => true
  some(:guest)          | _     | _    => false
  _                     | false | _    => true
  _                     | true  | _    => false
}

// No rank opens a private channel, and a guest reads only what they've been given.
claim every role: Role? { not may_read(role, true, false) }
claim every is_private: Bool { not may_read(:guest, is_private, false) }

// A stranger reads nothing, and nor does someone who has been removed.
claim every is_private: Bool {
  every is_listed: Bool {
    not may_read(none, is_private, is_listed) and not may_read(:former, is_private, is_listed)
  }
}

// Everyone else reads what they've been added to, and full members read all that's public. Without
// this, a rule that let nobody read would keep every promise about a merge.
claim every role: Role {
  every is_private: Bool { role == :former or may_read(role, is_private, true) }
}

claim every role: Role { role is :former | :guest or may_read(role, false, false) }

// `may_read` for one role, as values that a statement can take. Each list has those values of a
// channel's `is_private` that the role reads.
pub data Reach { always: List<Bool>, if_listed: List<Bool> }

pub fn reach(role: Role) -> Reach {
  claim every is_private: Bool {
    every is_listed: Bool {
      may_read(role, is_private, is_listed)
        == (result.always.has(is_private) or (is_listed and result.if_listed.has(is_private)))
    }
  }

  Reach {
    always: [false, true].filter(is_private => may_read(role, is_private, false)),
    if_listed: [false, true].filter(is_private => may_read(role, is_private, true)),
  }
}
