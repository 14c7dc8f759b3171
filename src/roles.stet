// What a member is in a workspace, and what that lets them read.
import json { Json }
import sql { Row }

// In order of rank. Someone who has been removed is `former`. They keep their handle, so that their
// messages, and mentions of them, still name them.
pub type Role = former | guest | member | admin | owner
pub Role is Json
pub Role is Row

pub fn Role.is_at_least(self, least: Role) -> Bool { Int(self) >= Int(least) }

// The role after a merge of someone who had these roles, where none means that they weren't there.
pub table merged_role(in_host: Role?, in_incoming: Role?) -> Role {
  some(:owner)  | _                            => :owner
  some(:admin)  | _                            => :admin
  _             | some(:owner) or some(:admin) => :admin
  some(:member) | _                            => :member
  _             | some(:member)                => :member
  some(:guest)  | _                            => :guest
  _             | some(:guest)                 => :guest
  _             | _                            => :former
}
