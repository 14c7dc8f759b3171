// One side of a merge, which is a workspace as plain values. Nothing here touches the database.
import ./names { Name }
import ./roles { ChosenRole, Role, merged_role }

// An account's id. Each stands for one verified email address, so members match if this does.
pub type Person = Text

pub data Member { handle: Name, role: Role }
pub type Members = Map<Person, Member>

pub type ChannelId = Int
pub data Channel { name: Name, is_private: Bool, listed: Set<Person>, messages: Int }
pub type Channels = Map<ChannelId, Channel>

pub data Workspace { members: Members, channels: Channels }

pub fn Workspace.lists_only_members(self) -> Bool {
  every _, channel in @channels {
    channel.listed.all(person => role_in(@members, person) is some(role) and role != :former)
  }
}

// ## Names

pub spec fn has_handle(members: Members, handle: Text) -> Bool {
  any _, member in members { member.handle == handle }
}

pub spec fn has_name(channels: Channels, name: Text) -> Bool {
  any _, channel in channels { channel.name == name }
}

pub fn handles_of(members: Members) -> Set<Text> {
  claim every _, member in members { result.has(member.handle) }
  claim every handle in result { has_handle(members, handle) }

  var handles = Set<Text>()
  for _, member in members { handles.add(member.handle) }
  handles
}

pub fn names_of(channels: Channels) -> Set<Text> {
  claim every _, channel in channels { result.has(channel.name) }
  claim every name in result { has_name(channels, name) }

  var taken = Set<Text>()
  for _, channel in channels { taken.add(channel.name) }
  taken
}

// ## Roles

pub fn role_in(members: Members, person: Str) -> Role? { members.get(person)?.role }

pub spec fn is_full_member(members: Members, person: Person) -> Bool {
  role_in(members, person) is some(:member) | some(:admin) | some(:owner)
}

// The role that someone has afterward.
pub spec fn agreed_role(
  roles: Map<Person, ChosenRole>,
  host: Members,
  incoming: Members,
  person: Person,
) -> Role {
  if roles.has(person) {
    roles[person]
  } else {
    merged_role(role_in(host, person), role_in(incoming, person))
  }
}

pub fn role_after(
  host: Members,
  incoming: Members,
  chosen: Map<Person, ChosenRole>,
  person: Person,
) -> Role {
  claim result == agreed_role(chosen, host, incoming, person)

  if chosen.get(person) is some(role) { return role }
  merged_role(role_in(host, person), role_in(incoming, person))
}
