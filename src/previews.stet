// What both owners are shown of a merge before they agree to it. Nothing here touches the database.
import json { Json }
import ./changes { FormerSeat }
import ./merge { Channel, ChannelId, Member, Members, Person, Plan, Workspace, role_in }
import ./roles { Role }

// A merge that could be made.
pub data Draft {
  host_name: Text,
  incoming_name: Text,
  host: Workspace,
  incoming: Workspace,
  plan: Plan,
}

pub data Preview is Json { members: List<ShownMember>, channels: List<ShownChannel> }

pub fn Draft.preview(self, emails: Map<Person, Text>) -> Preview {
  Preview { members: @members(emails), channels: @host_channels() + @incoming_channels() }
}

// ## Members

pub type Flag = renamed | returns | guest_promoted

pub data ShownMember {
  person: Person,
  email: Text,
  was: List<FormerSeat>,
  handle: Text,
  role: Role,
  flags: List<Flag>,
}

fn Draft.members(self, emails: Map<Person, Text>) -> List<ShownMember> {
  var shown = @plan.merged.members.map((person, after) => {
    was = @seats(person)
    ShownMember {
      person,
      email: emails[person],
      was,
      handle: after.handle,
      role: after.role,
      flags: Flag.all.filter(flag => was.any(seat => flag.applies(seat, after))),
    }
  })

  shown.sort_by(member => member.handle[..])
  shown
}

fn Draft.seats(self, person: Str) -> List<FormerSeat> {
  var seats = List<FormerSeat>()
  if @host.members.get(person) is some(member) {
    seats.push(FormerSeat { workspace: @host_name, handle: member.handle, role: member.role })
  }

  if @incoming.members.get(person) is some(member) {
    seats.push(FormerSeat { workspace: @incoming_name, handle: member.handle, role: member.role })
  }

  seats
}

fn Flag.applies(self, seat: FormerSeat, after: Member) -> Bool {
  match self {
    :renamed => seat.handle != after.handle
    :returns => seat.role == :former and after.role != :former
    :guest_promoted => seat.role == :guest and after.role.is_at_least(:member)
  }
}

// ## Channels

// Why an incoming channel joins nothing, though the host has one of its name.
pub type Reason = name_taken | guests_differ

pub data ShownChannel {
  id: ChannelId,
  workspace: Text,
  name: Text,
  new_name: Text,
  joins: ChannelId?,
  reason: Reason?? = none,
  guests: List<Person>?? = none,
}

pub ShownChannel is Json { writes_null = true }

fn Draft.host_channels(self) -> List<ShownChannel> {
  @host.channels.filter_map((id, channel) => @show(@host_name, id, channel))
}

fn Draft.incoming_channels(self) -> List<ShownChannel> {
  by_name = Map.of_pairs(@host.channels.map((id, channel) => (Text(channel.name), id)))
  @incoming.channels.filter_map((id, channel) => {
    var shown = try @show(@incoming_name, id, channel)
    if shown.joins is none and by_name.get(channel.name) is some(namesake_id) {
      namesake = @host.channels[namesake_id]
      if namesake.is_private {
        shown.reason = some(:name_taken)
      } else {
        shown.reason = some(:guests_differ)
        shown.guests = some(guests_in_just_one(namesake, channel, @plan.merged.members))
      }
    }

    shown
  })
}

// Returns none for a private channel.
fn Draft.show(self, workspace: Str, id: ChannelId, channel: Channel) -> ShownChannel? {
  if channel.is_private { return none }
  ShownChannel {
    id,
    workspace,
    name: channel.name,
    new_name: @plan.merged.channels[@plan.destination(id)].name,
    joins: @plan.joined.get(id),
  }
}

fn guests_in_just_one(ours: Channel, theirs: Channel, merged: Members) -> List<Person> {
  ours.listed.union(theirs.listed)
    .filter(person => ours.listed.has(person) != theirs.listed.has(person))
    .filter(person => role_in(merged, person) is some(:guest))
    .keys()
    .sorted()
}
