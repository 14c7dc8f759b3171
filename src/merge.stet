// Works out what two workspaces become when one, the incoming, is folded into the other, the host.
// Nothing here touches the database.
import ./guests { Guests, have_same_guests }
import ./names { Name, Namer }
import ./roles { ChosenRole, Role, may_read, merged_role }
import ./sides {
  Channel, ChannelId, Channels, Member, Members, Person, Workspace, agreed_role, handles_of,
  has_handle, has_name, is_full_member, names_of, role_after, role_in,
}
import ./terms { Terms, fit, handles_fit, names_fit, roles_fit }

// What a merge decides. `outcome` makes the merged workspace from it.
pub data Plan {
  members: Members,
  // Each lists only those who were added to it before the merge.
  channels: Channels,
  // For each incoming channel that's joined, the host's channel that takes its messages.
  joined: Map<ChannelId, ChannelId>,
  guests: Guests,
  // Each of `guests.brought_in` gets a place in each of these, to go on reading it. Those places
  // aren't spelled out, since terms can ask for too many to hold.
  adds_guests_to: Set<ChannelId>,
}

spec fn has_distinct_handles(members: Members) -> Bool {
  every a, first in members {
    every b, second in members { a == b or first.handle != second.handle }
  }
}

spec fn has_distinct_names(channels: Channels) -> Bool {
  every a, first in channels {
    every b, second in channels { a == b or first.name != second.name }
  }
}

// A newcomer gets the handle that was chosen for them, or else keeps theirs unless the host has it.
// A new one was nobody's on either side.
spec fn settles_handle(
  host: Members,
  incoming: Members,
  chosen: Name?,
  before: Text,
  after: Text,
) -> Bool {
  if chosen is some(handle) {
    after == handle
  } else if has_handle(host, before) {
    not has_handle(host, after) and not has_handle(incoming, after)
  } else {
    after == before
  }
}

// The same goes for the name of an incoming channel that isn't joined.
spec fn settles_name(
  host: Channels,
  incoming: Channels,
  chosen: Name?,
  before: Text,
  after: Text,
) -> Bool {
  if chosen is some(name) {
    after == name
  } else if has_name(host, before) {
    not has_name(host, after) and not has_name(incoming, after)
  } else {
    after == before
  }
}

spec fn reads(members: Members, person: Person, channel: Channel) -> Bool {
  may_read(role_in(members, person), channel.is_private, channel.listed.has(person))
}

// What a merge owes to each person, given whether they could read a channel and whether they can.
spec fn is_fair(role_now: Role?, is_private: Bool, could: Bool, can: Bool) -> Bool {
  if is_private or role_now is some(:guest) { can == could } else { can or not could }
}

// Whether they've been added to that channel of the merged workspace.
pub spec fn Plan.lists(self, id: ChannelId, person: Person) -> Bool {
  @channels.get(id) is some(channel)
    and (channel.listed.has(person) or (@adds_guests_to.has(id) and @guests.brought_in.has(person)))
}

// A channel of `side` has become the plan's channel `id`. If it's private, the same people read it.
// A guest reads it only if they did before, and nobody loses it.
spec fn keeps_access(side: Members, before: Channel, plan: Plan, id: ChannelId) -> Bool {
  plan.channels.get(id) is some(after) and every person: Person {
    is_fair(
      role_in(plan.members, person),
      before.is_private,
      reads(side, person, before),
      may_read(role_in(plan.members, person), after.is_private, plan.lists(id, person)),
    )
  }
}

spec fn is_fair_role(in_host: Role?, in_incoming: Role?, role_now: Role) -> Bool {
  usual = merged_role(in_host, in_incoming)
  if in_host is some(:owner) or in_incoming is some(:owner) or role_now == :former {
    role_now == usual
  } else {
    Int(in_host else :former) <= Int(role_now) <= Int(usual)
  }
}

spec fn are_guests_of(guests: Guests, incoming: Members, merged: Members) -> Bool {
  every person: Person {
    guests.all.has(person) == (role_in(merged, person) is some(:guest))
      and guests.brought_in.has(person)
        == (guests.all.has(person) and is_full_member(incoming, person))
  }
}

// README.md's rule for joining. It's kept apart from `can_join`, so that a slip there can't change
// it.
spec fn belong_together(ours: Channel, theirs: Channel, guests: Guests) -> Bool {
  ours.name == theirs.name
    and not ours.is_private
    and not theirs.is_private
    and have_same_guests(ours, theirs, guests)
}

spec fn is_automatic(chosen: Terms, id: ChannelId) -> Bool {
  not chosen.names.has(id) and not chosen.joins.has(id)
}

// Returns the id that a channel's messages are under after the merge.
pub fn Plan.destination(self, id: ChannelId) -> ChannelId { @joined.get(id) else id }

// Returns the merged workspace. Only call it for a plan that's within the limits.
pub fn Plan.outcome(self) -> Workspace {
  claim identical(result.members, @members)
  claim every id: ChannelId { result.channels.has(id) == @channels.has(id) }
  claim every id, channel in result.channels {
    every person: Person { channel.listed.has(person) == @lists(id, person) }
  }

  var outcome = Workspace { members: @members, channels: @channels }
  for id in @adds_guests_to {
    invariant every other: ChannelId { outcome.channels.has(other) == @channels.has(other) }
    invariant every other, channel in outcome.channels {
      every person: Person {
        channel.listed.has(person)
          == if _rest.has(other) {
            @channels[other].listed.has(person)
          } else {
            @lists(other, person)
          }
      }
    }

    outcome.channels[id].listed.add_all(@guests.brought_in)
  }

  outcome
}

// Counts the outcome's places in channels, without making it.
pub fn Plan.place_count(self) -> Int {
  @channels
    .map((id, channel) => if @adds_guests_to.has(id) {
      @guests.brought_in.size + channel.listed.count(person => not @guests.brought_in.has(person))
    } else {
      channel.listed.size
    })
    .sum()
}

spec fn message_count(channels: Channels) -> Int {
  channels.values().sum(channel => channel.messages)
}

// `suffix` goes after a handle or a channel's name that clashes.
pub fn plan(host: Workspace, incoming: Workspace, chosen: Terms, suffix: Str) -> Plan {
  proved require fit(chosen, host, incoming)
  require host.lists_only_members() and incoming.lists_only_members()
  require every id, _ in incoming.channels { not host.channels.has(id) }

  claim every id, channel in host.channels { keeps_access(host.members, channel, result, id) }

  claim every id, channel in incoming.channels {
    keeps_access(incoming.members, channel, result, result.destination(id))
  }

  claim every person, member in result.members {
    member.role == agreed_role(chosen.roles, host.members, incoming.members, person)
  }

  // No terms raise anyone, lower what they are in the host, remove them or apply to an owner.
  claim every person, member in result.members {
    is_fair_role(role_in(host.members, person), role_in(incoming.members, person), member.role)
  }

  // Every channel comes from one of those, and no private one is joined.
  claim every id, _ in result.channels {
    host.channels.has(id) or (incoming.channels.has(id) and not result.joined.has(id))
  }

  claim every id, into in result.joined {
    not incoming.channels[id].is_private and not host.channels[into].is_private
  }

  claim are_guests_of(result.guests, incoming.members, result.members)

  // Two channels are joined exactly when that was chosen, or nothing was and they belong together.
  claim every id, into in chosen.joins { result.joined.get(id) == some(into) }
  claim every id, into in result.joined {
    chosen.joins.has(id)
      or (not chosen.names.has(id)
        and belong_together(host.channels[into], incoming.channels[id], result.guests))
  }

  claim if has_distinct_names(host.channels) {
    every id, theirs in incoming.channels {
      every into, ours in host.channels {
        if is_automatic(chosen, id) and belong_together(ours, theirs, result.guests) {
          result.destination(id) == into
        }
      }
    }
  }

  claim message_count(result.channels)
    == message_count(host.channels) + message_count(incoming.channels)
  claim if has_distinct_names(host.channels) { has_distinct_names(result.channels) }

  // Nothing of the host's is renamed, and nothing else is unless it clashes or that was chosen.
  claim every id, channel in host.channels { result.channels[id].name == channel.name }
  claim if has_distinct_names(incoming.channels) {
    every id, channel in incoming.channels {
      result.joined.has(id)
        or settles_name(
          host.channels,
          incoming.channels,
          chosen.names.get(id),
          channel.name,
          result.channels[id].name,
        )
    }
  }

  claim if has_distinct_handles(incoming.members) {
    every person, member in incoming.members {
      host.members.has(person)
        or settles_handle(
          host.members,
          incoming.members,
          chosen.handles.get(person),
          member.handle,
          result.members[person].handle,
        )
    }
  }

  // A mention is shown with its person's handle, so they have to have one that's nobody else's.
  claim every person: Person {
    if has_distinct_handles(host.members)
        and (host.members.has(person) or incoming.members.has(person)) {
      result.members.get(person) is some(mentioned) and every other, member in result.members {
        other == person or member.handle != mentioned.handle
      }
    }
  }

  claim result.members
    == merge_members(host.members, incoming.members, chosen.handles, chosen.roles, suffix)

  members = merge_members(host.members, incoming.members, chosen.handles, chosen.roles, suffix)
  guests = Guests.after_merge(host.members, incoming.members, chosen.roles)
  prove are_guests_of(guests, incoming.members, members)
  joined = find_joins(host.channels, incoming.channels, chosen, guests)
  prove every id, into in joined {
    have_same_guests(host.channels[into], incoming.channels[id], guests)
  }

  channels = merge_channels(host.channels, incoming.channels, joined, chosen.names, suffix)

  // A channel is only joined to one that those who are brought in as guests are in already.
  adds_guests_to = public_and_apart(incoming.channels, joined)
  Plan { members, channels, joined, guests, adds_guests_to }
}

fn public_and_apart(incoming: Channels, joined: Map<ChannelId, ChannelId>) -> Set<ChannelId> {
  claim every id: ChannelId {
    result.has(id)
      == (incoming.get(id) is some(channel) and not channel.is_private and not joined.has(id))
  }

  var ids = Set<ChannelId>()
  for id, channel in incoming {
    if not channel.is_private and not joined.has(id) { ids.add(id) }
  }

  ids
}

// Joining shows each channel's past to the other's readers. So both have to be public, and every
// guest has to be in both or in neither.
fn can_join(ours: Channel, theirs: Channel, guests: Guests) -> Bool {
  claim result == belong_together(ours, theirs, guests)

  ours.name == theirs.name
    and not ours.is_private
    and not theirs.is_private
    and guests.are_same_in(ours, theirs, guests.shortlist(ours))
}

fn find_joins(
  host: Channels,
  incoming: Channels,
  chosen: Terms,
  guests: Guests,
) -> Map<ChannelId, ChannelId> {
  claim every id, into in chosen.joins { result.get(id) == some(into) }
  claim every id, into in result {
    chosen.joins.has(id)
      or (not chosen.names.has(id)
        and incoming.has(id)
        and host.has(into)
        and belong_together(host[into], incoming[id], guests))
  }

  claim if has_distinct_names(host) {
    every id, theirs in incoming {
      every into, ours in host {
        if is_automatic(chosen, id) and belong_together(ours, theirs, guests) {
          result.get(id) == some(into)
        }
      }
    }
  }

  var by_name = Map<Text, ChannelId>()
  for id, channel in host {
    invariant if has_distinct_names(host) {
      every into, ours in host { _rest.has(into) or by_name.get(ours.name) == some(into) }
    }

    by_name[channel.name] = id
  }

  var joined = copy chosen.joins
  for id, channel in incoming {
    invariant if has_distinct_names(host) {
      every other, theirs in incoming {
        every into, ours in host {
          if not _rest.has(other)
              and is_automatic(chosen, other)
              and belong_together(ours, theirs, guests) {
            joined.get(other) == some(into)
          }
        }
      }
    }

    if chosen.names.has(id) or chosen.joins.has(id) { continue }
    namesake = by_name.get(channel.name) else continue
    if can_join(host[namesake], channel, guests) { joined[id] = namesake }
  }

  joined
}

fn merge_channels(
  host: Channels,
  incoming: Channels,
  joined: Map<ChannelId, ChannelId>,
  chosen: Map<ChannelId, Name>,
  suffix: Str,
) -> Channels {
  proved require names_fit(chosen, host, incoming)
  proved require every id, _ in incoming { not host.has(id) }
  proved require every _, into in joined { host.has(into) }

  claim every id, before in host {
    result.get(id) is some(after) and has_same_access(before, after) and after.name == before.name
  }

  claim every id, before in incoming {
    joined.has(id) or (result.get(id) is some(after) and has_same_access(before, after))
  }

  claim every id, _ in result { host.has(id) or (incoming.has(id) and not joined.has(id)) }
  claim message_count(result) == message_count(host) + message_count(incoming)
  claim if has_distinct_names(host) { has_distinct_names(result) }
  claim if has_distinct_names(incoming) {
    every id, before in incoming {
      joined.has(id) or settles_name(host, incoming, chosen.get(id), before.name, result[id].name)
    }
  }

  var merged = copy host
  var namer = Namer(names_of(host), names_of(incoming).union(Set.of(chosen.values())), suffix)
  for id, channel in incoming {
    invariant every _, placed in merged { namer.taken.has(placed.name) }
    invariant every _, name in chosen { namer.arriving.has(name) }
    invariant if has_distinct_names(host) { has_distinct_names(merged) }
    invariant every other, _ in merged {
      host.has(other) or (incoming.has(other) and not _rest.has(other) and not joined.has(other))
    }

    invariant every other, before in host {
      merged.get(other) is some(after)
        and has_same_access(before, after)
        and after.name == before.name
    }

    invariant every other, before in incoming {
      _rest.has(other)
        or joined.has(other)
        or (merged.get(other) is some(after) and has_same_access(before, after))
    }

    invariant if has_distinct_names(incoming) {
      every other, before in incoming {
        if _rest.has(other) {
          namer.taken.has(chosen.get(other) else before.name)
            == has_name(host, chosen.get(other) else before.name)
        } else {
          joined.has(other)
            or settles_name(host, incoming, chosen.get(other), before.name, merged[other].name)
        }
      }
    }

    invariant message_count(merged) + _rest.entry_list().sum(left => left.value.messages)
      == message_count(host) + message_count(incoming)

    if joined.get(id) is some(into) {
      merged[into].messages += channel.messages
    } else {
      merged[id] = Channel { ..channel, name: namer.assign(chosen.get(id) else channel.name) }
    }
  }

  merged
}

spec fn has_same_access(a: Channel, b: Channel) -> Bool {
  a.is_private == b.is_private and identical(a.listed, b.listed)
}

fn merge_members(
  host: Members,
  incoming: Members,
  chosen: Map<Person, Name>,
  roles: Map<Person, ChosenRole>,
  suffix: Str,
) -> Members {
  proved require handles_fit(chosen, host, incoming)
  proved require roles_fit(roles, host, incoming)

  // Everyone is still there, and nobody else is.
  claim every person: Person {
    result.has(person) == (host.has(person) or incoming.has(person))
  }

  claim every person, member in result { member.role == agreed_role(roles, host, incoming, person) }

  // The host's members keep their handles, and nobody comes to share one.
  claim every person, member in host { result[person].handle == member.handle }
  claim if has_distinct_handles(host) { has_distinct_handles(result) }
  claim if has_distinct_handles(incoming) {
    every person, member in incoming {
      host.has(person)
        or settles_handle(host, incoming, chosen.get(person), member.handle, result[person].handle)
    }
  }

  var merged = copy host
  var namer = Namer(handles_of(host), handles_of(incoming).union(Set.of(chosen.values())), suffix)
  for person, member in incoming {
    invariant every _, placed in merged { namer.taken.has(placed.handle) }
    invariant every _, handle in chosen { namer.arriving.has(handle) }
    invariant every known, before in host {
      merged.has(known) and merged[known].handle == before.handle
    }

    invariant every other, _ in merged {
      host.has(other) or (incoming.has(other) and not _rest.has(other))
    }

    invariant every other, _ in incoming { _rest.has(other) or merged.has(other) }
    invariant every other, placed in merged {
      _rest.has(other) or placed.role == agreed_role(roles, host, incoming, other)
    }

    invariant if has_distinct_handles(incoming) {
      every other, before in incoming {
        if _rest.has(other) {
          namer.taken.has(chosen.get(other) else before.handle)
            == has_handle(host, chosen.get(other) else before.handle)
        } else {
          host.has(other)
            or settles_handle(
              host,
              incoming,
              chosen.get(other),
              before.handle,
              merged[other].handle,
            )
        }
      }
    }

    handle = if host.get(person) is some(known) {
      copy known.handle
    } else {
      namer.assign(chosen.get(person) else member.handle)
    }

    merged[person] = Member { handle, role: role_after(host, incoming, roles, person) }
  }

  merged
}
