// What the owners have chosen for a merge, and which of those choices can be followed.
import error
import json { Json }
import ./guests { Guests, Shortlist, is_shortlist }
import ./names { Name }
import ./roles { ChosenRole, Role, merged_role }
import ./sides {
  ChannelId, Channels, Members, Person, Workspace, agreed_role, handles_of, has_handle, has_name,
  is_full_member, names_of, role_in,
}

// Each key is one of the incoming workspace's people or channels, but a role's may be the host's.
pub data Terms {
  handles: Map<Person, Name> = Map(),
  names: Map<ChannelId, Name> = Map(),
  joins: Map<ChannelId, ChannelId> = Map(),
  roles: Map<Person, ChosenRole> = Map(),
}

pub Terms is Json { is_saved = true }

pub type Code = not_found | role_not_allowed | host_member | name_taken | guests_differ | full

// It has the person or the channel whose choice can't be followed, unless it's `full`.
pub data Problem is Json { code: Code, person: Person? = none, channel: ChannelId? = none }

pub fn Problem.refusal(self) -> error.Error {
  match @code {
    :not_found => error.not_found()
    :role_not_allowed =>
      error.conflict("That person can't have that role.", code: "role_not_allowed")
    :host_member => error.conflict("The host has had that person.", code: "host_member")
    :name_taken => error.conflict("That handle or name is another's.", code: "name_taken")
    :guests_differ => error.conflict("Those channels' guests differ.", code: "guests_differ")
    :full => error.conflict("The merged workspace would be over a limit.", code: "full")
  }
}

// ## As a client writes them

// A JSON object's keys are text, even if they're channels' ids.
pub data Written is Json {
  handles: Map<Person, Name> = Map(),
  names: Map<Text, Name> = Map(),
  joins: Map<Text, ChannelId> = Map(),
  roles: Map<Person, ChosenRole> = Map(),
}

// The result is sorted, so that the order of the keys doesn't change a preview's version.
pub fn Written.terms(self) -> Terms {
  error.check(
    @names.all((id, _) => not @joins.has(id)),
    "A channel can't be both named and joined.",
  )
  Terms {
    handles: Map.of_pairs(@handles.map((person, handle) => (copy person, copy handle)).sorted()),
    names: Map.of_pairs(@names.map((id, name) => (channel_id(id), copy name)).sorted()),
    joins: Map.of_pairs(@joins.map((id, into) => (channel_id(id), into)).sorted()),
    roles: Map.of(@roles.keys().sorted(), person => (copy person, @roles[person])),
  }
}

// An id has one spelling, so "04" can't make a second choice for channel 4.
fn channel_id(key: Str) -> ChannelId {
  if key.to_int() is some(id) and "{id}" == key { id } else { fail error.not_found() }
}

pub fn Terms.written(self) -> Written {
  Written {
    handles: @handles,
    names: Map.of_pairs(@names.map((id, name) => (Text("{id}"), copy name))),
    joins: Map.of_pairs(@joins.map((id, into) => (Text("{id}"), into))),
    roles: @roles,
  }
}

// ## The rules for a choice

spec fn may_have_role(in_host: Role?, in_incoming: Role?, role: Role) -> Bool {
  (in_host is not none or in_incoming is not none)
    and in_host is not some(:owner)
    and in_incoming is not some(:owner)
    and Int(in_host else :former) <= Int(role) <= Int(merged_role(in_host, in_incoming))
}

spec fn may_have_handle(host: Members, incoming: Members, person: Person, handle: Text) -> Bool {
  incoming.get(person) is some(member)
    and not host.has(person)
    and not has_handle(host, handle)
    and (member.handle == handle or not has_handle(incoming, handle))
}

spec fn may_have_name(host: Channels, incoming: Channels, id: ChannelId, name: Text) -> Bool {
  incoming.get(id) is some(channel)
    and not channel.is_private
    and not has_name(host, name)
    and (channel.name == name or not has_name(incoming, name))
}

spec fn may_join(
  roles: Map<Person, ChosenRole>,
  host: Workspace,
  incoming: Workspace,
  id: ChannelId,
  into: ChannelId,
) -> Bool {
  incoming.channels.get(id) is some(theirs)
    and host.channels.get(into) is some(ours)
    and not theirs.is_private
    and not ours.is_private
    and every person: Person {
      if agreed_role(roles, host.members, incoming.members, person) == :guest {
        ours.listed.has(person)
          == (theirs.listed.has(person) or is_full_member(incoming.members, person))
      }
    }
}

pub spec fn roles_fit(roles: Map<Person, ChosenRole>, host: Members, incoming: Members) -> Bool {
  every person, role in roles {
    may_have_role(role_in(host, person), role_in(incoming, person), role)
  }
}

pub spec fn handles_fit(handles: Map<Person, Name>, host: Members, incoming: Members) -> Bool {
  every person, handle in handles {
    may_have_handle(host, incoming, person, handle)
      and every other, chosen in handles { other == person or chosen != handle }
  }
}

pub spec fn names_fit(names: Map<ChannelId, Name>, host: Channels, incoming: Channels) -> Bool {
  every id, name in names {
    may_have_name(host, incoming, id, name)
      and every other, chosen in names { other == id or chosen != name }
  }
}

spec fn joins_fit(
  joins: Map<ChannelId, ChannelId>,
  roles: Map<Person, ChosenRole>,
  host: Workspace,
  incoming: Workspace,
) -> Bool {
  every id, into in joins { may_join(roles, host, incoming, id, into) }
}

pub spec fn fit(terms: Terms, host: Workspace, incoming: Workspace) -> Bool {
  handles_fit(terms.handles, host.members, incoming.members)
    and names_fit(terms.names, host.channels, incoming.channels)
    and joins_fit(terms.joins, terms.roles, host, incoming)
    and roles_fit(terms.roles, host.members, incoming.members)
}

pub spec fn has_choices_of(terms: Terms, other: Terms) -> Bool {
  (every person, handle in other.handles { terms.handles.get(person) == some(handle) })
    and (every id, name in other.names { terms.names.get(id) == some(name) })
    and (every id, into in other.joins { terms.joins.get(id) == some(into) })
    and (every person, role in other.roles { terms.roles.get(person) == some(role) })
}

// ## Applying them

// Fails unless every choice can be followed. Of several bad ones, the refusal is for the first that
// has the lowest `precedence`.
pub fn Terms.check(self, host: Workspace, incoming: Workspace) {
  (_, problems) = @sift(host, incoming)
  if problems.min_by(problem => precedence(problem.code)) is some(first) { fail first.refusal() }
}

table precedence(code: Code) -> Int {
  :not_found        => 1
  :role_not_allowed => 2
  :host_member or :name_taken or :guests_differ or :full => 3
}

// Returns the choices that can be followed, and a problem for each of the rest. A preview lists
// those as they come here: roles, handles, names and then joins.
pub fn Terms.sift(self, host: Workspace, incoming: Workspace) -> (Terms, List<Problem>) {
  claim fit(result.0, host, incoming)

  // Terms that keep the rules have no problems, and then no choice is dropped.
  claim if fit(self, host, incoming) { result.1.is_empty() }
  claim if result.1.is_empty() { has_choices_of(result.0, self) }
  claim has_choices_of(self, result.0)

  var problems = List<Problem>()
  roles = sift_roles(@roles, host.members, incoming.members, edit problems)
  handles = sift_handles(@handles, host.members, incoming.members, edit problems)
  names = sift_names(@names, host.channels, incoming.channels, edit problems)
  joins = sift_joins(@joins, roles, host, incoming, edit problems)
  (Terms { handles, names, joins, roles }, problems)
}

fn sift_roles(
  wanted: Map<Person, ChosenRole>,
  host: Members,
  incoming: Members,
  edit problems: List<Problem>,
) -> Map<Person, ChosenRole> {
  claim roles_fit(result, host, incoming)
  claim every person, role in result { wanted.get(person) == some(role) }
  claim problems.size >= (old problems).size
  claim if roles_fit(wanted, host, incoming) { problems.size == (old problems).size }
  claim if problems.size == (old problems).size {
    every person, _ in wanted { result.has(person) }
  }

  var kept = Map<Person, ChosenRole>()
  for person, role in wanted {
    invariant roles_fit(kept, host, incoming)
    invariant every other, choice in kept { wanted.get(other) == some(choice) }
    invariant if roles_fit(wanted, host, incoming) { problems.size == (old problems).size }
    invariant if problems.size == (old problems).size {
      every other, _ in wanted { _rest.has(other) or kept.has(other) }
    }

    if not host.has(person) and not incoming.has(person) {
      problems.push(Problem { code: :not_found, person })
    } else if not is_allowed(role, role_in(host, person), role_in(incoming, person)) {
      problems.push(Problem { code: :role_not_allowed, person })
    } else {
      kept[person] = role
    }
  }

  kept
}

fn is_allowed(role: Role, in_host: Role?, in_incoming: Role?) -> Bool {
  in_host is not some(:owner)
    and in_incoming is not some(:owner)
    and role.is_at_least(in_host else :former)
    and merged_role(in_host, in_incoming).is_at_least(role)
}

fn sift_handles(
  wanted: Map<Person, Name>,
  host: Members,
  incoming: Members,
  edit problems: List<Problem>,
) -> Map<Person, Name> {
  claim handles_fit(result, host, incoming)
  claim every person, handle in result { wanted.get(person) == some(handle) }
  claim problems.size >= (old problems).size
  claim if handles_fit(wanted, host, incoming) { problems.size == (old problems).size }
  claim if problems.size == (old problems).size {
    every person, _ in wanted { result.has(person) }
  }

  (ours, theirs) = (handles_of(host), handles_of(incoming))
  var kept = Map<Person, Name>(), chosen = Set<Text>()
  for person, handle in wanted {
    invariant handles_fit(kept, host, incoming)
    invariant every other, choice in kept {
      wanted.get(other) == some(choice) and not _rest.has(other)
    }

    invariant every _, choice in kept { chosen.has(choice) }
    invariant every choice in chosen {
      any other, made in wanted { made == choice and not _rest.has(other) }
    }

    invariant problems.size >= (old problems).size
    invariant if handles_fit(wanted, host, incoming) { problems.size == (old problems).size }
    invariant if problems.size == (old problems).size {
      every other, _ in wanted { _rest.has(other) or kept.has(other) }
    }

    if host.has(person) {
      problems.push(Problem { code: :host_member, person })
    } else if not incoming.has(person) {
      problems.push(Problem { code: :not_found, person })
    } else if chosen.has(handle) or is_anothers(handle, incoming[person].handle, ours, theirs) {
      problems.push(Problem { code: :name_taken, person })
    } else {
      kept[person] = handle
      chosen.add(handle)
    }
  }

  kept
}

fn sift_names(
  wanted: Map<ChannelId, Name>,
  host: Channels,
  incoming: Channels,
  edit problems: List<Problem>,
) -> Map<ChannelId, Name> {
  claim names_fit(result, host, incoming)
  claim every id, name in result { wanted.get(id) == some(name) }
  claim problems.size >= (old problems).size
  claim if names_fit(wanted, host, incoming) { problems.size == (old problems).size }
  claim if problems.size == (old problems).size {
    every id, _ in wanted { result.has(id) }
  }

  (ours, theirs) = (names_of(host), names_of(incoming))
  var kept = Map<ChannelId, Name>(), chosen = Set<Text>()
  for id, name in wanted {
    invariant names_fit(kept, host, incoming)
    invariant every other, choice in kept {
      wanted.get(other) == some(choice) and not _rest.has(other)
    }

    invariant every _, choice in kept { chosen.has(choice) }
    invariant every choice in chosen {
      any other, made in wanted { made == choice and not _rest.has(other) }
    }

    invariant problems.size >= (old problems).size
    invariant if names_fit(wanted, host, incoming) { problems.size == (old problems).size }
    invariant if problems.size == (old problems).size {
      every other, _ in wanted { _rest.has(other) or kept.has(other) }
    }

    if not is_public(incoming, id) {
      problems.push(Problem { code: :not_found, channel: id })
    } else if chosen.has(name) or is_anothers(name, incoming[id].name, ours, theirs) {
      problems.push(Problem { code: :name_taken, channel: id })
    } else {
      kept[id] = name
      chosen.add(name)
    }
  }

  kept
}

fn is_anothers(name: Str, own: Str, ours: Set<Text>, theirs: Set<Text>) -> Bool {
  ours.has(name) or (name != own and theirs.has(name))
}

// A private channel counts as unknown.
fn is_public(channels: Channels, id: ChannelId) -> Bool {
  channels.get(id) is some(channel) and not channel.is_private
}

fn sift_joins(
  wanted: Map<ChannelId, ChannelId>,
  roles: Map<Person, ChosenRole>,
  host: Workspace,
  incoming: Workspace,
  edit problems: List<Problem>,
) -> Map<ChannelId, ChannelId> {
  proved require roles_fit(roles, host.members, incoming.members)

  claim joins_fit(result, roles, host, incoming)
  claim every id, into in result { wanted.get(id) == some(into) }
  claim problems.size >= (old problems).size
  claim if joins_fit(wanted, roles, host, incoming) { problems.size == (old problems).size }
  claim if problems.size == (old problems).size {
    every id, _ in wanted { result.has(id) }
  }

  guests = Guests.after_merge(host.members, incoming.members, roles)
  var shortlists = Map<ChannelId, Shortlist>()
  var kept = Map<ChannelId, ChannelId>()
  for id, into in wanted {
    invariant every target, shortlist in shortlists {
      host.channels.get(target) is some(ours) and is_shortlist(shortlist, guests, ours)
    }

    invariant joins_fit(kept, roles, host, incoming)
    invariant every other, choice in kept {
      wanted.get(other) == some(choice) and not _rest.has(other)
    }

    invariant problems.size >= (old problems).size
    invariant if joins_fit(wanted, roles, host, incoming) { problems.size == (old problems).size }
    invariant if problems.size == (old problems).size {
      every other, _ in wanted { _rest.has(other) or kept.has(other) }
    }

    if not is_public(incoming.channels, id) or not is_public(host.channels, into) {
      problems.push(Problem { code: :not_found, channel: id })
      continue
    }

    ours = host.channels[into]
    if not shortlists.has(into) { shortlists[into] = guests.shortlist(ours) }
    if not guests.are_same_in(ours, incoming.channels[id], shortlists[into]) {
      problems.push(Problem { code: :guests_differ, channel: id })
    } else {
      kept[id] = into
    }
  }

  kept
}
