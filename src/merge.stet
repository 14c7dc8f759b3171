// Works out what two workspaces become when one, the incoming, is folded into the other, the host.
// Nothing here touches the database.
import ./names { Name, Namer }
import ./roles { Role, merged_role }

// An account's id. Each stands for one verified email address, so members match if this does.
pub type Person = Text

pub data Member { handle: Name, role: Role }
pub type Members = Map<Person, Member>

pub fn role_in(members: Members, person: Str) -> Role? { members.get(person)?.role }

spec fn has_distinct_handles(members: Members) -> Bool {
  every a, first in members {
    every b, second in members { a == b or first.handle != second.handle }
  }
}

// `suffix` goes after a handle that clashes.
pub fn merge_members(host: Members, incoming: Members, suffix: Str) -> Members {
  // Everyone is still there, and nobody else is.
  claim every person: Person {
    result.has(person) == (host.has(person) or incoming.has(person))
  }

  claim every person, member in result {
    member.role == merged_role(role_in(host, person), role_in(incoming, person))
  }

  // The host's members keep their handles, and nobody comes to share one.
  claim every person, member in host { result[person].handle == member.handle }
  claim if has_distinct_handles(host) { has_distinct_handles(result) }

  var merged = copy host
  var namer = Namer(handles_of(host), handles_of(incoming), suffix)
  for person, member in incoming {
    invariant every _, placed in merged { namer.taken.has(placed.handle) }
    invariant every known, before in host {
      merged.has(known) and merged[known].handle == before.handle
    }

    invariant if has_distinct_handles(host) { has_distinct_handles(merged) }
    invariant every other, _ in merged {
      host.has(other) or (incoming.has(other) and not _rest.has(other))
    }

    invariant every other, _ in incoming { _rest.has(other) or merged.has(other) }
    invariant every other, placed in merged {
      placed.role == merged_role(
        role_in(host, other),
        if _rest.has(other) { none } else { role_in(incoming, other) },
      )
    }

    handle = if host.get(person) is some(known) {
      copy known.handle
    } else {
      namer.assign(member.handle)
    }

    merged[person] = Member { handle, role: merged_role(role_in(host, person), member.role) }
  }

  merged
}

fn handles_of(members: Members) -> Set<Text> {
  claim every _, member in members { result.has(member.handle) }

  var handles = Set<Text>()
  for _, member in members { handles.add(member.handle) }
  handles
}
