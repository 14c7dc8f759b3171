// Who is a guest after a merge, and whether joining two channels would show a guest more.
import ./roles { ChosenRole, may_read }
import ./sides { Channel, Members, Person, agreed_role, is_full_member, role_after, role_in }

pub data Guests {
  all: Set<Person>,
  // Those whom the terms bring in as guests. They were full members of the incoming workspace, so
  // they read all its public channels without being listed in them.
  brought_in: Set<Person>,
}

pub fn Guests.after_merge(
  host: Members,
  incoming: Members,
  chosen: Map<Person, ChosenRole>,
) -> Guests {
  proved require every person, _ in chosen { host.has(person) or incoming.has(person) }

  claim every person: Person {
    result.all.has(person) == (agreed_role(chosen, host, incoming, person) == :guest)
  }

  claim every person: Person {
    result.brought_in.has(person) == (result.all.has(person) and is_full_member(incoming, person))
  }

  var all = Set<Person>()
  for person, _ in host {
    if role_after(host, incoming, chosen, person) == :guest { all.add(person) }
  }

  for person, _ in incoming {
    if role_after(host, incoming, chosen, person) == :guest { all.add(person) }
  }

  Guests { all, brought_in: all.filter(person => may_read(role_in(incoming, person), false, false)) }
}

// Those of the guests who read one of the host's public channels.
pub data Audience { has_all_brought_in: Bool, others: Set<Person> }

pub spec fn is_audience(audience: Audience, guests: Guests, ours: Channel) -> Bool {
  audience.has_all_brought_in == (every person in guests.brought_in { ours.listed.has(person) })
    and every person: Person {
      audience.others.has(person)
        == (ours.listed.has(person) and guests.all.has(person) and not guests.brought_in.has(person))
    }
}

pub fn Guests.in_host(self, ours: Channel) -> Audience {
  claim is_audience(result, self, ours)

  Audience {
    has_all_brought_in: ours.listed.has_all(@brought_in),
    others: ours.listed.filter(person => @is_other(person)),
  }
}

// Says whether just those guests read an incoming public channel.
pub fn Guests.are_same_in(self, audience: Audience, theirs: Channel) -> Bool {
  audience.has_all_brought_in
    and audience.others.all(person => theirs.listed.has(person))
    and theirs.listed.all(person => audience.others.has(person) or not @is_other(person))
}

fn Guests.is_other(self, person: Str) -> Bool { @all.has(person) and not @brought_in.has(person) }
