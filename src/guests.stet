// Who is a guest after a merge, and whether joining two channels would show a guest more.
import ./roles { ChosenRole, may_read }
import ./sides { Channel, Members, Person, agreed_role, is_full_member, role_after, role_in }

pub type Guests {
  pub readonly all: Set<Person>,
  // Those whom the terms bring in as guests. They were full members of the incoming workspace, so
  // they read all its public channels without being listed in them.
  pub readonly brought_in: Set<Person>,
}
  claim every person in @brought_in { @all.has(person) }

pub fn Guests.after_merge(
  host: Members,
  incoming: Members,
  chosen: Map<Person, ChosenRole>,
) -> Guests {
  proved require every person, _ in chosen { host.has(person) or incoming.has(person) }

  claim every person: Person {
    result.all.has(person) == (agreed_role(chosen, host, incoming, person) == :guest)
  }

  claim every person: Person {
    result.brought_in.has(person) == (result.all.has(person) and is_full_member(incoming, person))
  }

  var all = Set<Person>()
  for person, _ in host {
    if role_after(host, incoming, chosen, person) == :guest { all.add(person) }
  }

  for person, _ in incoming {
    if role_after(host, incoming, chosen, person) == :guest { all.add(person) }
  }

  Guests {
    all,
    brought_in: all.filter(person => may_read(role_in(incoming, person), false, false)),
  }
}

// ## Comparing a public channel of the host's, `ours`, with an incoming one, `theirs`

// README.md's rule. It's kept apart from the code below, so that a slip there can't change it.
pub spec fn have_same_guests(ours: Channel, theirs: Channel, guests: Guests) -> Bool {
  every person in guests.all {
    ours.listed.has(person) == (theirs.listed.has(person) or guests.brought_in.has(person))
  }
}

// Two channels' guests differ if this is true of anyone.
fn Guests.reads_just_one(self, person: Str, ours: Channel, theirs: Channel) -> Bool {
  @all.has(person)
    and ours.listed.has(person) != (theirs.listed.has(person) or @brought_in.has(person))
}

// The guests who have to be looked at, besides those listed in `theirs`, to tell whether `ours` has
// the same ones. Thousands of channels may be joined to one that has thousands of guests, so this
// is worked out once for that channel, and not for each pair.
pub data Shortlist { people: Set<Person> }

// Those who are brought in read every `theirs`, so it's enough to have one who isn't in `ours`.
pub spec fn is_shortlist(shortlist: Shortlist, guests: Guests, ours: Channel) -> Bool {
  (every person in ours.listed {
    shortlist.people.has(person) or guests.brought_in.has(person) or not guests.all.has(person)
  })
    and ((every person in guests.brought_in { ours.listed.has(person) })
      or any person in shortlist.people {
        guests.brought_in.has(person) and not ours.listed.has(person)
      })
}

pub fn Guests.shortlist(self, ours: Channel) -> Shortlist {
  claim is_shortlist(result, self, ours)

  var people = ours.listed.filter(person => @all.has(person) and not @brought_in.has(person))
  for person in @brought_in {
    if not ours.listed.has(person) {
      people.add(person)
      break
    }
  }

  Shortlist { people }
}

pub fn Guests.are_same_in(self, ours: Channel, theirs: Channel, shortlist: Shortlist) -> Bool {
  proved require is_shortlist(shortlist, self, ours)

  claim result == have_same_guests(ours, theirs, self)

  not shortlist.people.any(person => @reads_just_one(person, ours, theirs))
    and not theirs.listed.any(person => @reads_just_one(person, ours, theirs))
}

// Returns the guests who read just one of the two. One who is listed in neither is left out, unless
// they're in `unlisted`.
pub fn Guests.in_just_one(
  self,
  ours: Channel,
  theirs: Channel,
  unlisted: Set<Person>,
) -> List<Person> {
  proved require not ours.is_private and not theirs.is_private

  ours.listed
    .union(theirs.listed)
    .union(unlisted)
    .filter(person => @reads_just_one(person, ours, theirs))
    .keys()
    .sorted()
}
