// A plain model of a workspace and of a merge, written from SPEC.md, README.md and NOTES.md. It
// uses none of the server's code, so that one slip can't change both.

pub type Rank = former | guest | member | admin | owner

// A position in the scene's list of people.
pub type Who = Int

pub data Seat { handle: Text, rank: Rank }
pub type Piece = words(Text) | mention(Who)
pub data Note { id: Int, author: Who, pieces: List<Piece>, is_pinned: Bool = false }
pub data Room { id: Int, name: Text, is_private: Bool, added: Set<Who>, notes: List<Note> = [] }
pub data Space { name: Text, seats: Map<Who, Seat>, rooms: List<Room> = [] }

pub fn Space.rank(self, who: Who) -> Rank { @seats.get(who)?.rank else :former }

pub fn Space.is_at_least(self, who: Who, least: Rank) -> Bool { Int(@rank(who)) >= Int(least) }

pub fn Space.reads(self, who: Who, room: Room) -> Bool {
  room.added.has(who) or (not room.is_private and @is_at_least(who, :member))
}

pub fn Space.holder(self, handle: Str) -> Who? {
  @seats.keys().first_where(who => @seats[who].handle == handle)
}

pub fn Space.owner(self) -> Who {
  @seats.keys().first_where(who => @rank(who) == :owner) else panic("a workspace has an owner")
}

pub fn Space.text(self, note: Note) -> Text {
  note.pieces
    .map(piece => match piece {
      :words(words) => copy words
      :mention(who) => "@{@seats[who].handle}"
    })
    .join("")
}

pub fn Space.set_rank(edit self, who: Who, rank: Rank) {
  if rank == @rank(who) { return }
  @seats[who].rank = rank
  for edit room in @rooms {
    if rank == :former or not room.is_private { _ = room.added.swap_remove(who) }
  }
}

fn settle(name: Str, ours: [Text], theirs: [Text], suffix: Str) -> Text {
  if not ours.has(name) { return name }
  var candidate = "{name}-{suffix}", number = 1
  while ours.has(candidate) or theirs.has(candidate) {
    number += 1
    candidate = "{name}-{suffix}-{number}"
  }

  candidate
}

fn Space.handles(self) -> List<Text> { @seats.map((_, seat) => copy seat.handle) }
fn Space.names(self) -> List<Text> { @rooms.map(room => copy room.name) }

// The merged workspace's guests who read that side's room.
fn Space.guests_in(self, side: Space, room: Room) -> List<Who> {
  @seats.keys().filter(who => @rank(who) == :guest and side.reads(who, room))
}

pub data Merge {
  host: Space,
  incoming: Space,
  merged: Space,
  // For each incoming room, the one that has its notes afterward.
  moved_to: Map<Int, Int>,
}

pub data Choices {
  handles: Map<Who, Text> = Map(),
  names: Map<Int, Text> = Map(),
  joins: Map<Int, Int> = Map(),
  ranks: Map<Who, Rank> = Map(),
}

pub fn Space.public_room(self, id: Int) -> Room? {
  @rooms.filter(room => room.id == id and not room.is_private).first().map(room => copy room)
}

// The status and the code that terms get, if at most one of their choices is bad.
pub fn verdict(host: Space, incoming: Space, choices: Choices) -> Text {
  if choices.names.any((id, _) => choices.joins.has(id)) { return "400" }
  usual = merge(host, incoming).merged
  for who, rank in choices.ranks {
    if not usual.seats.has(who) { return "404" }
    if [host.owner(), incoming.owner()].has(who)
        or not (Int(host.rank(who)) <= Int(rank) <= Int(usual.rank(who))) {
      return "409 role_not_allowed"
    }
  }

  if choices.handles.any((who, _) => host.seats.has(who)) { return "409 host_member" }
  if choices.handles.any((who, _) => not incoming.seats.has(who)) { return "404" }
  for who, handle in choices.handles {
    if [host, incoming].any(side => (side.holder(handle) else who) != who)
        or choices.handles.count((_, other) => other == handle) > 1 {
      return "409 name_taken"
    }
  }

  if choices.names.any((id, _) => incoming.public_room(id) is none) { return "404" }
  for id, name in choices.names {
    if (host.rooms + incoming.rooms).any(room => room.name == name and room.id != id)
        or choices.names.count((_, other) => other == name) > 1 {
      return "409 name_taken"
    }
  }

  merged = merge(host, incoming, Choices { ranks: choices.ranks }).merged
  for id, into in choices.joins {
    theirs = incoming.public_room(id) else return "404"
    ours = host.public_room(into) else return "404"
    if merged.guests_in(host, ours) != merged.guests_in(incoming, theirs) {
      return "409 guests_differ"
    }
  }

  "204"
}

pub fn merge(host: Space, incoming: Space, choices: Choices = Choices {}) -> Merge {
  var merged = copy host, moved_to = Map<Int, Int>()
  for who, seat in incoming.seats {
    rank = if seat.rank == :owner { Rank.admin } else { seat.rank }
    if not host.seats.has(who) {
      avoided = incoming.handles() + choices.handles.values()
      handle =
        choices.handles.get(who) else settle(seat.handle, host.handles(), avoided, incoming.name)
      merged.seats[who] = Seat { handle, rank }
    } else if not host.is_at_least(who, rank) {
      merged.seats[who].rank = rank
    }
  }

  for who, rank in choices.ranks { merged.seats[who].rank = rank }

  for room in incoming.rooms {
    twin = host.rooms.find_where(ours => {
      if choices.joins.get(room.id) is some(into) { return ours.id == into }
      ours.name == room.name
        and not choices.names.has(room.id)
        and not (ours.is_private or room.is_private)
        and merged.guests_in(host, ours) == merged.guests_in(incoming, room)
    })

    if twin is some(at) {
      merged.rooms[at].notes = (merged.rooms[at].notes + room.notes).sorted_by(note => note.id)
      moved_to[room.id] = host.rooms[at].id
    } else {
      avoided = incoming.names() + choices.names.values()
      name = choices.names.get(room.id) else settle(room.name, host.names(), avoided, incoming.name)
      added = Set.of(room.added.keys() + merged.guests_in(incoming, room))
      merged.rooms.push(Room { ..room, name, added })
      moved_to[room.id] = room.id
    }
  }

  Merge { host, incoming, merged, moved_to }
}

// Someone's handle, role and flags in the preview.
pub fn Merge.outlook(self, who: Who) -> Text {
  (after, seats) = (
    @merged.seats[who],
    [@host, @incoming].filter_map(side => side.seats.get(who).map(seat => copy seat)),
  )
  var line = "{after.handle} {after.rank.name}"
  if seats.any(seat => seat.handle != after.handle) { line.add(" renamed") }
  if seats.any(seat => seat.rank == :former) and after.rank != :former { line.add(" returns") }
  if seats.any(seat => seat.rank == :guest) and after.rank != :guest { line.add(" guest_promoted") }
  line
}

// Whether it takes a version, even with no review.
pub fn Merge.needs_version(self) -> Bool {
  @merged.seats.any((who, _) => {
    [" returns", " guest_promoted"].any(flag => @outlook(who).contains(flag))
  })
}

// Each public room's names and its join or its reason, in the preview.
pub fn Merge.room_outlooks(self, choices: Choices) -> List<Text> {
  var lines = @host.rooms
    .filter(room => not room.is_private)
    .map(room => Text("{@host.name}/{room.name} {room.name}"))
  for room in @incoming.rooms.filter(listed => not listed.is_private) {
    after = @merged.public_room(@moved_to[room.id]) else panic("a public room stays public")
    var line = "{@incoming.name}/{room.name} {after.name}"
    if after.id != room.id {
      line.add(" joins {after.id}")
    } else if @host.rooms.first_where(ours => ours.name == room.name) is some(namesake) {
      line.add(
        if choices.names.has(room.id) {
          " chosen"
        } else if namesake.is_private {
          " name_taken"
        } else {
          " guests_differ"
        }
      )
    }

    lines.push(line)
  }

  lines
}

// The `was` of someone's report, as JSON.
pub fn Merge.former_seats(self, who: Who) -> Text {
  seats = [@host, @incoming].filter_map(side => {
    seat = try side.seats.get(who)
    "\{\"workspace\":\"{side.name}\",\"handle\":\"{seat.handle}\",\"role\":\"{seat.rank.name}\"}"
  })

  "[{seats.join(",")}]"
}

// The `channels` of someone's report, as JSON.
pub fn Merge.changes(self, who: Who) -> Text {
  rooms = @merged.rooms.filter(room => @merged.reads(who, room)).sorted_by(room => room.name[..])
  "[{rooms.map(room => @change(who, room)).join(",")}]"
}

fn Merge.change(self, who: Who, room: Room) -> Text {
  var sources = 0, was = List<Text>(), is_renamed = false
  for side in [@host, @incoming] {
    for source in side.rooms.sorted_by(listed => listed.id) {
      if (@moved_to.get(source.id) else source.id) != room.id { continue }
      sources += 1
      if source.name != room.name { is_renamed = true }
      if side.reads(who, source) {
        was.push("\{\"workspace\":\"{side.name}\",\"id\":{source.id},\"name\":\"{source.name}\"}")
      }
    }
  }

  change = if was.is_empty() {
    "gained"
  } else if sources > 1 {
    "joined"
  } else if is_renamed {
    "renamed"
  } else {
    "unchanged"
  }

  "\{\"id\":{room.id},\"name\":\"{room.name}\",\"is_private\":{room.is_private},"
    + "\"change\":\"{change}\",\"was\":[{was.join(",")}]}"
}
