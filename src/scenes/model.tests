// A plain model of a workspace and of a merge, written from SPEC.md, README.md and NOTES.md. It
// uses none of the server's code, so that one slip can't change both.

pub type Rank = former | guest | member | admin | owner

// A position in the scene's list of people.
pub type Who = Int

pub data Seat { handle: Text, rank: Rank }
pub type Piece = words(Text) | mention(Who)
pub data Note { id: Int, author: Who, pieces: List<Piece>, is_pinned: Bool = false }
pub data Room { id: Int, name: Text, is_private: Bool, added: Set<Who>, notes: List<Note> = [] }
pub data Space { name: Text, seats: Map<Who, Seat>, rooms: List<Room> = [] }

pub fn Space.rank(self, who: Who) -> Rank { @seats.get(who)?.rank else :former }

pub fn Space.is_at_least(self, who: Who, least: Rank) -> Bool { Int(@rank(who)) >= Int(least) }

pub fn Space.reads(self, who: Who, room: Room) -> Bool {
  room.added.has(who) or (not room.is_private and @is_at_least(who, :member))
}

pub fn Space.holder(self, handle: Str) -> Who? {
  @seats.keys().first_where(who => @seats[who].handle == handle)
}

pub fn Space.owner(self) -> Who {
  @seats.keys().first_where(who => @rank(who) == :owner) else panic("a workspace has an owner")
}

pub fn Space.text(self, note: Note) -> Text {
  note.pieces
    .map(piece => match piece {
      :words(words) => copy words
      :mention(who) => "@{@seats[who].handle}"
    })
    .join("")
}

pub fn Space.set_rank(edit self, who: Who, rank: Rank) {
  if rank == @rank(who) { return }
  @seats[who].rank = rank
  for edit room in @rooms {
    if rank == :former or not room.is_private { _ = room.added.swap_remove(who) }
  }
}

fn settle(name: Str, ours: [Text], theirs: [Text], suffix: Str) -> Text {
  if not ours.has(name) { return name }
  var candidate = "{name}-{suffix}", number = 1
  while ours.has(candidate) or theirs.has(candidate) {
    number += 1
    candidate = "{name}-{suffix}-{number}"
  }

  candidate
}

fn Space.handles(self) -> List<Text> { @seats.map((_, seat) => copy seat.handle) }
fn Space.names(self) -> List<Text> { @rooms.map(room => copy room.name) }

fn Space.guests_in(self, room: Room) -> List<Who> {
  room.added.keys().filter(who => @rank(who) == :guest).sorted()
}

pub data Merge {
  host: Space,
  incoming: Space,
  merged: Space,
  // For each incoming room, the one that has its notes afterward.
  moved_to: Map<Int, Int>,
}

pub fn merge(host: Space, incoming: Space) -> Merge {
  var merged = copy host, moved_to = Map<Int, Int>()
  for who, seat in incoming.seats {
    rank = if seat.rank == :owner { Rank.admin } else { seat.rank }
    if not host.seats.has(who) {
      handle = settle(seat.handle, host.handles(), incoming.handles(), incoming.name)
      merged.seats[who] = Seat { handle, rank }
    } else if not host.is_at_least(who, rank) {
      merged.seats[who].rank = rank
    }
  }

  for room in incoming.rooms {
    twin = host.rooms.find_where(ours => {
      ours.name == room.name
        and not (ours.is_private or room.is_private)
        and merged.guests_in(ours) == merged.guests_in(room)
    })

    if twin is some(at) {
      merged.rooms[at].notes = (host.rooms[at].notes + room.notes).sorted_by(note => note.id)
      moved_to[room.id] = host.rooms[at].id
    } else {
      name = settle(room.name, host.names(), incoming.names(), incoming.name)
      merged.rooms.push(Room { ..room, name })
      moved_to[room.id] = room.id
    }
  }

  Merge { host, incoming, merged, moved_to }
}

// The `was` of someone's report, as JSON.
pub fn Merge.former_seats(self, who: Who) -> Text {
  seats = [@host, @incoming].filter_map(side => {
    seat = try side.seats.get(who)
    "\{\"workspace\":\"{side.name}\",\"handle\":\"{seat.handle}\",\"role\":\"{seat.rank.name}\"}"
  })

  "[{seats.join(",")}]"
}

// The `channels` of someone's report, as JSON.
pub fn Merge.changes(self, who: Who) -> Text {
  rooms = @merged.rooms.filter(room => @merged.reads(who, room)).sorted_by(room => room.name[..])
  "[{rooms.map(room => @change(who, room)).join(",")}]"
}

fn Merge.change(self, who: Who, room: Room) -> Text {
  var sources = 0, was = List<Text>(), is_renamed = false
  for side in [@host, @incoming] {
    for source in side.rooms {
      if (@moved_to.get(source.id) else source.id) != room.id { continue }
      sources += 1
      if source.name != room.name { is_renamed = true }
      if side.reads(who, source) {
        was.push("\{\"workspace\":\"{side.name}\",\"id\":{source.id},\"name\":\"{source.name}\"}")
      }
    }
  }

  change = if was.is_empty() {
    "gained"
  } else if sources == 2 {
    "joined"
  } else if is_renamed {
    "renamed"
  } else {
    "unchanged"
  }

  "\{\"id\":{room.id},\"name\":\"{room.name}\",\"is_private\":{room.is_private},"
    + "\"change\":\"{change}\",\"was\":[{was.join(",")}]}"
}
