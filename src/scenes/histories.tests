// Random histories of four workspaces, which are merged until one is left. Each step is taken on
// the server and in model.tests, and after each merge, all that everyone is shown has to agree.
import json
import random
import server/scenarios { Reply, TestClient }
import ./model { Choices, Merge, Note, Piece, Rank, Room, Seat, Space, Who }
import ./steps {
  Named, Seen, accept_offer, accept_version, add_member, approve, channels_shown, column,
  count_messages, create_channel, members_shown, no_terms, offer, person_ids, post, preview,
  refusal, seen_at, set_role, set_terms, sign_up, try_create_workspace, with_server,
}

with scenarios

// There are so few names that most of them clash, even with those that a merge picks.
const workspaces: List<Text> = ["acme", "beta", "core", "dyne"]

fn handles_in(space: Str) -> List<Text> {
  ["sam", "sam-{space}", "sam-beta-2", "sam-acme", "kim", "kim-{space}", "lee"]
}

fn room_names_in(space: Str) -> List<Text> { ["general", "general-{space}", "help", "ops"] }

const ranks: List<Rank> = [:guest, :guest, :guest, :member, :member, :admin]

// What may come before a mention, and text that only looks like one.
const leads: List<Text> = [" ", "\n", " cc:", " é—", " 👋", " ("]
const lookalikes: List<Text> = [" x@sam.com", " a.b/@kim", " @same\u{301}", " @kim\u{301}", " @"]

type Scene {
  rng: random.Rng,
  people: List<TestClient>,
  spaces: List<Space> = [],
  merges: Map<Int, Merge> = Map(),
  // For each merge, those who went through it and have stayed ever since.
  stayers: Map<Int, Set<Who>> = Map(),
}

fn Scene.pick<T: Copy>(edit self, choices: [T]) -> T? {
  if choices.is_empty() { none } else { copy choices[@rng.below(choices.size)] }
}

fn Scene.everyone(self) -> List<Who> { List.filled_by(@people.size, who => who) }

// ## Steps
// Each does nothing if the workspace has nobody or nothing that it could apply to.

fn Scene.found(edit self, name: Str) {
  handles = handles_in(name)
  (who, handle) = (@rng.below(@people.size), handles[@rng.below(handles.size)])
  expect try_create_workspace(@people[who], name, handle).status() == 201
  @spaces.push(Space { name, seats: Map.of_pairs([(who, Seat { handle, rank: :owner })]) })
}

// A former member may come back, under their old handle or another.
fn Scene.join(edit self, edit space: Space) {
  who = @pick(@everyone().filter(who => space.rank(who) == :former)) else return
  handles = handles_in(space.name)
  handle = @pick(handles.filter(handle => (space.holder(handle) else who) == who)) else return
  rank = ranks[@rng.below(ranks.size)]
  add_member(@people[space.owner()], space.name, @people[who], handle, rank.name)
  space.seats[who] = Seat { handle, rank }
}

fn Scene.set_rank(edit self, edit space: Space) {
  who = @pick(@everyone().filter(who => space.rank(who) is not :former | :owner)) else return
  rank = if @rng.below(2) == 0 { Rank.former } else { ranks[@rng.below(ranks.size)] }
  owner = @people[space.owner()]
  expect set_role(owner, space.name, space.seats[who].handle, rank.name).status() == 204
  space.set_rank(who, rank)
  for id, made in @merges {
    if rank == :former and @home_of(made.host.name).name == space.name {
      _ = @stayers[id].swap_remove(who)
    }
  }
}

fn Scene.open_room(edit self, edit space: Space) {
  who = @pick(@everyone().filter(who => space.is_at_least(who, :member))) else return
  names = room_names_in(space.name)
  name = @pick(names.filter(name => space.rooms.all(room => room.name != name))) else return
  is_private = @rng.below(3) == 0
  id = create_channel(@people[who], space.name, name, is_private)
  space.rooms.push(Room {
    id,
    name,
    is_private,
    added: if is_private { Set.of([who]) } else { Set() },
  })
}

fn Scene.reader(edit self, space: Space, at: Int, least: Rank) -> Who? {
  @pick(
    @everyone().filter(who => space.reads(who, space.rooms[at]) and space.is_at_least(who, least))
  )
}

fn room_path(space: Space, room: Room) -> Text { "/workspaces/{space.name}/channels/{room.id}" }

fn Scene.add_to_room(edit self, edit space: Space, at: Int) {
  room = space.rooms[at]
  adder = @reader(space, at, if room.is_private { :member } else { :admin }) else return
  who = @pick(@everyone().filter(who => space.rank(who) != :former and not space.reads(who, room)))
    else return
  path = "{room_path(space, room)}/members/{space.seats[who].handle}"
  expect @people[adder].put(path, "").status() == 204
  space.rooms[at].added.add(who)
}

fn Scene.leave_room(edit self, edit space: Space, at: Int) {
  who = @pick(space.rooms[at].added.keys()) else return
  path = "{room_path(space, space.rooms[at])}/members/{space.seats[who].handle}"
  expect @people[who].delete(path).status() == 204
  _ = space.rooms[at].added.swap_remove(who)
}

fn Scene.write(edit self, edit space: Space, at: Int) {
  author = @reader(space, at, :guest) else return
  var pieces = List<Piece>()
  for _ in 0..=@rng.below(3) {
    if @rng.below(4) == 0 { pieces.push(:words(lookalikes[@rng.below(lookalikes.size)])) }
    pieces.push(:words(leads[@rng.below(leads.size)]))
    handle =
      @pick(handles_in(space.name) + space.seats.map((_, seat) => copy seat.handle)) else return
    pieces.push(if space.holder(handle) is some(who) { :mention(who) } else { :words("@{handle}") })
  }

  var note = Note { id: 0, author, pieces, is_pinned: @rng.below(3) == 0 }
  note.id = post(@people[author], space.name, space.rooms[at].id, space.text(note))
  if note.is_pinned {
    expect @people[author].put("{room_path(space, space.rooms[at])}/pins/{note.id}", "").status()
      == 204
  }

  space.rooms[at].notes.push(note)
}

fn Scene.take_steps(edit self, index: Int, count: Int) {
  var space = copy @spaces[index]
  for _ in 0..count {
    at = @rng.below(max(space.rooms.size, 1))
    match if space.rooms.is_empty() { 0 } else { @rng.below(16) } {
      0..=2 => @open_room(edit space)
      3..=6 => @join(edit space)
      7 => @set_rank(edit space)
      8..=10 => @add_to_room(edit space, at)
      11 => @leave_room(edit space, at)
      else => @write(edit space, at)
    }
  }

  @spaces[index] = space
}

// Returns where the merged workspace is in `spaces`.
fn Scene.merge_two(edit self, is_reviewed: Bool) -> Int {
  incoming = @spaces.remove(@rng.below(@spaces.size))
  at = @rng.below(@spaces.size)
  host = copy @spaces[at]
  expect offer(@people[incoming.owner()], incoming.name, host.name).status() == 204
  choices = if is_reviewed { @choose_terms(host, incoming) } else { Choices {} }
  made = model.merge(host, incoming, choices)
  reply = if is_reviewed { @agree(made, choices) } else { @accept_unreviewed(made) }

  (ours, theirs) = (note_count(host), note_count(incoming))
  expect reply.json_at("messages")
    == "\{\"host\":{ours},\"incoming\":{theirs},\"merged\":{ours + theirs}}"

  @spaces[at] = made.merged
  @stayers[reply.int_at("id")] = Set.of(@everyone().filter(who => made.merged.rank(who) != :former))
  @merges[reply.int_at("id")] = made
  at
}

// It tries with no version first.
fn Scene.accept_unreviewed(self, made: Merge) -> Reply {
  (owner, host, incoming) = (@people[made.host.owner()], made.host.name, made.incoming.name)
  reply = accept_offer(owner, host, incoming)
  if not made.needs_version() { return reply }
  expect refusal(reply) == "409 needs_version"
  accept_version(owner, preview(owner, host, incoming).text_at("version"), host, incoming)
}

// Adds one random choice at a time, and returns those that weren't refused.
fn Scene.choose_terms(edit self, host: Space, incoming: Space) -> Choices {
  owner = copy @people[host.owner()]
  expect set_terms(owner, host.name, no_terms, incoming.name).status() == 204
  ids = json.parse(preview(owner, host.name, incoming.name).body)
    .at("members")
    .items()
    .map(member => (Text(member.at("email").text()), Text(member.at("person").text())))
  by_email = Map.of_pairs(ids)
  persons = @people.map(person => Text(by_email.get("{person.name}@example.com") else "nobody"))

  var choices = Choices {}
  for _ in 0..36 {
    var wanted = copy choices
    (theirs, ours) = (@pick(incoming.rooms)?.id else 0, @pick(host.rooms)?.id else 0)
    match @rng.below(6) {
      0 => wanted.handles[@rng.below(@people.size)] = @pick(handles_in(incoming.name)) else continue
      1 => wanted.names[theirs] =
        @pick(room_names_in(incoming.name) + ["help-{incoming.name}"]) else continue
      2 | 3 => wanted.ranks[@rng.below(@people.size)] = @pick(ranks) else continue
      else => wanted.joins[theirs] = ours
    }

    handles = Map.of_pairs(wanted.handles.map((who, handle) => (copy persons[who], copy handle)))
    roles = Map.of_pairs(wanted.ranks.map((who, rank) => (copy persons[who], Text(rank.name))))
    names = Map.of_pairs(wanted.names.map((id, name) => (Text("{id}"), copy name)))
    joins = Map.of_pairs(wanted.joins.map((id, into) => (Text("{id}"), into)))
    body = json.object()
      .put("handles", handles)
      .put("names", names)
      .put("joins", joins)
      .put("roles", roles)
      .finish()
    reply = set_terms(owner, host.name, body, incoming.name)
    expect model.verdict(host, incoming, wanted)
      == if reply.status() == 409 { refusal(reply) } else { "{reply.status()}" }
    if reply.status() == 204 { choices = wanted }
  }

  choices
}

// The preview has to show what the model makes. Returns the reply to its acceptance.
fn Scene.agree(self, made: Merge, choices: Choices) -> Reply {
  (approver, incoming) = (@people[made.incoming.owner()], made.incoming.name)
  shown = preview(approver, incoming, incoming)
  outlooks =
    made.merged.seats.map((who, _) => Text("{@people[who].name}@example.com {made.outlook(who)}"))
  expect members_shown(shown).sorted() == outlooks.sorted()
  expect channels_shown(shown).sorted() == made.room_outlooks(choices).sorted()

  version = shown.text_at("version")
  expect approve(approver, incoming, version, incoming).status() == 204
  accept_version(@people[made.host.owner()], version, made.host.name, incoming)
}

fn note_count(space: Space) -> Int { space.rooms.sum(room => room.notes.size) }

// ## Comparing

// `ids` has each person's id, by their handle.
fn as_seen(space: Space, ids: Map<Text, Text>, notes: [Note]) -> List<Seen> {
  named = Map.of_pairs(
    space.seats.map((who, seat) => (who, Named { person: ids[seat.handle], handle: seat.handle }))
  )
  notes.sorted_by(note => note.id).map(note => Seen {
    id: note.id,
    author: named[note.author],
    text: space.text(note),
    mentions: note.pieces.filter_map(piece => if piece is :mention(who) {
      copy named[who]
    } else {
      none
    }),
    is_pinned: note.is_pinned,
  })
}

fn Scene.compare_members(self, space: Space) {
  owner = @people[space.owner()]
  seats = space.seats.map(
    (who, seat) => (copy seat.handle, "{@people[who].name}@example.com", Text(seat.rank.name))
  )
  page = owner.get("/workspaces/{space.name}/members")
  (names, emails, roles) = (column(page, "handle"), column(page, "email"), column(page, "role"))
  expect List.filled_by(names.size, i => (copy names[i], copy emails[i], copy roles[i]))
    == seats.sorted()
  expect count_messages(owner, space.name) == note_count(space)
}

fn Scene.compare_reading(self, space: Space, who: Who) {
  (reader, ids) = (@people[who], person_ids(@people[space.owner()], space.name))
  for room in space.rooms {
    path = room_path(space, room)
    if space.reads(who, room) {
      expect seen_at(reader, "{path}/messages") == as_seen(space, ids, room.notes)
    } else {
      expect reader.get("{path}/messages").status() == 404
    }
  }

  if space.rank(who) == :former { return }
  rooms = space.rooms.filter(room => space.reads(who, room)).sorted_by(room => room.name[..])
  page = reader.get("/workspaces/{space.name}/channels")
  expect column(page, "name") == rooms.map(room => copy room.name)
  expect column(page, "id") == rooms.map(room => "{room.id}")

  mentioning = rooms.flat_map(room => room.notes.filter(note => note.pieces.has(:mention(who))))
  expect seen_at(reader, "/workspaces/{space.name}/mentions") == as_seen(space, ids, mentioning)
}

// Follows later merges, to the workspace that has this one's people now.
fn Scene.home_of(self, name: Str) -> Space {
  for _, made in @merges {
    if made.incoming.name == name { return @home_of(made.host.name) }
  }

  @spaces.first_where(space => space.name == name) else panic("it's either merged or still there")
}

// Earlier merges' reports are compared again, since they mustn't change.
fn Scene.compare_reports(self, who: Who) {
  kept = @merges.keys().filter(id => @stayers[id].has(who))
  expect column(@people[who].get("/merges"), "id") == kept.reversed().map(id => "{id}")
  for id, made in @merges {
    report = @people[who].get("/merges/{id}")
    if not kept.has(id) {
      expect report.status() == 404
      continue
    }

    seat = made.merged.seats[who]
    expect report.text_at("handle") == seat.handle and report.text_at("role") == seat.rank.name
    expect report.json_at("was") == made.former_seats(who)
    expect report.json_at("channels") == made.changes(who)
  }
}

fn play(seed: Int, is_reviewed: Bool = false) {
  with_server(() => {
    var scene = Scene { rng: random.new(seed), people: List.filled_by(6, i => sign_up("p{i}")) }
    for index, name in workspaces {
      scene.found(name)
      scene.take_steps(index, 25)
    }

    while scene.spaces.size > 1 {
      at = scene.merge_two(is_reviewed)
      scene.compare_members(scene.spaces[at])
      for who in scene.everyone() {
        scene.compare_reading(scene.spaces[at], who)
        scene.compare_reports(who)
      }

      if scene.spaces.size > 1 { scene.take_steps(at, 12) }
    }
  })
}

test "through three merges, everyone's messages and reports are as the model has them" {
  set_time_limit(5m)
  play(each(0..24))
}

// `stet test --for` tries new seeds here.
test "and so they are from any seed" (seed: u32) {
  set_time_limit(5m)
  play(seed)
}

test "with random terms, refusals, previews and merges are as the model has them" {
  set_time_limit(5m)
  play(each(100..112), is_reviewed: true)
}
