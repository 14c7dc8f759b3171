// Posting, pinning and reading messages. A message keeps its author, and whoever it mentions, as
// people and not as handles, and is shown with the handles that they have now.
import json { Json }
import sql { Row, Rows }
import server/db { Page, Tx }
import server/http { Created }
import server/owned
import server/row
import server/verbs { Verbs }
import ./access { Messages, Named, Viewer, Writer }
import ./mentions { Mention, Span }

pub fn add_routes(edit router: http.Router<Text>) {
  router.change("POST /workspaces/:workspace/channels/:channel/messages", post)
  router.query("GET /workspaces/:workspace/channels/:channel/messages", list)
  router.change("PUT /workspaces/:workspace/channels/:channel/pins/:message", pin)
  router.change("DELETE /workspaces/:workspace/channels/:channel/pins/:message", unpin)
  router.query("GET /workspaces/:workspace/channels/:channel/pins", list_pinned)
  router.query("GET /workspaces/:workspace/mentions", list_mentioning)
  router.query("GET /workspaces/:workspace/message-count", count)
}

type Body = Text where 1 <= it.char_count() <= 4_000

data NewMessage is Json { text: Body }
data Posted is Json, Row { id: Int }
data StoredMention is Row { message_id: Int, span: Span, person_id: Text }

fn post(writer: Writer, edit tx: Tx, channel: Int, new: NewMessage) -> Created<Posted> {
  open = access.open_channel(edit tx, writer.viewer, channel)
  posted = row.required(tx.execute_one<Posted>("""
    insert into {access.editable_messages(writer, open)} (channel_id, author_id, body)
    values ({open.id}, {writer.viewer.person}, {new.text}) returning id
    """))
  save_mentions(edit tx, writer, posted.id, mentions.find(new.text))
  Created(posted)
}

fn save_mentions(edit tx: Tx, writer: Writer, message_id: Int, found: [Mention]) {
  if found.is_empty() { return }
  wanted = found.map(mention => copy mention.handle)
  known = tx.all<Named>(
    "select * from {access.handles(writer.viewer)} known where handle = any({wanted})"
  )
  _ = tx.insert_all(access.new_mentions(writer, message_id), tie(message_id, found, known))
}

// A handle that nobody has is plain text, and stays so even if someone gets it later.
fn tie(message_id: Int, found: [Mention], known: [Named]) -> List<StoredMention> {
  // Each is tied to the person who has the handle that's written there, and none is left out.
  claim every stored in result {
    stored.message_id == message_id and any mention in found {
      mention.span == stored.span and is_called(known, stored.person_id, mention.handle)
    }
  }

  claim every mention in found {
    if known.any(named => named.handle == mention.handle) {
      any stored in result { stored.span == mention.span }
    }
  }

  people = Map.of(known, named => (copy named.handle, copy named.person))
  found.filter_map(mention => {
    StoredMention { message_id, span: mention.span, person_id: try people.get(mention.handle) }
  })
}

spec fn is_called(known: [Named], person: Text, handle: Text) -> Bool {
  any named in known { named.person == person and named.handle == handle }
}

fn pin(writer: Writer, edit tx: Tx, channel: Int, message: Int) {
  set_pinned(edit tx, writer, channel, message, true)
}

fn unpin(writer: Writer, edit tx: Tx, channel: Int, message: Int) {
  set_pinned(edit tx, writer, channel, message, false)
}

// A pin is part of its message, so it goes wherever that does.
fn set_pinned(edit tx: Tx, writer: Writer, channel: Int, message: Int, is_pinned: Bool) {
  messages = access.editable_messages(writer, access.open_channel(edit tx, writer.viewer, channel))
  tx.must_change("update {messages} set is_pinned = {is_pinned} where id = {message}")
}

type Paging = owned.Wanted<50>

data StoredMessage is Row {
  id: Int,
  channel_id: Int,
  author_id: Text,
  body: Text,
  is_pinned: Bool,
  posted_at: Moment,
}

data Message is Json {
  id: Int,
  channel: Int,
  author: Named,
  text: Text,
  mentions: List<Named>,
  is_pinned: Bool,
  posted_at: Moment,
}

fn list(viewer: Viewer, edit tx: Tx, channel: Int, paging: Paging) -> Page<Message> {
  open = access.open_channel(edit tx, viewer, channel)
  newest_first(edit tx, viewer, access.messages_in(open), paging)
}

fn list_pinned(viewer: Viewer, edit tx: Tx, channel: Int, paging: Paging) -> Page<Message> {
  open = access.open_channel(edit tx, viewer, channel)
  newest_first(edit tx, viewer, access.messages_in(open).where("is_pinned"), paging)
}

fn list_mentioning(viewer: Viewer, edit tx: Tx, paging: Paging) -> Page<Message> {
  newest_first(edit tx, viewer, access.messages_mentioning(viewer), paging)
}

fn newest_first(
  edit tx: Tx,
  viewer: Viewer,
  rows: Rows<Messages>,
  paging: Paging,
) -> Page<Message> {
  page = tx.page<StoredMessage>(rows, "id desc", paging.page())
  ids = page.items.map(message => message.id)
  stored = tx.all<StoredMention>("""
    select * from {access.readable_mentions(viewer)} where message_id = any({ids})
    order by message_id, starts_at
    """)

  var people = Set.of(page.items.map(message => copy message.author_id))
  for mention in stored { people.add(mention.person_id) }
  known = tx.all<Named>(
    "select * from {access.handles(viewer)} known where person = any({people.keys()})"
  )

  Page { items: show_all(page.items, stored, known), next: page.next }
}

// It names the people that were saved with it, by the handles that they have now, and the rest of
// its text is as it was written.
spec fn shows(
  shown: Message,
  message: StoredMessage,
  own: [StoredMention],
  known: [Named],
) -> Bool {
  shown.id == message.id
    and shown.channel == message.channel_id
    and shown.is_pinned == message.is_pinned
    and shown.author.person == message.author_id
    and is_called(known, shown.author.person, shown.author.handle)
    and shown.mentions.size == own.size
    and every i, named in shown.mentions {
      named.person == own[i].person_id and is_called(known, named.person, named.handle)
    }
    and has_text(shown, message.body, own)
}

spec fn has_text(shown: Message, body: Text, own: [StoredMention]) -> Bool {
  current = range_list(0, own.size)
    .map(i => Mention { span: own[i].span, handle: shown.mentions[i].handle })
  if mentions.are_in_order(body, current) {
    shown.text.bytes == mentions.with_handles(body, current)
  }
}

fn show_all(messages: [StoredMessage], stored: [StoredMention], known: [Named]) -> List<Message> {
  claim result.size == messages.size
  claim every i, message in messages {
    shows(result[i], message, stored.filter(mention => mention.message_id == message.id), known)
  }

  handles = Map.of(known, named => (copy named.person, copy named.handle))
  by_message = stored.group_by(mention => mention.message_id)
  messages.map(message => show(message, by_message.get(message.id) else [], handles))
}

fn show(message: StoredMessage, stored: [StoredMention], handles: Map<Text, Text>) -> Message {
  current = stored.map(mention => Mention {
    span: mention.span,
    handle: name(mention.person_id, handles).handle,
  })

  Message {
    id: message.id,
    channel: message.channel_id,
    author: name(message.author_id, handles),
    text: mentions.render(message.body, current),
    mentions: stored.map(mention => name(mention.person_id, handles)),
    is_pinned: message.is_pinned,
    posted_at: message.posted_at,
  }
}

fn name(person: Str, handles: Map<Text, Text>) -> Named {
  Named { person, handle: handles.get(person) else panic("a workspace keeps its former members") }
}

data Count is Json { messages: Int }

fn count(viewer: Viewer, edit tx: Tx) -> Count {
  Count { messages: access.count_messages(edit tx, viewer) }
}
