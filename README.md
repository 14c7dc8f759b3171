# Joining Two Workspaces

A team messaging service, on Postgres, that can fold one workspace (the *incoming* one) into another
(the *host*) without widening anyone's access to private talk.

The incoming workspace's owner offers, and the host's owner accepts. Then, in one transaction:
- **Members** with the same verified email address become one, with the host's handle and the higher
  role. The incoming owner becomes an admin. A newcomer whose handle is taken gets a new one, so
  beta's `sam` becomes `sam-beta`, or else `sam-beta-2`.
- **Channels** with the same name are joined if both are public and have the same guests. Otherwise
  the incoming one is renamed in the same way.
- **Messages** move with their pins and mentions, and are shown with everyone's new handles.

Each member can then ask what changed for them. NOTES.md has the finer rules and the open questions.

## Mentions
An `@handle` is a mention wherever it stands, unless the `@` comes straight after a letter or a digit
of any script, or is in a link. It's in a link if the text before it, back to the nearest white space
or the start of the message, holds `://`, or holds a `.` with a `/` anywhere after it. So `cc:@sam`,
`@bo/@sam` and `👋@sam` mention sam, and `josé@sam.com` and `example.com/@sam` don't.

A letter includes its accents and vowel signs, and an emoji such as ℹ️ or 1️⃣ isn't a letter or a digit.
The handle runs over letters, `0-9`, `-` and `_`, less any `-` or `_` at its end, and case is ignored.
A mention is tied to a person when it's posted, and is shown with the handle that they have now.

Text can't always settle what was meant, so the rule has limits:
- It misses `thanks@sam`, `你好@sam`, `hi.@bo/@sam` and `example.com/a,@sam`. There `@sam` is plain
  text, which no merge changes, so it may come to read as someone else. Put a space before the `@`.
- It takes `x-@sam.com`, `example.com?to=@sam` and an `@sam` in quoted code for mentions, so they change
  with sam's handle.
- A handle that nobody has when the message is posted is plain text for good.
- A message keeps just the mentions that it was saved with, even if that was under an earlier rule.

## Running it
Build it with `stet build`, and start it on a database of its own. It creates its tables.

    DATABASE_URL=postgres://chat@localhost/chat SMTP=log MAIL_FROM=chat@example.com tmp/main

`SMTP=log` prints mail in the log. In production, set it to a relay's HOST:PORT, with `SMTP_LOGIN` as
user:password@HOST if that needs one. `HOST` and `PORT` default to 127.0.0.1 and 8080, and `HOSTS`
lists the names that it answers to.

Sign up with the code from the log as `$CODE`, and keep the reply's token as `$TOKEN`:

    curl localhost:8080/email-codes --json '{"email": "ann@example.com"}'
    curl localhost:8080/accounts --json '{"email": "ann@example.com", "code": "'$CODE'", "password": "a long secret"}'

Here one person owns both workspaces, and so agrees twice:

    api() { curl -H "Authorization: Bearer $TOKEN" "localhost:8080$@"; }
    api /workspaces --json '{"name": "acme", "handle": "ann"}'
    api /workspaces --json '{"name": "beta", "handle": "annie"}'
    api /workspaces/acme/channels --json '{"name": "general", "is_private": false}'
    api /workspaces/beta/channels --json '{"name": "general", "is_private": false}'
    api /workspaces/beta/channels/2/messages --json '{"text": "ask @annie"}'
    api /workspaces/beta/merge-offer -X PUT --json '{"host": "acme"}'
    api /workspaces/acme/merge-offers/beta/accept -X POST
    api /workspaces/acme/channels/1/messages    # "ask @ann"
    api /merges/1

## Routes
`~` stands for `/workspaces/:workspace`. The roles are `guest`, `member`, `admin` and `owner`. Guests
read only the channels that they've been added to, and so does everyone if a channel is private.
Whatever a caller can't see gets 404.

| Route | Body | Who |
|-|-|-|
| `POST /email-codes` | `email` | Anyone |
| `POST /accounts` | `email`, `code`, `password` | Anyone |
| `POST`, `DELETE /session` | `email`, `password` | Anyone, to sign in or out |
| `POST`, `GET /workspaces` | `name`, `handle` | Anyone signed in |
| `POST`, `GET ~/invitations`, `DELETE ~/invitations/:id` | `email`, `role` | Admins, who invite to a role below their own |
| `GET /invitations`, `POST /invitations/:id/accept` | `handle` | Whoever was invited |
| `GET ~/members` | | Members |
| `PUT ~/members/:handle/role`, `DELETE ~/members/:handle` | `role` | Admins, for roles below their own. Anyone but the owner may leave |
| `POST`, `GET ~/channels` | `name`, `is_private` | Members create. Everyone lists those that they read |
| `GET ~/channels/:id/members` | | Its readers. It lists those who were added |
| `PUT ~/channels/:id/members/:handle` | | Members who read it, or admins if it's public |
| `DELETE ~/channels/:id/members/:handle` | | Admins who read it, or that person |
| `POST`, `GET ~/channels/:id/messages` | `text` | Its readers |
| `GET ~/channels/:id/pins`, `PUT`, `DELETE ~/channels/:id/pins/:message` | | Its readers |
| `GET ~/mentions` | | Everyone, for their own |
| `GET ~/message-count` | | Admins |
| `PUT`, `DELETE ~/merge-offer` | `host` | The incoming owner |
| `GET ~/merge-offers` | | Either owner |
| `POST ~/merge-offers/:incoming/accept`, `DELETE ~/merge-offers/:incoming` | | The host's owner |
| `GET /merges`, `GET /merges/:id` | | Everyone, for what changed for them |

A list has `items` and takes `limit`. Pass its `next` as `after` for more. To make a write to a
workspace safe to retry, send an `Idempotency-Key` header. A report has the caller's `handle` and
`role`, what they `was` in each workspace, and their `channels`, each of which is `unchanged`,
`renamed`, `joined` or `gained`.

**Limits.** A workspace holds 20,000 members, 20,000 invitations, 5,000 channels and 200,000 places in
channels, and a merge that would pass a limit gets 409. One person creates up to 100 workspaces, and
makes 10 writes a second in them, in bursts of 1,000. A message has up to 4,000 characters.

During a merge, writes to either workspace get 503 with a Retry-After, and reads go on. With 20,000
members and two million messages, a merge took 26 s on four cores.

## What's sure
**Proved,** of the plan that a merge follows (src/merge.stet), for any two workspaces:
- No private channel is joined, and each has exactly the same readers afterward.
- Whoever is a guest afterward reads exactly the channels that they did, and nobody loses a channel.
- The merged workspace has the sum of both message counts.
- Everyone from either side is still there, and nobody else. Nobody ranks higher than they did on
  one of the sides, and only the host's owner is an owner.
- The host's members keep their handles, and no two members or channels come to share a name.

It's also proved that a report leaves out each private channel, and each channel of a guest's, that
the merge's record doesn't list them in. Making that record is only tested.

**Checked at run time.** Those proofs assume that only current members have been added to channels,
which each merge checks first. The SQL that saves a plan isn't proved. So each merge reads back the
members, the channels, who was added to each and each one's message count, and is rolled back unless
they match the plan. The database refuses a shared handle, a second owner, and any update of a mention.

**Only tested:** that both owners have to agree; that addresses are verified; that routes let in only
those who should read or write; which channels are joined and what new names are picked; that mentions
are found and shown rightly, and pins kept; what reports say; and that a merge is all or nothing
through races, crashes and lost replies. src/scenes/ has those tests, src/mentions.tests tries every
letter, digit, punctuation mark and symbol before an `@`, and test/largest_merge.py runs the built
server at its limits.
