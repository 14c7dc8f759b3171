# Joining Two Workspaces

This is a team messaging service for companies that combine. It's an HTTP API, written in Stet, that keeps
its data in Postgres. People talk in the channels of a workspace, and its main job is to fold one workspace
(the *incoming* one) into another (the *host*) without widening anyone's access to private talk.

The incoming workspace's owner makes an offer. Both owners can preview the merge and set its terms, and the
host's owner accepts it. Then all of this happens in one transaction:
- **Members** with the same verified email address become one, with the host's handle and the higher
  role, unless the terms lower it. The incoming owner becomes an admin. A newcomer whose handle is taken
  gets a new one, so beta's `sam` becomes `sam-beta`, or else `sam-beta-2`.
- **Channels** with the same name are joined if both are public and have the same guests. Otherwise
  the incoming one is renamed in the same way.
- **Messages** move with their pins and mentions, and are shown with everyone's new handles.

Each member can then ask for a report of what changed for them.

It's proved that a merge's plan joins no private channel, changes nobody's access to one, and shows no channel
to someone who is a guest afterward unless they read it before. The SQL that saves the plan isn't proved, so
each merge reads back what it saved, and is undone if that differs. Signing in, the locks and most of what the
routes do are only tested. [What's sure](#whats-sure) has the details, and NOTES.md has the finer rules.

## Try it
You need `stet`, PostgreSQL, `curl` 7.82 or later and `jq`. Run these blocks in order, in one bash shell at the
top of a fresh checkout.

Build the server and start it. `with-database` starts an empty Postgres database for it, and `SMTP=log` prints
mail in server.log instead of sending it.

```sh
stet build
SMTP=log MAIL_FROM=chat@example.com kit/bin/with-database tmp/main > server.log 2>&1 &
URL=http://127.0.0.1:8080
until curl -s $URL/healthz > /dev/null; do sleep 1; done
```

Sign four people up, each with the code that's mailed to them. `api` sends a request with someone's token.

```sh
sign_up() {
  curl -s $URL/email-codes --json '{"email": "'$1'"}'
  until code=$(grep -A1 "to \"$1\"" server.log | awk 'NR == 2 { print $NF }'); [ "$code" ]; do sleep 1; done
  curl -s $URL/accounts --json '{"email": "'$1'", "code": "'$code'", "password": "a long secret"}' | jq -r .token
}
api() { curl -s -H "Authorization: Bearer $1" -X $2 $URL$3 ${4:+--json "$4"}; }

ANN=$(sign_up ann@acme.example); ACME_SAM=$(sign_up sam@acme.example)
BO=$(sign_up bo@beta.example); BETA_SAM=$(sign_up sam@beta.example)
```

Ann founds acme, and bo founds beta. Each company has a `sam` and a `general`, and bo mentions his sam there.

```sh
found() {  # workspace, owner's handle, owner's token, sam's token
  api $3 POST /workspaces '{"name": "'$1'", "handle": "'$2'"}'
  id=$(api $3 POST /workspaces/$1/invitations '{"email": "sam@'$1'.example", "role": "member"}' | jq .id)
  api $4 POST /invitations/$id/accept '{"handle": "sam"}'
  api $3 POST /workspaces/$1/channels '{"name": "general", "is_private": false}'
}
found acme ann $ANN $ACME_SAM > /dev/null
found beta bo $BO $BETA_SAM > /dev/null
api $BO POST /workspaces/beta/channels/2/messages '{"text": "ask @sam"}' > /dev/null
```

Bo offers beta to acme, and asks for a review. Ann's preview shows that beta's sam would become `sam-beta`.
Each owner reaches the offer under their own workspace.

```sh
api $BO PUT /workspaces/beta/merge-offer '{"host": "acme", "review": true}'
AT_ACME=/workspaces/acme/merge-offers/beta; AT_BETA=/workspaces/beta/merge-offers/beta
api $ANN GET $AT_ACME/preview | jq -c '[.members[].handle]'
# ["ann","bo","sam","sam-beta"]
```

Ann sets terms that call him `sam-k` instead. Bo approves the `version` of the preview that he then sees, and
ann accepts that same version, which merges the two.

```sh
SAM=$(api $ANN GET $AT_ACME/preview | jq '.members[] | select(.handle == "sam-beta").person')
api $ANN PUT $AT_ACME/terms '{"handles": {'$SAM': "sam-k"}}'
VERSION=$(api $BO GET $AT_BETA/preview | jq -c '{version}')
api $BO PUT $AT_BETA/approval $VERSION
api $ANN POST $AT_ACME/accept $VERSION | jq -c .
# {"id":1,"messages":{"host":0,"incoming":1,"merged":1}}
```

Beta's sam finds bo's message in acme's `general`, where it still names him. His report says what changed.

```sh
api $BETA_SAM GET /workspaces/acme/channels/1/messages | jq '.items[].text'
# "ask @sam-k"
api $BETA_SAM GET /merges/1 | jq -c '{handle, role}, .was[], (.channels[] | {name, change})'
# {"handle":"sam-k","role":"member"}
# {"workspace":"beta","handle":"sam","role":"member"}
# {"name":"general","change":"joined"}
```

`kill %1` stops the server and its database. The data is kept for the next start, so to run the example again,
first remove the folder that the first line of server.log names.

## Running it for real
Give the server a database of its own, in which it creates its tables. Any number of copies can share one.

| Setting | Meaning |
|-|-|
| `DATABASE_URL` | The database, such as `postgres://chat@localhost/chat` |
| `SMTP`, `SMTP_LOGIN` | A mail relay's HOST:PORT, and user:password@HOST if it needs a login |
| `MAIL_FROM` | The address that mail is sent from |
| `HOST`, `PORT` | Where it listens, which is 127.0.0.1 and 8080 unless they're set |
| `HOSTS` | The names that it answers to |

**Stop every copy of an older build before you upgrade.** The new build changes the tables as it starts, and an
older one that's left running could break the newer rules. The older build may not start on those tables again,
and an upgrade can delete some saved invitations, as NOTES.md says.

## Reviewing a merge
A review begins when the incoming owner asks for one in the offer, or when the host's owner sets terms. Any offer
shows the host's owner a preview, with the incoming workspace's members and public channels. But anyone can make
an offer, so its maker gets 409 `not_opened` until the host's owner has set terms, even `{}`. From then on both
see the same preview, and either can replace the terms. The incoming owner can take an approval back. If the
preview changes before the acceptance, nothing is merged, and they both look again.

| A preview has | |
|-|-|
| `members` | Everyone on either side, with `person`, `email`, `was`, their `handle` and `role` afterward, and `flags`: `renamed` if a handle of theirs goes, `returns` if one side removed them and they'll be in, and `guest_promoted` if either side's guest will be a full member |
| `channels` | Every public channel, with `id`, `workspace`, `name`, `new_name`, and the id that it `joins`, or null. An incoming one that joins nothing despite a host namesake has a `reason`: `chosen`, `name_taken` if the namesake is private, or `guests_differ`, with the `person` of each guest who is in only one as `guests` |
| `terms` | As they were set, with `{}` for a part that was left out, or null until then |
| `problems` | Each choice that has gone bad, as its `code` and its `person` or `channel`. It's previewed as if it weren't made. Passing a limit is the problem `full` |
| `version` | A text that changes whenever those four do, and not for talk, pins or a private channel's readers |
| `approved` | Whether the incoming owner has approved this version |

**Terms** have `handles`, `names`, `joins` and `roles`. People are named by their `person` in the preview, and
channels by their ids. These terms keep the incoming channel 4 apart under a new name, join channel 5 to the
host's channel 2, and bring one person in as a guest with a new handle:

    {"names": {"4": "beta-general"}, "joins": {"5": 2}, "handles": {"PERSON": "sam-k"}, "roles": {"PERSON": "guest"}}

Each part is optional, and whatever isn't chosen is decided as usual, avoiding the chosen names. Private
channels never appear, and nothing can be chosen for them. Refused terms change nothing:

| Terms get | For |
|-|-|
| 400 | A malformed name, a role other than `guest`, `member` or `admin`, or a channel in both `names` and `joins` |
| 404 | An unknown person, or a channel that's unknown, private or on the wrong side |
| 409 `role_not_allowed` | A role above the one that the merge would give, or below the one in the host, or any for either owner. It comes ahead of the other 409s |
| 409 `host_member` | A handle for someone whom the host has or had |
| 409 `name_taken` | A handle or a name that's another's on either side, or is chosen twice |
| 409 `guests_differ` | A join of channels that wouldn't have the same guests. Several may join one |

**Roles** bring someone in at a lower role, and the preview and their report go by it. Choosing the one
that they'd get anyway is fine.

Someone who is brought in as a guest keeps the channels that they read just before the merge. They count
as added to each, and can be taken out afterward as any guest can. So:
- They're a guest of every public incoming channel, and each of those joins only a channel that they're in
  already. If beta's sam came in as a guest, the two `general`s would stay apart, or he'd be shown acme's.
- Their places count toward the limit, and can make the merge `full`. If their places in namesakes alone
  would pass it, the preview's `guests` names only some of them.

**Agreeing.** An approval, or an acceptance with a `version`, gets 409 `stale` if that isn't current, or
else 409 `problems` if there are any. Once terms are set or a review was asked for, an acceptance needs a
`version` (400) and its approval (409 `not_approved`). Replacing or ending an offer discards its terms and
its approval.

Any other offer needs no approval, and usually no `version`. But if its preview would flag anyone
`guest_promoted` or `returns`, an acceptance without one gets 409 `needs_version`, after every other
refusal. Nothing changes and the offer stays open, so the host's owner can read the preview and accept that.

## Routes
`~` stands for `/workspaces/:workspace`, and `O` for `~/merge-offers/:incoming`. The roles are `guest`, `member`, `admin` and `owner`. Guests
read only the channels that they've been added to, and so does everyone if a channel is private.
Whatever a caller can't see gets 404.

| Route | Body | Who |
|-|-|-|
| `POST /email-codes` | `email` | Anyone |
| `POST /accounts` | `email`, `code`, `password` | Anyone |
| `POST`, `DELETE /session` | `email`, `password` | Anyone, to sign in or out |
| `POST`, `GET /workspaces` | `name`, `handle` | Anyone signed in |
| `POST`, `GET ~/invitations`, `DELETE ~/invitations/:id` | `email`, `role` | Admins, who invite to a role below their own |
| `GET /invitations`, `POST /invitations/:id/accept` | `handle` | Whoever was invited |
| `GET ~/members` | | Members |
| `PUT ~/members/:handle/role`, `DELETE ~/members/:handle` | `role` | Admins, for roles below their own. Anyone but the owner may leave |
| `POST`, `GET ~/channels` | `name`, `is_private` | Members create. Everyone lists those that they read |
| `GET ~/channels/:id/members` | | Its readers. It lists those who were added |
| `PUT ~/channels/:id/members/:handle` | | Members who read it, or admins if it's public |
| `DELETE ~/channels/:id/members/:handle` | | Admins who read it, or that person |
| `POST`, `GET ~/channels/:id/messages` | `text` | Its readers |
| `GET ~/channels/:id/pins`, `PUT`, `DELETE ~/channels/:id/pins/:message` | | Its readers |
| `GET ~/mentions` | | Everyone, for their own |
| `GET ~/message-count` | | Admins |
| `PUT`, `DELETE ~/merge-offer` | `host`, `review` | The incoming owner |
| `GET ~/merge-offers` | | Either owner |
| `GET O/preview`, `PUT O/terms` | `handles`, `names`, `joins`, `roles` | Either owner |
| `PUT`, `DELETE O/approval` | `version` | The incoming owner |
| `POST O/accept`, `DELETE O` | `version` | The host's owner |
| `GET /merges`, `GET /merges/:id` | | Everyone, for what changed for them |

An invitation goes to the account that its address would sign in to, even one that's made later.

A list has `items` and takes `limit`. Pass its `next` as `after` for more. To make a write to a
workspace safe to retry, send an `Idempotency-Key` header. A report has the caller's `handle` and
`role`, what they `was` in each workspace, and their `channels`, each of which is `unchanged`,
`renamed`, `joined` or `gained`. Whoever leaves a workspace, or is removed, loses the reports of its
merges so far, however they come back.

**Signing out** never waits for a merge, and never stops one. Whoever accepted a running merge gets
503 with a Retry-After, with any of their tokens. The token is then still good, and they can sign out
once the merge is over. Everyone else gets 204 as usual, and after a 204 the token is dead.

## Mentions
An `@handle` is a mention wherever it stands, unless the `@` comes straight after a letter or a digit
of any script, or is in a link. It's in a link if the text before it, back to the nearest white space
or the start of the message, holds `://`, or holds a `.` with a `/` anywhere after it. So `cc:@sam`,
`@bo/@sam` and `👋@sam` mention sam, and `josé@sam.com` and `example.com/@sam` don't.

A letter includes its accents and vowel signs, and an emoji such as ℹ️ or 1️⃣ isn't a letter or a digit.
The handle runs over letters, `0-9`, `-` and `_`, less any `-` or `_` at its end, and case is ignored.
So `@josé` is never a mention of jose, however its accent is typed, and `@sam1️⃣` is one of sam.
A mention is tied to a person when it's posted, and is shown with the handle that they have now.

Text can't always settle what was meant, so the rule has limits:
- It misses `thanks@sam`, `你好@sam`, `hi.@bo/@sam`, `example.com/a,@sam`, `@samさん` and `@sam--see`.
  There `@sam` is plain text, which no merge changes, so it may come to read as someone else. Put a
  space on each side of a mention.
- It takes `@sam.smith`, `@sam@mastodon.social`, `x-@sam.com`, `example.com?to=@sam` and an `@sam` in
  quoted code for mentions of sam, so they change with sam's handle.
- A handle that nobody has when the message is posted is plain text for good.
- A message keeps just the mentions that it was saved with, even if that was under an earlier rule.

## Limits
A workspace holds 20,000 members, 20,000 invitations, 5,000 channels and 200,000 places in
channels, and a merge that would pass a limit gets 409. One person creates up to 100 workspaces, and
makes 10 writes a second in them, in bursts of 1,000. A message has up to 4,000 characters. Up to four
merges that one person accepted run at once, and their next acceptance gets 503 with a Retry-After.

During a merge, writes and offers to either workspace get 503 with a Retry-After, and reads go on.
With 20,000 members and two million messages, a merge took 25 s on four cores, and it takes about as
long however they're spread over the channels. With 20,000 members
and 5,000 channels, a preview takes about a second, and holds up no writes. For two workspaces that are
each at every limit, a preview, an approval or an acceptance takes up to 400 MB of the server's memory.

Today's program also has these limits:
- No route deletes a channel. So one member can use up the 5,000 for good, which also blocks merges.
- A guest whom a merge promotes stays listed in their old public channels, until their role next changes.
- A page of mentions can take seconds among millions of messages, and only the rate of writes limits how
  many one person posts.
- Each of several very large previews at once takes its own memory.
- There's no limit on merges for the whole service, so none is refused because of another company's.
  Several owners' merges together could hold a server up, and so could dozens of terms or approvals at
  once at the largest size.

## What's sure
A proof sees the values that go to and from the database, but never what a statement does. So each
one here stops at the SQL. Except where it says "on every route", it's also only tested that a route
hands the proved code the right rows, and uses its answer.

### Proved
**The plan that a merge follows** (src/merge.stet, src/guests.stet, src/roles.stet), for any two workspaces and any terms.
A choice that breaks the rules for terms counts as not made.
- No private channel is joined, and each has exactly the same readers afterward.
- Whoever is a guest afterward reads exactly the channels that they did, and nobody loses a channel.
  A guest on one side who is a full member on the other becomes a full member, and so can gain channels,
  unless the terms keep them a guest.
- The joins that the terms choose are made. An incoming channel with no choice joins the host's channel
  of the same name, if both are public and have the same guests. Nothing else is joined.
- The merged workspace has the sum of both message counts.
- Everyone from either side is still there, and nobody else. Nobody ranks above the highest role
  that they had, and only the host's owner is an owner. The incoming owner becomes an admin,
  unless they own the host too, and nobody else loses rank unless a role was chosen for them.
- Someone whose role was chosen has just that role. It's never above the one that they'd otherwise get,
  or below the one that they have in the host.
- Nothing of the host's is renamed. A newcomer's handle, or the name of an incoming channel that
  isn't joined, is the chosen one. With no choice, it's kept unless the host has it, and a new one is
  one that neither side had. No two members or channels come to share a name. How a new name is spelled
  is only tested.

**Reviews** (src/terms.stet, src/previews.stet, src/merges.stet, src/main.stet):
- A plan only follows choices that were made and that keep the rules for terms. If they all keep them,
  none is dropped. Reading and saving the terms, keeping the good choices beside a bad one, which code
  a bad one gets, and the problem `full` are only tested.
- A preview has everyone and every public channel, each with the handle, role, name and join that the
  plan gives them, and has no entry for a private channel. It flags each guest who would be a full member,
  and each removed person who would be back in. All the rest of it is only tested, including each
  person's address and what they `was`, that nobody else is flagged, `renamed`, the reasons and `guests`.
- On every route, the plan that's saved has no problems. If the offer has terms or asks for a review,
  the version that's accepted is the approved one, and comes from a preview of that very plan.
- If the plan that's saved makes either side's guest a full member, or lets in someone whom either side
  removed, a version was accepted that comes from a preview of that very plan. It's only tested that
  other merges go through without one, and that the refusal is `needs_version`.
- It's only tested that the version changes when the preview does, that only the incoming owner's
  approval is stored, and that a preview doesn't show who is in a private channel. Their number does
  count toward `full`, so at that limit it can change the preview and its version.

**Both owners agree** (src/main.stet, `accept_offer` in src/access/merges.stet), on every route:
- An offer is only saved after checks, in the same transaction, that its maker owns what's offered,
  and that the host is still there once merges of it are held off.
- A plan is only saved in the transaction in which its offer was accepted. With both workspaces locked,
  that checks that the offer is to this host, and that the caller owns the host.
- It's only tested that those checks are of the person who signed in, that the statements read and lock
  the right rows, and that every offer is saved through `save_offer`, with the host and the `review`
  that were asked for. It's also only tested that a valid acceptance goes through, that the plan
  is made from those two workspaces, and that a merge ends the offers that it should.

**Mentions** (src/mentions.stet, src/messages.stet):
- Each mention that's found is an `@` and its handle as they stand in the text, and none overlap.
  Which `@`s are found, and where a handle ends, are only tested.
- Each is tied to the person who has that handle, among the members that were read.
- A message is shown with the people that were saved with it, by the handles that were read for
  them. If its saved mentions are in order and within its text, all the rest of the text is shown
  byte for byte. If no handle has changed, it reads as it was written, but for case.
- After a merge, everyone from either side has a handle that's nobody else's.
- Saving those rows and reading them again are only tested.

**Who reads what.** Those proofs go by one rule, `may_read`. The statement that picks a caller's
channels takes two lists, which are proved to give that rule's answers. The statement itself is
tested against the rule, for every role and kind of channel.

**Reports** (src/reports.stet), which are made from a record that each merge keeps:
- The new handles, roles and channel names in the record are the planned ones, and so is which channels
  are private. It lists someone in a channel only if they'd been added to it, or the plan adds them.
- Your report shows a private channel only if the record lists you in it. If you're a guest, that goes
  for public ones too.
- That the record is complete, and all else that a report says, are only tested.

### Checked at run time
- The plan's proofs assume that only current members have been added to channels, which each merge
  checks first, and that no handle or channel name is used twice on one side.
- The SQL that saves a plan isn't proved. So each merge reads back the members, the channels, who
  was added to each, and each one's messages, by their count and a 64-bit digest of their ids, pins,
  authors and text. It's rolled back unless those match the plan and the incoming workspace is empty.
  The digest is meant to catch a bug, and someone could craft messages whose hashes cancel out.
- The database refuses a shared address, handle or channel name, a second owner, any update of a
  mention, and deleting a mention or a message.

### Only tested
| What | Where |
|-|-|
| Addresses are verified, and routes let in only those who should read or write | src/scenes/: accounts, access, channels and others |
| An invitation reaches just the account that its address signs in to | src/scenes/spellings.tests and src/addresses.tests |
| A report that's lost stays lost | src/scenes/: reports and histories |
| An older build's invitations and reports are brought under those two rules | src/scenes/upgrades.tests |
| Everyone's text, mentions, pins and reports match a plain model, through three merges of random workspaces | src/scenes/histories.tests |
| So do the answers to random terms, the previews, and the merges that follow them | src/scenes/histories.tests |
| Only an offer's two owners review it, and the version changes when it should | src/scenes/: previews, terms and approvals |
| Chosen roles, and a new guest's channels, are saved and reported | src/scenes/chosen_roles.tests |
| A preview has the version that earlier builds gave it, even those from before terms had `roles` | src/previews.tests |
| No reply to an outsider depends on a private channel's text, pins or readers, in one scene that has a preview and a merge | src/scenes/secrets.tests |
| A merge is all or nothing through races, crashes and lost replies, and a reviewed one is just what was agreed | src/scenes/races.tests |
| Writes and sign-outs don't wait for a long merge, and nothing that its owner sends holds up another workspace | src/scenes/long_merges/ |
| No write is saved after its sender is told that they've signed out | src/scenes/long_merges/sign_outs.tests |
| The run-time checks catch what they should | src/scenes/: read_back and constraints |
| What may come before and after a mention, for every letter, punctuation mark and symbol | src/mentions.tests |
| The built server works at its limits | test/: largest_preview, busy_review, largest_merge, full_workspace and most_guests |
| A merge takes about as long however its messages are spread | test/any_spread.py, and slow/lopsided_merge.py, which is run by hand |
| The example under *Try it* prints what's shown, once the server has started | test/readme_example.py |

`stet prove` checks the proofs, and `stet test --scripts` runs the tests. AGENTS.md says where things are in the code.
