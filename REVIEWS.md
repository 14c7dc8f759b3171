# Reviews
All three bugs below have since been fixed, and so has point 2 of each review. The other points are open.

## 2027-01-07, second review, at "Let real time pass in the scene that floods a merge with its own repeats"
Two more bugs, both narrow. Neither loses data or shows anyone a message. The program hasn't changed since
the first review, below, so its bug and its six points are still open.

### What I tried
I read all of the program, and then looked where the first review didn't. All of it was through the built
server on Postgres 15, with the bulk rows put in by psql.
- Merges and previews where a few channels hold nearly all of the messages or places, and a small merge
  beside another company's two million messages.
- A merge whose database connection is cut, whose server is told to stop, or whose client hangs up. Each was
  whole or not there, and a retry under its key merged once. A post that was retried across a merge wasn't doubled.
- Mail through a relay with TLS that refuses, defers or hangs on some addresses, or is down until after a
  restart. The other codes arrived within about 3 s. Addresses in other scripts, and lookalikes.
- Walking lists a row at a time, bad `limit`s and `after`s, and the fullest pages of mentions once a merge has
  made every handle 64 characters long.
- Reports after a removal, a demotion and a return. The rate of writes, and 900 writes at once by one member
  of a nearly full workspace, which held another company's reads up for 0.4 s at most.

### Bug 1: a merge takes minutes, or runs out of time, if the talk is all in one channel a side
**Input.** The database holds only acme and beta. Each has 200 members besides its owner, and public channels
`c1` to `c1000`. Each side's `c1` has 500,000 messages of 90 characters, and the other channels are empty. The
tables have been vacuumed and analyzed. Bo offers beta to acme, and ann accepts.

**Right answer.** 200 in about 15 s, which is what it takes if every channel has one more message.
README.md gives 25 s for two million messages.

**What it did.** It took 156 s. With 5,000 channels a side and a million messages in each `c1`, which is within
the limits, it ran for 20 minutes, got 503 "it can't be done now", and merged nothing. Posts to beta got 503
all that time. With one more message in every channel, that merge took 26 s.

It takes a very lopsided database. With two or more busy channels a side, or with a message in one channel
of every twenty, the times were as usual.

### Bug 2: a merge gives a guest back a report that she lost when she was removed
**Input.** Dee is a member of acme, and is in its private channel `layoffs`. Beta, which has the public channel
`project-falcon`, is merged into acme, as merge 1. Ann removes dee, who then gets 404 for `GET /merges/1`. Dee is
a guest of gamma, in no channel. Gamma is merged into acme, and dee asks for `/merges/1` again.

**Right answer.** 404, as just before that merge. NOTES.md's rule 3 is "A guest can read nothing after a merge
that they couldn't read before it", and it gives a report "only to those who were members then and still are".

**What it did.** 200, with the names and ids of `general`, `project-falcon` and `layoffs`, though her own list of
channels is empty. It shows only what she could see just after merge 1. The report also comes back if she's
invited again as a guest, and a member who is made a guest keeps it.

### For the owner to decide
I saw each of these happen.
1. **One member can use up a workspace's channels for good.** Eve filled acme's 5,000 with private channels,
   which the rate of writes allows in seven minutes. After ann removed her, ann saw three channels, but got 409
   `full` for a new one, and for taking in a workspace that had one channel. No route deletes a channel.
2. **An address with a capital outside ASCII misses its invitations.** Someone signs up as `Émile@example.com`.
   `émile@example.com` then signs in to that account, and gets 409 `taken` for a new one. But an invitation to
   `émile@example.com` gets 201, and he never sees it. NOTES.md says that addresses ignore ASCII case, while
   accounts ignore more than that.

## 2027-01-07, at "Describe chosen roles, and say what's proved of them"
One bug, which only shows at the largest size and loses no data. I found no way past the rules on
private channels, guests, roles, mentions or message counts, beyond the gaps below.

### What I tried
All of it was through the running server on Postgres, with the bulk rows put in by psql.
- 174 reviewed merges of random workspaces, in chains of three, with random handles, names, joins and
  roles. I compared each person's channels, messages, mentions, pins and report with the preview, and
  with what they read before.
- Odd text, paths, addresses, idempotency keys and terms, and a body that's sent slowly.
- Reads, previews and posts racing 40 merges, and 60 copies of one acceptance at once. During long
  merges, floods of repeats, and more sign-ins than a person may have sessions.
- A server killed in mid-merge, and a token on one server after signing out on another.
- Merges that end at each limit, with the longest names and addresses, and one of five million
  messages (104 s).

### Bug: a preview of two full workspaces runs out of memory
**Input.** Acme and beta each have 20,000 members (the owner, 40 guests and 19,959 members, with nobody
in both), and 5,000 public channels, `c1` to `c5000`. Each side's guests are in all of its channels,
which makes 200,000 places. So each is within its limits. Bo offers beta to acme. Ann sets terms that
choose `guest` for 40 of beta's members, and gets 204. Either of them then asks for the preview.

**Right answer.** 200, with `"problems": [{"code": "full"}]`, since README.md says "Passing a limit is
the problem `full`". An approval or an acceptance should get 409 `stale` or `problems`.

**What it did.** The preview gets 507, "this needs more than a request's memory limit of 268435456
bytes", every time. An approval and an acceptance get 500 with the same words and "it may have been
done, so check before you try again". Nothing was merged, and smaller terms bring the preview back.

With 10 chosen guests, or with 15,000 members a side, the answers are right. The preview also got 507
with no new guests, when handles and names were about 64 characters, and the terms chose a handle for
each of beta's members and everyone's usual role. No merge that fits the limits failed like this.

### For the owner to decide
README.md or NOTES.md names each of these but the last two. I saw each happen.
1. **Some mentions come to read as the wrong person.** Beta's `你好@sam`, `@samさん`, `thanks@sam` and
   `@sam--see` are unchanged by a merge, where `sam` is acme's. That's ordinary writing in Chinese and
   Japanese. The other way round, `` `npm i @sam/pkg` `` and `x-@sam.com` are rewritten.
2. **An offer with no review widens access without a warning.** Acme's guest, a member of beta, gained
   all of acme's public channels, though SPEC.md says that a guest gains none. Someone whom acme had
   removed came back as an admin. Terms can stop both, but only if the host's owner thinks to look.
3. **A few owners can stall every company.** With 16 merges held up, four for each of four owners,
   another company's read waited 18 s, until they ended. One owner's 60 approvals at once, at 20,000
   members, held such reads up for 4 to 7 s.
4. **A little shows about private channels.** A guest whose `layoffs` is renamed can tell that the host
   has one, though it's private. With a merge at exactly 200,000 places, adding someone to the host's
   private channel gave the other owner's preview `full` and a new version. So an owner who pads their
   own side can watch that count, though not who is in it.
5. **A page of mentions can be slow.** For someone mentioned in 50,000 of a workspace's five million
   messages, in a database of 93,000 channels, `GET ~/mentions` took 11 to 18 s. With 5,000 it took 0.1 s.
6. **A guest whom a merge promotes is still listed** among the members of their old public channels.
   NOTES.md says that changing a role takes those places away. It shows them nothing more.
