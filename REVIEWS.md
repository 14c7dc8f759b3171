# Reviews

## 2027-01-07, at "Describe chosen roles, and say what's proved of them"
One bug, which only shows at the largest size and loses no data. I found no way past the rules on
private channels, guests, roles, mentions or message counts, beyond the gaps below.

### What I tried
All of it was through the running server on Postgres, with the bulk rows put in by psql.
- 174 reviewed merges of random workspaces, in chains of three, with random handles, names, joins and
  roles. I compared each person's channels, messages, mentions, pins and report with the preview, and
  with what they read before.
- Odd text, paths, addresses, idempotency keys and terms, and a body that's sent slowly.
- Reads, previews and posts racing 40 merges, and 60 copies of one acceptance at once. During long
  merges, floods of repeats, and more sign-ins than a person may have sessions.
- A server killed in mid-merge, and a token on one server after signing out on another.
- Merges that end at each limit, with the longest names and addresses, and one of five million
  messages (104 s).

### Bug: a preview of two full workspaces runs out of memory
**Input.** Acme and beta each have 20,000 members (the owner, 40 guests and 19,959 members, with nobody
in both), and 5,000 public channels, `c1` to `c5000`. Each side's guests are in all of its channels,
which makes 200,000 places. So each is within its limits. Bo offers beta to acme. Ann sets terms that
choose `guest` for 40 of beta's members, and gets 204. Either of them then asks for the preview.

**Right answer.** 200, with `"problems": [{"code": "full"}]`, since README.md says "Passing a limit is
the problem `full`". An approval or an acceptance should get 409 `stale` or `problems`.

**What it did.** The preview gets 507, "this needs more than a request's memory limit of 268435456
bytes", every time. An approval and an acceptance get 500 with the same words and "it may have been
done, so check before you try again". Nothing was merged, and smaller terms bring the preview back.

With 10 chosen guests, or with 15,000 members a side, the answers are right. The preview also got 507
with no new guests, when handles and names were about 64 characters, and the terms chose a handle for
each of beta's members and everyone's usual role. No merge that fits the limits failed like this.

### For the owner to decide
README.md or NOTES.md names each of these but the last two. I saw each happen.
1. **Some mentions come to read as the wrong person.** Beta's `你好@sam`, `@samさん`, `thanks@sam` and
   `@sam--see` are unchanged by a merge, where `sam` is acme's. That's ordinary writing in Chinese and
   Japanese. The other way round, `` `npm i @sam/pkg` `` and `x-@sam.com` are rewritten.
2. **An offer with no review widens access without a warning.** Acme's guest, a member of beta, gained
   all of acme's public channels, though SPEC.md says that a guest gains none. Someone whom acme had
   removed came back as an admin. Terms can stop both, but only if the host's owner thinks to look.
3. **A few owners can stall every company.** With 16 merges held up, four for each of four owners,
   another company's read waited 18 s, until they ended. One owner's 60 approvals at once, at 20,000
   members, held such reads up for 4 to 7 s.
4. **A little shows about private channels.** A guest whose `layoffs` is renamed can tell that the host
   has one, though it's private. With a merge at exactly 200,000 places, adding someone to the host's
   private channel gave the other owner's preview `full` and a new version. So an owner who pads their
   own side can watch that count, though not who is in it.
5. **A page of mentions can be slow.** For someone mentioned in 50,000 of a workspace's five million
   messages, in a database of 93,000 channels, `GET ~/mentions` took 11 to 18 s. With 5,000 it took 0.1 s.
6. **A guest whom a merge promotes is still listed** among the members of their old public channels.
   NOTES.md says that changing a role takes those places away. It shows them nothing more.
