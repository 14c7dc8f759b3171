# Notes

## Open questions
Which of the invitations that an older build saved should stand, now that an address's spellings are one?
The data doesn't say, so the upgrade decides these two:
- If a workspace invited several spellings of an address, the one that its account could see is kept, or
  else the first.
- If someone stands removed, an invitation from that workspace to another spelling of their address is
  ended. It may be from before the removal, and would let them back in. An admin can send it again.

## Rules that must always hold
1. My workspace is merged only if I, its owner, and the other owner have both agreed.
2. A private channel is never joined with another, and exactly the same people read it afterward.
3. A guest can read nothing after a merge that they couldn't read before it. So public namesakes
   stay apart if joining them would show a guest more. Someone who is a guest on either side, even the
   host's, and a full member on the other is not a guest, and reads all public channels afterward,
   unless the terms bring them in as one.
4. A mention always names the person whom its author meant. Whatever punctuation, symbol or emoji I
   put before one outside a link, it names the same person after any number of merges.
5. No message or pin is lost or doubled: the merged workspace has the sum of both message counts.
6. Nobody is taken for me unless they've verified my email address, and nobody shares my handle.
7. A merge happens completely or not at all.
8. A merge changes nothing in a message's text but the handles in its mentions.
9. After a merge the host's owner stays the owner, and the other becomes an admin.
10. Whatever an owner sends while their merge runs, and however often, no request about another
    workspace waits for that merge.
11. Once I'm told that I've signed out, my token does nothing new.
12. Signing out never waits for a merge, and never stops or undoes one that's under way. Only the
    person who accepted a running merge may be refused for it.
13. A reviewed merge gives exactly the handles, roles, names and joins that both owners saw and agreed
    to, whatever races with it.
14. No terms can join a private channel, show a guest anything new, or make a mention name someone else.
15. A preview never shows who is in a private channel, or what's said there.
16. No terms raise anyone's role, or lower the one that they have in the host.
17. I lose no channel because a role was chosen for me.
18. No merge makes a guest a full member, or lets a removed person back in, unless the host's owner
    accepted a version that showed it, whatever races with it.
19. Once I've lost a report, nothing gives it back.
20. An invitation reaches only the person who verified that address.

## Other rules
- An account needs a mailed code, and its address can't change. Someone who has only been invited
  isn't a member, so a typed address never matches anyone.
- Spellings that sign in to one account are one address, for every rule on invitations. That ignores case
  in any script, and how an accent is typed. But an address with a character that would pass for ASCII,
  such as a long s or the kelvin sign, ignores only ASCII case.
- Names are 1 to 64 of `a-z`, `0-9`, `-` and `_`, with a letter or a digit at each end. A long name
  is cut to make room for what a merge adds to it.
- Nothing of the host's is renamed, even if its channel is private and the incoming one is public.
- Channel names are unique across public and private ones. So a full member can learn that a
  private name is in use by a 409, and even a guest by a renaming, but not who is in that channel or
  what they say. The other owner can learn the same from a preview, or by choosing that name.
- That a handle is in use is no secret from a guest. The list of members, with their addresses and
  roles, is closed to guests.
- A separate accent or vowel sign is part of its letter, both before an `@` and after a handle.
- The count of messages includes private ones, and ids are given out in order. So those show how much
  private talk there is. The limit on places in channels counts private ones too, so `full` shows
  when there are that many.
- A workspace has one owner, who can't leave or be replaced except by a merge.
- Someone who is removed becomes `former`. They lose all their channels, and their handle stays
  reserved. If they're in the other workspace, a merge lets them in with the role that they have
  there, even admin, unless the terms lower it. It doesn't restore the private channels that they lost.
- Changing someone's role takes away the public channels that they were added to as a guest, and
  ends the invitations from them and to them. Invitations don't expire otherwise.
- A private channel that everyone has left can't be read again. Its messages still count.
- Being mentioned doesn't let anyone read a message. Messages can't be edited or deleted.
- A workspace has one open offer at a time. A merge ends the incoming workspace's invitations, the
  offers to it, and the host's own offer.
- Merges don't queue. Accepting an offer gets 503 while either of its workspaces is being merged.
  Other workspaces can still withdraw or decline an offer then.
- Each person runs up to four merges at once, and there's no limit for the whole service. So no merge
  is refused because of another company's, though several owners together could hold a server up.
- A repeat of an acceptance under its idempotency key, whatever its `version`, waits up to ten seconds
  for the first reply. Any other write that its sender makes under that key gets 503 at once, and 409
  after the merge.
- An acceptance gets 503 if its sender is signing out at that moment, even from another session.
- After a merge the incoming workspace's paths get 404, and its name is never reused. They aren't
  forwarded, since an `@sam` that was meant for there could name someone else.
- A merge can't be undone. Its report shows things as they were just after it, and only to those who
  were members then and have stayed ever since, in whatever role. Someone who had left and come back
  before rule 19 was made keeps theirs.
- Making an offer shows the host's owner my members and public channels. I see theirs only once they've
  set terms. Someone who owns both workspaces acts for the one in the path.
- A server makes two previews at a time for one person in one workspace. The rest wait, and get 503
  after 20 seconds.
- A preview lists former members too, and their handles can be chosen or be in the way like any other.
- A choice may keep a person's or a channel's own name, unless the host has it. A name that the merge
  frees is still another's, so two can't be swapped.
- Terms with several faults get 400 first, then 404, then `role_not_allowed`, then the 409 of the first
  other bad choice. Terms aren't refused because the merge would be `full`.
- Terms and approvals aren't rationed beyond the usual rate of writes, though dozens at once at the
  largest size could slow a server.
- No role can be chosen for someone who would stay removed, since any is above `former`.
- A choice that has gone bad stays in `terms`, reserves no name, and counts again if it comes good.
- A version depends only on what the preview shows. So if a change is undone, the old version is
  current again, and so is its approval.
- Setting terms, approving and taking that back get 503 while either workspace is being merged, and
  previews go on. An offer's terms outlast its host's taking in another workspace.
- An acceptance with a body that it can't read gets 400, so that a misspelled `version` isn't ignored.
