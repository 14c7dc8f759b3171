# Notes

## Rules that must always hold
1. My workspace is merged only if I, its owner, and the other owner have both agreed. A reviewed merge
   gives exactly the handles, roles, names and joins that we both saw and agreed to, whatever races with it.
2. A merge happens completely or not at all, and no message or pin is lost or doubled. The merged
   workspace has the sum of both message counts.
3. Whatever the terms, a private channel is never joined with another, and exactly the same people read it
   afterward. Whoever is a guest afterward reads nothing that they couldn't before, and nobody loses a
   channel, even if a role was chosen for them.
4. Whatever the terms, a mention names the person whom its author meant, after any number of merges, and
   whatever punctuation, symbol or emoji comes before it outside a link. A merge changes nothing else in
   a message's text.
5. After a merge the host's owner stays the owner, and the other becomes an admin. No terms raise anyone's
   role, or lower the one that they have in the host.
6. No merge makes a guest a full member, or lets a removed person back in, unless the host's owner
   accepted a version that showed it, whatever races with it.
7. A preview never shows who is in a private channel, or what's said there.
8. Nobody is taken for me, or gets my invitations, unless they've verified my email address. Nobody shares
   my handle.
9. No sign-out waits for a merge, and nor does a request about another workspace, whatever the merge's owner
   sends and however often. A sign-out never stops or undoes a merge, and is refused only to the person
   who accepted one that's running.
10. Once I'm told that I've signed out, my token does nothing new.
11. Once I've lost a report, nothing gives it back.

## Other rules

### Accounts and invitations
- An account's address can't change. Someone who has only been invited isn't a member, so a merge never
  matches anyone by an address that was just typed.
- Spellings that sign in to one account are one address, for every rule on invitations. That ignores case
  in any script, and how an accent is typed. But an address with a character that would pass for ASCII,
  such as a long s or the kelvin sign, ignores only ASCII case.
- An older build told those spellings apart, so an upgrade from it deletes two kinds of saved invitation.
  Of a workspace's invitations to one address, it keeps only the one that the account could see, or else
  the first. And if someone stands removed, it ends that workspace's invitation to another spelling of
  their address, which may be from before the removal. An admin can send that again.
- Invitations don't expire. Changing someone's role ends those from them and to them.

### Workspaces and channels
- Names are 1 to 64 of `a-z`, `0-9`, `-` and `_`, with a letter or a digit at each end. A long name
  is cut to make room for what a merge adds to it.
- A workspace has one owner, who can't be replaced except by a merge.
- Changing someone's role takes away the public channels that they were added to as a guest.
- Someone who is removed becomes `former`. They lose all their channels, and their handle stays
  reserved. If they're in the other workspace, a merge lets them in with the role that they have
  there, even admin, unless the terms lower it. It doesn't restore the private channels that they lost.
- A private channel that everyone has left can't be read again. Its messages still count.
- Being mentioned doesn't let anyone read a message. Messages can't be edited or deleted.

### What isn't secret
- Channel names are unique across public and private ones. So a full member can learn that a
  private name is in use by a 409, and even a guest by a renaming, but not who is in that channel or
  what they say. The other owner can learn the same from a preview, or by choosing that name.
- A guest can learn that a handle is in use, though the list of members is closed to them.
- The count of messages includes private ones, and ids are given out in order. So those show how much
  private talk there is.

### Offers and reviews
- A workspace has one open offer at a time. An offer's terms outlast its host's taking in another workspace.
- Someone who owns both workspaces acts for the one in the path.
- A preview lists former members too, and their handles can be chosen or be in the way like any other.
  No role can be chosen for someone who would stay removed, since any is above `former`.
- A choice may keep a person's or a channel's own name, unless the host has it. A name that the merge
  frees is still another's, so two can't be swapped.
- Terms with several faults get 400 first, then 404, then `role_not_allowed`, then the 409 of the first
  other bad choice. Terms aren't refused because the merge would be `full`.
- A choice that has gone bad stays in `terms`, reserves no name, and counts again if it comes good.
- A version depends only on what the preview shows. So if a change is undone, the old version is
  current again, and so is its approval.
- A server makes two previews at a time for one person in one workspace. The rest wait, and get 503
  after 20 seconds.
- An acceptance whose body can't be read gets 400, so that a misspelled `version` isn't ignored.

### During a merge, and after it
- Merges don't queue. While either of an offer's workspaces is being merged, accepting the offer, setting
  its terms, approving it and taking that back all get 503. Its previews go on, and a workspace that isn't
  in that merge can still withdraw or decline it.
- A repeat of an acceptance under its idempotency key, whatever its `version`, waits up to ten seconds
  for the first reply. Any other write that its sender makes under that key gets 503 at once, and 409
  after the merge.
- An acceptance gets 503 if its sender is signing out at that moment, even from another session.
- A merge ends the incoming workspace's invitations, the offers to it, and the host's own offer.
- After a merge the incoming workspace's paths get 404, and its name is never reused. They aren't
  forwarded, since an `@sam` that was meant for there could name someone else.
- A merge can't be undone. Its report shows things as they were just after it, and only to those who
  were members then and have stayed ever since, in whatever role.
