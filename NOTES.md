# Notes

## Open questions
- **Is someone still "a guest" if they're a guest in one workspace and a full member of the other?**
  We say no. They work for the combined company, so they keep the higher role, and read its public
  channels as their colleagues do. Otherwise an owner who had visited the other company as a guest
  would be locked out of their own workspace. To prevent it, lower their other role before merging.
- **Does a guest "gain a channel" when theirs is joined with its namesake?** We say yes, since they
  would read the other company's history. So such channels stay apart, and one is renamed.
- **Who owns the merged workspace?** We say the owner of the one that stays. The other owner
  becomes an admin.

## Rules that must always hold
1. My workspace is merged only if I, its owner, and the other owner have both agreed.
2. A private channel is never joined with another, and exactly the same people read it afterward.
3. A guest can read nothing after a merge that they couldn't read before it.
4. A mention always names the person whom its author meant.
5. No message or pin is lost or doubled: the merged workspace has the sum of both message counts.
6. Nobody is taken for me unless they've verified my email address, and nobody shares my handle.
7. A merge happens completely or not at all.
