// Every lock that a request takes. Each is held until its transaction ends.
//
// Nothing may wait for a merge. One can be long, and those waiting would take all of the database
// connections from other workspaces. So a lock that a merge may be holding is only tried, and the
// request gets 503 if it isn't free.
//
// Advisory lock  One for each        Held alone by             Shared by
// turn           workspace           a merge of it             nobody
// merge lock     workspace           a merge of it             a write to it, or about its offers
// slot           person, four times  a merge that they accept  their sign-out, which needs all four
// key mark       idempotency key     a merge under that key    any write under that key
//
// Row lock       Makes these take turns
// workspace      writes to that workspace
// offer          changes to its terms and its approval
// person         that person's new workspaces, which have a quota
//
// A write that has a key begins by trying its key marks, unless it's one of accounts.stet's. The
// rest are taken in this order, and only those marked "wait" are waited for:
//
// A write to a workspace  its merge lock, its row (wait), and for an offer, the host's merge lock
// Joining by invitation   the workspace's merge lock, its row (wait)
// A new workspace         the person's row (wait)
// Terms or an approval    the host's merge lock, the incoming one's, the offer's row (wait)
// A merge                 both turns, a slot, both merge locks (wait), its key marks (wait), and
//                         last of all the rows of the offers that it ends (wait)
// A sign-out              all four slots, and then the library waits for that person's writes
part of access

// ## The advisory locks
// Postgres knows each by two numbers, or by one hash.

type Lock {}

fn merge_lock(workspace_id: Int) -> Fragment<Lock> { "1, {workspace_id}::int" }

// Only merges take this one, before the other. So they can wait for writes and not for each other.
fn turn(workspace_id: Int) -> Fragment<Lock> { "2, {workspace_id}::int" }

fn slots(person: Str) -> List<Fragment<Lock>> {
  List.filled_by(limits.running_merges_per_person, number => hashed(person, number))
}

data KeyMarks { any_path: Fragment<Lock>, this_path: Fragment<Lock> }

// Returns none for a request that has no idempotency key.
fn key_marks(person: Str, request: http.Request) -> KeyMarks? {
  key = try request.header("idempotency-key")
  KeyMarks {
    any_path: hashed("{person} {key}", 0),
    this_path: hashed("{person} {key} {request.path}", 0),
  }
}

fn hashed(name: Str, number: Int) -> Fragment<Lock> { "hashtextextended({name}, {number})" }

fn try_to_share(edit tx: Tx, lock: Fragment<Lock>) -> Bool {
  row.required(tx.one<Bool>("select pg_try_advisory_xact_lock_shared({lock})"))
}

fn try_to_hold_alone(edit tx: Tx, lock: Fragment<Lock>) -> Bool {
  row.required(tx.one<Bool>("select pg_try_advisory_xact_lock({lock})"))
}

fn wait_to_hold_alone(edit tx: Tx, lock: Fragment<Lock>) {
  _ = tx.one<Text>("select pg_advisory_xact_lock({lock})::text")
}

fn being_merged() -> error.Error {
  error.with_retry_after(error.unavailable("the workspace is being merged", code: "merging"), 1s)
}

// ## Writes

// The library has a write wait for any running one that has its idempotency key. Only a repeat of
// the acceptance should wait for a merge, so any other fails here, as it would after that wait.
fn refuse_key_of_merge(edit tx: Tx, person: Str, request: http.Request) {
  marks = key_marks(person, request) else return
  if not try_to_share(edit tx, marks.any_path) and try_to_share(edit tx, marks.this_path) {
    fail repeats.still_running()
  }
}

// Fails if the workspace is being merged. Otherwise no merge of it can begin until the commit.
fn hold_off_merges(edit tx: Tx, id: Int) {
  if not try_to_share(edit tx, merge_lock(id)) { fail being_merged() }
}

fn lock_workspace(edit tx: Tx, id: Int) {
  hold_off_merges(edit tx, id)
  _ = tx.one<Int>("select id from {Workspaces.rows()} where id = {id} for no key update")
}

fn lock_person(edit tx: Tx, me: auth.Owner) {
  _ = tx.one<Text>("select id from {own_person(me)} for no key update")
}

// Fails with 404 if the offer has ended.
fn lock_offer(edit tx: Tx, review: Review) {
  hold_off_merges(edit tx, review.host_id)
  hold_off_merges(edit tx, review.incoming_id)
  _ = error.found(tx.one<Int>("select incoming_id from {review.offer_row()} for update"))
}

// ## Merges

// The order is the same for every merge, so that two can't each turn the other away.
fn lock_for_merge(edit tx: Tx, owner: Owner, host_id: Int, incoming_id: Int) {
  ids = [min(host_id, incoming_id), max(host_id, incoming_id)]
  for id in ids {
    if not try_to_hold_alone(edit tx, turn(id)) { fail being_merged() }
  }

  // This comes before any wait, or a sign-out could be waiting for this transaction meanwhile.
  if not slots(owner.viewer.person).any(slot => try_to_hold_alone(edit tx, slot)) {
    fail being_merged()
  }

  for id in ids { wait_to_hold_alone(edit tx, merge_lock(id)) }
}

// From here on, `refuse_key_of_merge` turns away the owner's other writes under this request's key.
pub fn mark_key_of_merge(edit tx: Tx, owner: Owner, request: http.Request) {
  marks = key_marks(owner.viewer.person, request) else return
  wait_to_hold_alone(edit tx, marks.this_path)
  wait_to_hold_alone(edit tx, marks.any_path)
}

// ## Signing out

// Fails if a merge that they accepted is running. Otherwise none can begin until the commit.
pub fn hold_off_own_merges(edit tx: Tx, me: auth.Owner) {
  if not slots(me.id).all(slot => try_to_share(edit tx, slot)) { fail being_merged() }
}
