// The library has a write wait for any running one that has its idempotency key. Only a repeat of
// the acceptance should wait for a merge, so a merge marks its key with advisory locks, and other
// writes look at those first.
import server/db { Tx }
import server/http { Request }
import server/repeats
import server/row

// The names of two locks: one for any write under the key, and one for those to the same path.
fn lock_names(person: Str, request: Request) -> (Text, Text)? {
  key = try request.header("idempotency-key")
  ("{person} {key}", "{person} {key} {request.path}")
}

pub fn mark(edit tx: Tx, person: Str, request: Request) {
  (any_path, this_path) = lock_names(person, request) else return
  for name in [this_path, any_path] {
    _ = tx.one<Text>("select pg_advisory_xact_lock(hashtextextended({name}, 0))::text")
  }
}

// Fails as the library would at the end of its wait.
pub fn refuse_reuse(edit tx: Tx, person: Str, request: Request) {
  (any_path, this_path) = lock_names(person, request) else return
  if is_marked(edit tx, any_path) and not is_marked(edit tx, this_path) {
    fail repeats.still_running()
  }
}

fn is_marked(edit tx: Tx, name: Str) -> Bool {
  not row.required(
    tx.one<Bool>("select pg_try_advisory_xact_lock_shared(hashtextextended({name}, 0))")
  )
}
