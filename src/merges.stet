// The second half of an agreement: the host's owner accepts an offer, and the workspaces are merged
// in that one transaction.
import error
import json { Json }
import server/db { Tx }
import server/http
import server/verbs { Verbs }
import ./access { Owner }
import ./changes
import ./previews
import ./merge { Workspace }
import ./merge_keys
import ./merge_rows
import ./terms { Terms }

pub fn add_routes(edit router: http.Router<Text>) {
  router.with(http.Options { time_limit: 20m, cpu: 5s }, group => {
    group.change("POST /workspaces/:workspace/merge-offers/:incoming/accept", accept)
  })
}

data Counts is Json { host: Int, incoming: Int, merged: Int }
data Merged is Json { id: Int, messages: Counts }

fn accept(owner: Owner, edit tx: Tx, incoming: Str, request: http.Request) -> Merged {
  agreement = access.accept_offer(edit tx, owner, incoming)
  merge_keys.mark(edit tx, owner.viewer.person, request)
  ours = merge_rows.load(edit tx, agreement, agreement.host_id)
  theirs = merge_rows.load(edit tx, agreement, agreement.incoming_id)
  plan = merge.plan(ours, theirs, Terms {}, incoming)
  if not previews.is_within_limits(plan.merged) {
    fail error.conflict("The merged workspace would be over a limit.", code: "full")
  }

  merge_rows.save(edit tx, agreement, theirs, plan)
  id = changes.record(edit tx, agreement, ours, theirs, plan)
  agreement.finish(edit tx)
  Merged {
    id,
    messages: Counts {
      host: messages(ours),
      incoming: messages(theirs),
      merged: messages(plan.merged),
    },
  }
}

fn messages(workspace: Workspace) -> Int {
  workspace.channels.map((_, channel) => channel.messages).sum()
}
