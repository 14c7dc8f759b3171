// The second half of an agreement: the host's owner accepts an offer, and the workspaces are merged
// in that one transaction.
import error
import json { Json }
import server/db { Tx }
import server/http
import server/verbs { Verbs }
import ./access { Agreement, Owner }
import ./limits
import ./merge { Plan }
import ./merge_rows
import ./previews { Draft, Proposal }
import ./reports
import ./reviews
import ./sides { Channels, Person, Workspace }

pub fn add_routes(edit router: http.Router<Text>) {
  options = http.Options { time_limit: 20m, cpu: 5s, memory: limits.memory_for_two_workspaces }
  router.with(options, group => {
    group.change("POST /workspaces/:workspace/merge-offers/:incoming/accept", accept)
  })
}

data Acceptance is Json { version: Text? = none }
data Counts is Json { host: Int, incoming: Int, merged: Int }
data Merged is Json { id: Int, messages: Counts }

fn accept(
  owner: Owner,
  edit tx: Tx,
  incoming: Str,
  request: http.Request,
  body: http.Body,
  acceptance: http.Later<Acceptance>,
) -> Merged {
  version = if body.bytes.is_empty() { none } else { acceptance.read().version }
  agreement = access.accept_offer(edit tx, owner, incoming)
  access.mark_key_of_merge(edit tx, owner, request)
  merge_rows.avoid_table_scans(edit tx)
  draft = agreed_draft(edit tx, agreement, version)
  merge_rows.save(edit tx, agreement, draft.incoming, draft.plan)
  id = reports.record(edit tx, agreement, draft.host, draft.incoming, draft.plan)
  agreement.finish(edit tx)
  Merged {
    id,
    messages: Counts {
      host: messages(draft.host.channels),
      incoming: messages(draft.incoming.channels),
      merged: messages(draft.plan.channels),
    },
  }
}

fn messages(channels: Channels) -> Int { channels.map((_, channel) => channel.messages).sum() }

// ## What the owners agreed to

spec fn raises_no_outsider(side: Workspace, plan: Plan) -> Bool {
  every person, after in plan.members {
    if side.members.get(person) is some(before) and before.role is :former | :guest {
      Int(after.role) <= Int(before.role)
    }
  }
}

// The version is checked under the merge's locks, and against the very draft that's then saved.
fn agreed_draft(edit tx: Tx, agreement: Agreement, version: Text?) -> Draft {
  claim if succeeds {
    last reviews.proposal(_, _) returned stored and identical(stored, result.proposal)
  }

  claim if succeeds { result.problems.is_empty() }
  claim if succeeds and (result.proposal.wants_review or result.proposal.terms is not none) {
    version is not none and result.proposal.approved_version == version
  }

  // Unless a version was accepted, each side's guests are still guests, and whoever it removed is
  // out.
  claim if succeeds and version is none {
    raises_no_outsider(result.host, result.plan)
      and raises_no_outsider(result.incoming, result.plan)
  }

  claim if succeeds and version is some(seen) {
    last Draft.preview(previewed, _) returned shown
      and identical(previewed, result)
      and shown.version == seen
  }

  proposal = reviews.proposal(edit tx, agreement.review())
  check_version_is_given(proposal, version)
  draft = load_draft(edit tx, agreement, proposal)
  match version {
    some(seen) => check_with_version(draft, reviews.emails(edit tx, agreement.review()), seen)
    none => check_without_version(draft)
  }

  draft
}

fn load_draft(edit tx: Tx, agreement: Agreement, take proposal: Proposal) -> Draft {
  ours = merge_rows.load(edit tx, agreement, agreement.host_id)
  theirs = merge_rows.load(edit tx, agreement, agreement.incoming_id)
  previews.draft(proposal, ours, theirs)
}

// ## An acceptance's refusals, in the order that they come

fn check_version_is_given(proposal: Proposal, version: Text?) {
  error.check(version is not none or not proposal.is_reviewed(), "This offer needs a version.")
}

fn check_with_version(draft: Draft, emails: Map<Person, Text>, version: Str) {
  preview = draft.preview(emails)
  preview.check_agreeable(version)
  if draft.proposal.is_reviewed() and not preview.approved {
    fail error.conflict("The other owner hasn't approved this version.", code: "not_approved")
  }
}

// The offer has no terms, so its only problem can be `full`.
fn check_without_version(draft: Draft) {
  if draft.problems.first() is some(problem) { fail problem.refusal() }
  if draft.promotes_or_readmits() {
    fail error.conflict(
      "This would promote a guest or let a removed person back in. Read the offer's preview, and accept its version.",
      code: "needs_version",
    )
  }
}
