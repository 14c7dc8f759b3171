import server/scenarios
import ./steps { column, found_workspace, hire, offer, with_server }

with scenarios

test "only an owner makes or sees an offer, which needs another workspace" {
  with_server(() => {
    (ann, bo) = (found_workspace("acme", "ann"), found_workspace("beta", "bo"))
    al = hire(bo, "beta", "al", "admin")
    expect offer(al, "beta", "acme").status() == 403 and offer(ann, "beta", "acme").status() == 404
    expect offer(bo, "beta", "beta").status() == 400 and offer(bo, "beta", "none").status() == 404

    expect offer(bo, "beta", "acme").status() == 204
    expect column(ann.get("/workspaces/acme/merge-offers"), "offered_by") == ["bo@example.com"]
    expect column(bo.get("/workspaces/beta/merge-offers"), "host") == ["acme"]
    expect al.get("/workspaces/beta/merge-offers").status() == 403
    expect al.delete("/workspaces/beta/merge-offer").status() == 403
  })
}

test "an offer can be replaced, declined or withdrawn" {
  with_server(() => {
    (ann, bo) = (found_workspace("acme", "ann"), found_workspace("beta", "bo"))
    cy = found_workspace("core", "cy")
    expect offer(bo, "beta", "acme").status() == 204 and offer(bo, "beta", "core").status() == 204
    expect column(ann.get("/workspaces/acme/merge-offers"), "incoming").is_empty()
    expect ann.delete("/workspaces/acme/merge-offers/beta").status() == 404
    expect cy.delete("/workspaces/core/merge-offers/beta").status() == 204

    expect offer(bo, "beta", "acme").status() == 204
    expect bo.delete("/workspaces/beta/merge-offer").status() == 204
    expect column(bo.get("/workspaces/beta/merge-offers"), "host").is_empty()
  })
}
