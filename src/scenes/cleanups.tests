// Proposing and applying a cleanup by hand.
import ../main { with_server }
import ./lab {
  add_file, add_member, add_project, add_run, add_tool, admin, apply, clean_up, column,
  discarded_ids, is_refusal, mark_tool, outcomes, propose, want, would_free,
}
import ./set_ups { set_up_pipeline, set_up_twins, set_up_two_results, with_discarded_files }

with main

test "a proposal reports the rescues, the space and the steps, and discards nothing" {
  with_server(() => {
    ann = set_up_pipeline()
    report = propose(ann, [4, 3, 2, 1, 2, 3])
    expect report.status() == 201 and report.text_at("state") == "proposed"
    expect outcomes(report) == "rescued rebuildable rebuildable gone_for_good"
    expect report.int_at("files.0.needed_for") == 3 and report.int_at("freed_bytes") == 234
    expect column(report, "rebuilds.items", "path") == "/vcf"
    expect column(report, "rebuilds.items.0.steps", "id") == "1 2"

    expect ann.get("/cleanups/1").body == report.body and ann.get("/cleanups/2").status() == 404
    expect column(ann.get("/cleanups"), "items", "freed_bytes") == "234"
    expect ann.get("/files?is_stored=false").int_at("items.size") == 0
  })
}

test "a selection has to name files that are in the catalog" {
  with_server(() => {
    ann = set_up_pipeline()
    expect propose(ann, []).status() == 400
    expect is_refusal(propose(ann, [1, 5]), 422, "unknown_file")
  })
}

test "a proposal looks after files that were discarded earlier, and doesn't count them again" {
  with_discarded_files(() => {
    _ = want(admin(), add_project(admin()), [2, 3])
    report = propose(admin(), [1, 3])
    expect outcomes(report) == "rescued already_discarded" and report.int_at("freed_bytes") == 0
    expect column(report, "rebuilds.items", "id") == "3 2"
    expect column(admin().get("/cleanups/1?after=3"), "rebuilds.items", "id") == "2"
  })
}

test "a proposal is stale while its outcomes would be different" {
  with_server(() => {
    ann = set_up_pipeline()
    _ = propose(ann, [3])
    _ = mark_tool(1, false)
    stale = ann.get("/cleanups/1")
    expect stale.text_at("state") == "stale" and not stale.contains("rebuilds")
    _ = mark_tool(1, true)
    expect ann.get("/cleanups/1").text_at("state") == "proposed"
  })
}

test "applying a cleanup discards what it said, once, and keeps the recipes" {
  with_server(() => {
    ann = set_up_pipeline()
    proposal = propose(ann, [1, 2, 3, 4])
    applied = apply(ann, proposal)
    expect applied.text_at("state") == "applied" and applied.int_at("applied_by") == 2
    expect applied.int_at("freed_bytes") == 234 and discarded_ids() == "2 3 4"
    expect ann.get("/cleanups/1").body == applied.body
    expect column(ann.get("/files/3/rebuild"), "steps", "id") == "1 2"

    for file in 2..=4 { _ = ann.post("/files/{file}/restore", "") }
    expect is_refusal(apply(ann, proposal), 409, "already_applied") and discarded_ids() == ""
    expect ann.post("/cleanups/2/apply", "").status() == 404
  })
}

test "anyone proposes, but only the owner of all that goes, or staff, applies" {
  with_server(() => {
    (ann, bo) = (set_up_pipeline(), add_member("bo"))
    proposal = propose(bo, [4, add_file(bo, "/scratch", 1)])
    expect is_refusal(apply(bo, proposal), 403, "not_owner")
    expect is_refusal(apply(ann, proposal), 403, "not_owner") and discarded_ids() == ""
    expect apply(admin(), proposal).status() == 200 and discarded_ids() == "4 5"
  })
}

test "twins aren't both discarded, together or one after the other" {
  with_server(() => {
    ann = set_up_twins()
    expect outcomes(propose(ann, [1, 2])) == "rebuildable rescued"

    (first, second) = (propose(ann, [1]), propose(ann, [2]))
    expect apply(ann, second).status() == 200
    expect is_refusal(apply(ann, first), 409, "stale")
    expect outcomes(propose(ann, [1])) == "rescued" and discarded_ids() == "2"
  })
}

test "a file that was reported rebuildable isn't lost for good by a late apply" {
  with_server(() => {
    ann = set_up_pipeline()
    proposal = propose(ann, [2])
    expect outcomes(proposal) == "rebuildable"
    expect outcomes(apply(ann, propose(ann, [1]))) == "gone_for_good"
    expect is_refusal(apply(ann, proposal), 409, "stale") and discarded_ids() == "1"
  })
}

test "a rescue is for a file that's still wanted" {
  with_server(() => {
    ann = set_up_two_results()
    proposal = propose(ann, [1, 2, 3])
    named = proposal.int_at("files.0.needed_for")
    other = if named == 2 { 3 } else { 2 }
    expect ann.delete("/projects/1/wants/{named}").status() == 204
    expect ann.get("/cleanups/1").int_at("files.0.needed_for") == other
    expect apply(ann, proposal).int_at("files.0.needed_for") == other
    expect ann.get("/cleanups/1").int_at("files.0.needed_for") == other
  })
}

test "a stale or an applied report doesn't name a file that nobody wants any more" {
  with_server(() => {
    ann = set_up_two_results()
    (proposal, is_applied) = (propose(ann, [1, 2, 3]), each(true, false))
    if is_applied { expect apply(ann, proposal).status() == 200 }
    for file in [2, 3] {
      expect ann.delete("/projects/1/wants/{file}").status() == 204
    }

    report = ann.get("/cleanups/1")
    expect report.text_at("state") == if is_applied { "applied" } else { "stale" }
    expect outcomes(report) == "rescued rebuildable rebuildable"
    expect not report.contains("needed_for")
  })
}

test "a path that's used again counts on its old recipe, until that's retracted" {
  with_server(() => {
    (ann, tool) = (add_member("ann"), add_tool("bwa"))
    (old_reads, new_reads) = (add_file(ann, "/old", 50), add_file(ann, "/new", 60))
    out = add_file(ann, "/out", 70)
    first = add_run(ann, tool, [old_reads], [out])
    expect clean_up([out]) == "rebuildable" and ann.post("/files/{out}/restore", "").status() == 200
    _ = add_run(ann, tool, [new_reads], [out])
    expect want(ann, add_project(ann), [out]).status() == 204
    expect would_free([new_reads, out]) == ("gone_for_good rebuildable", 130)

    expect ann.delete("/runs/{first}").status() == 204
    expect would_free([new_reads, out]) == ("rescued rebuildable", 70)
  })
}
