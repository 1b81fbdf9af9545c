// Marking a run that doesn't reproduce its outputs.
import ../main { with_server }
import ./lab {
  add_file, add_inputs, add_member, add_project, add_run, add_tool, admin, apply, clean_up, column,
  is_refusal, mark_run, mark_tool, outcomes, propose, want, would_free,
}
import ./set_ups { set_up_bam_without_log, set_up_pipeline }

with main

test "an unsound run stays on record, but permits no deletion and gives no steps" {
  with_server(() => {
    ann = set_up_bam_without_log()
    marked = mark_run(ann, 1, false)
    expect marked.status() == 200 and marked.json_at("is_sound") == "false"
    expect mark_run(ann, 1, false).body == marked.body and ann.get("/runs/1").body == marked.body

    report = propose(ann, [2])
    expect outcomes(report) == "rescued" and report.int_at("files.0.needed_for") == 2
    expect report.int_at("freed_bytes") == 0
    expect is_refusal(ann.get("/files/3/rebuild"), 409, "not_rebuildable")
    expect is_refusal(want(ann, 1, [3]), 409, "would_strand")
    expect ann.get("/runs?output=3").json_at("items") == "[{marked.body}]"
    expect ann.delete("/runs/1").status() == 409
  })
}

test "a proposal is stale while its run is unsound, and once it's applied the run stays sound" {
  with_server(() => {
    ann = set_up_bam_without_log()
    expect mark_run(ann, 1, false).status() == 200
    for _ in 0..2 { expect mark_run(ann, 1, true).json_at("is_sound") == "true" }
    proposal = propose(ann, [2])
    expect outcomes(proposal) == "rebuildable" and proposal.int_at("freed_bytes") == 40

    expect mark_run(ann, 1, false).status() == 200
    expect ann.get("/cleanups/{proposal.int_at("id")}").text_at("state") == "stale"
    expect is_refusal(apply(ann, proposal), 409, "stale")
    expect mark_run(ann, 1, true).status() == 200 and apply(ann, proposal).status() == 200

    refused = mark_run(ann, 1, false)
    expect is_refusal(refused, 409, "would_strand") and refused.json_at("files") == "[2]"
    expect ann.get("/runs/1").json_at("is_sound") == "true"
  })
}

test "a file with two recipes rests on the one that's still sound" {
  with_server(() => {
    ann = set_up_bam_without_log()
    tool = add_tool("bowtie")
    second = add_run(ann, tool, [1], [2])
    expect apply(ann, propose(ann, [2])).status() == 200
    expect mark_run(ann, 1, false).status() == 200
    expect column(ann.get("/files/2/rebuild"), "steps", "id") == "{second}"
    expect is_refusal(mark_run(ann, second, false), 409, "would_strand")
    expect is_refusal(mark_tool(tool, false), 409, "would_strand")
  })
}

test "only the owner of all its outputs, or staff, says whether a run is sound" {
  with_server(() => {
    (ann, bo, tool) = (add_member("ann"), add_member("bo"), add_tool("bwa"))
    (a, b, c) = (add_file(ann, "/a", 1), add_file(ann, "/b", 1), add_file(bo, "/c", 1))
    run = add_run(admin(), tool, [a], [b, c])
    for is_sound in [false, true] {
      expect is_refusal(mark_run(ann, run, is_sound), 403, "not_owner")
      expect is_refusal(mark_run(bo, run, is_sound), 403, "not_owner")
      expect mark_run(admin(), run, is_sound).json_at("is_sound") == "{is_sound}"
      expect mark_run(ann, 9, is_sound).status() == 404
    }

    for body in [`{}`, `{"is_sound":null}`, `{"is_sound":true,"command":"another"}`] {
      expect admin().patch("/runs/{run}", body).status() == 400
    }
  })
}

test "an unsound run whose outputs are stored can still be retracted" {
  with_server(() => {
    ann = set_up_pipeline()
    expect mark_run(ann, 1, false).status() == 200 and ann.delete("/runs/1").status() == 204
  })
}

test "a bad recipe is relied on until its lost files are given up and it's marked" {
  with_server(() => {
    (ann, tool) = (add_member("ann"), add_tool("bwa"))
    (reads, x, y) = (add_file(ann, "/reads", 9), add_file(ann, "/x", 9), add_file(ann, "/y", 9))
    (lost, ref) = (add_file(ann, "/lost", 9), add_file(ann, "/ref", 9))
    run = add_run(ann, tool, [reads], [x, y])
    expect want(ann, add_project(ann), [x, y]).status() == 204
    expect clean_up([x, lost]) == "rebuildable gone_for_good"
    expect is_refusal(mark_run(ann, run, false), 409, "would_strand")
    expect is_refusal(add_inputs(ann, run, [lost, ref]), 409, "would_strand")
    expect would_free([y, ref]) == ("rebuildable gone_for_good", 18)

    expect add_inputs(ann, run, [ref]).status() == 200
    expect would_free([y, ref]) == ("rebuildable rescued", 9)

    expect ann.delete("/projects/1/wants/{x}").status() == 204
    expect mark_run(ann, run, false).status() == 200
    expect would_free([y, ref]) == ("rescued gone_for_good", 9)
  })
}
