// Adding the inputs that a run was recorded without.
import ../main { with_server }
import ./lab {
  add_file, add_inputs, add_run, admin, apply, clean_up, column, frees, inputs_of, is_refusal,
  mark_run, outcomes, post_run, propose, state_of, sweep,
}
import ./set_ups { add_index, bam_id, reads_id, ref_id, set_up_forgotten_ref, set_up_pipeline }

with main

test "a run gains an input once, and all else stays as it was" {
  with_server(() => {
    (ann, _) = set_up_forgotten_ref()
    (before, other) = (ann.get("/runs/1"), post_run(ann, 1, [reads_id], [bam_id]))
    added = add_inputs(ann, 1, [ref_id])
    expect added.status() == 200
    expect added.body == before.body.replace(`"inputs":[1]`, `"inputs":[1,3]`)
    expect ann.get("/runs?input={ref_id}").json_at("items") == "[{added.body}]"

    again = add_inputs(ann, 1, [ref_id, ref_id, reads_id])
    expect again.status() == 200 and again.body == added.body
    expect ann.get("/runs/1").body == added.body and ann.get("/runs/2").body == other.body
  })
}

test "a proposal to give up a file is stale once a wanted file's run is known to read it" {
  with_server(() => {
    (ann, _) = set_up_forgotten_ref()
    proposal = propose(ann, [bam_id, ref_id])
    expect outcomes(proposal) == "rebuildable gone_for_good"
    expect proposal.int_at("freed_bytes") == 73
    expect add_inputs(ann, 1, [ref_id]).status() == 200 and state_of(proposal) == "stale"
    expect is_refusal(apply(admin(), proposal), 409, "stale")

    again = propose(ann, [bam_id, ref_id])
    expect outcomes(again) == "rebuildable rescued" and again.int_at("files.1.needed_for") == bam_id
    expect again.int_at("freed_bytes") == 70
  })
}

test "a discarded file's run gains an input, which is then in its steps and is rescued" {
  with_server(() => {
    (ann, _) = set_up_forgotten_ref()
    expect clean_up([bam_id]) == "rebuildable"
    added = add_inputs(ann, 1, [ref_id])
    expect added.status() == 200 and added.json_at("inputs") == "[1,3]"
    expect ann.get("/files/{bam_id}/rebuild").json_at("steps") == "[{added.body}]"
    report = propose(ann, [ref_id])
    expect outcomes(report) == "rescued" and report.int_at("freed_bytes") == 0
  })
}

test "an added input that's discarded is rebuilt first, even by a later run" {
  with_server(() => {
    (ann, _) = set_up_forgotten_ref()
    index = add_index(ann)
    expect clean_up([bam_id, index]) == "rebuildable rebuildable"
    expect add_inputs(ann, 1, [index]).status() == 200
    expect column(ann.get("/files/{bam_id}/rebuild"), "steps", "id") == "2 1"
  })
}

test "a sweep is stale once an added input would make its file too deep" {
  with_server(() => {
    (ann, _) = set_up_forgotten_ref()
    proposal = sweep(ann, 70, `"include_wanted":true`)
    expect frees(proposal, "bam", 70)
    index = add_index(ann)
    expect clean_up([index]) == "rebuildable" and state_of(proposal) == "proposed"
    expect add_inputs(ann, 1, [index]).status() == 200 and state_of(proposal) == "stale"
    expect is_refusal(apply(ann, proposal), 409, "stale")
  })
}

test "only the owner of all its outputs, or staff, adds to a run, which may be unsound" {
  with_server(() => {
    (ann, bob) = set_up_forgotten_ref()
    expect is_refusal(add_inputs(bob, 1, [ref_id]), 403, "not_owner") and inputs_of(1) == "[1]"
    expect mark_run(ann, 1, false).status() == 200
    added = add_inputs(admin(), 1, [ref_id])
    expect added.status() == 200 and added.json_at("inputs") == "[1,3]"
    expect added.json_at("is_sound") == "false"

    joint = add_run(admin(), 1, [reads_id], [bam_id, ref_id])
    for member in [ann, bob] {
      expect is_refusal(add_inputs(member, joint, [reads_id]), 403, "not_owner")
    }
  })
}

test "added inputs have to be known and apart from the outputs, or none is added" {
  with_server(() => {
    (ann, bob) = set_up_forgotten_ref()
    expect is_refusal(add_inputs(ann, 1, [ref_id, bam_id]), 422, "input_is_output")
    expect is_refusal(add_inputs(ann, 1, [ref_id, 9]), 422, "unknown_file")
    expect add_inputs(ann, 1, []).status() == 400 and add_inputs(ann, 9, [ref_id]).status() == 404
    expect add_inputs(ann, 1, List.filled(10_001, ref_id)).status() == 400

    // Each of these has two faults.
    expect add_inputs(ann, 9, []).status() == 400 and add_inputs(ann, 9, [9]).status() == 404
    expect is_refusal(add_inputs(bob, 1, [9]), 403, "not_owner")
    expect is_refusal(add_inputs(ann, 1, [bam_id, 9]), 422, "unknown_file")
    expect inputs_of(1) == "[1]"
  })
}

test "an input that's gone for good isn't added while a wanted file would be lost by it" {
  with_server(() => {
    (ann, bob) = set_up_forgotten_ref()
    notes = add_file(ann, "/lab/notes", 1)
    expect clean_up([bam_id, ref_id]) == "rebuildable gone_for_good"
    refused = add_inputs(ann, 1, [notes, ref_id])
    expect is_refusal(refused, 409, "would_strand") and refused.json_at("files") == "[{bam_id}]"
    expect is_refusal(add_inputs(ann, 1, [ref_id, bam_id]), 422, "input_is_output")
    expect inputs_of(1) == "[1]"

    cure = match each("restore it", "record its recipe", "restore the BAM", "give up the BAM") {
      "restore it" => bob.post("/files/{ref_id}/restore", "")
      "record its recipe" => post_run(bob, 1, [notes], [ref_id])
      "restore the BAM" => ann.post("/files/{bam_id}/restore", "")
      else => ann.delete("/projects/1/wants/{bam_id}")
    }

    expect cure.status() < 300
    expect add_inputs(ann, 1, [notes, ref_id]).json_at("inputs") == "[1,3,4]"
  })
}

test "an added input doesn't leave a wanted file resting on a cycle" {
  with_server(() => {
    ann = set_up_pipeline()
    expect clean_up([2, 3]) == "rebuildable rebuildable"
    refused = add_inputs(ann, 1, [3])
    expect is_refusal(refused, 409, "would_strand") and refused.json_at("files") == "[3]"

    expect ann.delete("/projects/1/wants/3").status() == 204
    expect add_inputs(ann, 1, [3]).status() == 200
    for file in [2, 3] {
      expect is_refusal(ann.get("/files/{file}/rebuild"), 409, "not_rebuildable")
    }
  })
}

test "a lost input is added to a wanted file's recipe, if that has another" {
  with_server(() => {
    (ann, _) = set_up_forgotten_ref()
    second = add_run(ann, 1, [reads_id], [bam_id])
    expect clean_up([bam_id, ref_id]) == "rebuildable gone_for_good"
    expect add_inputs(ann, 1, [ref_id]).status() == 200
    expect column(ann.get("/files/{bam_id}/rebuild"), "steps", "id") == "{second}"
    expect is_refusal(add_inputs(ann, second, [ref_id]), 409, "would_strand")
  })
}
