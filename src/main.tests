// These tests run the real server beside an empty database, on a simulated network and clock.
import keys { FakeKeys }
import sql
import tasks
import server/access_test { Customer }
import server/db { Schema }
import server/row
import server/scenarios { Reply, TestClient, anonymous }
import server/test_db
import ./catalog { Catalog }
import ./scenes/history { Situation }
import ./scenes/backstage { database_refuses, every_row }
import ./scenes/lab {
  add_file, add_member, add_tool, admin, admin_token, column, is_refusal, post_file, add_run,
  post_run, apply, discarded_ids, propose, outcomes, mark_tool, add_project, want, with_token,
  mark_run, sweep, add_inputs, clean_up, is_unknown_name, frees, state_of, inputs_of, records_shown,
  share_bytes,
}
import ./scenes/set_ups {
  Use, start_use, set_up_pipeline, set_up_twins, set_up_two_results, set_up_bam_without_log,
  set_up_chain, set_up_sample, add_neighbor, reads_id, bam_id, ref_id, set_up_forgotten_ref,
  add_index, with_discarded_files,
}
import ./audit
import ./model { catalog_of }
import ./survey { Survey }
import ./turns

with main

// ## Forgotten inputs

test "a run gains an input once, and all else stays as it was" {
  with_server(() => {
    (ann, _) = set_up_forgotten_ref()
    (before, other) = (ann.get("/runs/1"), post_run(ann, 1, [reads_id], [bam_id]))
    added = add_inputs(ann, 1, [ref_id])
    expect added.status() == 200
    expect added.body == before.body.replace(`"inputs":[1]`, `"inputs":[1,3]`)
    expect ann.get("/runs?input={ref_id}").json_at("items") == "[{added.body}]"

    again = add_inputs(ann, 1, [ref_id, ref_id, reads_id])
    expect again.status() == 200 and again.body == added.body
    expect ann.get("/runs/1").body == added.body and ann.get("/runs/2").body == other.body
  })
}

test "a proposal to give up a file is stale once a wanted file's run is known to read it" {
  with_server(() => {
    (ann, _) = set_up_forgotten_ref()
    proposal = propose(ann, [bam_id, ref_id])
    expect outcomes(proposal) == "rebuildable gone_for_good"
    expect proposal.int_at("freed_bytes") == 73
    expect add_inputs(ann, 1, [ref_id]).status() == 200 and state_of(proposal) == "stale"
    expect is_refusal(apply(admin(), proposal), 409, "stale")

    again = propose(ann, [bam_id, ref_id])
    expect outcomes(again) == "rebuildable rescued" and again.int_at("files.1.needed_for") == bam_id
    expect again.int_at("freed_bytes") == 70
  })
}

test "a discarded file's run gains an input, which is then in its steps and is rescued" {
  with_server(() => {
    (ann, _) = set_up_forgotten_ref()
    expect clean_up([bam_id]) == "rebuildable"
    added = add_inputs(ann, 1, [ref_id])
    expect added.status() == 200 and added.json_at("inputs") == "[1,3]"
    expect ann.get("/files/{bam_id}/rebuild").json_at("steps") == "[{added.body}]"
    report = propose(ann, [ref_id])
    expect outcomes(report) == "rescued" and report.int_at("freed_bytes") == 0
  })
}

test "an added input that's discarded is rebuilt first, even by a later run" {
  with_server(() => {
    (ann, _) = set_up_forgotten_ref()
    index = add_index(ann)
    expect clean_up([bam_id, index]) == "rebuildable rebuildable"
    expect add_inputs(ann, 1, [index]).status() == 200
    expect column(ann.get("/files/{bam_id}/rebuild"), "steps", "id") == "2 1"
  })
}

test "a sweep is stale once an added input would make its file too deep" {
  with_server(() => {
    (ann, _) = set_up_forgotten_ref()
    proposal = sweep(ann, 70, `"include_wanted":true`)
    expect frees(proposal, "bam", 70)
    index = add_index(ann)
    expect clean_up([index]) == "rebuildable" and state_of(proposal) == "proposed"
    expect add_inputs(ann, 1, [index]).status() == 200 and state_of(proposal) == "stale"
    expect is_refusal(apply(ann, proposal), 409, "stale")
  })
}

test "only the owner of all its outputs, or staff, adds to a run, which may be unsound" {
  with_server(() => {
    (ann, bob) = set_up_forgotten_ref()
    expect is_refusal(add_inputs(bob, 1, [ref_id]), 403, "not_owner") and inputs_of(1) == "[1]"
    expect mark_run(ann, 1, false).status() == 200
    added = add_inputs(admin(), 1, [ref_id])
    expect added.status() == 200 and added.json_at("inputs") == "[1,3]"
    expect added.json_at("is_sound") == "false"

    joint = add_run(admin(), 1, [reads_id], [bam_id, ref_id])
    for member in [ann, bob] {
      expect is_refusal(add_inputs(member, joint, [reads_id]), 403, "not_owner")
    }
  })
}

test "added inputs have to be known and apart from the outputs, or none is added" {
  with_server(() => {
    (ann, bob) = set_up_forgotten_ref()
    expect is_refusal(add_inputs(ann, 1, [ref_id, bam_id]), 422, "input_is_output")
    expect is_refusal(add_inputs(ann, 1, [ref_id, 9]), 422, "unknown_file")
    expect add_inputs(ann, 1, []).status() == 400 and add_inputs(ann, 9, [ref_id]).status() == 404
    expect add_inputs(ann, 1, List.filled(10_001, ref_id)).status() == 400

    // Each of these has two faults.
    expect add_inputs(ann, 9, []).status() == 400 and add_inputs(ann, 9, [9]).status() == 404
    expect is_refusal(add_inputs(bob, 1, [9]), 403, "not_owner")
    expect is_refusal(add_inputs(ann, 1, [bam_id, 9]), 422, "unknown_file")
    expect inputs_of(1) == "[1]"
  })
}

test "an input that's gone for good isn't added while a wanted file would be lost by it" {
  with_server(() => {
    (ann, bob) = set_up_forgotten_ref()
    notes = add_file(ann, "/lab/notes", 1)
    expect clean_up([bam_id, ref_id]) == "rebuildable gone_for_good"
    refused = add_inputs(ann, 1, [notes, ref_id])
    expect is_refusal(refused, 409, "would_strand") and refused.json_at("files") == "[{bam_id}]"
    expect is_refusal(add_inputs(ann, 1, [ref_id, bam_id]), 422, "input_is_output")
    expect inputs_of(1) == "[1]"

    cure = match each("restore it", "record its recipe", "restore the BAM", "give up the BAM") {
      "restore it" => bob.post("/files/{ref_id}/restore", "")
      "record its recipe" => post_run(bob, 1, [notes], [ref_id])
      "restore the BAM" => ann.post("/files/{bam_id}/restore", "")
      else => ann.delete("/projects/1/wants/{bam_id}")
    }

    expect cure.status() < 300
    expect add_inputs(ann, 1, [notes, ref_id]).json_at("inputs") == "[1,3,4]"
  })
}

test "an added input doesn't leave a wanted file resting on a cycle" {
  with_server(() => {
    ann = set_up_pipeline()
    expect clean_up([2, 3]) == "rebuildable rebuildable"
    refused = add_inputs(ann, 1, [3])
    expect is_refusal(refused, 409, "would_strand") and refused.json_at("files") == "[3]"

    expect ann.delete("/projects/1/wants/3").status() == 204
    expect add_inputs(ann, 1, [3]).status() == 200
    for file in [2, 3] {
      expect is_refusal(ann.get("/files/{file}/rebuild"), 409, "not_rebuildable")
    }
  })
}

test "a lost input is added to a wanted file's recipe, if that has another" {
  with_server(() => {
    (ann, _) = set_up_forgotten_ref()
    second = add_run(ann, 1, [reads_id], [bam_id])
    expect clean_up([bam_id, ref_id]) == "rebuildable gone_for_good"
    expect add_inputs(ann, 1, [ref_id]).status() == 200
    expect column(ann.get("/files/{bam_id}/rebuild"), "steps", "id") == "{second}"
    expect is_refusal(add_inputs(ann, second, [ref_id]), 409, "would_strand")
  })
}

// ## Removing an entry

test "a mistaken entry is removed by its owner or staff, and its path is then free" {
  with_server(() => {
    (ann, bob) = (add_member("ann"), add_member("bob"))
    expect add_file(bob, "/seq", 100) == 1
    expect is_refusal(post_file(ann, "/seq/s1.fastq", 9), 409, "path_overlaps")
    expect is_refusal(ann.delete("/files/1"), 403, "not_owner")
    expect bob.delete("/files/1").status() == 204
    expect ann.get("/files/1").status() == 404 and bob.delete("/files/1").status() == 404
    expect ann.get("/space").int_at("files") == 0

    reads = add_file(ann, "/seq/s1.fastq", 9)
    expect reads != 1 and admin().delete("/files/{reads}").status() == 204
    expect add_file(bob, "/seq", 100) > reads
  })
}

test "an entry isn't removed while a run, a want or a cleanup has it" {
  with_server(() => {
    (ann, bob, tool) = (add_member("ann"), add_member("bob"), add_tool("bwa"))
    (reads, bam) = (add_file(ann, "/reads", 1), add_file(ann, "/bam", 1))
    notes = add_file(ann, "/notes", 1)
    (scratch, old_log) = (add_file(ann, "/scratch", 1), add_file(ann, "/old", 1))
    _ = [
      mark_run(ann, add_run(ann, tool, [reads], [bam]), false),
      want(ann, add_project(ann), [notes]),
    ]
    _ = [propose(ann, [scratch]), apply(ann, propose(ann, [old_log]))]
    for file in [reads, bam, notes, scratch, old_log] {
      expect is_refusal(admin().delete("/files/{file}"), 409, "in_use")
      expect is_refusal(bob.delete("/files/{file}"), 403, "not_owner")
    }

    _ = ann.delete("/projects/1/wants/{notes}")
    expect ann.delete("/files/{notes}").status() == 204
    _ = ann.delete("/runs/1")
    expect ann.delete("/files/{reads}").status() == 204
  })
}

test "an entry is removed just when nothing uses it, and no run, want or report changes" {
  with_server(() => {
    ann = set_up_pipeline()
    _ = [apply(ann, propose(ann, [3])), propose(ann, [1, 2])]
    expect add_file(ann, "/seq", 1) == 5
    use_count = Use.all.count(use => each(false, true) and start_use(ann, use).status() < 300)

    (shown, rows) = (records_shown(), every_row())
    reply = ann.delete("/files/5")
    expect records_shown() == shown
    if use_count == 0 {
      expect reply.status() == 204 and every_row().size == rows.size - 1
    } else {
      expect is_refusal(reply, 409, "in_use") and every_row() == rows
    }
  })
}

test "an entry stays while it's discarded, or saved as a needed_for in a report of any state" {
  with_discarded_files(() => {
    _ = want(admin(), add_project(admin()), [2])
    proposal = propose(admin(), [1])
    expect proposal.int_at("files.0.needed_for") == 2
    if each(false, true) { expect apply(admin(), proposal).status() == 200 }

    for file in [2, 3] { _ = admin().post("/files/{file}/restore", "") }
    for path in ["/runs/1", "/runs/2", "/projects/1/wants/2"] {
      expect admin().delete(path).status() == 204
    }

    for file in [1, 2, 4] {
      expect is_refusal(admin().delete("/files/{file}"), 409, "in_use")
    }

    expect admin().delete("/files/3").status() == 204
  })
}

test "a removal is done once, and a repeat of the request that entered the file doesn't show it" {
  with_server(() => {
    (entering, removing) =
      (admin().with_header("idempotency-key", "a"), admin().with_header("idempotency-key", "b"))
    _ = add_file(entering, "/seq", 1)
    for _ in 0..2 { expect removing.delete("/files/1").status() == 204 }
    expect post_file(entering, "/seq", 1).status() == 409
    expect admin().get("/files").int_at("items.size") == 0
  })
}

// ## Fields and parameters that a route doesn't take

test "an apply or a restore that's sent a field or a parameter is refused, and does nothing" {
  with_server(() => {
    ann = add_member("ann")
    _ = propose(ann, [add_file(ann, "/a/x", 5), add_file(ann, "/a/y", 7)])
    expect is_unknown_name(ann.post("/cleanups/1/apply", `{"files":[1]}`), "files")
    expect is_unknown_name(ann.post("/cleanups/1/apply", `{"dry_run":true}`), "dry_run")
    expect is_unknown_name(ann.post("/cleanups/1/apply?dry_run=true", `{}`), "dry_run")
    for body in ["[]", `{`] { expect ann.post("/cleanups/1/apply", body).status() == 400 }
    expect discarded_ids() == "" and ann.get("/cleanups/1").text_at("state") == "proposed"

    expect ann.post("/cleanups/1/apply", "").int_at("freed_bytes") == 12
    expect is_unknown_name(ann.post("/files/1/restore", `{"bytes":900}`), "bytes")
    expect discarded_ids() == "1 2"
    expect ann.post("/files/1/restore", `{}`).status() == 200 and discarded_ids() == "2"
  })
}

test "a misspelled filter is refused, and isn't taken for no filter" {
  with_server(() => {
    ann = add_member("ann")
    _ = [add_file(ann, "/a/x", 5), add_file(ann, "/b/y", 7)]
    expect is_unknown_name(ann.get("/space?undr=/a"), "undr")
    expect is_unknown_name(ann.get("/files?is_stord=false"), "is_stord")
    expect is_unknown_name(ann.post("/sweeps?under=/a", `{"bytes":1}`), "under")

    space = ann.get("/space?under=/a")
    expect space.int_at("files") == 1 and space.int_at("bytes") == 5
    expect column(ann.get("/files?is_stored=true&limit=1"), "items", "path") == "/a/x"
    expect anonymous().get("/healthz?x=1").status() == 200
  })
}

// A request that works in `set_up_every_route`'s lab, with the parameters that its route takes.
data Usage { method: Text, path: Text, parameters: List<Text> = [], body: Text = "" }

fn usages() -> List<Usage> {
  get = "GET"
  [
    Usage { method: get, path: "/accounts", parameters: ["after", "limit"] },
    Usage { method: get, path: "/tools", parameters: ["after", "limit"] },
    Usage { method: get, path: "/projects", parameters: ["after", "limit"] },
    Usage { method: get, path: "/projects/1/wants", parameters: ["after", "limit"] },
    Usage { method: get, path: "/projects/1/rebuilds", parameters: ["after"] },
    Usage { method: get, path: "/cleanups", parameters: ["after", "limit"] },
    Usage { method: get, path: "/cleanups/1", parameters: ["after"] },
    Usage {
      method: get,
      path: "/files",
      parameters: ["after", "limit", "owner_id", "is_stored", "path"],
    },
    Usage { method: get, path: "/files/1" },
    Usage { method: get, path: "/files/2/rebuild" },
    Usage { method: get, path: "/runs", parameters: ["after", "limit", "input", "output"] },
    Usage { method: get, path: "/runs/1" },
    Usage { method: get, path: "/space", parameters: ["under", "owner_id"] },
    Usage { method: "POST", path: "/accounts", body: `{"name":"bo","role":"member"}` },
    Usage { method: "POST", path: "/accounts/2/token" },
    Usage { method: "POST", path: "/tools", body: `{"name":"bwa"}` },
    Usage { method: "PATCH", path: "/tools/1", body: `{"is_available":true}` },
    Usage { method: "POST", path: "/files", body: `{"path":"/new","bytes":1}` },
    Usage { method: "POST", path: "/files/2/restore" },
    Usage { method: "DELETE", path: "/files/5" },
    Usage {
      method: "POST",
      path: "/runs",
      body: `{"tool_id":1,"command":"c","inputs":[1],"outputs":[3]}`,
    },
    Usage { method: "PATCH", path: "/runs/2", body: `{"is_sound":false}` },
    Usage { method: "POST", path: "/runs/2/inputs", body: `{"files":[1]}` },
    Usage { method: "DELETE", path: "/runs/2" },
    Usage { method: "POST", path: "/projects", body: `{"name":"another"}` },
    Usage { method: "POST", path: "/projects/1/wants", body: `{"files":[1]}` },
    Usage { method: "DELETE", path: "/projects/1/wants/3" },
    Usage { method: "POST", path: "/cleanups", body: `{"files":[3]}` },
    Usage { method: "POST", path: "/sweeps", body: `{"bytes":1}` },
    Usage { method: "POST", path: "/cleanups/2/apply" },
  ]
}

// The pipeline's BAM is discarded, and cleanup 2 would discard its log. Nothing uses file 5.
fn set_up_every_route() {
  ann = set_up_pipeline()
  _ = [apply(ann, propose(ann, [2])), propose(ann, [4]), post_file(ann, "/mistake", 1)]
}

test "each route refuses just the parameters that it doesn't take, and then changes nothing" {
  known = Set.of(usages().flat_map(usage => copy usage.parameters))
  with_server(() => {
    set_up_every_route()
    for usage in usages() {
      before = every_row()
      for name in known.keys() + ["dry_run", "id", "files", "bytes", "Limit"] {
        value = if name == "limit" { "1" } else { "" }
        reply = admin().call(usage.method, "{usage.path}?{name}={value}", usage.body)
        if usage.parameters.has(name) {
          expect reply.status() == 200
        } else {
          expect is_unknown_name(reply, name)
        }
      }

      expect every_row() == before
      expect admin().call(usage.method, usage.path, usage.body).status() < 300
    }
  })
}

test "each write refuses a field that it doesn't take, and then changes nothing" {
  with_server(() => {
    set_up_every_route()
    no_fields = each("", `{}`, ` { } `)
    for usage in usages().filter(usage => usage.method != "GET") {
      before = every_row()
      rest = if usage.body == "" { "}" } else { ",{usage.body[1..]}" }
      for value in ["true", "null", `{}`] {
        reply = admin().call(usage.method, usage.path, `{"dry_run":` + value + rest)
        expect is_unknown_name(reply, "dry_run")
      }

      for body in ["[]", `[{}]`, `{`, `{}{}`, "null", "0", `""`, " ", "dry_run=true"] {
        expect admin().call(usage.method, usage.path, body).status() == 400
      }

      expect every_row() == before
      body = if usage.body == "" { no_fields } else { usage.body }
      expect admin().call(usage.method, usage.path, body).status() < 300
    }
  })
}

test "a parameter is known by its name, however that's written and wherever it comes" {
  with_server(() => {
    _ = set_up_pipeline()
    for query in ["", "&", "%75nder=/bam", "&under=/bam&", "under=/a%26b=c", "under=/a?b=c;d"] {
      expect admin().get("/space?{query}").status() == 200
    }

    for (query, name) in [
      ("dry_run", "dry_run"),
      ("under=/bam&dry%5Frun=1", "dry_run"),
      ("dry+run=1&under=/bam", "dry run"),
      ("under%3D/bam", "under=/bam"),
      ("?under=/bam", "?under"),
      ("%C3%A9=1", "\u{e9}"),
    ] {
      expect is_unknown_name(admin().get("/space?{query}"), name)
    }

    for query in ["=1", "%=1", "%ff=1", "%00=1", "a".repeat(20_000)] {
      expect is_refusal(admin().get("/space?{query}"), 400, "unknown_name")
    }
  })
}

test "an apply waits for a body that's slow or large, and refuses that too" {
  with_server(() => {
    ann = set_up_pipeline()
    _ = propose(ann, [4])
    body = `{"dry_run":true}` + " ".repeat(each(0, 200_000))
    expect is_unknown_name(ann.with_slow_body(5s).post("/cleanups/1/apply", body), "dry_run")
    expect discarded_ids() == ""
  })
}

test "a stranger, or a member on a route for staff, is refused for that first" {
  with_server(() => {
    expect anonymous().get("/files?x=1").status() == 401
    expect add_member("ann").post("/accounts/2/token?x=1", `{"x":1}`).status() == 403
  })
}

// ## Races and failures

// Sends both requests at once, in many orders.
fn race(first: concurrent fn() -> Reply, second: concurrent fn() -> Reply) -> List<Int> {
  replies =
    simulate(only: [], () => tasks.map_index(2, i => if i == 0 { first() } else { second() }))
  replies.map(reply => Int(reply.status()))
}

test "of two paths that are entered at once, both get in only if they're apart" {
  with_server(() => {
    (ann, bo) = (add_member("ann"), add_member("bo"))
    (first, second) = ("/seq/run7", each("/seq", "/seq/run7", "/seq/run7/a/b", "/seq/run70"))
    statuses = race(() => post_file(ann, first, 1), () => post_file(bo, second, 1))
    expect statuses.sorted() == [201, if share_bytes(first, second) { 409 } else { 201 }]
    expect ann.get("/files").int_at("items.size") == statuses.count(status => status == 201)
  })
}

test "of two cleanups at once that each count on the other's twin, one is applied" {
  with_server(() => {
    ann = set_up_twins()
    (first, second) = (propose(ann, [1]), propose(ann, [2]))
    statuses = race(() => apply(ann, first), () => apply(ann, second))
    expect statuses.sorted() == [200, 409]
    expect discarded_ids() == if statuses[0] == 200 { "1" } else { "2" }
  })
}

test "a file isn't wanted and discarded for good at once" {
  with_server(() => {
    ann = set_up_pipeline()
    proposal = propose(ann, [4])
    statuses = race(() => apply(ann, proposal), () => want(ann, 1, [4]))
    expect statuses == [200, 409] or statuses == [409, 204]
  })
}

test "a file isn't discarded just as its tool or its recipe goes" {
  with_server(() => {
    ann = set_up_pipeline()
    (proposal, change) = (propose(ann, [3]), each("retire", "mark unsound", "retract"))
    statuses = race(
      () => apply(ann, proposal),
      () => match change {
        "retire" => mark_tool(1, false)
        "mark unsound" => mark_run(ann, 2, false)
        else => ann.delete("/runs/2")
      },
    )
    expect statuses == [200, 409] or statuses == [409, if change == "retract" { 204 } else { 200 }]
  })
}

test "a wanted file's two recipes aren't both marked unsound at once" {
  with_server(() => {
    ann = set_up_bam_without_log()
    second = add_run(ann, 1, [1], [2])
    expect apply(ann, propose(ann, [2])).status() == 200
    statuses = race(() => mark_run(ann, 1, false), () => mark_run(ann, second, false))
    expect statuses.sorted() == [200, 409]
  })
}

test "a discarded file isn't wanted just as its recipe is marked unsound" {
  with_server(() => {
    ann = set_up_bam_without_log()
    statuses = race(() => mark_run(ann, 1, false), () => want(ann, 1, [3]))
    expect statuses == [200, 409] or statuses == [409, 204]
  })
}

test "two cleanups at once don't both free the same file" {
  with_server(() => {
    ann = set_up_pipeline()
    (first, second) = (propose(ann, [2, 4]), propose(ann, [4]))
    expect race(() => apply(ann, first), () => apply(ann, second)).sorted() == [200, 409]
  })
}

test "of two sweeps at once that together would go too deep, one is applied" {
  with_server(() => {
    ann = set_up_chain()
    (first, second) = (sweep(ann, 1, `"under":"/b"`), sweep(ann, 1, `"under":"/c"`))
    statuses = race(() => apply(ann, first), () => apply(ann, second))
    expect statuses.sorted() == [200, 409]
    expect discarded_ids() == if statuses[0] == 200 { "2" } else { "3" }
  })
}

test "a file isn't discarded for good just as it's added to a wanted file's recipe" {
  with_server(() => {
    (ann, bob) = set_up_forgotten_ref()
    (first, last) = each((bam_id, ref_id), (ref_id, bam_id))
    _ = clean_up([first])
    proposal = propose(ann, [last])
    statuses = race(() => apply(admin(), proposal), () => add_inputs(ann, 1, [ref_id]))
    expect statuses.sorted() == [200, 409]
    expect inputs_of(1) == if statuses[1] == 200 { "[1,3]" } else { "[1]" }
    expect bob.get("/files/{bam_id}/rebuild").status() == 200
  })
}

test "two additions at once don't make a cycle of wanted files" {
  with_server(() => {
    ann = set_up_two_results()
    expect clean_up([2, 3]) == "rebuildable rebuildable"
    statuses = race(() => add_inputs(ann, 1, [3]), () => add_inputs(ann, 2, [2]))
    expect statuses.sorted() == [200, 409]
    expect [1, 2].map(inputs_of)
      == if statuses[0] == 200 { ["[1,3]", "[1]"] } else { ["[1]", "[1,2]"] }
  })
}

test "two additions to one run at once both count" {
  with_server(() => {
    (ann, _) = set_up_forgotten_ref()
    (index, notes) = (add_index(ann), add_file(ann, "/lab/notes", 1))
    statuses =
      race(() => add_inputs(ann, 1, [ref_id, index]), () => add_inputs(admin(), 1, [notes, ref_id]))
    expect statuses == [200, 200] and inputs_of(1) == "[1,3,4,5]"
  })
}

test "a run that's retracted just as it gains an input leaves nothing behind" {
  with_server(() => {
    (ann, _) = set_up_forgotten_ref()
    statuses = race(() => add_inputs(ann, 1, [ref_id]), () => ann.delete("/runs/1"))
    expect statuses == [200, 204] or statuses == [404, 204]
    expect test_db.rows("select file_id::text from run_input").is_empty()
  })
}

test "an entry isn't removed just as another request starts to use it" {
  with_server(() => {
    (ann, use) = (set_up_pipeline(), each(Use.all))
    _ = add_file(ann, "/seq", 1)
    before = records_shown()
    statuses = race(() => admin().delete("/files/5"), () => start_use(ann, use))
    if statuses[0] == 204 {
      expect statuses[1] == 422 and records_shown() == before
    } else {
      expect statuses[0] == 409 and statuses[1] < 300 and ann.get("/files/5").status() == 200
    }
  })
}

// Sends a request during another transaction's turn, which lasts for 50 s. It has to succeed.
fn waits_for(is_proposal: Bool, request: concurrent fn() -> Reply) -> Bool {
  tasks.all(
    () => db.transaction_no_retry(
      tx => for _ in 0..50 {
        if is_proposal { turns.wait_to_propose(edit tx) } else { turns.wait_to_change(edit tx) }
        _ = tasks.sleep(1s)
      }
    ),
    () => {
      _ = tasks.sleep(1s)
      began = Clock.monotonic()
      expect request().status() < 300
      Clock.monotonic() - began > 45s
    },
  ).1
}

test "a write waits out a long turn, but a read doesn't, and nor does one proposal for another" {
  with_server(() => {
    (ann, is_proposal) = (set_up_pipeline(), each(false, true))
    expect waits_for(is_proposal, () => post_file(ann, "/new", 1))
    expect waits_for(is_proposal, () => propose(ann, [4])) == not is_proposal
    expect waits_for(is_proposal, () => sweep(ann, 1)) == not is_proposal
    expect not waits_for(is_proposal, () => ann.get("/cleanups/1"))
  })
}

test "inputs are added all together or not at all, and a retry finishes it" {
  set_time_limit(5m)
  with_server(() => {
    (ann, _) = set_up_forgotten_ref()
    files = [ref_id, add_index(ann)]
    _ = simulate(() => add_inputs(ann, 1, files))
    expect ["[1]", "[1,3,4]"].has(inputs_of(1))
    expect add_inputs(ann, 1, files).json_at("inputs") == "[1,3,4]"
  })
}

fn apply_through_faults(replay: Str = "") {
  with_server(() => {
    ann = set_up_pipeline()
    (proposal, retrying) = (propose(ann, [1, 2, 3, 4]), ann.with_header("idempotency-key", "k"))
    _ = simulate(replay: replay, () => apply(retrying, proposal))

    // The request may still be on its way, so the state and the files have to come from one read.
    report = ann.get("/cleanups/1")
    is_applied = report.text_at("state") == "applied"
    expect column(report, "files", "file.is_stored")
      == if is_applied { "true false false false" } else { "true true true true" }
    expect apply(retrying, proposal).int_at("freed_bytes") == 234 and discarded_ids() == "2 3 4"
  })
}

test "a cleanup is applied whole or not at all, and a retry finishes it" {
  set_time_limit(5m)
  apply_through_faults()
}

test "a transaction that a dead server left open doesn't outlast a retry" {
  apply_through_faults("stalled(sql_request, 4), crash(Net.connect, 2)")
}

// ## What a new route couldn't do

test "the database keeps recipes and applied cleanups as they are" {
  with_server(() => {
    ann = set_up_pipeline()
    expect apply(ann, propose(ann, [3])).status() == 200
    expect database_refuses("update {access.runs_for_ledger()} set command = 'another'")
    expect database_refuses("update {access.runs_for_ledger()} set tool_id = {add_tool("another")}")
    expect database_refuses("update {access.new_run_inputs()} set file_id = 4")
    expect database_refuses("update {access.new_run_outputs()} set file_id = 4")
    expect database_refuses("delete from {access.new_run_inputs()}")
    expect database_refuses("delete from {access.new_run_outputs()} where run_id = 2")
    expect database_refuses("update {access.cleanups()} set applied_by = null, applied_at = null")
    expect not database_refuses("delete from {access.runs_to_change()} where id = 1")
  })
}

// Writes a cleanup of the pipeline's log, which has 4 bytes, as a mistaken route might.
fn is_forgery_refused(freed_bytes: Int) -> Bool {
  db.transaction(tx => {
    id = row.required(tx.execute_one<Int>("""
      insert into {access.cleanups()} (proposed_by, freed_bytes) values (1, {freed_bytes})
      returning id
      """))
    tx.execute("""
      insert into {access.rulings()} (cleanup_id, file_id, outcome)
      values ({id}, 4, 'gone_for_good')
      """)
  }) catch _ {
    return true
  }

  false
}

test "the database refuses a cleanup whose freed bytes aren't its files'" {
  with_server(() => {
    _ = set_up_pipeline()
    expect is_forgery_refused(0) and is_forgery_refused(8) and not is_forgery_refused(4)
  })
}

fn can_mark_applied() -> Bool {
  not database_refuses("update {access.cleanups()} set applied_by = 1, applied_at = now()")
}

fn store_only(files: [Int]) {
  expect not database_refuses(
    "update {access.files_for_ledger()} set is_stored = (id = any({files}))"
  )
}

test "the database only calls a cleanup applied once its files are as it said" {
  with_server(() => {
    expect outcomes(propose(set_up_pipeline(), [1, 2, 3])) == "rescued rebuildable rebuildable"
    expect database_refuses("delete from {access.rulings()} where file_id = 1")
    expect not can_mark_applied()
    store_only([1, 2, 4])
    expect not can_mark_applied()
    store_only([4])
    expect not can_mark_applied()
    store_only([1, 4])
    expect can_mark_applied()
  })
}

test "the database doesn't apply a cleanup that has gained a file since its bytes were counted" {
  with_server(() => {
    _ = propose(set_up_pipeline(), [2])
    expect not database_refuses("""
      insert into {access.rulings()} (cleanup_id, file_id, outcome) values (1, 4, 'gone_for_good')
      """)
    store_only([1, 3])
    expect not can_mark_applied()
  })
}

test "a want can't be added behind the ledger's back" {
  with_server(() => {
    _ = set_up_pipeline()
    expect database_refuses(
      "insert into {access.wants_to_remove()} (project_id, file_id) values (1, 4)"
    )
    expect not database_refuses("delete from {access.wants_to_remove()}")
  })
}

test "a run can't be marked unsound behind the ledger's back" {
  with_server(() => {
    _ = set_up_pipeline()
    expect database_refuses("update {access.runs_to_change()} set is_sound = false")
  })
}

// ## If the catalog were misread

// With no `files`, the goals are all that the projects want.
fn missing_after(steps: [Int], files: [Int] = []) -> Int? {
  goals = if files.is_empty() { audit.every_want() } else { audit.just(files) }
  db.snapshot(tx => audit.find_missing(edit tx, steps, goals))
}

test "the audit only accepts steps that the tables bear out" {
  with_discarded_files(() => {
    expect missing_after([]) is none
    _ = want(admin(), add_project(admin()), [1, 3])
    expect missing_after([1, 2]) is none and missing_after([1], files: [1, 2]) is none
    expect missing_after([1, 2], files: [3, 4]) == 4

    expect missing_after([]) == 3   // as if the want had been missed
    expect missing_after([2]) == 2  // as if an input had been missed, or taken to be stored
    expect missing_after([1]) == 3 and missing_after([2, 1]) == 2 and missing_after([1, 9]) == 3

    expect not database_refuses("update {access.runs_for_ledger()} set is_sound = (id = 1)")
    expect missing_after([1, 2]) == 3

    expect not database_refuses("update {access.tools_for_ledger()} set is_available = (id = 2)")
    expect missing_after([1, 2]) == 2
  })
}

fn unconfirmed(change: ledger.Change, as_read: Catalog) -> Int? {
  db.snapshot(tx => ledger.find_unconfirmed(edit tx, change, Survey.of(as_read)))
}

test "no change is confirmed on a reading that missed an input, a discarded file or a want" {
  with_discarded_files(() => {
    _ = want(admin(), add_project(admin()), [3])
    (align, call) = (model.run(1, [1], [2]), model.run(2, [2], [3]))
    changes: List<ledger.Change> = [
      :discard([4]),
      :retire_tool(9),
      :mark_unsound(9),
      :add_inputs(9, [1]),
      :want(1, [3]),
    ]
    for change in changes {
      expect unconfirmed(change, catalog_of([align, call], [3], [2, 3, 4])) is none
      expect unconfirmed(change, catalog_of([align, model.run(2, [], [3])], [3], [2, 3, 4])) == 2
      expect unconfirmed(change, catalog_of([call], [3], [3, 4])) == 2
      expect unconfirmed(change, catalog_of([align], [], [2, 4])) == 3
    }

    for change in changes[..4] {
      expect unconfirmed(change, catalog_of([align, call], [], [2, 3, 4])) == 3
    }

    expect unconfirmed(:want(1, [4]), catalog_of([align, call], [3], [2, 3, 4])) == 4
  })
}

test "the audit doesn't take a cycle for a backup" {
  with_server(() => {
    _ = set_up_twins()
    expect not database_refuses("update {access.files_for_ledger()} set is_stored = false")
    for steps in [[1, 2, 1], [2, 1, 2]] { expect missing_after(steps) is not none }
  })
}

// ## Access

fn set_up_member(name: Str) -> Customer {
  (member, tool) = (add_member(name), add_tool(name))
  ids = List.filled_by(4, at => add_file(member, "/{name}/{at}", 1))
  _ = [add_run(member, tool, [ids[0]], [ids[1]]), add_run(member, tool, [ids[0]], [ids[2]])]
  _ = want(member, add_project(member), ids[1..3])
  _ = apply(member, propose(member, [ids[1]]))
  _ = propose(member, [ids[3]])
  _ = member.get("/space?under=/{name}")
  _ = member.delete("/files/{add_file(member, "/{name}/mistake", 1)}")
  _ = add_run(member, tool, [ids[0]], [add_file(member, "/{name}/unwanted", 1)])
  _ = [sweep(member, 1), sweep(member, 1, `"include_wanted":true,"under":` + json.quote("/{name}"))]
  _ = [
    add_project(member),
    add_tool("{name} 2"),
    mark_tool(add_tool("{name} 3"), false).int_at("id"),
  ]
  for list in ["accounts", "cleanups", "files", "projects", "projects/1/wants", "runs", "tools"] {
    _ = member.get("/{list}?after={member.get("/{list}?limit=1").text_at("next")}")
  }

  Customer {
    people: [member],
    staff: [admin()],
    staff_only: ["/tools/:id"],
    never_changes: [
      ([member], "select * from tool"),
      ([member], "select id, name, role, token_hash::text from account"),
    ],
  }
}

test "each route needs a sign-in, and no member changes the tools or the accounts" {
  set_time_limit(5m)
  access_test.run(with_server, set_up_member, [:shared("/*")], read_rows: test_db.rows)
}

// ## The server against the model

test "the server agrees with the model through a lab's random history" {
  set_time_limit(5m)
  var met = Set<Situation>()
  for seed in 0..16 {
    with_server(() => met.add_all(history.play(seed, actions: 81)))
  }

  expect Situation.all.filter(situation => not met.has(situation)) == []
}
