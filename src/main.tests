// These tests run the real server beside an empty database, on a simulated network and clock.
import keys { FakeKeys }
import sql
import tasks
import server/access_test { Customer }
import server/db { Schema }
import server/row
import server/scenarios { Reply, TestClient, anonymous }
import server/test_db
import ./catalog { Catalog }
import ./scenes/history { Situation }
import ./scenes/backstage { database_refuses, every_row }
import ./scenes/lab {
  add_file, add_member, add_tool, admin, admin_token, column, is_refusal, post_file, add_run,
  post_run, apply, discarded_ids, propose, outcomes, mark_tool, add_project, want, with_token,
  mark_run, sweep, add_inputs, clean_up, is_unknown_name, frees, state_of, inputs_of, records_shown,
  share_bytes,
}
import ./scenes/set_ups {
  Use, start_use, set_up_pipeline, set_up_twins, set_up_two_results, set_up_bam_without_log,
  set_up_chain, set_up_sample, add_neighbor, reads_id, bam_id, ref_id, set_up_forgotten_ref,
  add_index, with_discarded_files,
}
import ./audit
import ./model { catalog_of }
import ./survey { Survey }
import ./turns

with main

// ## Races and failures

// Sends both requests at once, in many orders.
fn race(first: concurrent fn() -> Reply, second: concurrent fn() -> Reply) -> List<Int> {
  replies =
    simulate(only: [], () => tasks.map_index(2, i => if i == 0 { first() } else { second() }))
  replies.map(reply => Int(reply.status()))
}

test "of two paths that are entered at once, both get in only if they're apart" {
  with_server(() => {
    (ann, bo) = (add_member("ann"), add_member("bo"))
    (first, second) = ("/seq/run7", each("/seq", "/seq/run7", "/seq/run7/a/b", "/seq/run70"))
    statuses = race(() => post_file(ann, first, 1), () => post_file(bo, second, 1))
    expect statuses.sorted() == [201, if share_bytes(first, second) { 409 } else { 201 }]
    expect ann.get("/files").int_at("items.size") == statuses.count(status => status == 201)
  })
}

test "of two cleanups at once that each count on the other's twin, one is applied" {
  with_server(() => {
    ann = set_up_twins()
    (first, second) = (propose(ann, [1]), propose(ann, [2]))
    statuses = race(() => apply(ann, first), () => apply(ann, second))
    expect statuses.sorted() == [200, 409]
    expect discarded_ids() == if statuses[0] == 200 { "1" } else { "2" }
  })
}

test "a file isn't wanted and discarded for good at once" {
  with_server(() => {
    ann = set_up_pipeline()
    proposal = propose(ann, [4])
    statuses = race(() => apply(ann, proposal), () => want(ann, 1, [4]))
    expect statuses == [200, 409] or statuses == [409, 204]
  })
}

test "a file isn't discarded just as its tool or its recipe goes" {
  with_server(() => {
    ann = set_up_pipeline()
    (proposal, change) = (propose(ann, [3]), each("retire", "mark unsound", "retract"))
    statuses = race(
      () => apply(ann, proposal),
      () => match change {
        "retire" => mark_tool(1, false)
        "mark unsound" => mark_run(ann, 2, false)
        else => ann.delete("/runs/2")
      },
    )
    expect statuses == [200, 409] or statuses == [409, if change == "retract" { 204 } else { 200 }]
  })
}

test "a wanted file's two recipes aren't both marked unsound at once" {
  with_server(() => {
    ann = set_up_bam_without_log()
    second = add_run(ann, 1, [1], [2])
    expect apply(ann, propose(ann, [2])).status() == 200
    statuses = race(() => mark_run(ann, 1, false), () => mark_run(ann, second, false))
    expect statuses.sorted() == [200, 409]
  })
}

test "a discarded file isn't wanted just as its recipe is marked unsound" {
  with_server(() => {
    ann = set_up_bam_without_log()
    statuses = race(() => mark_run(ann, 1, false), () => want(ann, 1, [3]))
    expect statuses == [200, 409] or statuses == [409, 204]
  })
}

test "two cleanups at once don't both free the same file" {
  with_server(() => {
    ann = set_up_pipeline()
    (first, second) = (propose(ann, [2, 4]), propose(ann, [4]))
    expect race(() => apply(ann, first), () => apply(ann, second)).sorted() == [200, 409]
  })
}

test "of two sweeps at once that together would go too deep, one is applied" {
  with_server(() => {
    ann = set_up_chain()
    (first, second) = (sweep(ann, 1, `"under":"/b"`), sweep(ann, 1, `"under":"/c"`))
    statuses = race(() => apply(ann, first), () => apply(ann, second))
    expect statuses.sorted() == [200, 409]
    expect discarded_ids() == if statuses[0] == 200 { "2" } else { "3" }
  })
}

test "a file isn't discarded for good just as it's added to a wanted file's recipe" {
  with_server(() => {
    (ann, bob) = set_up_forgotten_ref()
    (first, last) = each((bam_id, ref_id), (ref_id, bam_id))
    _ = clean_up([first])
    proposal = propose(ann, [last])
    statuses = race(() => apply(admin(), proposal), () => add_inputs(ann, 1, [ref_id]))
    expect statuses.sorted() == [200, 409]
    expect inputs_of(1) == if statuses[1] == 200 { "[1,3]" } else { "[1]" }
    expect bob.get("/files/{bam_id}/rebuild").status() == 200
  })
}

test "two additions at once don't make a cycle of wanted files" {
  with_server(() => {
    ann = set_up_two_results()
    expect clean_up([2, 3]) == "rebuildable rebuildable"
    statuses = race(() => add_inputs(ann, 1, [3]), () => add_inputs(ann, 2, [2]))
    expect statuses.sorted() == [200, 409]
    expect [1, 2].map(inputs_of)
      == if statuses[0] == 200 { ["[1,3]", "[1]"] } else { ["[1]", "[1,2]"] }
  })
}

test "two additions to one run at once both count" {
  with_server(() => {
    (ann, _) = set_up_forgotten_ref()
    (index, notes) = (add_index(ann), add_file(ann, "/lab/notes", 1))
    statuses =
      race(() => add_inputs(ann, 1, [ref_id, index]), () => add_inputs(admin(), 1, [notes, ref_id]))
    expect statuses == [200, 200] and inputs_of(1) == "[1,3,4,5]"
  })
}

test "a run that's retracted just as it gains an input leaves nothing behind" {
  with_server(() => {
    (ann, _) = set_up_forgotten_ref()
    statuses = race(() => add_inputs(ann, 1, [ref_id]), () => ann.delete("/runs/1"))
    expect statuses == [200, 204] or statuses == [404, 204]
    expect test_db.rows("select file_id::text from run_input").is_empty()
  })
}

test "an entry isn't removed just as another request starts to use it" {
  with_server(() => {
    (ann, use) = (set_up_pipeline(), each(Use.all))
    _ = add_file(ann, "/seq", 1)
    before = records_shown()
    statuses = race(() => admin().delete("/files/5"), () => start_use(ann, use))
    if statuses[0] == 204 {
      expect statuses[1] == 422 and records_shown() == before
    } else {
      expect statuses[0] == 409 and statuses[1] < 300 and ann.get("/files/5").status() == 200
    }
  })
}

// Sends a request during another transaction's turn, which lasts for 50 s. It has to succeed.
fn waits_for(is_proposal: Bool, request: concurrent fn() -> Reply) -> Bool {
  tasks.all(
    () => db.transaction_no_retry(
      tx => for _ in 0..50 {
        if is_proposal { turns.wait_to_propose(edit tx) } else { turns.wait_to_change(edit tx) }
        _ = tasks.sleep(1s)
      }
    ),
    () => {
      _ = tasks.sleep(1s)
      began = Clock.monotonic()
      expect request().status() < 300
      Clock.monotonic() - began > 45s
    },
  ).1
}

test "a write waits out a long turn, but a read doesn't, and nor does one proposal for another" {
  with_server(() => {
    (ann, is_proposal) = (set_up_pipeline(), each(false, true))
    expect waits_for(is_proposal, () => post_file(ann, "/new", 1))
    expect waits_for(is_proposal, () => propose(ann, [4])) == not is_proposal
    expect waits_for(is_proposal, () => sweep(ann, 1)) == not is_proposal
    expect not waits_for(is_proposal, () => ann.get("/cleanups/1"))
  })
}

test "inputs are added all together or not at all, and a retry finishes it" {
  set_time_limit(5m)
  with_server(() => {
    (ann, _) = set_up_forgotten_ref()
    files = [ref_id, add_index(ann)]
    _ = simulate(() => add_inputs(ann, 1, files))
    expect ["[1]", "[1,3,4]"].has(inputs_of(1))
    expect add_inputs(ann, 1, files).json_at("inputs") == "[1,3,4]"
  })
}

fn apply_through_faults(replay: Str = "") {
  with_server(() => {
    ann = set_up_pipeline()
    (proposal, retrying) = (propose(ann, [1, 2, 3, 4]), ann.with_header("idempotency-key", "k"))
    _ = simulate(replay: replay, () => apply(retrying, proposal))

    // The request may still be on its way, so the state and the files have to come from one read.
    report = ann.get("/cleanups/1")
    is_applied = report.text_at("state") == "applied"
    expect column(report, "files", "file.is_stored")
      == if is_applied { "true false false false" } else { "true true true true" }
    expect apply(retrying, proposal).int_at("freed_bytes") == 234 and discarded_ids() == "2 3 4"
  })
}

test "a cleanup is applied whole or not at all, and a retry finishes it" {
  set_time_limit(5m)
  apply_through_faults()
}

test "a transaction that a dead server left open doesn't outlast a retry" {
  apply_through_faults("stalled(sql_request, 4), crash(Net.connect, 2)")
}

// ## What a new route couldn't do

test "the database keeps recipes and applied cleanups as they are" {
  with_server(() => {
    ann = set_up_pipeline()
    expect apply(ann, propose(ann, [3])).status() == 200
    expect database_refuses("update {access.runs_for_ledger()} set command = 'another'")
    expect database_refuses("update {access.runs_for_ledger()} set tool_id = {add_tool("another")}")
    expect database_refuses("update {access.new_run_inputs()} set file_id = 4")
    expect database_refuses("update {access.new_run_outputs()} set file_id = 4")
    expect database_refuses("delete from {access.new_run_inputs()}")
    expect database_refuses("delete from {access.new_run_outputs()} where run_id = 2")
    expect database_refuses("update {access.cleanups()} set applied_by = null, applied_at = null")
    expect not database_refuses("delete from {access.runs_to_change()} where id = 1")
  })
}

// Writes a cleanup of the pipeline's log, which has 4 bytes, as a mistaken route might.
fn is_forgery_refused(freed_bytes: Int) -> Bool {
  db.transaction(tx => {
    id = row.required(tx.execute_one<Int>("""
      insert into {access.cleanups()} (proposed_by, freed_bytes) values (1, {freed_bytes})
      returning id
      """))
    tx.execute("""
      insert into {access.rulings()} (cleanup_id, file_id, outcome)
      values ({id}, 4, 'gone_for_good')
      """)
  }) catch _ {
    return true
  }

  false
}

test "the database refuses a cleanup whose freed bytes aren't its files'" {
  with_server(() => {
    _ = set_up_pipeline()
    expect is_forgery_refused(0) and is_forgery_refused(8) and not is_forgery_refused(4)
  })
}

fn can_mark_applied() -> Bool {
  not database_refuses("update {access.cleanups()} set applied_by = 1, applied_at = now()")
}

fn store_only(files: [Int]) {
  expect not database_refuses(
    "update {access.files_for_ledger()} set is_stored = (id = any({files}))"
  )
}

test "the database only calls a cleanup applied once its files are as it said" {
  with_server(() => {
    expect outcomes(propose(set_up_pipeline(), [1, 2, 3])) == "rescued rebuildable rebuildable"
    expect database_refuses("delete from {access.rulings()} where file_id = 1")
    expect not can_mark_applied()
    store_only([1, 2, 4])
    expect not can_mark_applied()
    store_only([4])
    expect not can_mark_applied()
    store_only([1, 4])
    expect can_mark_applied()
  })
}

test "the database doesn't apply a cleanup that has gained a file since its bytes were counted" {
  with_server(() => {
    _ = propose(set_up_pipeline(), [2])
    expect not database_refuses("""
      insert into {access.rulings()} (cleanup_id, file_id, outcome) values (1, 4, 'gone_for_good')
      """)
    store_only([1, 3])
    expect not can_mark_applied()
  })
}

test "a want can't be added behind the ledger's back" {
  with_server(() => {
    _ = set_up_pipeline()
    expect database_refuses(
      "insert into {access.wants_to_remove()} (project_id, file_id) values (1, 4)"
    )
    expect not database_refuses("delete from {access.wants_to_remove()}")
  })
}

test "a run can't be marked unsound behind the ledger's back" {
  with_server(() => {
    _ = set_up_pipeline()
    expect database_refuses("update {access.runs_to_change()} set is_sound = false")
  })
}

// ## If the catalog were misread

// With no `files`, the goals are all that the projects want.
fn missing_after(steps: [Int], files: [Int] = []) -> Int? {
  goals = if files.is_empty() { audit.every_want() } else { audit.just(files) }
  db.snapshot(tx => audit.find_missing(edit tx, steps, goals))
}

test "the audit only accepts steps that the tables bear out" {
  with_discarded_files(() => {
    expect missing_after([]) is none
    _ = want(admin(), add_project(admin()), [1, 3])
    expect missing_after([1, 2]) is none and missing_after([1], files: [1, 2]) is none
    expect missing_after([1, 2], files: [3, 4]) == 4

    expect missing_after([]) == 3   // as if the want had been missed
    expect missing_after([2]) == 2  // as if an input had been missed, or taken to be stored
    expect missing_after([1]) == 3 and missing_after([2, 1]) == 2 and missing_after([1, 9]) == 3

    expect not database_refuses("update {access.runs_for_ledger()} set is_sound = (id = 1)")
    expect missing_after([1, 2]) == 3

    expect not database_refuses("update {access.tools_for_ledger()} set is_available = (id = 2)")
    expect missing_after([1, 2]) == 2
  })
}

fn unconfirmed(change: ledger.Change, as_read: Catalog) -> Int? {
  db.snapshot(tx => ledger.find_unconfirmed(edit tx, change, Survey.of(as_read)))
}

test "no change is confirmed on a reading that missed an input, a discarded file or a want" {
  with_discarded_files(() => {
    _ = want(admin(), add_project(admin()), [3])
    (align, call) = (model.run(1, [1], [2]), model.run(2, [2], [3]))
    changes: List<ledger.Change> = [
      :discard([4]),
      :retire_tool(9),
      :mark_unsound(9),
      :add_inputs(9, [1]),
      :want(1, [3]),
    ]
    for change in changes {
      expect unconfirmed(change, catalog_of([align, call], [3], [2, 3, 4])) is none
      expect unconfirmed(change, catalog_of([align, model.run(2, [], [3])], [3], [2, 3, 4])) == 2
      expect unconfirmed(change, catalog_of([call], [3], [3, 4])) == 2
      expect unconfirmed(change, catalog_of([align], [], [2, 4])) == 3
    }

    for change in changes[..4] {
      expect unconfirmed(change, catalog_of([align, call], [], [2, 3, 4])) == 3
    }

    expect unconfirmed(:want(1, [4]), catalog_of([align, call], [3], [2, 3, 4])) == 4
  })
}

test "the audit doesn't take a cycle for a backup" {
  with_server(() => {
    _ = set_up_twins()
    expect not database_refuses("update {access.files_for_ledger()} set is_stored = false")
    for steps in [[1, 2, 1], [2, 1, 2]] { expect missing_after(steps) is not none }
  })
}

// ## Access

fn set_up_member(name: Str) -> Customer {
  (member, tool) = (add_member(name), add_tool(name))
  ids = List.filled_by(4, at => add_file(member, "/{name}/{at}", 1))
  _ = [add_run(member, tool, [ids[0]], [ids[1]]), add_run(member, tool, [ids[0]], [ids[2]])]
  _ = want(member, add_project(member), ids[1..3])
  _ = apply(member, propose(member, [ids[1]]))
  _ = propose(member, [ids[3]])
  _ = member.get("/space?under=/{name}")
  _ = member.delete("/files/{add_file(member, "/{name}/mistake", 1)}")
  _ = add_run(member, tool, [ids[0]], [add_file(member, "/{name}/unwanted", 1)])
  _ = [sweep(member, 1), sweep(member, 1, `"include_wanted":true,"under":` + json.quote("/{name}"))]
  _ = [
    add_project(member),
    add_tool("{name} 2"),
    mark_tool(add_tool("{name} 3"), false).int_at("id"),
  ]
  for list in ["accounts", "cleanups", "files", "projects", "projects/1/wants", "runs", "tools"] {
    _ = member.get("/{list}?after={member.get("/{list}?limit=1").text_at("next")}")
  }

  Customer {
    people: [member],
    staff: [admin()],
    staff_only: ["/tools/:id"],
    never_changes: [
      ([member], "select * from tool"),
      ([member], "select id, name, role, token_hash::text from account"),
    ],
  }
}

test "each route needs a sign-in, and no member changes the tools or the accounts" {
  set_time_limit(5m)
  access_test.run(with_server, set_up_member, [:shared("/*")], read_rows: test_db.rows)
}

// ## The server against the model

test "the server agrees with the model through a lab's random history" {
  set_time_limit(5m)
  var met = Set<Situation>()
  for seed in 0..16 {
    with_server(() => met.add_all(history.play(seed, actions: 81)))
  }

  expect Situation.all.filter(situation => not met.has(situation)) == []
}
