// Requests that arrive at once, and the turns that keep them apart.
import tasks
import server/db
import server/scenarios { Reply }
import server/test_db
import ../turns
import ../main { with_server }
import ./lab {
  add_file, add_inputs, add_member, add_run, admin, apply, clean_up, discarded_ids, inputs_of,
  mark_run, mark_tool, post_file, propose, records_shown, share_bytes, sweep, want,
}
import ./set_ups {
  Use, add_index, bam_id, ref_id, set_up_bam_without_log, set_up_chain, set_up_forgotten_ref,
  set_up_pipeline, set_up_twins, set_up_two_results, start_use,
}

with main

// Sends both requests at once, in many orders.
fn race(first: concurrent fn() -> Reply, second: concurrent fn() -> Reply) -> List<Int> {
  replies =
    simulate(only: [], () => tasks.map_index(2, i => if i == 0 { first() } else { second() }))
  replies.map(reply => Int(reply.status()))
}

test "of two paths that are entered at once, both get in only if they're apart" {
  with_server(() => {
    (ann, bo) = (add_member("ann"), add_member("bo"))
    (first, second) = ("/seq/run7", each("/seq", "/seq/run7", "/seq/run7/a/b", "/seq/run70"))
    statuses = race(() => post_file(ann, first, 1), () => post_file(bo, second, 1))
    expect statuses.sorted() == [201, if share_bytes(first, second) { 409 } else { 201 }]
    expect ann.get("/files").int_at("items.size") == statuses.count(status => status == 201)
  })
}

test "of two cleanups at once that each count on the other's twin, one is applied" {
  with_server(() => {
    ann = set_up_twins()
    (first, second) = (propose(ann, [1]), propose(ann, [2]))
    statuses = race(() => apply(ann, first), () => apply(ann, second))
    expect statuses.sorted() == [200, 409]
    expect discarded_ids() == if statuses[0] == 200 { "1" } else { "2" }
  })
}

test "a file isn't wanted and discarded for good at once" {
  with_server(() => {
    ann = set_up_pipeline()
    proposal = propose(ann, [4])
    statuses = race(() => apply(ann, proposal), () => want(ann, 1, [4]))
    expect statuses == [200, 409] or statuses == [409, 204]
  })
}

test "a file isn't discarded just as its tool or its recipe goes" {
  with_server(() => {
    ann = set_up_pipeline()
    (proposal, change) = (propose(ann, [3]), each("retire", "mark unsound", "retract"))
    statuses = race(
      () => apply(ann, proposal),
      () => match change {
        "retire" => mark_tool(1, false)
        "mark unsound" => mark_run(ann, 2, false)
        else => ann.delete("/runs/2")
      },
    )
    expect statuses == [200, 409] or statuses == [409, if change == "retract" { 204 } else { 200 }]
  })
}

test "a wanted file's two recipes aren't both marked unsound at once" {
  with_server(() => {
    ann = set_up_bam_without_log()
    second = add_run(ann, 1, [1], [2])
    expect apply(ann, propose(ann, [2])).status() == 200
    statuses = race(() => mark_run(ann, 1, false), () => mark_run(ann, second, false))
    expect statuses.sorted() == [200, 409]
  })
}

test "a discarded file isn't wanted just as its recipe is marked unsound" {
  with_server(() => {
    ann = set_up_bam_without_log()
    statuses = race(() => mark_run(ann, 1, false), () => want(ann, 1, [3]))
    expect statuses == [200, 409] or statuses == [409, 204]
  })
}

test "two cleanups at once don't both free the same file" {
  with_server(() => {
    ann = set_up_pipeline()
    (first, second) = (propose(ann, [2, 4]), propose(ann, [4]))
    expect race(() => apply(ann, first), () => apply(ann, second)).sorted() == [200, 409]
  })
}

test "of two sweeps at once that together would go too deep, one is applied" {
  with_server(() => {
    ann = set_up_chain()
    (first, second) = (sweep(ann, 1, `"under":"/b"`), sweep(ann, 1, `"under":"/c"`))
    statuses = race(() => apply(ann, first), () => apply(ann, second))
    expect statuses.sorted() == [200, 409]
    expect discarded_ids() == if statuses[0] == 200 { "2" } else { "3" }
  })
}

test "a file isn't discarded for good just as it's added to a wanted file's recipe" {
  with_server(() => {
    (ann, bob) = set_up_forgotten_ref()
    (first, last) = each((bam_id, ref_id), (ref_id, bam_id))
    _ = clean_up([first])
    proposal = propose(ann, [last])
    statuses = race(() => apply(admin(), proposal), () => add_inputs(ann, 1, [ref_id]))
    expect statuses.sorted() == [200, 409]
    expect inputs_of(1) == if statuses[1] == 200 { "[1,3]" } else { "[1]" }
    expect bob.get("/files/{bam_id}/rebuild").status() == 200
  })
}

test "two additions at once don't make a cycle of wanted files" {
  with_server(() => {
    ann = set_up_two_results()
    expect clean_up([2, 3]) == "rebuildable rebuildable"
    statuses = race(() => add_inputs(ann, 1, [3]), () => add_inputs(ann, 2, [2]))
    expect statuses.sorted() == [200, 409]
    expect [1, 2].map(inputs_of)
      == if statuses[0] == 200 { ["[1,3]", "[1]"] } else { ["[1]", "[1,2]"] }
  })
}

test "two additions to one run at once both count" {
  with_server(() => {
    (ann, _) = set_up_forgotten_ref()
    (index, notes) = (add_index(ann), add_file(ann, "/lab/notes", 1))
    statuses =
      race(() => add_inputs(ann, 1, [ref_id, index]), () => add_inputs(admin(), 1, [notes, ref_id]))
    expect statuses == [200, 200] and inputs_of(1) == "[1,3,4,5]"
  })
}

test "a run that's retracted just as it gains an input leaves nothing behind" {
  with_server(() => {
    (ann, _) = set_up_forgotten_ref()
    statuses = race(() => add_inputs(ann, 1, [ref_id]), () => ann.delete("/runs/1"))
    expect statuses == [200, 204] or statuses == [404, 204]
    expect test_db.rows("select file_id::text from run_input").is_empty()
  })
}

test "an entry isn't removed just as another request starts to use it" {
  with_server(() => {
    (ann, use) = (set_up_pipeline(), each(Use.all))
    _ = add_file(ann, "/seq", 1)
    before = records_shown()
    statuses = race(() => admin().delete("/files/5"), () => start_use(ann, use))
    if statuses[0] == 204 {
      expect statuses[1] == 422 and records_shown() == before
    } else {
      expect statuses[0] == 409 and statuses[1] < 300 and ann.get("/files/5").status() == 200
    }
  })
}

// Sends a request during another transaction's turn, which lasts for 50 s. It has to succeed.
fn waits_for(is_proposal: Bool, request: concurrent fn() -> Reply) -> Bool {
  tasks.all(
    () => db.transaction_no_retry(
      tx => for _ in 0..50 {
        if is_proposal { turns.wait_to_propose(edit tx) } else { turns.wait_to_change(edit tx) }
        _ = tasks.sleep(1s)
      }
    ),
    () => {
      _ = tasks.sleep(1s)
      began = Clock.monotonic()
      expect request().status() < 300
      Clock.monotonic() - began > 45s
    },
  ).1
}

test "a write waits out a long turn, but a read doesn't, and nor does one proposal for another" {
  with_server(() => {
    (ann, is_proposal) = (set_up_pipeline(), each(false, true))
    expect waits_for(is_proposal, () => post_file(ann, "/new", 1))
    expect waits_for(is_proposal, () => propose(ann, [4])) == not is_proposal
    expect waits_for(is_proposal, () => sweep(ann, 1)) == not is_proposal
    expect not waits_for(is_proposal, () => ann.get("/cleanups/1"))
  })
}
