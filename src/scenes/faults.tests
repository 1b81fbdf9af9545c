// Requests during crashes and lost replies, and their retries.
import ../main { with_server }
import ./lab { add_inputs, apply, column, discarded_ids, inputs_of, propose }
import ./set_ups { add_index, ref_id, set_up_forgotten_ref, set_up_pipeline }

with main

test "inputs are added all together or not at all, and a retry finishes it" {
  set_time_limit(5m)
  with_server(() => {
    (ann, _) = set_up_forgotten_ref()
    files = [ref_id, add_index(ann)]
    _ = simulate(() => add_inputs(ann, 1, files))
    expect ["[1]", "[1,3,4]"].has(inputs_of(1))
    expect add_inputs(ann, 1, files).json_at("inputs") == "[1,3,4]"
  })
}

fn apply_through_faults(replay: Str = "") {
  with_server(() => {
    ann = set_up_pipeline()
    (proposal, retrying) = (propose(ann, [1, 2, 3, 4]), ann.with_header("idempotency-key", "k"))
    _ = simulate(replay: replay, () => apply(retrying, proposal))

    // The request may still be on its way, so the state and the files have to come from one read.
    report = ann.get("/cleanups/1")
    is_applied = report.text_at("state") == "applied"
    expect column(report, "files", "file.is_stored")
      == if is_applied { "true false false false" } else { "true true true true" }
    expect apply(retrying, proposal).int_at("freed_bytes") == 234 and discarded_ids() == "2 3 4"
  })
}

test "a cleanup is applied whole or not at all, and a retry finishes it" {
  set_time_limit(5m)
  apply_through_faults()
}

test "a transaction that a dead server left open doesn't outlast a retry" {
  apply_through_faults("stalled(sql_request, 4), crash(Net.connect, 2)")
}
