// Proposing and applying a sweep.
import ../main { with_server }
import ./lab {
  add_file, add_member, add_run, add_tool, admin, apply, column, discarded_ids, frees, is_refusal,
  mark_run, mark_tool, outcomes, propose, state_of, sweep, want,
}
import ./set_ups { add_neighbor, set_up_chain, set_up_sample }

with main

test "a sweep chooses the largest files that can be rebuilt, until it has its goal" {
  with_server(() => {
    ann = set_up_sample()
    (exact, over, short) = (sweep(ann, 300), sweep(ann, 301), sweep(ann, 1000))
    expect frees(exact, "sam", 300) and exact.int_at("sweep.short_by") == 0
    expect frees(over, "sam bam", 370) and over.int_at("sweep.short_by") == 0
    expect frees(short, "sam bam", 370) and short.int_at("sweep.short_by") == 630
    expect short.text_at("state") == "proposed" and discarded_ids() == ""

    expect apply(ann, short).status() == 200 and discarded_ids() == "3 4"
    expect column(ann.get("/files/4/rebuild"), "steps", "id") == "4"
    expect is_refusal(sweep(ann, 1000), 409, "nothing_to_free")
    expect ann.get("/cleanups").int_at("items.size") == 3
  })
}

test "a sweep frees more with wanted files or more depth, and relies on no unsound run" {
  with_server(() => {
    ann = set_up_sample()
    expect frees(sweep(ann, 1000, `"include_wanted":true`), "sam bam", 370)
    expect frees(sweep(ann, 1000, `"include_wanted":true,"max_depth":2`), "sam bam vcf", 375)
    expect frees(sweep(ann, 1000, `"max_depth":3`), "sam bam cram", 388)
    expect frees(sweep(ann, 1000, `"include_wanted":true,"max_depth":3`), "sam bam cram vcf", 393)
    expect mark_run(ann, 4, false).status() == 200
    expect frees(sweep(ann, 1000), "sam cram", 318)
    expect mark_tool(1, false).status() == 200
    expect is_refusal(sweep(ann, 1000), 409, "nothing_to_free")
  })
}

test "a sweep looks after a file that was discarded earlier, though nobody wants it" {
  with_server(() => {
    ann = set_up_chain()
    expect apply(ann, propose(ann, [3])).status() == 200
    expect is_refusal(sweep(ann, 10), 409, "nothing_to_free")
    expect frees(sweep(ann, 10, `"max_depth":2`), "b", 10)
  })
}

test "a sweep is stale while it would go too deep, or while one of its files is wanted" {
  with_server(() => {
    ann = set_up_chain()
    (proposal, with_wanted) = (sweep(ann, 100), sweep(ann, 100, `"include_wanted":true`))
    by_hand = propose(ann, [3])
    expect frees(proposal, "c", 100) and apply(ann, propose(ann, [2])).status() == 200
    expect [proposal, with_wanted, by_hand].map(state_of) == ["stale", "stale", "proposed"]
    expect is_refusal(apply(ann, proposal), 409, "stale") and discarded_ids() == "2"
    expect ann.get("/cleanups/1").json_at("sweep") == proposal.json_at("sweep")

    expect ann.post("/files/2/restore", "").status() == 200 and state_of(proposal) == "proposed"
    expect want(ann, 1, [3]).status() == 204
    expect [proposal, with_wanted, by_hand].map(state_of) == ["stale", "proposed", "proposed"]
    expect is_refusal(apply(ann, proposal), 409, "stale")

    expect ann.delete("/projects/1/wants/3").status() == 204
    applied = apply(ann, proposal)
    expect applied.status() == 200 and applied.json_at("sweep") == proposal.json_at("sweep")
  })
}

test "a sweep is stale once it would deepen a file that was discarded since, or that was lost" {
  with_server(() => {
    (ann, was_lost) = (set_up_chain(), each(false, true))
    if was_lost {
      expect mark_run(ann, 2, false).status() == 200
      expect outcomes(apply(ann, propose(ann, [3]))) == "gone_for_good"
    }

    proposal = sweep(ann, 10, `"under":"/b"`)
    expect frees(proposal, "b", 10)
    change = if was_lost { mark_run(ann, 2, true) } else { apply(ann, propose(ann, [3])) }
    expect change.status() == 200 and is_refusal(apply(ann, proposal), 409, "stale")
  })
}

test "anyone sweeps a folder, an owner or the whole lab, but only the owner or staff applies it" {
  with_server(() => {
    (ann, bob) = (set_up_sample(), add_neighbor())
    in_folder = sweep(bob, 1000, `"under":"/lab/s1"`)
    expect frees(in_folder, "sam bam", 370) and is_refusal(apply(bob, in_folder), 403, "not_owner")
    expect frees(sweep(ann, 1000, `"owner_id":3`), "y", 400)
    expect frees(sweep(ann, 1000, `"under":"/lab/s1/cram"`), "cram", 18)
    expect is_refusal(sweep(ann, 1000, `"under":"/lab/s1","owner_id":3`), 409, "nothing_to_free")

    whole = sweep(ann, 1000)
    expect frees(whole, "sam bam y", 770)
    expect apply(ann, whole).status() == 403 and apply(bob, whole).status() == 403
    expect apply(admin(), whole).status() == 200
  })
}

test "a sweep needs a goal, a depth of 1 to 10, a plain path and a known owner" {
  with_server(() => {
    ann = set_up_sample()
    expect sweep(ann, 0).status() == 400 and ann.post("/sweeps", `{}`).status() == 400
    for terms in [`"max_depth":0`, `"max_depth":11`, `"under":"/lab/"`, `"short_by":0`] {
      expect sweep(ann, 1, terms).status() == 400
    }

    expect is_refusal(sweep(ann, 1, `"owner_id":9`), 422, "unknown_account")
    largest = sweep(ann, Int.max_value(), `"max_depth":10`)
    expect largest.int_at("sweep.short_by") == Int.max_value() - 388
  })
}

test "a sweep's request is shown wherever its cleanup is, and no other cleanup has one" {
  with_server(() => {
    ann = set_up_sample()
    expect sweep(ann, 1).json_at("sweep")
      == `{"bytes":1,"max_depth":1,"include_wanted":false,"short_by":0}`
    terms = `"under":"/lab","owner_id":2,"max_depth":2,"include_wanted":true`
    (proposal, shown) = (sweep(ann, 400, terms), `{"bytes":400,` + terms + `,"short_by":25}`)
    expect proposal.json_at("sweep") == shown and ann.get("/cleanups/2").body == proposal.body
    expect column(proposal, "rebuilds.items.0.steps", "id") == "4 5"
    expect apply(ann, proposal).json_at("sweep") == shown
    expect ann.get("/cleanups/2").json_at("sweep") == shown

    expect not propose(ann, [5]).contains("sweep")
    expect ann.get("/cleanups").json_at("items.1.sweep") == shown
    expect not ann.get("/cleanups").json_at("items.2").contains("sweep")
  })
}

test "a cleanup by hand can lose a swept file that nobody wants" {
  with_server(() => {
    (ann, bob, tool) = (add_member("ann"), add_member("bob"), add_tool("bwa"))
    (reads, bam) = (add_file(ann, "/reads", 50), add_file(bob, "/bam", 70))
    _ = add_run(bob, tool, [reads], [bam])
    expect apply(bob, sweep(bob, 70)).status() == 200

    by_hand = apply(ann, propose(ann, [reads]))
    expect outcomes(by_hand) == "gone_for_good" and by_hand.int_at("freed_bytes") == 50
    expect is_refusal(bob.get("/files/{bam}/rebuild"), 409, "not_rebuildable")
    swept = bob.get("/cleanups/1")
    expect swept.text_at("state") == "applied"
    expect outcomes(swept) == "rebuildable" and swept.int_at("freed_bytes") == 70
  })
}
