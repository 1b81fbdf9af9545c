// Removing an entry that was made by mistake.
import ../main { with_server }
import ./backstage { every_row }
import ./lab {
  add_file, add_member, add_project, add_run, add_tool, admin, apply, column, is_refusal, mark_run,
  post_file, propose, records_shown, want,
}
import ./set_ups { Use, set_up_pipeline, start_use, with_discarded_files }

with main

test "a mistaken entry is removed by its owner or staff, and its path is then free" {
  with_server(() => {
    (ann, bob) = (add_member("ann"), add_member("bob"))
    expect add_file(bob, "/seq", 100) == 1
    expect is_refusal(post_file(ann, "/seq/s1.fastq", 9), 409, "path_overlaps")
    expect is_refusal(ann.delete("/files/1"), 403, "not_owner")
    expect bob.delete("/files/1").status() == 204
    expect ann.get("/files/1").status() == 404 and bob.delete("/files/1").status() == 404
    expect ann.get("/space").int_at("files") == 0

    reads = add_file(ann, "/seq/s1.fastq", 9)
    expect reads != 1 and admin().delete("/files/{reads}").status() == 204
    expect add_file(bob, "/seq", 100) > reads
  })
}

test "an entry isn't removed while a run, a want or a cleanup has it" {
  with_server(() => {
    (ann, bob, tool) = (add_member("ann"), add_member("bob"), add_tool("bwa"))
    (reads, bam) = (add_file(ann, "/reads", 1), add_file(ann, "/bam", 1))
    notes = add_file(ann, "/notes", 1)
    (scratch, old_log) = (add_file(ann, "/scratch", 1), add_file(ann, "/old", 1))
    _ = [
      mark_run(ann, add_run(ann, tool, [reads], [bam]), false),
      want(ann, add_project(ann), [notes]),
    ]
    _ = [propose(ann, [scratch]), apply(ann, propose(ann, [old_log]))]
    for file in [reads, bam, notes, scratch, old_log] {
      expect is_refusal(admin().delete("/files/{file}"), 409, "in_use")
      expect is_refusal(bob.delete("/files/{file}"), 403, "not_owner")
    }

    _ = ann.delete("/projects/1/wants/{notes}")
    expect ann.delete("/files/{notes}").status() == 204
    _ = ann.delete("/runs/1")
    expect ann.delete("/files/{reads}").status() == 204
  })
}

test "an entry is removed just when nothing uses it, and no run, want or report changes" {
  with_server(() => {
    ann = set_up_pipeline()
    _ = [apply(ann, propose(ann, [3])), propose(ann, [1, 2])]
    expect add_file(ann, "/seq", 1) == 5
    use_count = Use.all.count(use => each(false, true) and start_use(ann, use).status() < 300)

    (shown, rows) = (records_shown(), every_row())
    reply = ann.delete("/files/5")
    expect records_shown() == shown
    if use_count == 0 {
      expect reply.status() == 204 and every_row().size == rows.size - 1
    } else {
      expect is_refusal(reply, 409, "in_use") and every_row() == rows
    }
  })
}

test "an entry stays while it's discarded, or saved as a needed_for in a report of any state" {
  with_discarded_files(() => {
    _ = want(admin(), add_project(admin()), [2])
    proposal = propose(admin(), [1])
    expect proposal.int_at("files.0.needed_for") == 2
    if each(false, true) { expect apply(admin(), proposal).status() == 200 }

    for file in [2, 3] { _ = admin().post("/files/{file}/restore", "") }
    for path in ["/runs/1", "/runs/2", "/projects/1/wants/2"] {
      expect admin().delete(path).status() == 204
    }

    for file in [1, 2, 4] {
      expect is_refusal(admin().delete("/files/{file}"), 409, "in_use")
    }

    expect admin().delete("/files/3").status() == 204
  })
}

test "a removal is done once, and a repeat of the request that entered the file doesn't show it" {
  with_server(() => {
    (entering, removing) =
      (admin().with_header("idempotency-key", "a"), admin().with_header("idempotency-key", "b"))
    _ = add_file(entering, "/seq", 1)
    for _ in 0..2 { expect removing.delete("/files/1").status() == 204 }
    expect post_file(entering, "/seq", 1).status() == 409
    expect admin().get("/files").int_at("items.size") == 0
  })
}

test "a removed entry still ends its page, and can't be restored as a stored one can" {
  with_server(() => {
    (a, b) = (post_file(admin(), "/a", 1), add_file(admin(), "/b", 1))
    _ = add_file(admin(), "/c", 1)
    next = admin().get("/files?limit=2").text_at("next")
    expect admin().delete("/files/{b}").status() == 204
    expect column(admin().get("/files?limit=2&after={next}"), "items", "path") == "/c"

    expect admin().post("/files/{b}/restore", "").status() == 404
    restored = admin().post("/files/{a.int_at("id")}/restore", "")
    expect restored.status() == 200 and restored.body == a.body
  })
}
