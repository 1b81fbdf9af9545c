// Tools, and recording and retracting runs.
import ../main { with_server }
import ./lab { add_file, add_member, add_run, add_tool, admin, column, is_refusal, post_run }
import ./set_ups { with_discarded_files }

with main

test "only staff add a tool, once for each name" {
  with_server(() => {
    ann = add_member("ann")
    expect ann.post("/tools", `{"name":"bwa 0.7"}`).status() == 403
    _ = add_tool("bwa 0.7")
    expect is_refusal(admin().post("/tools", `{"name":"bwa 0.7"}`), 409, "name_taken")
    expect ann.get("/tools").json_at("items") == `[{"id":1,"name":"bwa 0.7","is_available":true}]`
  })
}

test "a run is recorded with each of its files once, and found by them" {
  with_server(() => {
    (ann, tool) = (add_member("ann"), add_tool("bwa"))
    (reads, genome, bam) =
      (add_file(ann, "/a", 1), add_file(admin(), "/b", 1), add_file(ann, "/c", 1))
    recipe = `{"id":1,"tool_id":1,"tool":"bwa","command":"make it","inputs":[1,2],"outputs":[3],"is_sound":true}`
    expect post_run(ann, tool, [genome, reads, reads], [bam, bam]).body == recipe
    _ = add_run(ann, tool, [bam], [reads])
    expect ann.get("/runs/1").body == recipe and ann.get("/runs/3").status() == 404
    expect column(ann.get("/runs?output={bam}"), "items", "id") == "1"
    expect column(ann.get("/runs?input={bam}"), "items", "id") == "2"
  })
}

test "a run needs a known tool, and inputs and outputs that are known and apart" {
  with_server(() => {
    (ann, tool) = (add_member("ann"), add_tool("bwa"))
    (a, b) = (add_file(ann, "/a", 1), add_file(ann, "/b", 1))
    expect post_run(ann, tool, [], [b]).status() == 400
    expect post_run(ann, tool, [a], []).status() == 400
    expect is_refusal(post_run(ann, 9, [a], [b]), 422, "unknown_tool")
    expect is_refusal(post_run(ann, tool, [a, 9], [b]), 422, "unknown_file")
    expect is_refusal(post_run(ann, tool, [a], [b, -1]), 422, "unknown_file")
    expect is_refusal(post_run(ann, tool, [a, b], [b]), 422, "input_is_output")
    expect ann.get("/runs").int_at("items.size") == 0
  })
}

test "only the owner of its outputs, or staff, records or retracts a run" {
  with_server(() => {
    (ann, bo, tool) = (add_member("ann"), add_member("bo"), add_tool("bwa"))
    (a, b, c) = (add_file(ann, "/a", 1), add_file(ann, "/b", 1), add_file(bo, "/c", 1))
    expect is_refusal(post_run(bo, tool, [a], [b, c]), 403, "not_owner")
    run = add_run(admin(), tool, [a], [b])
    expect is_refusal(bo.delete("/runs/{run}"), 403, "not_owner")
    expect ann.delete("/runs/{run}").status() == 204 and ann.delete("/runs/{run}").status() == 404
  })
}

test "a discarded file's recipe can't be retracted" {
  with_discarded_files(() => {
    expect admin().delete("/runs/2").status() == 409
    expect admin().get("/runs/2").json_at("outputs") == "[3]"
  })
}
