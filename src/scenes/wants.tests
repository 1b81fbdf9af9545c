// What projects may want, and how that binds the tools.
import ../main { with_server }
import ./lab { add_file, add_member, add_project, admin, column, is_refusal, mark_tool, want }
import ./set_ups { with_discarded_files }

with main

test "only a project's owner, or staff, says what it wants" {
  with_server(() => {
    (ann, bo) = (add_member("ann"), add_member("bo"))
    (a, b, project) = (add_file(bo, "/a", 1), add_file(bo, "/b", 1), add_project(ann))
    expect bo.get("/projects").json_at("items") == `[{"id":1,"name":"a study","owner_id":2}]`
    expect is_refusal(want(bo, project, [a]), 403, "not_owner")
    expect is_refusal(want(ann, project, [a, 9]), 422, "unknown_file")
    expect want(ann, 9, [a]).status() == 404 and ann.get("/projects/9/wants").status() == 404
    expect want(ann, project, [a, a]).status() == 204
    expect want(admin(), project, [a, b]).status() == 204
    expect want(bo, add_project(bo), [a]).status() == 204

    expect is_refusal(bo.delete("/projects/{project}/wants/{a}"), 403, "not_owner")
    expect ann.delete("/projects/{project}/wants/{a}").status() == 204
    expect ann.delete("/projects/{project}/wants/{a}").status() == 404
    expect column(bo.get("/projects/{project}/wants"), "items", "path") == "/b"
    expect column(bo.get("/projects/2/wants"), "items", "path") == "/a"
  })
}

test "a discarded file can only be wanted if it can be rebuilt" {
  with_discarded_files(() => {
    project = add_project(admin())
    refused = want(admin(), project, [1, 3, 4])
    expect is_refusal(refused, 409, "would_strand") and refused.json_at("files") == "[4]"
    expect admin().get("/projects/{project}/wants").int_at("items.size") == 0
    expect want(admin(), project, [1, 3]).status() == 204
  })
}

test "a tool stays available until the wanted files that need it are restored" {
  with_discarded_files(() => {
    _ = want(admin(), add_project(admin()), [2, 3])
    refused = mark_tool(1, false)
    expect is_refusal(refused, 409, "would_strand") and refused.json_at("files") == "[2,3]"
    expect admin().get("/tools").json_at("items.0.is_available") == "true"

    ann = add_member("ann")
    expect is_refusal(ann.post("/files/2/restore", ""), 403, "not_owner")
    expect admin().post("/files/2/restore", "").json_at("is_stored") == "true"
    expect column(ann.get("/files?is_stored=false"), "items", "id") == "3 4"
    expect ann.patch("/tools/1", `{"is_available":false}`).status() == 403
    expect mark_tool(1, false).json_at("is_available") == "false"
    expect mark_tool(2, false).json_at("files") == "[3]"
    expect mark_tool(9, false).status() == 404 and mark_tool(9, true).status() == 404
  })
}

test "a file can be wanted again once its tool is back" {
  with_discarded_files(() => {
    project = add_project(admin())
    expect mark_tool(1, false).status() == 200
    expect is_refusal(want(admin(), project, [3]), 409, "would_strand")
    expect mark_tool(1, true).json_at("is_available") == "true"
    expect want(admin(), project, [3]).status() == 204
  })
}

test "a refusal to strand files has its code and their ids" {
  with_discarded_files(() => {
    expect want(admin(), add_project(admin()), [4]).body
      == `{"error":"a wanted file would be neither stored nor rebuildable","code":"would_strand","files":[4]}`
  })
}
