// Calls every route as every kind of caller.
import json
import server/access_test { Customer }
import server/test_db
import ../main { with_server }
import ./lab {
  add_file, add_member, add_project, add_run, add_tool, admin, apply, mark_tool, propose, sweep,
  want,
}

with main

fn set_up_member(name: Str) -> Customer {
  (member, tool) = (add_member(name), add_tool(name))
  ids = List.filled_by(4, at => add_file(member, "/{name}/{at}", 1))
  _ = [add_run(member, tool, [ids[0]], [ids[1]]), add_run(member, tool, [ids[0]], [ids[2]])]
  _ = want(member, add_project(member), ids[1..3])
  _ = apply(member, propose(member, [ids[1]]))
  _ = propose(member, [ids[3]])
  _ = member.get("/space?under=/{name}")
  _ = member.delete("/files/{add_file(member, "/{name}/mistake", 1)}")
  _ = add_run(member, tool, [ids[0]], [add_file(member, "/{name}/unwanted", 1)])
  _ = [sweep(member, 1), sweep(member, 1, `"include_wanted":true,"under":` + json.quote("/{name}"))]
  _ = [
    add_project(member),
    add_tool("{name} 2"),
    mark_tool(add_tool("{name} 3"), false).int_at("id"),
  ]
  for list in ["accounts", "cleanups", "files", "projects", "projects/1/wants", "runs", "tools"] {
    _ = member.get("/{list}?after={member.get("/{list}?limit=1").text_at("next")}")
  }

  Customer {
    people: [member],
    staff: [admin()],
    staff_only: ["/tools/:id"],
    never_changes: [
      ([member], "select * from tool"),
      ([member], "select id, name, role, token_hash::text from account"),
    ],
  }
}

test "each route needs a sign-in, and no member changes the tools or the accounts" {
  set_time_limit(5m)
  access_test.run(with_server, set_up_member, [:shared("/*")], read_rows: test_db.rows)
}
