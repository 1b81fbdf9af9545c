// The limits on the length of a name and of a command.
import json
import ../main { with_server }
import ./lab { admin }
import ./set_ups { set_up_pipeline }

with main

test "a name has 1 to 100 characters" {
  with_server(() => {
    for (count, status) in [(0, 400), (100, 201), (101, 400)] {
      named = json.object().put("name", "\u{e9}".repeat(count))
      expect admin().post("/tools", named.finish()).status() == status
      expect admin().post("/projects", named.finish()).status() == status
      expect admin().post("/accounts", named.put("role", "member").finish()).status() == status
    }
  })
}

test "a command has 1 to 8,192 bytes" {
  with_server(() => {
    ann = set_up_pipeline()
    longest = "\u{e9}".repeat(4096)
    run = json.object().put("tool_id", 1).put("inputs", [1]).put("outputs", [2])
    expect ann.post("/runs", run.put("command", longest).finish()).status() == 201
    expect ann.post("/runs", run.put("command", longest + "x").finish()).status() == 400
    expect ann.post("/runs", run.put("command", "").finish()).status() == 400
  })
}
