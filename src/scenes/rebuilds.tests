// The steps that rebuild discarded files.
import sql
import ../main { with_rows }
import ./lab { add_project, admin, column, is_refusal, want }
import ./set_ups { with_discarded_files }

with main

test "a file's steps start from what's stored now" {
  with_discarded_files(() => {
    expect column(admin().get("/files/3/rebuild"), "steps", "command") == "align call"
    _ = admin().post("/files/2/restore", "")
    step = `{"id":2,"tool_id":2,"tool":"gatk","command":"call","inputs":[2],"outputs":[3],"is_sound":true}`
    expect admin().get("/files/3/rebuild").body == `{"id":3,"path":"/vcf","steps":[` + step + "]}"
    expect admin().get("/files/2/rebuild").json_at("steps") == "[]"
    expect is_refusal(admin().get("/files/4/rebuild"), 409, "not_rebuildable")
    expect admin().get("/files/5/rebuild").status() == 404
  })
}

test "a project gets the steps for each discarded file that it wants" {
  with_discarded_files(() => {
    _ = want(admin(), add_project(admin()), [1, 3])
    _ = want(admin(), add_project(admin()), [3, 2])
    expect column(admin().get("/projects/1/rebuilds"), "items", "path") == "/vcf"
    expect column(admin().get("/projects/2/rebuilds"), "items", "path") == "/bam /vcf"
    expect column(admin().get("/projects/2/rebuilds?after=2"), "items.0.steps", "id") == "1 2"
    expect admin().get("/projects/2/rebuilds").json_at("next") == "null"
    expect admin().get("/projects/3/rebuilds").status() == 404
  })
}

test "long rebuilds come in pages, which leave no file out" {
  // One run made 120 files from the first.
  rows: [Sql] = [
    "insert into file (path, bytes, owner_id, is_stored) select '/' || n, 1, 1, n = 1 from generate_series(1, 121) n",
    "insert into tool (name) values ('split')",
    "insert into run (tool_id, command) values (1, 'split')",
    "insert into run_input values (1, 1)",
    "insert into run_output select 1, generate_series(2, 121)",
  ]

  with_rows(rows, () => {
    _ = want(admin(), add_project(admin()), List.filled_by(121, at => at + 1))
    first = admin().get("/projects/1/rebuilds")
    expect first.int_at("items.size") == 83 and first.int_at("next") == 84
    rest = admin().get("/projects/1/rebuilds?after=84")
    expect rest.int_at("items.size") == 37 and rest.int_at("items.0.id") == 85
    expect rest.json_at("next") == "null"
  })
}
