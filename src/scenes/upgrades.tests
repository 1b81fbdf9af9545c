// Starts the server on what an older build left in the database.
import sql
import server/db { Schema }
import server/test_db
import ../database
import ../main { with_rows }
import ./lab {
  add_project, admin, apply, column, frees, is_refusal, mark_run, outcomes, post_file, propose,
  sweep, want,
}
import ./set_ups { with_discarded_files }

with main

// An older build is known by the migrations that it had. This one, from before
// `admin_has_no_stored_token`, let the admin's account be given a second token.
const build_with_stored_admin_token = database.Migrations.steps[..18]

// From before `index_file_by_path_bytes`. It let entries overlap, and had no unsound runs or
// sweeps.
const build_with_overlaps = database.Migrations.steps[..19]

// From before `expect_few_rows_for_each_key`. It let one wide run mislead the database's planner.
const build_with_lopsided_statistics = database.Migrations.steps[..25]

test "an upgrade ends a token that the admin's account was given, and no other" {
  tokens: List<sql.Sql> = [
    "update account set token_hash = 'a'",
    "insert into account (name, role, token_hash) values ('bo', 'staff', 'b')",
  ]
  with_rows(tokens, build_with_stored_admin_token, () => {
    expect test_db.rows("select name from account where token_hash is not null") == [[some("bo")]]
  })
}

test "entries that overlapped before an upgrade stay, and are still judged as separate files" {
  rows: [Sql] = ["insert into file (path, bytes, owner_id) values ('/d', 9, 1), ('/d/x', 9, 1)"]
  with_rows(rows, build_with_overlaps, () => {
    for path in ["/d", "/d/x"] {
      expect is_refusal(post_file(admin(), path, 1), 409, "path_taken")
    }

    expect is_refusal(post_file(admin(), "/d/y", 1), 409, "path_overlaps")
    expect propose(admin(), [1, 2]).int_at("freed_bytes") == 18
    expect want(admin(), add_project(admin()), [2]).status() == 204
    expect outcomes(apply(admin(), propose(admin(), [1]))) == "gone_for_good"
    expect admin().post("/files/1/restore", "").status() == 200
  })
}

test "the runs from before an upgrade are sound, and can be marked" {
  with_discarded_files(build_with_overlaps, () => {
    expect column(admin().get("/files/3/rebuild"), "steps", "is_sound") == "true true"
    expect mark_run(admin(), 2, false).status() == 200
    expect column(admin().get("/runs"), "items", "is_sound") == "true false"
  })
}

// One run makes each of the other files from the first, which are all from before sweeps.
fn with_old_results(paths: Sql, scene: fn()) {
  rows: [Sql] = [
    "insert into file (path, bytes, owner_id) values ('/reads', 9, 1)",
    paths,
    "insert into tool (name) values ('split')",
    "insert into run (tool_id, command) values (1, 'split')",
    "insert into run_input values (1, 1)",
    "insert into run_output select 1, id from file where id > 1",
    """
      with added as (insert into cleanup (proposed_by, freed_bytes) values (1, 9) returning id)
      insert into ruling select id, 1, 'gone_for_good' from added
      """,
  ]

  with_rows(rows, build_with_overlaps, scene)
}

test "a sweep passes over empty files, and entries that overlap any other" {
  paths: Sql = """
    insert into file (path, bytes, owner_id, is_stored)
    select path, case when path = '/empty' then 0 else 1 end, 1, path not like '%gone'
    from unnest(array['/d', '/d.md5', '/d/x', '/d/y/z', '/d0', '/e', '/e/gone', '/gone', '/gone/x',
      '/empty', '/f', '/f.md5']) path
    """
  with_old_results(paths, () => {
    expect frees(sweep(admin(), 99), "d.md5 d0 f f.md5", 4)
    expect is_refusal(sweep(admin(), 99, `"under":"/d/y"`), 409, "nothing_to_free")
    expect admin().get("/space?under=/d").json_at("parts")
      == `[{"path":"/d/x","bytes":1},{"path":"/d/y","bytes":1}]`
  })
}

test "a cleanup from before sweeps has no depth rule" {
  with_old_results("insert into file (path, bytes, owner_id) values ('/bam', 1, 1)", () => {
    earlier = admin().get("/cleanups/1")
    expect not earlier.contains("sweep") and outcomes(apply(admin(), earlier)) == "gone_for_good"
  })
}

test "an upgrade replaces statistics that were taken from one wide run" {
  rows: [Sql] = [
    "insert into file (path, bytes, owner_id) select '/' || n, 1, 1 from generate_series(1, 99) n",
    "insert into tool (name) values ('gatk')",
    "insert into run (tool_id, command) values (1, 'joint call')",
    "insert into run_input select 1, id from file",
    "analyze run_input",
  ]

  with_rows(rows, build_with_lopsided_statistics, () => {
    expect test_db.rows("select n_distinct::text from pg_stats where attname = 'run_id'")
      == [[some("-1")]]
  })
}
