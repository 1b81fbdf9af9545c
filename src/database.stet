// The tables. `stet test` checks every statement in the program against them.
import server/db
import server/db_rules
import server/idempotency_sql

pub type Migrations {}

// At startup the server runs any of these that it hasn't run before. To change a table, add a step
// at the end, and never edit one that has run. For a rule that spans rows, such as a total, add a
// step from server/db_rules (`stet doc SQL-RULES.checked`).
pub Migrations is db.Schema {
  steps = [
    // Another app has another id, so neither starts on the other's database. Only change it if you
    // copy this project to begin a new app.
    db.app_id("bf230ab23e9d3102"),
    idempotency_sql.create_table,
    db.step(
      "create_account",
      """
        create table account (
          id bigserial primary key,
          name text not null,
          role text not null,
          token_hash bytea unique);
        insert into account (name, role) values ('admin', 'staff')
        """,
    ),
    db.step(
      "create_file",
      """
        create table file (
          id bigserial primary key,
          path text not null unique,
          bytes bigint not null check (bytes >= 0),
          owner_id bigint not null references account,
          is_stored boolean not null default true);
        create index file_by_owner on file (owner_id, id);
        create index discarded_files on file (id) where not is_stored
        """,
    ),
    db.step(
      "create_tool",
      """
        create table tool (
          id bigserial primary key,
          name text not null unique,
          is_available boolean not null default true)
        """,
    ),
    db.step(
      "create_run",
      """
        create table run (
          id bigserial primary key,
          tool_id bigint not null references tool,
          command text not null);
        create table run_input (
          run_id bigint not null references run on delete cascade,
          file_id bigint not null references file,
          primary key (run_id, file_id));
        create table run_output (
          run_id bigint not null references run on delete cascade,
          file_id bigint not null references file,
          primary key (run_id, file_id));
        create index run_input_by_file on run_input (file_id);
        create index run_output_by_file on run_output (file_id)
        """,
    ),
    db_rules.on_update("run_is_final", "run", "false"),
    db_rules.on_update("run_input_is_final", "run_input", "false"),
    db_rules.on_update("run_output_is_final", "run_output", "false"),
    db_rules.on_delete(
      "input_only_goes_with_its_run",
      "run_input",
      "not exists (select 1 from run where id = old.run_id)",
    ),
    db_rules.on_delete(
      "discarded_file_keeps_recipes",
      "run_output",
      "exists (select 1 from file where id = old.file_id and is_stored)",
      message: "that run is the recipe for a discarded file",
    ),
    db.step(
      "create_project",
      """
        create table project (
          id bigserial primary key,
          name text not null,
          owner_id bigint not null references account);
        create table want (
          project_id bigint not null references project,
          file_id bigint not null references file,
          primary key (project_id, file_id));
        create index want_by_file on want (file_id)
        """,
    ),
    db.step(
      "create_cleanup",
      """
        create table cleanup (
          id bigserial primary key,
          proposed_by bigint not null references account,
          proposed_at timestamptz not null default now(),
          freed_bytes bigint not null check (freed_bytes >= 0));
        create table ruling (
          cleanup_id bigint not null references cleanup,
          file_id bigint not null references file,
          outcome text not null
            check (outcome in ('rebuildable', 'gone_for_good', 'rescued', 'already_discarded')),
          needed_for bigint references file,
          check ((outcome = 'rescued') = (needed_for is not null)),
          primary key (cleanup_id, file_id))
        """,
    ),
    db.step(
      "add_cleanup_applied",
      """
        alter table cleanup
          add applied_by bigint references account,
          add applied_at timestamptz,
          add check ((applied_by is null) = (applied_at is null))
        """,
    ),
    db_rules.on_update("cleanup_is_applied_once", "cleanup", "old.applied_at is null"),
    db_rules.on_insert(
      "cleanup_frees_its_files_bytes",
      "cleanup",
      """
        new.applied_at is null and new.freed_bytes = (
          select coalesce(sum(file.bytes), 0) from ruling join file on file.id = ruling.file_id
          where ruling.cleanup_id = new.id and ruling.outcome in ('rebuildable', 'gone_for_good'))
        """,
    ),
    db_rules.on_update(
      "applied_cleanup_did_as_it_said",
      "cleanup",
      """
        new.freed_bytes = (
          select coalesce(sum(file.bytes), 0) from ruling join file on file.id = ruling.file_id
          where ruling.cleanup_id = new.id and ruling.outcome in ('rebuildable', 'gone_for_good'))
        and not exists (
          select 1 from ruling join file on file.id = ruling.file_id
          where ruling.cleanup_id = new.id and file.is_stored <> (ruling.outcome = 'rescued'))
        """,
    ),
    db_rules.on_delete("ruling_is_kept", "ruling", "false"),
    db.step(
      "admin_has_no_stored_token",
      """
        update account set token_hash = null where id = 1;
        alter table account add check (id <> 1 or token_hash is null)
        """,
    ),
    db.step(
      "index_file_by_path_bytes",
      `create index concurrently if not exists file_by_path_bytes on file (path collate "C")`,
    ),
    // An older build would rely on unsound runs, so it mustn't start.
    db.step("add_run_is_sound", "alter table run add is_sound boolean not null default true")
      .block_rollback(),
    db_rules.on_update(
      "run_only_changes_soundness",
      "run",
      "new.id = old.id and new.tool_id = old.tool_id and new.command = old.command",
    ),
    db_rules.drop("run_is_final"),
    // An older build would apply a sweep without its depth rule, so it mustn't start.
    db.step("add_cleanup_sweep", "alter table cleanup add sweep jsonb").block_rollback(),
    // An older build would write out of turn, so it mustn't start.
    db.step("writes_take_turns", "select 1").block_rollback(),
    // If one run has most of a table's rows, the planner expects the same of any run, and scans the
    // table once for each. This has it expect few rows for a key, and so use the index. It counts
    // from the next `analyze`. A table that has had none is left alone, since it would then be
    // planned as if it stayed empty.
    db.step(
      "expect_few_rows_for_each_key",
      """
        alter table run_input alter run_id set (n_distinct = -1), alter file_id set (n_distinct = -1);
        alter table run_output alter run_id set (n_distinct = -1), alter file_id set (n_distinct = -1);
        alter table want alter project_id set (n_distinct = -1), alter file_id set (n_distinct = -1);
        alter table ruling alter cleanup_id set (n_distinct = -1), alter file_id set (n_distinct = -1);
        do $$ declare analyzed name; begin
          for analyzed in
            select distinct tablename from pg_stats where schemaname = current_schema()
              and tablename in ('run_input', 'run_output', 'want', 'ruling')
          loop execute format('analyze %I', analyzed); end loop;
        end $$
        """,
    ),
    db.step(
      "index_ruling_by_file",
      "create index concurrently if not exists ruling_by_file on ruling (file_id)",
    ),
    db.step(
      "index_ruling_by_needed_for",
      """
        create index concurrently if not exists ruling_by_needed_for on ruling (needed_for)
          where needed_for is not null
        """,
    ),
  ]
}
