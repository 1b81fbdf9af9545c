// What the database would refuse, even if a new route tried it.
import server/db
import server/row
import ../access
import ../main { with_server }
import ./backstage { database_refuses }
import ./lab { add_tool, apply, outcomes, propose }
import ./set_ups { set_up_pipeline }

with main

test "the database keeps recipes and applied cleanups as they are" {
  with_server(() => {
    ann = set_up_pipeline()
    expect apply(ann, propose(ann, [3])).status() == 200
    expect database_refuses("update {access.runs_for_ledger()} set command = 'another'")
    expect database_refuses("update {access.runs_for_ledger()} set tool_id = {add_tool("another")}")
    expect database_refuses("update {access.new_run_inputs()} set file_id = 4")
    expect database_refuses("update {access.new_run_outputs()} set file_id = 4")
    expect database_refuses("delete from {access.new_run_inputs()}")
    expect database_refuses("delete from {access.new_run_outputs()} where run_id = 2")
    expect database_refuses("update {access.cleanups()} set applied_by = null, applied_at = null")
    expect not database_refuses("delete from {access.runs_to_change()} where id = 1")
  })
}

// Writes a cleanup of the pipeline's log, which has 4 bytes, as a mistaken route might.
fn is_forgery_refused(freed_bytes: Int) -> Bool {
  db.transaction(tx => {
    id = row.required(tx.execute_one<Int>("""
      insert into {access.cleanups()} (proposed_by, freed_bytes) values (1, {freed_bytes})
      returning id
      """))
    tx.execute("""
      insert into {access.rulings()} (cleanup_id, file_id, outcome)
      values ({id}, 4, 'gone_for_good')
      """)
  }) catch _ {
    return true
  }

  false
}

test "the database refuses a cleanup whose freed bytes aren't its files'" {
  with_server(() => {
    _ = set_up_pipeline()
    expect is_forgery_refused(0) and is_forgery_refused(8) and not is_forgery_refused(4)
  })
}

fn can_mark_applied() -> Bool {
  not database_refuses("update {access.cleanups()} set applied_by = 1, applied_at = now()")
}

fn store_only(files: [Int]) {
  expect not database_refuses(
    "update {access.files_for_ledger()} set is_stored = (id = any({files}))"
  )
}

test "the database only calls a cleanup applied once its files are as it said" {
  with_server(() => {
    expect outcomes(propose(set_up_pipeline(), [1, 2, 3])) == "rescued rebuildable rebuildable"
    expect database_refuses("delete from {access.rulings()} where file_id = 1")
    expect not can_mark_applied()
    store_only([1, 2, 4])
    expect not can_mark_applied()
    store_only([4])
    expect not can_mark_applied()
    store_only([1, 4])
    expect can_mark_applied()
  })
}

test "the database doesn't apply a cleanup that has gained a file since its bytes were counted" {
  with_server(() => {
    _ = propose(set_up_pipeline(), [2])
    expect not database_refuses("""
      insert into {access.rulings()} (cleanup_id, file_id, outcome) values (1, 4, 'gone_for_good')
      """)
    store_only([1, 3])
    expect not can_mark_applied()
  })
}

test "a want can't be added behind the ledger's back" {
  with_server(() => {
    _ = set_up_pipeline()
    expect database_refuses(
      "insert into {access.wants_to_remove()} (project_id, file_id) values (1, 4)"
    )
    expect not database_refuses("delete from {access.wants_to_remove()}")
  })
}

test "a run can't be marked unsound behind the ledger's back" {
  with_server(() => {
    _ = set_up_pipeline()
    expect database_refuses("update {access.runs_to_change()} set is_sound = false")
  })
}
