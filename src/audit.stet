// Has the database itself confirm that every wanted file is stored or rebuildable.
//
// A survey is only as good as the catalog that `ledger.load` gave it. So this takes the survey's
// steps as a mere suggestion, and tries them against the tables. It must share no SQL with `load`.
import sql { Row }
import server/db { Tx }
import ./access
import ./catalog { FileId }

// A file that has to be at hand after the last step.
pub data Goal is Row { file_id: FileId }

pub fn every_want() -> sql.Rows<Goal> {
  """
    select id as file_id from {access.files()}
    where not is_stored and exists (select 1 from {access.wants()} where want.file_id = file.id)
    """
}

pub fn just(files: [FileId]) -> sql.Rows<Goal> { "select unnest({files}::bigint[]) as file_id" }

// Takes the ids of some runs, in the order to run them. Returns a discarded file that isn't made by
// the time that it's needed, as a step's input or as one of the `goals`.
pub fn find_missing(edit tx: Tx, steps: [Int], goals: sql.Rows<Goal>) -> FileId? {
  // No join has a filter. Just after a large discard, the planner expects almost no row to be
  // discarded, and would run the rest of the query again for each one.
  tx.one<FileId>("""
    with step as (select * from unnest({steps}::bigint[]) with ordinality step (run_id, turn))
    select file_id from (
      select run_input.file_id, step.turn as needed_at, null::bigint as made_at
        from step join {access.run_inputs()} on run_input.run_id = step.run_id
      union all select goal.file_id, {steps.size + 1}, null from {goals} goal
      union all select run_output.file_id, null,
          case when run.is_sound and tool.is_available then step.turn end
        from step join {access.run_outputs()} on run_output.run_id = step.run_id
          join {access.runs()} on run.id = step.run_id
          join {access.tools()} on tool.id = run.tool_id) event
    group by file_id
    having min(needed_at) <= coalesce(min(made_at), {steps.size + 1})
      and not (select is_stored from {access.files()} where file.id = event.file_id)
    order by file_id limit 1
    """)
}
