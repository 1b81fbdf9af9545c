// Has the database itself confirm that every wanted file is stored or rebuildable.
//
// A survey is only as good as the catalog that `ledger.load` gave it. So this takes the survey's
// steps as a mere suggestion, and tries them against the tables. It must share no SQL with `load`.
import sql
import server/db { Tx }
import ./access { Wants }
import ./catalog { FileId }

// Takes the ids of some runs, in the order to run them. Returns a discarded file that isn't made by
// the time that it's needed, as a step's input or, after the last step, by one of the `wants`.
pub fn find_missing(edit tx: Tx, steps: [Int], wants: sql.Rows<Wants>) -> FileId? {
  tx.one<FileId>("""
    with step as (select * from unnest({steps}::bigint[]) with ordinality step (run_id, turn))
    select file_id from (
      select run_input.file_id, step.turn as needed_at, null::bigint as made_at
        from step join {access.run_inputs()} on run_input.run_id = step.run_id
      union all select want.file_id, {steps.size + 1}, null
        from {wants} join {access.files()} on file.id = want.file_id
        where not file.is_stored
      union all select run_output.file_id, null, step.turn
        from step join {access.run_outputs()} on run_output.run_id = step.run_id
          join {access.runs()} on run.id = step.run_id
          join {access.tools()} on tool.id = run.tool_id
        where tool.is_available) event
    join {access.files()} on file.id = event.file_id and not file.is_stored
    group by file_id having min(needed_at) <= coalesce(min(made_at), {steps.size + 1})
    order by file_id limit 1
    """)
}
