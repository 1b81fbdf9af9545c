// Reads the catalog from the database, and makes every change that could leave a wanted file lost.
// package.stet lets no other module make one.
import error
import sql { Row }
import server/db { Tx }
import ./access
import ./audit
import ./catalog { Catalog, FileId, Run }
import ./refusals
import ./survey { Survey }

pub type Change =
  | discard(files: List<FileId>)  // stored files, each listed once
  | want(project_id: Int, files: List<FileId>)
  | retire_tool(id: Int)
  | mark_unsound(run_id: Int)
  | add_inputs(run_id: Int, files: List<FileId>)

// Makes the change, and then surveys the catalog as the database has it. If a wanted file is lost,
// this fails, which rolls the transaction back.
pub fn make(edit tx: Tx, change: Change) {
  claim before load(_, _) { write returned _ }
  claim before write(_, _) { load never called and audit.find_missing never called }
  claim if succeeds { last load returned saved and saved.is_safe() }
  claim if succeeds { write returned _ and last audit.find_missing returned none }
  claim before find_unconfirmed(_, checked, _) { checked == change }

  write(edit tx, change)
  survey = Survey.of(load(edit tx))
  stranded = survey.stranded()
  if not stranded.is_empty() {
    failure =
      error.conflict("a wanted file would be neither stored nor rebuildable", code: "would_strand")
    fail refusals.with_detail(failure, "files", stranded)
  }

  if find_unconfirmed(edit tx, change, survey) is some(file) {
    panic("the catalog was misread, since its steps don't rebuild file {file}")
  }
}

// The verdict and the survey both rest on `load`, so the database has the last word. Returns a
// file that it says is missing.
pub fn find_unconfirmed(edit tx: Tx, change: Change, survey: Survey) -> FileId? {
  // A want takes nothing away, so it only has to be confirmed for its own files.
  (files, goals) = match change {
    :want(_, added) => (copy added, audit.just(added))
    :discard(_) | :retire_tool(_) | :mark_unsound(_) | :add_inputs(_, _) =>
      (survey.catalog.wanted.keys(), audit.every_want())
  }

  audit.find_missing(edit tx, survey.step_ids_for(files), goals)
}

fn write(edit tx: Tx, change: Change) {
  match change {
    :discard(files) => {
      changed = tx.execute_all<FileId>("""
        update {access.files_for_ledger()} set is_stored = false
        where id = any({files}) and is_stored returning id
        """)
      if changed.sorted() != files.sorted() { panic("a discard changed other files than it named") }
    }
    :want(project_id, files) => tx.execute("""
      insert into {access.wants_for_ledger()} (project_id, file_id)
      select {project_id}, unnest({files}::bigint[]) on conflict (project_id, file_id) do nothing
      """)
    :retire_tool(id) =>
      tx.must_change("update {access.tools_for_ledger()} set is_available = false where id = {id}")
    :mark_unsound(id) =>
      tx.must_change("update {access.runs_for_ledger()} set is_sound = false where id = {id}")
    :add_inputs(run_id, files) => tx.execute("""
      insert into {access.run_inputs_for_ledger()} (run_id, file_id)
      select {run_id}, unnest({files}::bigint[]) on conflict (run_id, file_id) do nothing
      """)
  }
}

data RunRow is Row {
  id: Int,
  is_sound: Bool,
  has_tool: Bool,
  inputs: List<FileId>,
  outputs: List<FileId>,
}

// Loads as much of the catalog as bears on the files that are discarded or `selected`. The other
// files are stored and will stay so, so it doesn't matter who wants them or what makes them
// (catalog.loaded_agrees_with_whole).
pub fn load(edit tx: Tx, selected: [FileId] = []) -> Catalog {
  discarded = tx.all<FileId>("select id from {access.files()} where not is_stored order by id")
  at_risk = discarded + selected
  wanted = tx.all<FileId>(
    "select distinct file_id from {access.wants()} where file_id = any({at_risk}) order by file_id"
  )

  runs = tx.all<RunRow>("""
    select run.id, run.is_sound, tool.is_available as has_tool,
      array(select file_id from {access.run_inputs()} where run_id = run.id order by 1) as inputs,
      array(select file_id from {access.run_outputs()} where run_id = run.id order by 1) as outputs
    from {access.runs()} join {access.tools()} on tool.id = run.tool_id
    where run.id in (select run_id from {access.run_outputs()} where file_id = any({at_risk}))
    order by run.id
    """)

  Catalog {
    discarded: Set.of(discarded),
    wanted: Set.of(wanted),
    runs: runs.map(run => Run {
      id: run.id,
      is_sound: run.is_sound,
      has_tool: run.has_tool,
      inputs: run.inputs,
      outputs: run.outputs,
    }),
  }
}
