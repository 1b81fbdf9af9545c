// The routes for processing runs, which are the recipes for the files that they made.
import error
import json { Json }
import sql { Row }
import server/db { Page, Tx }
import server/http { Created, MaybeStaff, SignedIn }
import server/row
import server/row_ids { Id }
import ./access { Runs }
import ./catalog { FileId }
import ./files
import ./ledger
import ./request_types { FileIds, Paging }
import ./routes

pub fn add_routes(edit router: http.Router<Text>) {
  routes.change(edit router, "POST /runs", add_run)
  routes.read(edit router, "GET /runs", list_runs)
  routes.query(edit router, "GET /runs/:id", show_run)
  routes.change(edit router, "PATCH /runs/:id", mark_run)
  routes.change(edit router, "POST /runs/:id/inputs", add_inputs)
  routes.change(edit router, "DELETE /runs/:id", retract_run)
}

pub data Recipe is Json, Row {
  id: Id<Runs>,
  tool_id: Int,
  tool: Text,
  command: Text,
  inputs: List<FileId>,
  outputs: List<FileId>,
  is_sound: Bool,
}

pub fn recipes() -> sql.Rows<Recipe> {
  """
    select run.id, run.tool_id, tool.name as tool, run.command, run.is_sound,
      array(select file_id from {access.run_inputs()} where run_id = run.id order by 1) as inputs,
      array(select file_id from {access.run_outputs()} where run_id = run.id order by 1) as outputs
    from {access.runs()} join {access.tools()} on tool.id = run.tool_id
    """
}

type Command = Text where 1 <= it.size <= 8192

// A run has to have an input. Otherwise a sequencer's own run would make raw reads look
// rebuildable.
data NewRun is Json { tool_id: Int, command: Command, inputs: FileIds, outputs: FileIds }
data Link is Row { run_id: Int, file_id: FileId }

fn add_run(user: MaybeStaff<Text>, edit tx: Tx, new: NewRun) -> Created<Recipe> {
  read_files = files.find_all(edit tx, new.inputs)
  made_files = files.find_all(edit tx, new.outputs)

  // A recipe is what lets a file be discarded, so only the file's owner may vouch for it.
  for file in made_files { access.require_acts_for(user, file.owner_id) }
  require_apart(new.inputs, new.outputs)

  if tx.one<Int>("select id from {access.tools()} where id = {new.tool_id}") is none {
    fail error.new(422, "there's no tool {new.tool_id}", code: "unknown_tool")
  }

  run_id = row.required(tx.execute_one<Int>("""
    insert into {access.runs_to_change()} (tool_id, command)
    values ({new.tool_id}, {new.command}) returning id
    """))
  _ = tx.insert_all(
    access.new_run_inputs(),
    read_files.map(file => Link { run_id, file_id: file.id.value }),
  )
  _ = tx.insert_all(
    access.new_run_outputs(),
    made_files.map(file => Link { run_id, file_id: file.id.value }),
  )
  Created(row.required(tx.find<Recipe>(recipes(), run_id)))
}

fn require_apart(inputs: [FileId], outputs: [FileId]) {
  if Set.of(inputs).has_any(Set.of(outputs)) {
    fail error.new(422, "a run can't make one of its own inputs", code: "input_is_output")
  }
}

data Filter is http.Query { input: FileId? = none, output: FileId? = none }

fn list_runs(_: SignedIn<Text>, filter: Filter, paging: Paging) -> Page<Recipe> {
  var rows = recipes()
  if filter.input is some(file) {
    rows = rows.where(
      "id in (select run_input.run_id from {access.run_inputs()} where run_input.file_id = {file})"
    )
  }

  if filter.output is some(file) {
    rows = rows.where(
      "id in (select run_output.run_id from {access.run_outputs()} where run_output.file_id = {file})"
    )
  }

  db.page<Recipe>(rows, "id", paging.page())
}

fn show_run(_: SignedIn<Text>, edit tx: Tx, id: Int) -> Recipe {
  error.found(tx.find<Recipe>(recipes(), id))
}

data Soundness is Json { is_sound: Bool }

// An unsound run doesn't reproduce its outputs. It stays on record, but isn't relied on.
fn mark_run(user: MaybeStaff<Text>, edit tx: Tx, id: Int, new: Soundness) -> Recipe {
  recipe = find_own(user, edit tx, id)
  if new.is_sound {
    tx.must_change("update {access.runs_to_change()} set is_sound = true where id = {id}")
  } else {
    ledger.make(edit tx, :mark_unsound(id))
  }

  Recipe { ..recipe, is_sound: new.is_sound }
}

data NewInputs is Json { files: FileIds }

// This is for files that a run read, but was recorded without. It then needs them to rebuild its
// outputs, so the ledger refuses any that would leave a wanted file lost.
fn add_inputs(user: MaybeStaff<Text>, edit tx: Tx, id: Int, new: NewInputs) -> Recipe {
  claim if succeeds { ledger.make returned _ }
  claim before ledger.make(_, change) { change is :add_inputs(run_id, _) and run_id == id }

  recipe = find_own(user, edit tx, id)
  added = files.find_all(edit tx, new.files).map(file => file.id.value)
  require_apart(added, recipe.outputs)
  ledger.make(edit tx, :add_inputs(id, added))
  row.required(tx.find<Recipe>(recipes(), id))
}

// This is for a run that was recorded wrongly. The database refuses it unless all of the run's
// outputs are stored, and then no rebuild can depend on it.
fn retract_run(user: MaybeStaff<Text>, edit tx: Tx, id: Int) {
  _ = find_own(user, edit tx, id)
  tx.must_change("delete from {access.runs_to_change()} where id = {id}")
}

// Refuses anyone but the owner of all of the run's outputs, and staff.
fn find_own(user: MaybeStaff<Text>, edit tx: Tx, id: Int) -> Recipe {
  claim if succeeds {
    last files.find_all(_, ids) returned made
      and ids == result.outputs
      and every file in made { access.acts_for(user, file.owner_id) }
  }

  recipe = error.found(tx.find<Recipe>(recipes(), id))
  for file in files.find_all(edit tx, recipe.outputs) {
    access.require_acts_for(user, file.owner_id)
  }

  recipe
}
