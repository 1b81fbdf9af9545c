// Tells a researcher the steps that rebuild discarded files.
import error
import json { Json }
import server/db { Tx }
import server/http { SignedIn }
import server/row_ids { Id }
import server/verbs { Verbs }
import ./access { Files }
import ./catalog { FileId, Run }
import ./files { File }
import ./ledger
import ./runs { Recipe }
import ./survey { Survey }

pub fn add_routes(edit router: http.Router<Text>) {
  router.query("GET /files/:id/rebuild", show_for_file)
  router.query("GET /projects/:id/rebuilds", list_for_project)
}

pub data Rebuild is Json { id: Id<Files>, path: Text, steps: List<Recipe> }

// If there are more, `next` is the `after` that asks for them.
pub data Rebuilds { items: List<Rebuild>, next: FileId? }
pub Rebuilds is Json { writes_null = true }
pub data Position is http.Query { after: FileId? = none }

// Files can share long recipes, so their steps can add up to far more than the catalog holds. A
// page ends with the file that brings its steps' inputs and outputs up to this many.
const links_per_page = 10_000

fn show_for_file(_: SignedIn<Text>, edit tx: Tx, id: Int) -> Rebuild {
  _ = error.found(tx.find<File>(access.files(), id))
  steps = Survey.of(ledger.load(edit tx)).steps_for(id)
    else fail error.conflict("that file is neither stored nor rebuildable", code: "not_rebuildable")
  describe(edit tx, [(id, steps)])[0]
}

fn list_for_project(_: SignedIn<Text>, edit tx: Tx, id: Int, position: Position) -> Rebuilds {
  _ = error.found(tx.one<Int>("select id from {access.projects()} where id = {id}"))
  wanted = tx.all<FileId>("select file_id from {access.wants()} where project_id = {id}")
  page(edit tx, Survey.of(ledger.load(edit tx)), wanted, position)
}

// The steps for those of the `wanted` files that aren't stored. Those in `first` come first, and
// otherwise they're in order of id.
pub fn page(
  edit tx: Tx,
  survey: Survey,
  wanted: [FileId],
  position: Position,
  first: Set<FileId> = Set(),
) -> Rebuilds {
  var due = wanted.filter(file => survey.catalog.discarded.has(file))
  due.sort_by(file => rank(file, first))
  if position.after is some(after) { due.retain(file => rank(file, first) > rank(after, first)) }

  var plans = List<(FileId, List<Run>)>(), links = 0
  for file in due {
    if links >= links_per_page { break }
    steps = survey.steps_for(file) else panic("a wanted file is always recoverable")
    links += steps.sum(step => step.inputs.size + step.outputs.size)
    plans.push((file, steps))
  }

  Rebuilds {
    items: describe(edit tx, plans),
    next: if plans.size < due.size { due[plans.size - 1] } else { none },
  }
}

fn rank(file: FileId, first: Set<FileId>) -> (Bool, FileId) { (not first.has(file), file) }

// Adds the paths, tools and commands, which a survey doesn't have.
fn describe(edit tx: Tx, plans: [(FileId, List<Run>)]) -> List<Rebuild> {
  run_ids = plans.flat_map(((_, steps)) => steps.map(step => step.id))
  found = tx.all<Recipe>("select * from {runs.recipes()} recipe where id = any({run_ids})")
  recipes = Map.of(found, recipe => (recipe.id.value, copy recipe))
  named = files.by_id(edit tx, plans.map(((file, _)) => file))
  plans.map(((file, steps)) => Rebuild {
    id: named[file].id,
    path: named[file].path,
    steps: steps.map(step => copy recipes[step.id]),
  })
}
