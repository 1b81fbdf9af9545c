// Tells a researcher the steps that rebuild discarded files.
import error
import json { Json }
import server/db { Tx }
import server/http { SignedIn }
import server/row_ids { Id }
import ./access { Files }
import ./catalog { FileId }
import ./files { File }
import ./ledger
import ./pages { Listing, Plan }
import ./projects
import ./routes
import ./runs { Recipe }
import ./survey { Survey }

pub fn add_routes(edit router: http.Router<Text>) {
  routes.query(edit router, "GET /files/:id/rebuild", show_for_file)
  routes.query(edit router, "GET /projects/:id/rebuilds", list_for_project)
}

pub data Rebuild is Json { id: Id<Files>, path: Text, steps: List<Recipe> }

// If there are more, `next` is the `after` that asks for them.
pub data Rebuilds { items: List<Rebuild>, next: FileId? }
pub Rebuilds is Json { writes_null = true }
pub data Position is http.Query { after: FileId? = none }

fn show_for_file(_: SignedIn<Text>, edit tx: Tx, id: Int) -> Rebuild {
  _ = error.found(tx.find<File>(access.files(), id))
  steps = Survey.of(ledger.load(edit tx)).steps_for(id)
    else fail error.conflict("that file is neither stored nor rebuildable", code: "not_rebuildable")
  describe(edit tx, [Plan { file: id, steps }])[0]
}

fn list_for_project(_: SignedIn<Text>, edit tx: Tx, id: Int, position: Position) -> Rebuilds {
  _ = projects.find(edit tx, id)
  wanted = tx.all<FileId>("select file_id from {access.wants()} where project_id = {id}")
  page(edit tx, Survey.of(ledger.load(edit tx)), Listing { wanted: Set.of(wanted) }, position)
}

pub fn page(edit tx: Tx, survey: Survey, listing: Listing, position: Position) -> Rebuilds {
  claim if succeeds {
    last Listing.page returned planned
      and listing.is_page(survey.catalog, position.after, planned)
      and describes(result.items, planned.plans)
      and result.next == planned.next
  }

  planned = listing.page(survey, position.after)
  Rebuilds { items: describe(edit tx, planned.plans), next: planned.next }
}

// Adds the paths, tools and commands, which a survey doesn't have.
fn describe(edit tx: Tx, plans: [Plan]) -> List<Rebuild> {
  claim if succeeds { describes(result, plans) }

  run_ids = plans.flat_map(plan => plan.steps.map(step => step.id))
  found = tx.all<Recipe>("select * from {runs.recipes()} recipe where id = any({run_ids})")
  recipes = Map.of(found, recipe => (recipe.id.value, copy recipe))
  named = files.by_id(edit tx, plans.map(plan => plan.file))
  plans.map(plan => Rebuild {
    id: named[plan.file].id,
    path: named[plan.file].path,
    steps: plan.steps.map(step => copy recipes[step.id]),
  })
}

// The reply has the same files and the same runs as the plans, in the same order.
spec fn describes(items: [Rebuild], plans: [Plan]) -> Bool {
  items.size == plans.size and every at, item in items {
    item.id.value == plans[at].file
      and item.steps.size == plans[at].steps.size
      and every turn, step in item.steps { step.id.value == plans[at].steps[turn].id }
  }
}
