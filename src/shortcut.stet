// Gets the answers of depths.stet sooner, when many files share many results.
//
// A cohort's files would each visit all of the results that they share, only to be put back. So a
// recipe that has had many visits is put off until last, and isn't visited at all if it has reached
// a known dead end. Neither of those changes an answer:
// - Recipes may be visited in any order, and those that were put off still are before a file goes.
// - A dead end once made some file too deep with no other change. Files only get deeper as more are
//   discarded, so it would do so again.
import ./catalog { FileId }
import ./depths { Attempt, Depths }

// A recipe counts as shared once it has had `shared_after` visits. Only speed depends on that. Each
// dead end is kept under one of its recipes.
pub type Shortcut { depths: Depths, shared_after: Size, dead_ends: Map<Size, List<DeadEnd>> }

// If all of these recipes are that deep, some file is too deep. It has just the recipes that are to
// blame, so it also stops a file that's in another mix of cohorts.
data DeadEnd { recipes: List<DeepRecipe> }

data DeepRecipe { recipe: Size, at_least: Int }
data DeepNode { node: Size, at_least: Int }

pub fn Shortcut.new(take depths: Depths, shared_after: Size = 100) -> Shortcut {
  Shortcut { depths, shared_after, dead_ends: Map() }
}

// Returns whether the file was discarded.
pub fn Shortcut.discard_if_shallow(edit self, file: FileId) -> Bool {
  var attempt = @depths.begin(file) else return false
  too_deep = @spread_unshared(edit attempt)
  if too_deep is not none or attempt.due.any(recipe => @has_reached_dead_end(recipe)) {
    @depths.undo(attempt)
    return false
  }

  shared = Map.of(attempt.due, recipe => (recipe, @depths.of_recipe[recipe]))
  if @depths.finish(attempt) { return true }

  if @find_dead_end(shared) is some(dead_end) {
    @dead_ends.get_or_insert(dead_end.recipes[0].recipe, []).push(dead_end)
  }

  false
}

// Like `Depths.spread`, but leaves the shared recipes due.
fn Shortcut.spread_unshared(edit self, edit attempt: Attempt) -> Size? {
  var put_off = Set<Size>()
  while attempt.due.pop() is some(recipe) {
    if @depths.visits[recipe] >= @shared_after {
      put_off.add(recipe)
    } else if @depths.visit(recipe, edit attempt) is some(too_deep) {
      return too_deep
    }
  }

  attempt.due = put_off.keys()
  none
}

fn Shortcut.has_reached_dead_end(self, recipe: Size) -> Bool {
  known = @dead_ends.get(recipe) else return false
  known.any(
    dead_end => dead_end.recipes.all(each => @depths.of_recipe[each.recipe] >= each.at_least)
  )
}

// Tries the `given` depths of recipes with no other change, to see if they make a file too deep.
fn Shortcut.find_dead_end(edit self, given: Map<Size, Int>) -> DeadEnd? {
  var attempt = Attempt {}
  for recipe, depth in given { @depths.deepen_recipe(recipe, depth, edit attempt) }
  too_deep = @depths.spread(edit attempt)
  dead_end = too_deep.map(node => blame(@depths, node, attempt, given))
  @depths.undo(attempt)
  dead_end
}

// Goes back from a node that's too deep to the recipes that the attempt was `given`. A node is as
// deep as it is because of all of its recipes, and a recipe because of any one input.
fn blame(depths: Depths, too_deep: Size, attempt: Attempt, given: Map<Size, Int>) -> DeadEnd {
  var before = Map<Size, Int>()
  for change in reverse attempt.recipes { before[change.recipe] = change.old_depth }

  var causes = Set<DeepNode>(), visited = 0, blamed = Set<DeepRecipe>()
  causes.add(DeepNode { node: too_deep, at_least: depths.max_depth + 1 })
  while visited < causes.size {
    cause = causes.key_at(visited)
    visited += 1

    // A node is one deeper than its best recipe. One that was already deep enough isn't to blame.
    at_least = cause.at_least - 1
    for recipe in depths.graph.made_by[cause.node] {
      if not (before.get(recipe) is some(earlier) and earlier < at_least) { continue }
      if given.get(recipe) is some(assumed) and assumed >= at_least {
        blamed.add(DeepRecipe { recipe, at_least })
      } else {
        input = depths.graph.inputs[recipe].first_where(each => depths.of_node[each] >= at_least)
          else panic("only an input deepens a recipe")
        causes.add(DeepNode { node: input, at_least })
      }
    }
  }

  DeadEnd { recipes: blamed.keys() }
}
