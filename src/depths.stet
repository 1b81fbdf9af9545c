// Keeps the depths up to date while files are discarded one by one under the depth rule.
//
// It only follows the files that start within `max_depth`, and keeps them so. Then no deeper file
// gets any deeper either, since its recipe's inputs don't.
import ./catalog { Catalog, FileId }
import ./graph { Graph }
import ./survey { Survey }

// `of_recipe` has the depth of each recipe's deepest input. Every node that's deeper than
// `max_depth` counts as just one deeper.
//
// A cohort's files would each visit all of the results that they share, only to be put back. So a
// recipe that has had `shared_after` visits is put off until last, and `dead_ends` has the groups
// of those that are known to make some file too deep, each under one of its recipes. Depths only
// grow, so that stays true. A group has just the recipes that are to blame, so it also stops a file
// that's in another mix of cohorts.
pub type Depths {
  graph: Graph,
  max_depth: Size,
  of_node: List<Int>,
  of_recipe: List<Int>,
  shared_after: Size,
  visits: List<Int>,
  dead_ends: Map<Size, List<List<Level>>> = Map(),
}

// A node or a recipe, with a depth.
type Level = (Size, Int)

// The depths that a try has replaced, and the recipes whose outputs it has yet to visit.
data Attempt {
  nodes: List<Level> = [],
  recipes: List<Level> = [],
  due: List<Size> = [],
  put_off: Set<Size> = Set(),
}

// Only the stored `candidates` can be discarded. Only speed depends on `shared_after`.
pub fn Depths.new(
  take catalog: Catalog,
  candidates: [FileId],
  max_depth: Size,
  shared_after: Size = 100,
) -> Depths {
  graph = Graph.of(catalog, candidates)
  survey = Survey.of(catalog)
  of_node = graph.files.keys().map(file => {
    if survey.depth_of(file) is some(depth) and depth <= max_depth { depth } else { max_depth + 1 }
  })

  of_recipe = graph.inputs.map(inputs => inputs.map(node => of_node[node]).max() else 0)
  visits = List.filled(of_recipe.size, 0)
  Depths { graph, max_depth, of_node, of_recipe, shared_after, visits }
}

// Returns whether the file was discarded.
pub fn Depths.discard_if_shallow(edit self, file: FileId) -> Bool {
  node = @graph.files.position(file) else panic("only a candidate is tried")
  var attempt = Attempt {}
  is_shallow_so_far =
    @deepen(node, edit attempt) and @spread(edit attempt, puts_off_shared: true) is none
  if not is_shallow_so_far or attempt.put_off.any(recipe => @has_reached_dead_end(recipe)) {
    @undo(attempt)
    return false
  }

  attempt.due = attempt.put_off.keys()
  shared = Map.of(attempt.due, recipe => (recipe, @of_recipe[recipe]))
  if @spread(edit attempt) is none { return true }

  @undo(attempt)
  if @find_dead_end(shared) is some(group) { @dead_ends.get_or_insert(group[0].0, []).push(group) }
  false
}

fn Depths.has_reached_dead_end(self, recipe: Size) -> Bool {
  groups = @dead_ends.get(recipe) else return false
  groups.any(group => group.all(((each, depth)) => @of_recipe[each] >= depth))
}

// If these depths of recipes would make a file too deep, with no other change, returns those that
// are to blame.
fn Depths.find_dead_end(edit self, recipes: Map<Size, Int>) -> List<Level>? {
  var attempt = Attempt {}
  for recipe, depth in recipes { @deepen_recipe(recipe, depth, edit attempt) }
  too_deep = @spread(edit attempt)
  blamed = too_deep.map(node => @blame(node, attempt, given: recipes))
  @undo(attempt)
  blamed
}

// Goes back from a node that's too deep to the recipes that the attempt was `given`. A node is as
// deep as it is because of all of its recipes, and a recipe because of any one input.
fn Depths.blame(self, too_deep: Size, attempt: Attempt, given: Map<Size, Int>) -> List<Level> {
  var before = Map<Size, Int>()
  for (recipe, depth) in reverse attempt.recipes { before[recipe] = depth }

  // Each of these nodes is deeper than the depth that's beside it.
  var causes = Set<Level>(), visited = 0, blamed = Set<Level>()
  causes.add((too_deep, @max_depth))
  while visited < causes.size {
    (node, depth) = causes.key_at(visited)
    visited += 1
    for recipe in @graph.made_by[node] {
      if not (before.get(recipe) is some(earlier) and earlier < depth) { continue }
      if given.get(recipe) is some(assumed) and assumed >= depth {
        blamed.add((recipe, depth))
      } else {
        input = @graph.inputs[recipe].first_where(each => @of_node[each] >= depth)
          else panic("only an input deepens a recipe")
        causes.add((input, depth - 1))
      }
    }
  }

  blamed.keys()
}

// Deepens all that's made by the recipes that are due. Stops at a node that's too deep, and returns
// it. Files that rest on each other deepen each other in turn until then.
fn Depths.spread(edit self, edit attempt: Attempt, puts_off_shared: Bool = false) -> Size? {
  while attempt.due.pop() is some(recipe) {
    if puts_off_shared and @visits[recipe] >= @shared_after {
      attempt.put_off.add(recipe)
      continue
    }

    @visits[recipe] += 1
    for at in 0..@graph.outputs[recipe].size {
      node = @graph.outputs[recipe][at]
      if @is_outgrown(node) and not @deepen(node, edit attempt) { return node }
    }
  }

  none
}

// The node is discarded and followed, and none of its recipes gives its depth any more.
fn Depths.is_outgrown(self, node: Size) -> Bool {
  depth = @of_node[node]
  0 < depth <= @max_depth and @graph.made_by[node].all(recipe => @of_recipe[recipe] >= depth)
}

// Gives the node the depth that its best recipe does. Returns false if that's too deep.
fn Depths.deepen(edit self, node: Size, edit attempt: Attempt) -> Bool {
  best = @graph.made_by[node].min_by(recipe => @of_recipe[recipe]) else return false
  depth = @of_recipe[best] + 1
  if depth > @max_depth { return false }

  attempt.nodes.push((node, replace(edit @of_node[node], depth)))
  for at in 0..@graph.used_by[node].size {
    @deepen_recipe(@graph.used_by[node][at], depth, edit attempt)
  }

  true
}

fn Depths.deepen_recipe(edit self, recipe: Size, depth: Int, edit attempt: Attempt) {
  if @of_recipe[recipe] >= depth { return }
  attempt.recipes.push((recipe, replace(edit @of_recipe[recipe], depth)))
  attempt.due.push(recipe)
}

fn Depths.undo(edit self, attempt: Attempt) {
  for (node, depth) in reverse attempt.nodes { @of_node[node] = depth }
  for (recipe, depth) in reverse attempt.recipes { @of_recipe[recipe] = depth }
}
