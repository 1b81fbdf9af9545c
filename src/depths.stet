// Keeps the depths up to date while files are discarded one by one under the depth rule.
//
// It only follows the files that start within `max_depth`, and keeps them so. Then no deeper file
// gets any deeper either, since its recipe's inputs don't.
//
// To try a file, `begin` to discard it and then `finish`. That's the whole rule, and shortcut.stet
// only gets the same answers sooner.
import ./catalog { Catalog, FileId }
import ./graph { Graph }
import ./survey { Survey }

// `of_recipe` has the depth of each recipe's deepest input. Every node that's deeper than
// `max_depth` counts as just one deeper. `visits` counts the work on each recipe, and no depth
// depends on it.
pub type Depths {
  pub readonly graph: Graph,
  pub readonly max_depth: Size,
  pub readonly of_node: List<Int>,
  pub readonly of_recipe: List<Int>,
  pub visits: List<Int>,
}

// What one try has changed so far. The recipes that are `due` have got deeper, and their outputs
// have yet to be visited. That may be done in any order, since depths only grow.
pub data Attempt {
  nodes: List<NodeChange> = [],
  recipes: List<RecipeChange> = [],
  due: List<Size> = [],
}

pub data NodeChange { node: Size, old_depth: Int }
pub data RecipeChange { recipe: Size, old_depth: Int }

// Only the stored `candidates` can be discarded.
pub fn Depths.new(take catalog: Catalog, candidates: [FileId], max_depth: Size) -> Depths {
  graph = Graph.of(catalog, candidates)
  survey = Survey.of(catalog)
  of_node = graph.files.keys().map(file => {
    if survey.depth_of(file) is some(depth) and depth <= max_depth { depth } else { max_depth + 1 }
  })

  of_recipe = graph.inputs.map(inputs => inputs.map(node => of_node[node]).max() else 0)
  visits = List.filled(of_recipe.size, 0)
  Depths { graph, max_depth, of_node, of_recipe, visits }
}

// Gives the file the depth that it would have if it were discarded. If that's too deep, this
// changes nothing and returns none.
pub fn Depths.begin(edit self, file: FileId) -> Attempt? {
  node = @graph.files.position(file) else panic("only a candidate is tried")
  var attempt = Attempt {}
  if @deepen(node, edit attempt) { attempt } else { none }
}

// Keeps the discard unless it makes some file too deep. Returns whether it was kept.
pub fn Depths.finish(edit self, take attempt: Attempt) -> Bool {
  if @spread(edit attempt) is none { return true }
  @undo(attempt)
  false
}

// Deepens all that's made by the recipes that are due. Stops at a node that's too deep, and returns
// it. Files that rest on each other deepen each other in turn until then.
pub fn Depths.spread(edit self, edit attempt: Attempt) -> Size? {
  while attempt.due.pop() is some(recipe) {
    if @visit(recipe, edit attempt) is some(too_deep) { return too_deep }
  }

  none
}

// Deepens one recipe's outputs. Stops at one that's too deep, and returns it.
pub fn Depths.visit(edit self, recipe: Size, edit attempt: Attempt) -> Size? {
  @visits[recipe] += 1
  for at in 0..@graph.outputs[recipe].size {
    node = @graph.outputs[recipe][at]
    if @is_outgrown(node) and not @deepen(node, edit attempt) { return node }
  }

  none
}

// The node is discarded and followed, and none of its recipes gives its depth any more.
fn Depths.is_outgrown(self, node: Size) -> Bool {
  depth = @of_node[node]
  0 < depth <= @max_depth and @graph.made_by[node].all(recipe => @of_recipe[recipe] >= depth)
}

// Gives the node the depth that its best recipe does. Returns false if that's too deep.
fn Depths.deepen(edit self, node: Size, edit attempt: Attempt) -> Bool {
  best = @graph.made_by[node].min_by(recipe => @of_recipe[recipe]) else return false
  depth = @of_recipe[best] + 1
  if depth > @max_depth { return false }

  attempt.nodes.push(NodeChange { node, old_depth: replace(edit @of_node[node], depth) })
  for at in 0..@graph.used_by[node].size {
    @deepen_recipe(@graph.used_by[node][at], depth, edit attempt)
  }

  true
}

pub fn Depths.deepen_recipe(edit self, recipe: Size, depth: Int, edit attempt: Attempt) {
  if @of_recipe[recipe] >= depth { return }
  attempt.recipes.push(RecipeChange { recipe, old_depth: replace(edit @of_recipe[recipe], depth) })
  attempt.due.push(recipe)
}

pub fn Depths.undo(edit self, attempt: Attempt) {
  for change in reverse attempt.nodes { @of_node[change.node] = change.old_depth }
  for change in reverse attempt.recipes { @of_recipe[change.recipe] = change.old_depth }
}
