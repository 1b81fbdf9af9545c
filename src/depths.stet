// Keeps the depths up to date while files are discarded one by one under the depth rule.
//
// It only follows the files that start within `max_depth`, and keeps them so. Then no deeper file
// gets any deeper either, since its recipe's inputs don't.
import ./catalog { Catalog, FileId }
import ./graph { Graph }
import ./survey { Survey }

// `of_recipe` has the depth of each recipe's deepest input. Every node that's deeper than
// `max_depth` counts as just one deeper.
pub type Depths { graph: Graph, max_depth: Size, of_node: List<Int>, of_recipe: List<Int> }

// The depths that a try has replaced, and the recipes whose outputs it has yet to visit.
data Attempt {
  nodes: List<(Size, Int)> = [],
  recipes: List<(Size, Int)> = [],
  due: List<Size> = [],
}

// Only the stored `candidates` can be discarded.
pub fn Depths.new(take catalog: Catalog, candidates: [FileId], max_depth: Size) -> Depths {
  graph = Graph.of(catalog, candidates)
  survey = Survey.of(catalog)
  of_node = graph.files.keys().map(file => {
    if survey.depth_of(file) is some(depth) and depth <= max_depth { depth } else { max_depth + 1 }
  })

  of_recipe = graph.inputs.map(inputs => inputs.map(node => of_node[node]).max() else 0)
  Depths { graph, max_depth, of_node, of_recipe }
}

// Returns whether the file was discarded.
pub fn Depths.discard_if_shallow(edit self, file: FileId) -> Bool {
  node = @graph.files.position(file) else panic("only a candidate is tried")
  var attempt = Attempt {}
  if @deepen(node, edit attempt) and @spread(edit attempt) { return true }
  @undo(attempt)
  false
}

// Deepens all that's made by the recipes that are due. Returns false once a file is too deep.
// Files that rest on each other deepen each other in turn until then.
fn Depths.spread(edit self, edit attempt: Attempt) -> Bool {
  while attempt.due.pop() is some(recipe) {
    for at in 0..@graph.outputs[recipe].size {
      node = @graph.outputs[recipe][at]
      if @is_outgrown(node) and not @deepen(node, edit attempt) { return false }
    }
  }

  true
}

// The node is discarded and followed, and none of its recipes gives its depth any more.
fn Depths.is_outgrown(self, node: Size) -> Bool {
  depth = @of_node[node]
  0 < depth <= @max_depth and @graph.made_by[node].all(recipe => @of_recipe[recipe] >= depth)
}

// Gives the node the depth that its best recipe does. Returns false if that's too deep.
fn Depths.deepen(edit self, node: Size, edit attempt: Attempt) -> Bool {
  best = @graph.made_by[node].min_by(recipe => @of_recipe[recipe]) else return false
  depth = @of_recipe[best] + 1
  if depth > @max_depth { return false }

  attempt.nodes.push((node, replace(edit @of_node[node], depth)))
  for recipe in @graph.used_by[node] {
    if @of_recipe[recipe] >= depth { continue }
    attempt.recipes.push((recipe, replace(edit @of_recipe[recipe], depth)))
    attempt.due.push(recipe)
  }

  true
}

fn Depths.undo(edit self, attempt: Attempt) {
  for (node, depth) in reverse attempt.nodes { @of_node[node] = depth }
  for (recipe, depth) in reverse attempt.recipes { @of_recipe[recipe] = depth }
}
