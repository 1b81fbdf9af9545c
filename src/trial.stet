// A catalog in which a discard can be tried, at the cost of visiting just what's made from the
// file.
import ./catalog { Catalog, FileId }
import ./graph { Graph }

pub type Trial { graph: Graph, supply: Supply }

// Where each node would come from, and how many of each recipe's inputs are lost.
data Supply { sources: List<Source>, lost_inputs: List<Int> }

type Source = stored | recipe(Size) | lost

// Only the `selected` files can be discarded.
pub fn Trial.new(catalog: Catalog, selected: [FileId]) -> Trial {
  graph = Graph.of(catalog, selected)
  sources = graph.files.keys().map(file => {
    if catalog.discarded.has(file) { Source.lost } else { Source.stored }
  })

  var supply = Supply {
    lost_inputs: graph.inputs.map(inputs => inputs.count(input => sources[input] is :lost)),
    sources,
  }

  supply.rebuild(graph, List.filled_by(graph.files.size, node => Size(node)))
  Trial { graph, supply }
}

// Returns whether the file was discarded.
pub fn Trial.discard_if_rebuildable(edit self, file: FileId) -> Bool {
  node = @node_of(file)
  _ = @supply.discard(@graph, node)
  if not @supply.is_lost(node) { return true }
  @supply.regain(@graph, node, :stored)
  false
}

// If the file has to stay, returns a wanted file that would be lost without it.
pub fn Trial.discard_unless_needed(edit self, file: FileId) -> FileId? {
  node = @node_of(file)
  in_doubt = @supply.discard(@graph, node)
  if not @supply.is_lost(node) { return none }
  wanted = try in_doubt.first_where(each => @graph.is_wanted[each] and @supply.is_lost(each))
  @supply.regain(@graph, node, :stored)
  @graph.files.key_at(wanted)
}

fn Trial.node_of(self, file: FileId) -> Size {
  @graph.files.position(file) else panic("only a selected file is tried")
}

fn Supply.is_lost(self, node: Size) -> Bool { @sources[node] is :lost }

// Discards a stored file. Returns the nodes that relied on it, among which are all that it lost.
fn Supply.discard(edit self, graph: Graph, node: Size) -> List<Size> {
  // All that was made from it is first marked as lost, and only then rebuilt in other ways. So a
  // file can't be rebuilt from something that was itself going to be made from that file.
  var in_doubt: List<Size> = [node], broken = Deque<Size>()
  @lose(graph, node, edit broken)
  while broken.pop_front() is some(recipe) {
    for output in graph.outputs[recipe] {
      if @sources[output] == :recipe(recipe) {
        @lose(graph, output, edit broken)
        in_doubt.push(output)
      }
    }
  }

  @rebuild(graph, in_doubt)
  in_doubt
}

// Regains each of these nodes that's lost, if one of its recipes has all of its inputs.
fn Supply.rebuild(edit self, graph: Graph, nodes: [Size]) {
  for node in nodes {
    if not @is_lost(node) { continue }
    recipe = graph.made_by[node].first_where(each => @lost_inputs[each] == 0) else continue
    @regain(graph, node, :recipe(recipe))
  }
}

// Gives a lost node a source, and rebuilds all that was only waiting for it.
fn Supply.regain(edit self, graph: Graph, node: Size, source: Source) {
  var ready = List<Size>()
  @gain(graph, node, source, edit ready)
  while ready.pop() is some(recipe) {
    for output in graph.outputs[recipe] {
      if @is_lost(output) { @gain(graph, output, :recipe(recipe), edit ready) }
    }
  }
}

// Marks one node as lost, and adds to `broken` the recipes that lacked no input until now.
fn Supply.lose(edit self, graph: Graph, node: Size, edit broken: Deque<Size>) {
  @sources[node] = :lost
  for recipe in graph.used_by[node] {
    @lost_inputs[recipe] += 1
    if @lost_inputs[recipe] == 1 { broken.push_back(recipe) }
  }
}

// Gives one lost node a source, and adds to `ready` the recipes that only lacked that input.
fn Supply.gain(edit self, graph: Graph, node: Size, source: Source, edit ready: List<Size>) {
  @sources[node] = source
  for recipe in graph.used_by[node] {
    @lost_inputs[recipe] -= 1
    if @lost_inputs[recipe] == 0 { ready.push(recipe) }
  }
}
