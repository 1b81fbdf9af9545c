// What's made from what, among the files that are discarded or selected. The other files stay
// stored, so they're left out.
import ./catalog { Catalog, FileId, Run }

// A node is a position in `files`, and a recipe is a position in the catalog's runs. `inputs` and
// `outputs` have each recipe's nodes, and `used_by` and `made_by` have each node's recipes.
pub type Graph {
  pub readonly catalog: ProofOnly<Catalog>,
  pub readonly files: Set<FileId>,
  pub readonly is_wanted: List<Bool>,
  pub readonly inputs: List<List<Size>>,
  pub readonly outputs: List<List<Size>>,
  pub readonly used_by: List<List<Size>>,
  pub readonly made_by: List<List<Size>>,
}
  claim @is_wanted.size == @files.size
  claim @inputs.size == @catalog.runs.size and @outputs.size == @catalog.runs.size
  claim @used_by.size == @files.size and are_inverse(@inputs, @used_by)
  claim @made_by.size == @files.size and are_inverse(@outputs, @made_by)
  claim every node, file in @files.keys() { @is_wanted[node] == @catalog.wanted.has(file) }

  // A run that isn't usable is left with no inputs and no outputs.
  claim every recipe, run in @catalog.runs, node, file in @files.keys() {
    @inputs[recipe].has(node) == (run.is_usable() and run.inputs.has(file))
      and @outputs[recipe].has(node) == (run.is_usable() and run.outputs.has(file))
  }

pub fn Graph.of(catalog: Catalog, selected: [FileId]) -> Graph {
  claim identical(result.catalog, catalog)
  claim every file: FileId {
    result.files.has(file) == (selected.has(file) or catalog.discarded.has(file))
  }

  files = Set.of(selected).union(catalog.discarded)
  inputs = catalog.runs.map(run => nodes_of(files, run, run.inputs))
  outputs = catalog.runs.map(run => nodes_of(files, run, run.outputs))
  Graph {
    catalog: proof_only(catalog),
    is_wanted: files.keys().map(file => catalog.wanted.has(file)),
    used_by: invert(inputs, files.size),
    made_by: invert(outputs, files.size),
    inputs,
    outputs,
    files,
  }
}

// Gives each node a number, which is close for nodes that have mostly the same results. Only speed
// depends on it. It's a sum over those results, and may miss some if a run was recorded before the
// one that made its input.
pub fn Graph.fingerprints(self) -> List<F64> {
  claim never panics
  claim result.size == @files.size

  var sums = List.filled(@files.size, 0.0)
  for recipe, outputs in reverse @outputs {
    // Without the root, evenly spaced batches of results would often add up alike.
    made = outputs.sum(node => F64(node).sqrt() + sums[node])
    for node in @inputs[recipe] { sums[node] += made }
  }

  sums
}

fn nodes_of(nodes: Set<FileId>, run: Run, files: [FileId]) -> List<Size> {
  claim every node in result { node < nodes.size }
  claim every node, file in nodes.keys() {
    result.has(node) == (run.is_usable() and files.has(file))
  }

  if not run.is_usable() { return [] }
  files.filter_map(file => nodes.position(file).map(position => Size(position)))
}

fn invert(by_recipe: [List<Size>], node_count: Size) -> List<List<Size>> {
  proved require every nodes in by_recipe, node in nodes { node < node_count }
  claim result.size == node_count and are_inverse(by_recipe, result)

  var by_node = List.filled(node_count, List<Size>())
  for recipe, nodes in by_recipe { add_to_each(edit by_node, nodes, recipe) }
  by_node
}

fn add_to_each(edit by_node: List<List<Size>>, nodes: [Size], recipe: Size) {
  proved require every node in nodes { node < by_node.size }
  claim by_node.size == (old by_node).size
  claim every node in 0..by_node.size, other: Size {
    by_node[node].count_of(other)
      == (old by_node)[node].count_of(other)
        + if other == recipe { nodes.count_of(node) } else { 0 }
  }

  for node in nodes { by_node[node].push(recipe) }
}

// A node lists a recipe just as many times as that recipe lists the node.
pub spec fn are_inverse(by_recipe: [List<Size>], by_node: [List<Size>]) -> Bool {
  (every nodes in by_recipe, node in nodes { node < by_node.size })
    and (every recipes in by_node, recipe in recipes { recipe < by_recipe.size })
    and every recipe in 0..by_recipe.size, node in 0..by_node.size {
      by_node[node].count_of(recipe) == by_recipe[recipe].count_of(node)
    }
}
