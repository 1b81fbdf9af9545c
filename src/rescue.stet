// Chooses which of the selected files have to stay.
//
// Freeing the most bytes is a set cover problem, so this tries one file at a time, largest first.
// Nothing here is trusted with safety, since the caller surveys what would remain.
import ./catalog { Catalog, FileId }

// Takes stored files and their sizes. Returns those to keep, each with a wanted file that would be
// lost without it.
pub fn choose(catalog: Catalog, sizes: Map<FileId, Int>) -> Map<FileId, FileId> {
  // Of two files of one size, the older is likelier to be the original, so it's tried last.
  files = sizes.keys().sorted_by(file => (sizes[file], file)).reversed()
  var trial = Trial.new(catalog, files)

  // What can be rebuilt goes first. Otherwise large raw reads would be given up for good, just to
  // keep a small result that they could have rebuilt.
  var irreplaceable = List<Size>()
  for node in 0..files.size {
    if not trial.discard(node).is_empty() {
      trial.keep(node)
      irreplaceable.push(node)
    }
  }

  var rescued = Map<FileId, FileId>()
  for node in irreplaceable {
    lost = trial.discard(node)
    if lost.first_where(each => trial.nodes[each].is_wanted) is some(wanted) {
      rescued[files[node]] = trial.nodes[wanted].file
      trial.keep(node)
    }
  }

  rescued
}

// A catalog in which files can be discarded and kept again, at the cost of visiting just what's
// made from them. It leaves out the stored files that aren't selected.
type Trial { nodes: List<Node>, recipes: List<Recipe> = [] }

// `used_by` and `made_by` are positions in the recipes.
data Node {
  file: FileId,
  is_wanted: Bool,
  source: Source = :lost,
  used_by: List<Size> = [],
  made_by: List<Size> = [],
}

type Source = stored | recipe(Size) | lost

// `outputs` are positions in the nodes.
data Recipe { lost_inputs: Int, outputs: List<Size> }

// The first nodes are the selected files, in their order.
fn Trial.new(catalog: Catalog, selected: [FileId]) -> Trial {
  files = Set.of(selected).union(catalog.discarded)
  var trial = Trial { nodes: files.map(file => Node { file, is_wanted: catalog.wanted.has(file) }) }
  for run in catalog.runs {
    if run.has_tool {
      trial.add_recipe(nodes_of(files, run.inputs), nodes_of(files, run.outputs))
    }
  }

  for node in 0..selected.size { trial.keep(node) }
  for node in selected.size..files.size { trial.try_to_rebuild(node) }
  trial
}

fn nodes_of(nodes: Set<FileId>, files: [FileId]) -> List<Size> {
  files.filter_map(file => nodes.position(file).map(position => Size(position)))
}

fn Trial.add_recipe(edit self, inputs: [Size], take outputs: List<Size>) {
  recipe = @recipes.size
  for input in inputs { @nodes[input].used_by.push(recipe) }
  for output in outputs { @nodes[output].made_by.push(recipe) }
  @recipes.push(Recipe { lost_inputs: inputs.size, outputs })
}

// Discards a stored file, and returns the nodes that are lost by that.
fn Trial.discard(edit self, node: Size) -> List<Size> {
  // All that was made from it is first marked as lost, and only then rebuilt in other ways. So a
  // file can't be rebuilt from something that was itself going to be made from that file.
  @nodes[node].source = :lost
  var in_doubt: List<Size> = [node], visited = 0
  while visited < in_doubt.size {
    for recipe in @nodes[in_doubt[visited]].used_by {
      @recipes[recipe].lost_inputs += 1
      if @recipes[recipe].lost_inputs > 1 { continue }

      for output in @recipes[recipe].outputs {
        if @nodes[output].source == :recipe(recipe) {
          @nodes[output].source = :lost
          in_doubt.push(output)
        }
      }
    }

    visited += 1
  }

  for each in in_doubt { @try_to_rebuild(each) }
  in_doubt.filter(each => @nodes[each].source is :lost)
}

fn Trial.keep(edit self, node: Size) {
  if @nodes[node].source is :lost { @regain(node, :stored) } else { @nodes[node].source = :stored }
}

fn Trial.try_to_rebuild(edit self, node: Size) {
  if @nodes[node].source is not :lost { return }
  recipe = @nodes[node].made_by.first_where(each => @recipes[each].lost_inputs == 0) else return
  @regain(node, :recipe(recipe))
}

// Gives a lost node a source, and rebuilds all that was only waiting for it.
fn Trial.regain(edit self, node: Size, source: Source) {
  @nodes[node].source = source
  var regained: List<Size> = [node]
  while regained.pop() is some(next) {
    for recipe in @nodes[next].used_by {
      @recipes[recipe].lost_inputs -= 1
      if @recipes[recipe].lost_inputs > 0 { continue }

      for output in @recipes[recipe].outputs {
        if @nodes[output].source is :lost {
          @nodes[output].source = :recipe(recipe)
          regained.push(output)
        }
      }
    }
  }
}
