// Cuts a catalog down to the part that decides which of some selected files have to stay.
//
// Trying a file visits all that's made from it, and a cohort's samples can share a great many
// results. So the results that leave no choice are settled here, once.
import ./catalog { Catalog, FileId, Run }

part proofs/focus

// `catalog` wants the keys of `needed_for`. Each of those has a file that's really wanted, and that
// would be lost without it.
pub data Focus { catalog: Catalog, needed_for: Map<FileId, FileId> }

// For each file, the positions of the usable runs that make it.
data Makers { of: Map<FileId, List<Size>> = Map() }

pub fn Focus.of(whole: Catalog, selected: Set<FileId>) -> Focus {
  claim never panics
  claim terminates
  claim result.stands_for(whole, selected)

  makers = find_makers(whole.runs)

  // To want a discarded file that has just one recipe is to want that recipe's inputs.
  needed = trace(whole, makers, whole.wanted, file => has_no_choice(whole, makers, file))
  needed_for = needed.filter((file, _) => {
    (whole.discarded.has(file) or selected.has(file)) and not has_no_choice(whole, makers, file)
  })

  // Then only the runs that lead to those, or to a selected file, matter.
  wanted = Set.of(needed_for.keys())
  upstream = trace(whole, makers, selected.union(wanted), _ => true)
  runs = whole.runs.filter(run => run.outputs.any(output => upstream.has(output)))
  focus = Focus { catalog: Catalog { discarded: whole.discarded, wanted, runs }, needed_for }
  proof upstream_is_enough(focus, whole, selected, upstream)
  proof stand_ins_are_enough(focus, whole, selected, needed)
  focus
}

fn find_makers(runs: [Run]) -> Makers {
  claim never panics
  claim result.are_of(runs)

  var makers = Makers {}
  for index, run in runs {
    if run.is_usable() { makers.add(run.outputs, index) }
  }

  makers
}

fn Makers.add(edit self, outputs: [FileId], index: Size) {
  claim never panics
  claim every file: FileId, other: Size {
    @lists(file, other) == ((old self).lists(file, other) or (other == index and outputs.has(file)))
  }

  for at, output in outputs {
    invariant every file: FileId, other: Size {
      @lists(file, other)
        == ((old self).lists(file, other) or (other == index and outputs[..at].has(file)))
    }

    @of.get_or_insert(output, []).push(index)
  }
}

fn has_no_choice(whole: Catalog, makers: Makers, file: FileId) -> Bool {
  claim if result and makers.are_of(whole.runs) { has_one_way_back(whole, file) }

  whole.discarded.has(file) and makers.of.get(file)?.size == 1
}

// Goes back from the `roots`, through the recipes of each file that it `follows`. Returns the files
// that it meets, each with the root that led to it.
fn trace(
  whole: Catalog,
  makers: Makers,
  roots: Set<FileId>,
  follows: fn(FileId) -> Bool,
) -> Map<FileId, FileId> {
  proved require makers.are_of(whole.runs)
  claim every root in roots { result.has(root) }
  claim every _, root in result { roots.has(root) }
  claim every file, _ in result {
    if follows(file) { has_inputs_of(result, whole.runs, file) }
  }

  claim if every file: FileId {
    if follows(file) { has_one_way_back(whole, file) }
  } {
    every file, root in result { hinges_on(whole, root, file) }
  }

  var met = Map.of(roots.keys(), root => (root, root)), visited = 0
  var is_read = List.filled(whole.runs.size, false)
  while visited < met.size {
    decreases (is_read.count(each => not each), met.size - visited)
    invariant 0 <= visited <= met.size and is_read.size == whole.runs.size
    invariant every root in roots { met.has(root) }
    invariant every _, root in met { roots.has(root) }
    invariant has_read(met, whole.runs, is_read)
    invariant every file in met.keys()[..visited] {
      if follows(file) { has_inputs_of(met, whole.runs, file) }
    }

    invariant if every file: FileId {
      if follows(file) { has_one_way_back(whole, file) }
    } {
      every file, root in met { hinges_on(whole, root, file) }
    }

    (file, root) = (met.key_at(visited), met.value_at(visited))
    visited += 1
    if follows(file) and makers.of.get(file) is some(indexes) {
      proof inputs_are_needed_too(whole, root, file)
      read_inputs(edit met, edit is_read, whole.runs, indexes, root)
    }
  }

  met
}

// Adds the inputs of those of these runs that haven't been read yet.
fn read_inputs(
  edit met: Map<FileId, FileId>,
  edit is_read: List<Bool>,
  runs: [Run],
  indexes: [Size],
  root: FileId,
) {
  proved require has_read(met, runs, is_read) and every index in indexes { index < runs.size }
  claim never panics
  claim has_read(met, runs, is_read) and every index in indexes { is_read[index] }
  claim is_read.count(each => not each) < (old is_read).count(each => not each)
    or (is_read == old is_read and met.size == (old met).size)
  claim (old met).keys().is_prefix_of(met.keys())
  claim every file, from in met {
    (old met).get(file) == some(from)
      or (from == root and any index in indexes { runs[index].inputs.has(file) })
  }

  for index in indexes {
    if is_read[index] { continue }
    is_read[index] = true
    add_new(edit met, runs[index].inputs, root)
  }
}

fn add_new(edit met: Map<FileId, FileId>, files: [FileId], root: FileId) {
  claim never panics
  claim (old met).keys().is_prefix_of(met.keys())
  claim every file: FileId {
    met.get(file)
      == if files.has(file) and not (old met).has(file) { some(root) } else { (old met).get(file) }
  }

  for file in files {
    if not met.has(file) { met[file] = root }
  }
}
