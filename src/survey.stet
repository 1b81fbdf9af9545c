// Works out which discarded files can be rebuilt, and by which steps.
//
// The search goes forward from the stored files, and only takes a run once it has every input. So
// files that can only be made from each other are never reached.
import ./catalog { Catalog, FileId, Run, Steps }

part proofs/survey

pub type Survey { pub readonly catalog: Catalog, found: Found }
  claim @found.is_sound(@catalog)
  claim every index in 0..@catalog.runs.size { @found.is_done_with(@catalog, index) }

// `order` has positions in the catalog's runs, in an order in which they can be run. For each
// discarded file that they make, `made_at` has the position in `order` of the first to make it.
data Found { order: List<Size> = [], made_at: Map<FileId, Size> = Map() }

// The runs that haven't been taken yet. Each is either due for a look, or waits for one input.
data Agenda { due: Deque<Size>, waiting: Map<FileId, List<Size>> = Map() }

pub fn Survey.of(take catalog: Catalog) -> Survey {
  claim identical(result.catalog, catalog)

  var found = Found {}
  var agenda = Agenda { due: Deque.of(List.filled_by(catalog.runs.size, index => Size(index))) }

  // How many of each run's first inputs have been reached, so that a wide run needn't start over.
  var checked = List.filled(catalog.runs.size, Size(0))
  while agenda.due.pop_front() is some(index) {
    invariant found.is_sound(catalog)
    invariant agenda.is_within(catalog.runs.size)
    invariant every other in 0..catalog.runs.size {
      is_accounted_for(catalog, found, agenda, other)
    }

    invariant checked.size == catalog.runs.size
    invariant every other, count in checked { found.reaches_first(catalog, other, count) }

    run = catalog.runs[index]
    if not run.is_usable() { continue }

    unchecked = run.inputs[checked[index]..]
    if unchecked.find_where(input => not found.reaches(catalog, input)) is some(at) {
      checked[index] += at
      agenda.wait(index, unchecked[at])
    } else {
      found.take_run(catalog, index)
      agenda.wake(run.outputs)
    }
  }

  Survey { catalog, found }
}

fn Found.reaches(self, catalog: Catalog, file: FileId) -> Bool {
  not catalog.discarded.has(file) or @made_at.has(file)
}

fn Found.take_run(edit self, catalog: Catalog, index: Size) {
  proved require index < catalog.runs.size
  claim @order == old @order + [index]
  claim every file: FileId {
    @made_at.get(file)
      == if not (old self).reaches(catalog, file) and catalog.runs[index].outputs.has(file) {
        some((old @order).size)
      } else {
        (old @made_at).get(file)
      }
  }

  position = @order.size
  @order.push(index)
  for output in catalog.runs[index].outputs {
    if not @reaches(catalog, output) { @made_at[output] = position }
  }
}

fn Agenda.wait(edit self, index: Size, file: FileId) {
  claim every other: Size { @is_due(other) == (old self).is_due(other) }
  claim every other: Size, input: FileId {
    @waits_for(other, input)
      == ((old self).waits_for(other, input) or (other == index and input == file))
  }

  @waiting.get_or_insert(file, []).push(index)
}

fn Agenda.wake(edit self, files: [FileId]) {
  claim every index: Size {
    @is_due(index)
      == ((old self).is_due(index) or any file in files { (old self).waits_for(index, file) })
  }

  claim every index: Size, file: FileId {
    @waits_for(index, file) == ((old self).waits_for(index, file) and not files.has(file))
  }

  for at, file in files {
    invariant every index: Size {
      @is_due(index)
        == ((old self).is_due(index)
          or any done in files[..at] { (old self).waits_for(index, done) })
    }

    invariant every other: FileId {
      @waiting.get(other) == if files[..at].has(other) { none } else { (old @waiting).get(other) }
    }

    if @waiting.swap_remove(file) is some(indexes) { push_all(edit @due, indexes) }
  }
}

fn push_all(edit due: Deque<Size>, indexes: [Size]) {
  claim due.items() == (old due).items() + indexes

  for index in indexes { due.push_back(index) }
}

// Whether the file is stored or can be rebuilt.
pub fn Survey.can_recover(self, file: FileId) -> Bool {
  claim result == @catalog.is_recoverable(file)

  proof reached_is_recoverable(self, file)
  proof recoverable_is_reached(self, file)
  @found.reaches(@catalog, file)
}

// The wanted files that are neither stored nor rebuildable.
pub fn Survey.stranded(self) -> List<FileId> {
  claim every file: FileId {
    result.has(file) == (@catalog.wanted.has(file) and not @catalog.is_recoverable(file))
  }

  claim result.is_empty() == @catalog.is_safe()

  @catalog.wanted.keys().filter(file => not @can_recover(file))
}

// The runs that rebuild the file, in order. A stored file needs no steps.
pub fn Survey.steps_for(self, file: FileId) -> List<Run>? {
  claim (result is not none) == @catalog.is_recoverable(file)
  claim if result is some(steps) { @catalog.is_rebuilt_by(steps, file) }

  if not @can_recover(file) { return none }
  last = @found.made_at.get(file) else return some([])
  positions = @needed_by([last]).keys().sorted()
  steps = positions.map(position => copy @catalog.runs[@found.order[position]])
  proof closed_steps_can_run(self, positions, steps)
  steps
}

// The ids of the runs that rebuild as many of these files as can be, in an order to run them in.
pub fn Survey.step_ids_for(self, files: [FileId]) -> List<Int> {
  positions = @needed_by(files.filter_map(file => @found.made_at.get(file))).keys().sorted()
  positions.map(position => @catalog.runs[@found.order[position]].id)
}

// The positions in `order` of these steps, and of each that they depend on.
fn Survey.needed_by(self, last: [Size]) -> Set<Size> {
  proved require every position in last { position < @found.order.size }
  claim every position in last { result.has(position) }
  claim every position in result.keys() { @has_makers(result.keys(), position) }

  var needed = Set.of(last), visited = 0
  while visited < needed.size {
    invariant every position in needed.keys()[..visited] { @has_makers(needed.keys(), position) }

    @add_makers(edit needed, needed.key_at(visited))
    visited += 1
  }

  needed
}

fn Survey.add_makers(self, edit needed: Set<Size>, position: Size) {
  proved require position < @found.order.size
  proved require every each in needed.keys() { each < @found.order.size }
  claim (old needed).keys().is_prefix_of(needed.keys())
  claim every each in needed.keys() { each < @found.order.size }
  claim @has_makers(needed.keys(), position)

  for input in @catalog.runs[@found.order[position]].inputs {
    if @found.made_at.get(input) is some(maker) { needed.add(maker) }
  }
}
