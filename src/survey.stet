// Works out which discarded files can be rebuilt, and by which steps.
//
// The search goes forward from the stored files, and only takes a run once it has every input. So
// files that can only be made from each other are never reached. It goes in rounds, each of which
// uses only what the earlier ones made, so a file is reached in the round that's its depth.
import ./catalog { Catalog, FileId, Run, Steps }

part proofs/survey

pub type Survey { pub readonly catalog: Catalog, found: Found }
  claim @found.is_justified(@catalog)
  claim every index in 0..@catalog.runs.size { @found.is_done_with(@catalog, index) }
  claim every depth: Int { @found.has_taken_all(@catalog, depth) }

// `order` has positions in the catalog's runs, in an order in which they can be run, and `rounds`
// has the round of each. For each discarded file that they make, `made_at` has the position in
// `order` of the first to make it.
data Found { order: List<Size> = [], rounds: List<Int> = [], made_at: Map<FileId, Size> = Map() }

// The runs that aren't ready yet. Each is either due for a look, or waits for one input.
data Agenda { due: Deque<Size>, waiting: Map<FileId, List<Size>> = Map() }

pub fn Survey.of(take catalog: Catalog) -> Survey {
  claim identical(result.catalog, catalog)

  var found = Found {}, round = 0
  var agenda = Agenda { due: Deque.of(List.filled_by(catalog.runs.size, index => Size(index))) }

  // How many of each run's first inputs have been reached, so that a wide run needn't start over.
  var checked = List.filled(catalog.runs.size, Size(0))
  while not agenda.due.is_empty() {
    invariant found.is_justified(catalog) and found.ends_by(round)
    invariant accounts_for_all(catalog, found, agenda, [])
    invariant every depth: Int {
      if depth <= round { found.has_taken_all(catalog, depth) }
    }

    // Of a file's recipes that are ready in the same round, the oldest is used.
    ready = agenda.find_ready(catalog, found, edit checked).sorted()
    spec earlier = found
    prove every file: FileId {
      earlier.reaches(catalog, file) == earlier.is_within(catalog, file, round)
    }

    round += 1
    found.take_round(catalog, ready, round, edit agenda)
    prove every file: FileId {
      found.reaches(catalog, file) == found.is_within(catalog, file, round)
        and if earlier.reaches(catalog, file) { found.reaches(catalog, file) }
    }

    // Every run that was ready has been taken, so this round has missed no file.
    prove found.has_taken_all(catalog, round)
  }

  Survey { catalog, found }
}

// Looks at each run that's due. Returns those that have all of their inputs, and has the rest wait.
fn Agenda.find_ready(
  edit self,
  catalog: Catalog,
  found: Found,
  edit checked: List<Size>,
) -> List<Size> {
  proved require @has_indexes_below(catalog.runs.size) and found.bears_out(catalog, checked)
  proved require accounts_for_all(catalog, found, self, [])
  claim @has_indexes_below(catalog.runs.size) and found.bears_out(catalog, checked)
  claim @due.is_empty() and accounts_for_all(catalog, found, self, result)
  claim every index in result { found.is_ready(catalog, index) }

  var ready = List<Size>()
  while @due.pop_front() is some(index) {
    invariant accounts_for_all(catalog, found, self, ready)

    run = catalog.runs[index]
    if not run.is_usable() { continue }

    unchecked = run.inputs[checked[index]..]
    if unchecked.find_where(input => not found.reaches(catalog, input)) is some(at) {
      checked[index] += at
      @wait(index, unchecked[at])
    } else {
      ready.push(index)
    }
  }

  ready
}

fn Found.reaches(self, catalog: Catalog, file: FileId) -> Bool {
  not catalog.discarded.has(file) or @made_at.has(file)
}

fn Found.take_round(edit self, catalog: Catalog, ready: [Size], round: Int, edit agenda: Agenda) {
  proved require @is_justified(catalog) and @ends_by(round - 1)
  proved require every index in ready { @is_ready(catalog, index) }
  proved require agenda.has_indexes_below(catalog.runs.size)
  proved require accounts_for_all(catalog, self, agenda, ready)
  claim @is_justified(catalog) and @adds_round_to(old self, catalog, round)
  claim agenda.has_indexes_below(catalog.runs.size) and accounts_for_all(catalog, self, agenda, [])
  claim every index in ready, output in catalog.runs[index].outputs { @reaches(catalog, output) }

  for at, index in ready {
    invariant @is_justified(catalog) and @adds_round_to(old self, catalog, round)
    invariant agenda.has_indexes_below(catalog.runs.size)
      and accounts_for_all(catalog, self, agenda, ready)
    invariant every done in ready[..at], output in catalog.runs[done].outputs {
      @reaches(catalog, output)
    }

    prove every input in catalog.runs[index].inputs {
      (old self).is_within(catalog, input, round - 1) and @is_within(catalog, input, round - 1)
    }

    spec earlier = self
    @take_run(catalog, index, round)
    prove @can_take(catalog, catalog.runs[index], earlier.order.size)
    prove every position, other in earlier.order {
      @can_take(catalog, catalog.runs[other], position)
    }

    agenda.wake(catalog.runs[index].outputs)
  }
}

fn Found.take_run(edit self, catalog: Catalog, index: Size, round: Int) {
  proved require index < catalog.runs.size
  claim @order == old @order + [index] and @rounds == old @rounds + [round]
  claim every file: FileId {
    @made_at.get(file)
      == if not (old self).reaches(catalog, file) and catalog.runs[index].outputs.has(file) {
        some((old @order).size)
      } else {
        (old @made_at).get(file)
      }
  }

  position = @order.size
  @order.push(index)
  @rounds.push(round)
  for output in catalog.runs[index].outputs {
    if not @reaches(catalog, output) { @made_at[output] = position }
  }
}

fn Agenda.wait(edit self, index: Size, file: FileId) {
  claim every other: Size { @is_due(other) == (old self).is_due(other) }
  claim every other: Size, input: FileId {
    @waits_for(other, input)
      == ((old self).waits_for(other, input) or (other == index and input == file))
  }

  @waiting.get_or_insert(file, []).push(index)
}

fn Agenda.wake(edit self, files: [FileId]) {
  claim every index: Size {
    @is_due(index)
      == ((old self).is_due(index) or any file in files { (old self).waits_for(index, file) })
  }

  claim every index: Size, file: FileId {
    @waits_for(index, file) == ((old self).waits_for(index, file) and not files.has(file))
  }

  for at, file in files {
    invariant every index: Size {
      @is_due(index)
        == ((old self).is_due(index)
          or any done in files[..at] { (old self).waits_for(index, done) })
    }

    invariant every other: FileId {
      @waiting.get(other) == if files[..at].has(other) { none } else { (old @waiting).get(other) }
    }

    if @waiting.swap_remove(file) is some(indexes) { push_all(edit @due, indexes) }
  }
}

fn push_all(edit due: Deque<Size>, indexes: [Size]) {
  claim due.items() == (old due).items() + indexes

  for index in indexes { due.push_back(index) }
}

// Whether the file is stored or can be rebuilt.
pub fn Survey.can_recover(self, file: FileId) -> Bool {
  claim result == @catalog.is_recoverable(file)

  proof reached_is_recoverable(self, file)
  proof recoverable_is_reached(self, file)
  @found.reaches(@catalog, file)
}

pub fn Survey.can_recover_all(self, files: Set<FileId>) -> Bool {
  claim result == every file in files { @catalog.is_recoverable(file) }

  for file in files {
    if not @can_recover(file) { return false }
  }

  true
}

// Returns none if the file can't be rebuilt, which makes it infinitely deep.
pub fn Survey.depth_of(self, file: FileId) -> Int? {
  claim (result is not none) == @catalog.is_recoverable(file)
  claim every depth: Int {
    @catalog.is_within(file, depth) == (result is some(least) and least <= depth)
  }

  proof reached_is_recoverable(self, file)
  proof recoverable_is_reached(self, file)
  prove every depth: Int {
    @catalog.is_within(file, depth) == @found.is_within(@catalog, file, depth)
  } by {
    rounds_are_depths(self, file, depth)
  }

  if not @catalog.discarded.has(file) { return 0 }
  @found.rounds[try @found.made_at.get(file)]
}

// The wanted files that are neither stored nor rebuildable.
pub fn Survey.stranded(self) -> List<FileId> {
  claim every file: FileId {
    result.has(file) == (@catalog.wanted.has(file) and not @catalog.is_recoverable(file))
  }

  claim result.is_empty() == @catalog.is_safe()

  @catalog.wanted.keys().filter(file => not @can_recover(file))
}

// The runs that rebuild the file, in order. A stored file needs no steps.
pub fn Survey.steps_for(self, file: FileId) -> List<Run>? {
  claim (result is not none) == @catalog.is_recoverable(file)
  claim if result is some(steps) { @catalog.is_rebuilt_by(steps, file) }

  // With just these runs the file is no deeper, so in parallel they take the fewest rounds.
  claim every depth: Int {
    if result is some(steps) and @catalog.is_within(file, depth) {
      Catalog { ..@catalog, runs: steps }.is_within(file, depth)
    }
  }

  if not @can_recover(file) { return none }
  last = @found.made_at.get(file) else return some([])
  positions = @needed_by([last]).keys().sorted()
  steps = positions.map(position => copy @catalog.runs[@found.order[position]])
  proof closed_steps_can_run(self, positions, steps)
  prove every depth: Int {
    if @catalog.is_within(file, depth) {
      Catalog { ..@catalog, runs: steps }.is_within(file, depth)
    }
  } by {
    rounds_are_depths(self, file, depth)
    closed_steps_are_no_deeper(self, positions, Catalog { ..@catalog, runs: steps }, file, depth)
  }

  steps
}

// The ids of the runs that rebuild as many of these files as can be, in an order to run them in.
pub fn Survey.step_ids_for(self, files: [FileId]) -> List<Int> {
  positions = @needed_by(files.filter_map(file => @found.made_at.get(file))).keys().sorted()
  positions.map(position => @catalog.runs[@found.order[position]].id)
}

// The positions in `order` of these steps, and of each that they depend on.
fn Survey.needed_by(self, last: [Size]) -> Set<Size> {
  proved require every position in last { position < @found.order.size }
  claim every position in last { result.has(position) }
  claim every position in result.keys() { @has_makers(result.keys(), position) }

  var needed = Set.of(last), visited = 0
  while visited < needed.size {
    invariant every position in needed.keys()[..visited] { @has_makers(needed.keys(), position) }

    @add_makers(edit needed, needed.key_at(visited))
    visited += 1
  }

  needed
}

fn Survey.add_makers(self, edit needed: Set<Size>, position: Size) {
  proved require position < @found.order.size
  proved require every each in needed.keys() { each < @found.order.size }
  claim (old needed).keys().is_prefix_of(needed.keys())
  claim every each in needed.keys() { each < @found.order.size }
  claim @has_makers(needed.keys(), position)

  for input in @catalog.runs[@found.order[position]].inputs {
    if @found.made_at.get(input) is some(maker) { needed.add(maker) }
  }
}
