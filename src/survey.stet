// Works out which discarded files can be rebuilt, and by which steps.
//
// The search goes forward from the stored files, and only takes a run once it has every input. So
// files that can only be made from each other are never reached.
import ./catalog { Catalog, FileId, Run }

pub type Survey { pub readonly catalog: Catalog, found: Found }

// `order` has positions in the catalog's runs, in an order in which they can be run. For each
// discarded file that they make, `made_at` has the position in `order` of the first to make it.
data Found { order: List<Size> = [], made_at: Map<FileId, Size> = Map() }

// The runs that haven't been taken yet. Each is either due for a look, or waits for one input.
data Agenda { due: Deque<Size>, waiting: Map<FileId, List<Size>> = Map() }

pub fn Survey.of(take catalog: Catalog) -> Survey {
  var found = Found {}
  var agenda = Agenda { due: Deque.of(List.filled_by(catalog.runs.size, index => Size(index))) }
  while agenda.due.pop_front() is some(index) {
    run = catalog.runs[index]
    if not run.has_tool { continue }

    if run.inputs.first_where(input => not found.reaches(catalog, input)) is some(missing) {
      agenda.waiting.get_or_insert(missing, []).push(index)
    } else {
      found.take_run(catalog, index)
      agenda.wake(run.outputs)
    }
  }

  Survey { catalog, found }
}

fn Found.reaches(self, catalog: Catalog, file: FileId) -> Bool {
  not catalog.discarded.has(file) or @made_at.has(file)
}

fn Found.take_run(edit self, catalog: Catalog, index: Size) {
  position = @order.size
  @order.push(index)
  for output in catalog.runs[index].outputs {
    if not @reaches(catalog, output) { @made_at[output] = position }
  }
}

fn Agenda.wake(edit self, files: [FileId]) {
  for file in files {
    for index in @waiting.swap_remove(file) else continue { @due.push_back(index) }
  }
}

// Whether the file is stored or can be rebuilt.
pub fn Survey.can_recover(self, file: FileId) -> Bool { @found.reaches(@catalog, file) }

// The wanted files that are neither stored nor rebuildable.
pub fn Survey.stranded(self) -> List<FileId> {
  @catalog.wanted.keys().filter(file => not @can_recover(file))
}

// The runs that rebuild the file, in order. A stored file needs no steps.
pub fn Survey.steps_for(self, file: FileId) -> List<Run>? {
  if not @can_recover(file) { return none }
  last = @found.made_at.get(file) else return some([])
  positions = @found.needed_by(@catalog, last).keys().sorted()
  positions.map(position => copy @catalog.runs[@found.order[position]])
}

// The positions in `order` of this step, and of each that it depends on.
fn Found.needed_by(self, catalog: Catalog, last: Size) -> Set<Size> {
  var needed = Set<Size>(), visited = 0
  needed.add(last)
  while visited < needed.size {
    for input in catalog.runs[@order[needed.key_at(visited)]].inputs {
      if @made_at.get(input) is some(position) { needed.add(position) }
    }

    visited += 1
  }

  needed
}
