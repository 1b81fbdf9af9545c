// The facts that decide whether a file can be recovered.

pub type FileId = Int

// A recipe: given all of its inputs and its tool, it makes all of its outputs.
pub data Run { id: Int, has_tool: Bool, inputs: List<FileId>, outputs: List<FileId> }

// Every file that isn't in `discarded` is stored.
pub data Catalog { discarded: Set<FileId>, wanted: Set<FileId>, runs: List<Run> }

pub fn Catalog.after_discarding(self, files: [FileId]) -> Catalog {
  var discarded = copy @discarded
  discarded.extend(files)
  Catalog { discarded, wanted: @wanted, runs: @runs }
}

// ## What the rules mean

// The file is stored, or one of the runs that have been done makes it.
pub spec fn Catalog.is_at_hand(self, done: [Run], file: FileId) -> Bool {
  not @discarded.has(file) or any run in done { run.outputs.has(file) }
}

// Each step is a recorded run whose tool is available, and whose inputs are at hand by its turn.
pub spec fn Catalog.can_run(self, steps: [Run]) -> Bool {
  every turn, run in steps {
    @runs.has(run)
      and run.has_tool
      and every input in run.inputs { @is_at_hand(steps[..turn], input) }
  }
}

pub spec fn Catalog.is_rebuilt_by(self, steps: [Run], file: FileId) -> Bool {
  @can_run(steps) and @is_at_hand(steps, file)
}

// The file is stored, or can be rebuilt from stored files with available tools.
pub spec fn Catalog.is_recoverable(self, file: FileId) -> Bool {
  any steps: List<Run> { @is_rebuilt_by(steps, file) }
}

pub spec fn Catalog.is_safe(self) -> Bool {
  every file in @wanted { @is_recoverable(file) }
}

// Every recipe for `file` needs `source`.
pub spec fn Catalog.is_only_made_from(self, file: FileId, source: FileId) -> Bool {
  every run in @runs {
    if run.outputs.has(file) { run.inputs.has(source) }
  }
}

// Two files that are only made from each other are no reason to discard both.
pub proof fn a_cycle_is_no_backup(catalog: Catalog, a: FileId, b: FileId) {
  require catalog.is_only_made_from(a, b), catalog.is_only_made_from(b, a)
  require catalog.discarded.has(a), catalog.discarded.has(b)
  claim not catalog.is_recoverable(a)

  prove every steps: List<Run> { not catalog.is_rebuilt_by(steps, a) } by {
    if catalog.can_run(steps) { cycle_is_never_entered(catalog, a, b, steps, steps.size) }
  }
}

proof fn cycle_is_never_entered(catalog: Catalog, a: FileId, b: FileId, steps: [Run], done: Int) {
  require catalog.is_only_made_from(a, b), catalog.is_only_made_from(b, a)
  require catalog.discarded.has(a), catalog.discarded.has(b)
  require catalog.can_run(steps), 0 <= done <= steps.size
  claim not catalog.is_at_hand(steps[..done], a) and not catalog.is_at_hand(steps[..done], b)

  if done > 0 { cycle_is_never_entered(catalog, a, b, steps, done - 1) }
}
