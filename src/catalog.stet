// The facts that decide whether a file can be recovered.

pub type FileId = Int

// A recipe: if it's sound, then given all of its inputs and its tool, it makes all of its outputs.
pub data Run {
  id: Int,
  is_sound: Bool,
  has_tool: Bool,
  inputs: List<FileId>,
  outputs: List<FileId>,
}

pub fn Run.is_usable(self) -> Bool { @is_sound and @has_tool }

// Every file that isn't in `discarded` is stored.
pub data Catalog { discarded: Set<FileId>, wanted: Set<FileId>, runs: List<Run> }

pub fn Catalog.after_discarding(self, files: [FileId]) -> Catalog {
  claim never panics

  var discarded = copy @discarded
  discarded.extend(files)
  Catalog { discarded, wanted: @wanted, runs: @runs }
}

// ## What the rules mean

// The file is stored, or one of the runs that have been done makes it.
pub spec fn Catalog.is_at_hand(self, done: [Run], file: FileId) -> Bool {
  not @discarded.has(file) or any run in done { run.outputs.has(file) }
}

// Each step is a recorded run that's sound, has its tool, and has its inputs at hand by its turn.
pub spec fn Catalog.can_run(self, steps: [Run]) -> Bool {
  every turn, run in steps {
    @runs.has(run)
      and run.is_sound
      and run.has_tool
      and every input in run.inputs { @is_at_hand(steps[..turn], input) }
  }
}

pub spec fn Catalog.is_rebuilt_by(self, steps: [Run], file: FileId) -> Bool {
  @can_run(steps) and @is_at_hand(steps, file)
}

// Any number of runs, where a List in a quantifier would have a limit.
pub spec data Steps { runs: List<Run> }

// The file is stored, or can be rebuilt from stored files by sound runs with available tools.
pub spec fn Catalog.is_recoverable(self, file: FileId) -> Bool {
  any steps: Steps { @is_rebuilt_by(steps.runs, file) }
}

// The file's depth is at most `depth`. Either it's stored, or it has a sound recipe with an
// available tool, whose inputs are all less deep than that.
pub spec fn Catalog.is_within(self, file: FileId, depth: Int) -> Bool {
  decreases depth

  if not @discarded.has(file) { return depth >= 0 }
  depth > 0 and any run in @runs {
    run.is_sound
      and run.has_tool
      and run.outputs.has(file)
      and every input in run.inputs { @is_within(input, depth - 1) }
  }
}

pub spec fn Catalog.is_safe(self) -> Bool {
  every file in @wanted { @is_recoverable(file) }
}

// The file would be lost if `source` were discarded too, alone or with any others.
pub spec fn Catalog.needs(self, file: FileId, source: FileId) -> Bool {
  every later: Catalog {
    if later.runs == @runs
        and later.discarded.has(source)
        and (every gone in @discarded { later.discarded.has(gone) }) {
      not later.is_recoverable(file)
    }
  }
}

// The file can't be rebuilt, and a wanted file would be lost without it.
pub spec fn Catalog.must_keep(self, file: FileId, needed_for: FileId) -> Bool {
  @needs(file, file) and @wanted.has(needed_for) and @needs(needed_for, file)
}

// Every recipe for `file` needs `source`.
pub spec fn Catalog.is_only_made_from(self, file: FileId, source: FileId) -> Bool {
  every run in @runs {
    if run.outputs.has(file) { run.inputs.has(source) }
  }
}

// Two files that are only made from each other are no reason to discard both.
pub proof fn a_cycle_is_no_backup(catalog: Catalog, a: FileId, b: FileId) {
  require catalog.is_only_made_from(a, b), catalog.is_only_made_from(b, a)
  require catalog.discarded.has(a), catalog.discarded.has(b)
  claim not catalog.is_recoverable(a)

  prove every steps: Steps { not catalog.is_rebuilt_by(steps.runs, a) } by {
    if catalog.can_run(steps.runs) {
      cycle_is_never_entered(catalog, a, b, steps.runs, steps.runs.size)
    }
  }
}

proof fn cycle_is_never_entered(catalog: Catalog, a: FileId, b: FileId, steps: [Run], done: Int) {
  require catalog.is_only_made_from(a, b), catalog.is_only_made_from(b, a)
  require catalog.discarded.has(a), catalog.discarded.has(b)
  require catalog.can_run(steps), 0 <= done <= steps.size
  claim not catalog.is_at_hand(steps[..done], a) and not catalog.is_at_hand(steps[..done], b)

  if done > 0 { cycle_is_never_entered(catalog, a, b, steps, done - 1) }
}

// If every way to make one of some discarded files needs another of them, they're all lost.
pub proof fn no_way_in(catalog: Catalog, is_lost: fn(FileId) -> Bool, file: FileId) {
  require catalog.has_no_way_in(is_lost), is_lost(file)
  claim not catalog.is_recoverable(file)

  prove every steps: Steps { not catalog.is_rebuilt_by(steps.runs, file) } by {
    if catalog.can_run(steps.runs) { never_gets_in(catalog, is_lost, steps.runs, steps.runs.size) }
  }
}

pub spec fn Catalog.has_no_way_in(self, is_lost: fn(FileId) -> Bool) -> Bool {
  (every file: FileId {
    if is_lost(file) { @discarded.has(file) }
  })
    and every run in @runs, output in run.outputs {
      if run.is_usable() and is_lost(output) {
        any input in run.inputs { is_lost(input) }
      }
    }
}

proof fn never_gets_in(catalog: Catalog, is_lost: fn(FileId) -> Bool, steps: [Run], done: Int) {
  require catalog.has_no_way_in(is_lost), catalog.can_run(steps), 0 <= done <= steps.size
  claim every run in steps[..done], output in run.outputs { not is_lost(output) }

  if done > 0 { never_gets_in(catalog, is_lost, steps, done - 1) }
}

// If a run's inputs can each be recovered, so can what it makes.
pub proof fn one_step_more(catalog: Catalog, run: Run, output: FileId) {
  require catalog.runs.has(run), run.is_usable(), run.outputs.has(output)
  require every input in run.inputs { catalog.is_recoverable(input) }
  claim catalog.is_recoverable(output)

  recoverable_together(catalog, run.inputs)
  prove every steps: Steps {
    if catalog.is_all_rebuilt_by(steps, run.inputs) { catalog.is_recoverable(output) }
  } by {
    rebuilt_is_recoverable(catalog, Steps { runs: steps.runs + [run] }, output)
  }
}

pub proof fn rebuilt_is_recoverable(catalog: Catalog, steps: Steps, file: FileId) {
  require catalog.is_rebuilt_by(steps.runs, file)
  claim catalog.is_recoverable(file)
}

spec fn Catalog.is_all_rebuilt_by(self, steps: Steps, files: [FileId]) -> Bool {
  @can_run(steps.runs) and every file in files { @is_at_hand(steps.runs, file) }
}

proof fn recoverable_together(catalog: Catalog, files: [FileId]) {
  require every file in files { catalog.is_recoverable(file) }
  claim any steps: Steps { catalog.is_all_rebuilt_by(steps, files) }

  if not files.is_empty() {
    recoverable_together(catalog, files[1..])
    prove every a: Steps, b: Steps {
      if catalog.is_rebuilt_by(a.runs, files[0]) and catalog.is_all_rebuilt_by(b, files[1..]) {
        any steps: Steps { catalog.is_all_rebuilt_by(steps, files) }
      }
    } by {
      steps_join(catalog, a.runs, b.runs)
    }
  }
}

proof fn steps_join(catalog: Catalog, a: [Run], b: [Run]) {
  require catalog.can_run(a), catalog.can_run(b)
  claim catalog.can_run(a + b)
  claim every file: FileId {
    catalog.is_at_hand(a + b, file) == (catalog.is_at_hand(a, file) or catalog.is_at_hand(b, file))
  }
}

// If all of the `selected` files can still be recovered, discarding some loses no other file.
pub proof fn rebuildable_is_no_loss(before: Catalog, after: Catalog, selected: Set<FileId>) {
  require after.runs == before.runs, identical(after.wanted, before.wanted)
  require every file in after.discarded { before.discarded.has(file) or selected.has(file) }
  require before.is_safe(), Catalog { ..after, wanted: selected }.is_safe()
  claim after.is_safe()

  prove every file in selected { after.is_recoverable(file) }

  prove every run in before.runs, output in run.outputs {
    if run.is_usable() and not after.is_recoverable(output) {
      any input in run.inputs { not after.is_recoverable(input) }
    }
  } by {
    if every input in run.inputs { after.is_recoverable(input) } {
      one_step_more(after, run, output)
    }
  }

  prove every file in after.wanted { after.is_recoverable(file) } by {
    if not after.is_recoverable(file) {
      no_way_in(before, each => not after.is_recoverable(each), file)
    }
  }
}

// ## Why it's enough to load part of a catalog

// `loaded` has the same discarded files. It may leave out the wants and the recipes of any file
// that is neither discarded nor `selected`.
pub spec fn is_enough(loaded: Catalog, whole: Catalog, selected: [FileId]) -> Bool {
  (every file: FileId {
    loaded.discarded.has(file) == whole.discarded.has(file)
      and if whole.discarded.has(file) or selected.has(file) {
        loaded.wanted.has(file) == whole.wanted.has(file)
      }
  })
    and (every run in loaded.runs { whole.runs.has(run) })
    and every run in whole.runs, output in run.outputs {
      if whole.discarded.has(output) or selected.has(output) { loaded.runs.has(run) }
    }
}

// The part and the whole then agree on what's recoverable and on whether that's safe. If they
// both lose some of the selected files, the part is still enough, so they agree afterward too.
pub proof fn loaded_agrees_with_whole(loaded: Catalog, whole: Catalog, selected: [FileId]) {
  require is_enough(loaded, whole, selected)
  claim every file: FileId { loaded.is_recoverable(file) == whole.is_recoverable(file) }
  claim loaded.is_safe() == whole.is_safe()

  prove every file: FileId { loaded.is_recoverable(file) == whole.is_recoverable(file) } by {
    recovers_as_much(loaded, whole, file)

    // The same argument works in the other direction.
    recovers_as_much(whole, loaded, file)
  }
}

// They agree on each file's depth too.
pub proof fn loaded_is_as_deep(
  loaded: Catalog,
  whole: Catalog,
  selected: [FileId],
  file: FileId,
  depth: Int,
) {
  require is_enough(loaded, whole, selected)
  decreases depth
  claim loaded.is_within(file, depth) == whole.is_within(file, depth)

  if depth > 0 {
    prove every input: FileId {
      loaded.is_within(input, depth - 1) == whole.is_within(input, depth - 1)
    } by {
      loaded_is_as_deep(loaded, whole, selected, input, depth - 1)
    }
  }
}

// Only the runs that make a discarded file matter.
proof fn recovers_as_much(a: Catalog, b: Catalog, file: FileId) {
  require every each: FileId { a.discarded.has(each) == b.discarded.has(each) }
  require every run in b.runs, output in run.outputs {
    if b.discarded.has(output) { a.runs.has(run) }
  }

  claim if b.is_recoverable(file) { a.is_recoverable(file) }

  prove every run in b.runs, output in run.outputs {
    if run.is_usable() and not a.is_recoverable(output) {
      any input in run.inputs { not a.is_recoverable(input) }
    }
  } by {
    if every input in run.inputs { a.is_recoverable(input) } { one_step_more(a, run, output) }
  }

  if not a.is_recoverable(file) { no_way_in(b, each => not a.is_recoverable(each), file) }
}
