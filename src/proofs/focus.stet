// Why the part of a catalog can stand in for the whole.
part of focus

// ## What a focus stands for

pub spec fn Focus.stands_for(self, whole: Catalog, selected: Set<FileId>) -> Bool {
  identical(@catalog.discarded, whole.discarded)
    and (every file: FileId { @catalog.wanted.has(file) == @needed_for.has(file) })
    and (every file, wanted in @needed_for {
      whole.wanted.has(wanted) and hinges_on(whole, wanted, file)
    })
    and @has_enough_runs(whole, selected)
    and @has_enough_wants(whole, selected)
}

// The part, with the same files discarded as in `later`.
pub spec fn Focus.as_of(self, later: Catalog) -> Catalog {
  Catalog { discarded: later.discarded, wanted: @catalog.wanted, runs: @catalog.runs }
}

// Whatever is discarded, the part and the whole agree on the selected files and the stand-ins.
spec fn Focus.has_enough_runs(self, whole: Catalog, selected: Set<FileId>) -> Bool {
  every later: Catalog, file: FileId {
    if later.runs == whole.runs and (selected.has(file) or @needed_for.has(file)) {
      @as_of(later).is_recoverable(file) == later.is_recoverable(file)
    }
  }
}

// A cleanup that loses no stand-in loses no wanted file.
spec fn Focus.has_enough_wants(self, whole: Catalog, selected: Set<FileId>) -> Bool {
  every after: Catalog {
    if whole.is_safe()
        and is_cleanup_of(after, whole, selected)
        and (every file, _ in @needed_for { after.is_recoverable(file) }) {
      after.is_safe()
    }
  }
}

pub spec fn is_cleanup_of(after: Catalog, before: Catalog, selected: Set<FileId>) -> Bool {
  is_later(after, before)
    and identical(after.wanted, before.wanted)
    and every file in after.discarded { before.discarded.has(file) or selected.has(file) }
}

spec fn is_later(later: Catalog, before: Catalog) -> Bool {
  later.runs == before.runs and every file in before.discarded { later.discarded.has(file) }
}

// The file is lost whenever `source` is, now or after any discards.
spec fn hinges_on(whole: Catalog, file: FileId, source: FileId) -> Bool {
  every later: Catalog {
    if is_later(later, whole) and later.is_recoverable(file) { later.is_recoverable(source) }
  }
}

// ## What holds for the part holds for the whole

pub proof fn starts_safe(focus: Focus, whole: Catalog, selected: Set<FileId>) {
  require focus.stands_for(whole, selected), whole.is_safe()
  claim focus.catalog.is_safe()
}

pub proof fn ends_safe(focus: Focus, whole: Catalog, selected: Set<FileId>, after: Catalog) {
  require focus.stands_for(whole, selected), is_cleanup_of(after, whole, selected)
  require whole.is_safe(), focus.as_of(after).is_safe()
  claim after.is_safe()
}

pub proof fn rescue_is_needed(
  focus: Focus,
  whole: Catalog,
  selected: Set<FileId>,
  after: Catalog,
  file: FileId,
  stand_in: FileId,
) {
  require focus.stands_for(whole, selected), is_cleanup_of(after, whole, selected)
  require selected.has(file), focus.as_of(after).must_keep(file, stand_in)
  claim focus.needed_for.has(stand_in) and after.must_keep(file, focus.needed_for[stand_in])

  prove every later: Catalog {
    if is_later(later, after) and later.discarded.has(file) {
      not later.is_recoverable(file) and not later.is_recoverable(focus.needed_for[stand_in])
    }
  } by {
    prove is_later(later, whole)
  }
}

// ## Tracing

spec fn Makers.lists(self, file: FileId, index: Size) -> Bool {
  @of.get(file) is some(indexes) and indexes.has(index)
}

spec fn Makers.are_of(self, runs: [Run]) -> Bool {
  every file: FileId, index: Size {
    @lists(file, index) == (index < runs.size and makes(runs[index], file))
  }
}

spec fn makes(run: Run, file: FileId) -> Bool { run.is_usable() and run.outputs.has(file) }

// The file is discarded, and just one run can make it.
spec fn has_one_way_back(whole: Catalog, file: FileId) -> Bool {
  whole.discarded.has(file) and any run in whole.runs {
    makes(run, file) and every other in whole.runs {
      if makes(other, file) { other == run }
    }
  }
}

spec fn has_inputs_of(met: Map<FileId, FileId>, runs: [Run], file: FileId) -> Bool {
  every run in runs {
    if makes(run, file) {
      every input in run.inputs { met.has(input) }
    }
  }
}

spec fn has_read(met: Map<FileId, FileId>, runs: [Run], is_read: [Bool]) -> Bool {
  is_read.size == runs.size and every index, run in runs {
    if is_read[index] {
      every input in run.inputs { met.has(input) }
    }
  }
}

proof fn inputs_are_needed_too(whole: Catalog, root: FileId, file: FileId) {
  claim if has_one_way_back(whole, file) and hinges_on(whole, root, file) {
    every run in whole.runs, input in run.inputs {
      if makes(run, file) { hinges_on(whole, root, input) }
    }
  }
}

proof fn upstream_is_enough(
  focus: Focus,
  whole: Catalog,
  selected: Set<FileId>,
  upstream: Map<FileId, FileId>,
) {
  require every file: FileId {
    if selected.has(file) or focus.needed_for.has(file) { upstream.has(file) }
  }

  require every file, _ in upstream { has_inputs_of(upstream, whole.runs, file) }
  require every run in focus.catalog.runs { whole.runs.has(run) }
  require every run in whole.runs, output in run.outputs {
    if upstream.has(output) { focus.catalog.runs.has(run) }
  }

  claim focus.has_enough_runs(whole, selected)

  prove every later: Catalog, file: FileId {
    if later.runs == whole.runs and upstream.has(file) {
      focus.as_of(later).is_recoverable(file) == later.is_recoverable(file)
    }
  } by {
    recovers_upstream(focus.as_of(later), later, upstream, file)

    // The same argument works in the other direction.
    recovers_upstream(later, focus.as_of(later), upstream, file)
  }
}

// Only the runs that make an upstream file matter to one.
proof fn recovers_upstream(a: Catalog, b: Catalog, upstream: Map<FileId, FileId>, file: FileId) {
  require identical(a.discarded, b.discarded), upstream.has(file)
  require every run in b.runs, output in run.outputs {
    if run.is_usable() and upstream.has(output) {
      a.runs.has(run) and every input in run.inputs { upstream.has(input) }
    }
  }

  claim if b.is_recoverable(file) { a.is_recoverable(file) }

  prove every run in b.runs, output in run.outputs {
    if run.is_usable() and upstream.has(output) and not a.is_recoverable(output) {
      any input in run.inputs { not a.is_recoverable(input) }
    }
  } by {
    if every input in run.inputs { a.is_recoverable(input) } {
      catalog.one_step_more(a, run, output)
    }
  }

  if not a.is_recoverable(file) {
    catalog.no_way_in(b, each => upstream.has(each) and not a.is_recoverable(each), file)
  }
}

// A needed file that's lost while no stand-in is has a lost input that's needed too. So there never
// was a way in to such files, and none of them is wanted.
proof fn stand_ins_are_enough(
  focus: Focus,
  whole: Catalog,
  selected: Set<FileId>,
  needed: Map<FileId, FileId>,
) {
  require every file in whole.wanted { needed.has(file) }
  require every file, _ in needed {
    if (whole.discarded.has(file) or selected.has(file)) and not focus.needed_for.has(file) {
      whole.discarded.has(file) and has_inputs_of(needed, whole.runs, file)
    }
  }

  claim focus.has_enough_wants(whole, selected)

  prove every file in whole.wanted, after: Catalog {
    if whole.is_recoverable(file)
        and is_cleanup_of(after, whole, selected)
        and (every each, _ in focus.needed_for { after.is_recoverable(each) }) {
      after.is_recoverable(file)
    }
  } by {
    prove every run in whole.runs, output in run.outputs {
      if run.is_usable() and not after.is_recoverable(output) {
        any input in run.inputs { not after.is_recoverable(input) }
      }
    } by {
      if every input in run.inputs { after.is_recoverable(input) } {
        catalog.one_step_more(after, run, output)
      }
    }

    if not after.is_recoverable(file) {
      catalog.no_way_in(whole, each => needed.has(each) and not after.is_recoverable(each), file)
    }
  }
}
