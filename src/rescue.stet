// Chooses which of the selected files have to stay.
//
// Freeing the most bytes is a set cover problem, so this tries one file at a time, largest first.
import ./catalog as catalogs { Catalog, FileId }
import ./focus as focuses { Focus }
import ./trial as trials { Trial }

// Takes stored files and their sizes. Returns those to keep, each with a wanted file that would be
// lost without it.
pub fn choose(catalog: Catalog, sizes: Map<FileId, Int>) -> Map<FileId, FileId> {
  proved require every file, _ in sizes { not catalog.discarded.has(file) }
  claim never panics
  claim terminates
  claim every file, _ in result { sizes.has(file) }
  claim every after: Catalog {
    if is_what_remains(after, catalog, sizes.keys(), result.keys()) {
      is_just_enough(after, catalog, result)
    }
  }

  selected = Set.of(sizes.keys())
  focus = Focus.of(catalog, selected)
  stand_ins = try_each(focus.catalog, sizes)
  rescued = Map.of(stand_ins.keys(), file => (file, focus.needed_for[stand_ins[file]]))
  prove every file: FileId {
    rescued.get(file) == stand_ins.get(file).map(stand_in => focus.needed_for[stand_in])
  }

  prove every after: Catalog {
    if is_what_remains(after, catalog, sizes.keys(), rescued.keys()) {
      is_just_enough(after, catalog, rescued)
    }
  } by {
    prove focuses.is_cleanup_of(after, catalog, selected)
    prove is_what_remains(focus.as_of(after), focus.catalog, sizes.keys(), stand_ins.keys())
    if catalog.is_safe() {
      focuses.starts_safe(focus, catalog, selected)
      prove focus.as_of(after).is_safe()
      focuses.ends_safe(focus, catalog, selected, after)
    }

    prove every file, needed_for in rescued { after.must_keep(file, needed_for) } by {
      focuses.rescue_is_needed(focus, catalog, selected, after, file, stand_ins[file])
    }
  }

  rescued
}

// Chooses in the same way, at worst by visiting all that's made from each file.
fn try_each(catalog: Catalog, sizes: Map<FileId, Int>) -> Map<FileId, FileId> {
  proved require every file, _ in sizes { not catalog.discarded.has(file) }
  claim never panics
  claim terminates
  claim every file, needed_for in result { sizes.has(file) and catalog.wanted.has(needed_for) }
  claim every after: Catalog {
    if is_what_remains(after, catalog, sizes.keys(), result.keys()) {
      is_just_enough(after, catalog, result)
    }
  }

  // Of two files of one size, the older is likelier to be the original, so it's tried last.
  files = sizes.keys().sorted_by(file => (sizes[file], file)).reversed()
  prove every file: FileId { files.has(file) == sizes.has(file) }

  // What can be rebuilt goes first. Otherwise large raw reads would be given up for good, just to
  // keep a small result that they could have rebuilt.
  irreplaceable = find_irreplaceable(catalog, files)
  rest = catalog.after_discarding(files.filter(file => not irreplaceable.has(file)))
  prove is_what_remains(rest, catalog, files, irreplaceable.keys())
  rescued = find_needed(rest, irreplaceable)
  prove every after: Catalog {
    if is_what_remains(after, catalog, sizes.keys(), rescued.keys()) {
      is_what_remains(after, rest, irreplaceable.keys(), rescued.keys())
    }
  }

  rescued
}

// Discards in turn each of the stored `files` that can be rebuilt, and returns the others in order.
fn find_irreplaceable(catalog: Catalog, files: [FileId]) -> Set<FileId> {
  proved require every at, file in files {
    not catalog.discarded.has(file) and not files[..at].has(file)
  }

  claim never panics
  claim terminates
  claim every file in result { files.has(file) }
  claim every after: Catalog {
    if is_what_remains(after, catalog, files, result.keys()) and catalog.is_safe() {
      after.is_safe()
    }
  }

  // Only these files matter here, so the focus leaves out the results that don't lead to one.
  selected = Set.of(files)
  whole = Catalog { discarded: catalog.discarded, wanted: selected, runs: catalog.runs }
  focus = Focus.of(whole, selected)
  var trial = Trial.new(focus.catalog, files)
  proof focuses.starts_safe(focus, whole, selected)
  proof trials.is_safe_exactly(trial, focus.catalog)

  var irreplaceable = Set<FileId>()
  for at, file in files {
    invariant every each in files { trial.has(each) }
    invariant identical(trial.catalog(), focus.catalog) and trial.is_safe()
    invariant every each in irreplaceable { files[..at].has(each) }
    invariant every each: FileId {
      trial.is_stored(each)
        == (not catalog.discarded.has(each)
          and (irreplaceable.has(each) or not files[..at].has(each)))
    }

    if not trial.discard_if_rebuildable(file) { irreplaceable.add(file) }
  }

  prove every after: Catalog {
    if is_what_remains(after, catalog, files, irreplaceable.keys()) and catalog.is_safe() {
      after.is_safe()
    }
  } by {
    later = Catalog { ..after, wanted: selected }
    trials.is_safe_exactly(trial, focus.as_of(later))
    focuses.ends_safe(focus, whole, selected, later)
    catalogs.rebuildable_is_no_loss(catalog, after, selected)
  }

  irreplaceable
}

// Discards in turn each of the stored `files` that no wanted file needs. Returns the others, each
// with a wanted file that does.
fn find_needed(catalog: Catalog, files: Set<FileId>) -> Map<FileId, FileId> {
  proved require every file in files { not catalog.discarded.has(file) }
  claim never panics
  claim terminates
  claim every file, needed_for in result { files.has(file) and catalog.wanted.has(needed_for) }
  claim every after: Catalog {
    if is_what_remains(after, catalog, files.keys(), result.keys()) {
      is_just_enough(after, catalog, result)
    }
  }

  var trial = Trial.new(catalog, files.keys())
  proof trials.is_safe_exactly(trial, catalog)

  // A file that's needed while all of the others stay is needed at its turn too.
  indispensable = trial.find_indispensable(files)
  var rescued = Map<FileId, FileId>()
  for at, file in files.keys() {
    invariant every each in files { trial.has(each) }
    invariant identical(trial.catalog(), catalog) and if catalog.is_safe() { trial.is_safe() }
    invariant every each, needed_for in indispensable { trial.must_keep(each, needed_for) }
    invariant every each, needed_for in rescued { trial.must_keep(each, needed_for) }
    invariant every each, _ in rescued { files.keys()[..at].has(each) }
    invariant every each: FileId {
      trial.is_stored(each)
        == (not catalog.discarded.has(each)
          and (rescued.has(each) or not files.keys()[..at].has(each)))
    }

    prove not files.keys()[..at].has(file)
    needed_for = indispensable.get(file) else trial.discard_unless_needed(file)
    if needed_for is some(wanted) { rescued[file] = wanted }
  }

  prove every after: Catalog {
    if is_what_remains(after, catalog, files.keys(), rescued.keys()) {
      after.is_safe() == trial.is_safe()
    }
  } by {
    trials.is_safe_exactly(trial, after)
  }

  rescued
}

// `after` is the catalog without the `files`, apart from those that are `kept`.
pub spec fn is_what_remains(
  after: Catalog,
  before: Catalog,
  files: [FileId],
  kept: [FileId],
) -> Bool {
  after.runs == before.runs and identical(after.wanted, before.wanted) and every file: FileId {
    after.discarded.has(file)
      == (before.discarded.has(file) or (files.has(file) and not kept.has(file)))
  }
}

// No wanted file is lost, and each rescue is needed.
pub spec fn is_just_enough(after: Catalog, before: Catalog, rescued: Map<FileId, FileId>) -> Bool {
  (if before.is_safe() { after.is_safe() })
    and every file, needed_for in rescued { after.must_keep(file, needed_for) }
}
