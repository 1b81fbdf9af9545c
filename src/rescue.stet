// Chooses which of the selected files have to stay.
//
// Freeing the most bytes is a set cover problem, so this tries one file at a time, largest first.
import ./catalog { Catalog, FileId }
import ./focus as focuses { Focus }
import ./trial as trials { Trial }

// Takes stored files and their sizes. Returns those to keep, each with a wanted file that would be
// lost without it.
pub fn choose(catalog: Catalog, sizes: Map<FileId, Int>) -> Map<FileId, FileId> {
  proved require every file, _ in sizes { not catalog.discarded.has(file) }
  claim never panics
  claim terminates
  claim every file, _ in result { sizes.has(file) }
  claim every after: Catalog {
    if is_what_remains(after, catalog, sizes, result) { is_just_enough(after, catalog, result) }
  }

  selected = Set.of(sizes.keys())
  focus = Focus.of(catalog, selected)
  stand_ins = try_each(focus.catalog, sizes)
  rescued = Map.of(stand_ins.keys(), file => (file, focus.needed_for[stand_ins[file]]))
  prove every file: FileId {
    rescued.get(file) == stand_ins.get(file).map(stand_in => focus.needed_for[stand_in])
  }

  prove every after: Catalog {
    if is_what_remains(after, catalog, sizes, rescued) { is_just_enough(after, catalog, rescued) }
  } by {
    prove focuses.is_cleanup_of(after, catalog, selected)
    prove is_what_remains(focus.as_of(after), focus.catalog, sizes, stand_ins)
    if catalog.is_safe() {
      focuses.starts_safe(focus, catalog, selected)
      prove focus.as_of(after).is_safe()
      focuses.ends_safe(focus, catalog, selected, after)
    }

    prove every file, needed_for in rescued { after.must_keep(file, needed_for) } by {
      focuses.rescue_is_needed(focus, catalog, selected, after, file, stand_ins[file])
    }
  }

  rescued
}

// Chooses in the same way, at the cost of visiting all that's made from each file.
fn try_each(catalog: Catalog, sizes: Map<FileId, Int>) -> Map<FileId, FileId> {
  proved require every file, _ in sizes { not catalog.discarded.has(file) }
  claim never panics
  claim terminates
  claim every file, needed_for in result { sizes.has(file) and catalog.wanted.has(needed_for) }
  claim every after: Catalog {
    if is_what_remains(after, catalog, sizes, result) { is_just_enough(after, catalog, result) }
  }

  // Of two files of one size, the older is likelier to be the original, so it's tried last.
  files = sizes.keys().sorted_by(file => (sizes[file], file)).reversed()
  var trial = Trial.new(catalog, files)
  proof trials.is_safe_exactly(trial, catalog)

  // What can be rebuilt goes first. Otherwise large raw reads would be given up for good, just to
  // keep a small result that they could have rebuilt.
  var irreplaceable = Set<FileId>()
  for at, file in files {
    invariant every each, _ in sizes { trial.has(each) }
    invariant identical(trial.catalog(), catalog) and if catalog.is_safe() { trial.is_safe() }
    invariant every each in irreplaceable { sizes.has(each) and files[..at].has(each) }
    invariant every each: FileId {
      trial.is_stored(each)
        == (not catalog.discarded.has(each)
          and (irreplaceable.has(each) or not files[..at].has(each)))
    }

    prove not files[..at].has(file)
    if not trial.discard_if_rebuildable(file) { irreplaceable.add(file) }
  }

  var rescued = Map<FileId, FileId>()
  for at, file in irreplaceable.keys() {
    invariant every each, _ in sizes { trial.has(each) }
    invariant identical(trial.catalog(), catalog) and if catalog.is_safe() { trial.is_safe() }
    invariant every each, needed_for in rescued {
      catalog.wanted.has(needed_for) and trial.needs(needed_for, each) and trial.needs(each, each)
    }

    invariant every each, _ in rescued { irreplaceable.keys()[..at].has(each) }
    invariant every each: FileId {
      trial.is_stored(each)
        == if sizes.has(each) {
          rescued.has(each) or irreplaceable.keys()[at..].has(each)
        } else {
          not catalog.discarded.has(each)
        }
    }

    prove not irreplaceable.keys()[..at].has(file) and not irreplaceable.keys()[at + 1..].has(file)
    if trial.discard_unless_needed(file) is some(wanted) { rescued[file] = wanted }
  }

  prove every after: Catalog {
    if is_what_remains(after, catalog, sizes, rescued) { after.is_safe() == trial.is_safe() }
  } by {
    trials.is_safe_exactly(trial, after)
  }

  rescued
}

// No wanted file is lost, and each rescue is needed.
pub spec fn is_just_enough(after: Catalog, before: Catalog, rescued: Map<FileId, FileId>) -> Bool {
  (if before.is_safe() { after.is_safe() })
    and every file, needed_for in rescued { after.must_keep(file, needed_for) }
}

// `after` is the catalog without the selected files, apart from the rescued ones.
pub spec fn is_what_remains(
  after: Catalog,
  before: Catalog,
  selected: Map<FileId, Int>,
  rescued: Map<FileId, FileId>,
) -> Bool {
  after.runs == before.runs and identical(after.wanted, before.wanted) and every file: FileId {
    after.discarded.has(file)
      == (before.discarded.has(file) or (selected.has(file) and not rescued.has(file)))
  }
}
