// Judges a whole selection of files together.
import json { Json }
import sql { Row }
import ./catalog { Catalog, FileId }
import ./rescue
import ./survey { Survey }

// What a cleanup does with one selected file.
pub table Outcome   | discards: Bool {
  rebuildable       | true
  gone_for_good     | true
  rescued           | false
  already_discarded | false
}

pub Outcome is Json
pub Outcome is Row

// A rescued file has a `needed_for`, which is a wanted file that would be lost without it.
pub data Ruling { file: FileId, outcome: Outcome, needed_for: FileId? }

pub data Verdict { rulings: List<Ruling>, freed_bytes: Int, after: Survey }

// Takes the selected files with their sizes, and a catalog in which no wanted file is lost already.
pub fn judge(before: Catalog, selection: Map<FileId, Int>) -> Verdict {
  // It only gives up if a wanted file was lost before this cleanup.
  claim before already_lost() { not before.is_safe() }
  claim result.after.catalog.is_safe()
  claim identical(result.after.catalog.wanted, before.wanted)
  claim result.after.catalog.runs == before.runs

  // There's one ruling on each selected file, and it's true.
  claim result.rulings.map(ruling => ruling.file) == selection.keys()
  claim every ruling in result.rulings { is_true(ruling, before, result.after.catalog) }

  // Nothing else is discarded, and nothing comes back.
  claim every file: FileId {
    if before.discarded.has(file) or not selection.has(file) {
      result.after.catalog.discarded.has(file) == before.discarded.has(file)
    }
  }

  claim result.freed_bytes == selection.entry_list().sum(entry => {
    if is_freed(entry.key, before, result.after.catalog) { entry.value } else { 0 }
  })

  // A wanted file is never discarded along with the twin that was its only backup.
  claim every file in before.wanted, twin: FileId {
    if before.is_only_made_from(file, twin) and before.is_only_made_from(twin, file) {
      not (result.after.catalog.discarded.has(file) and result.after.catalog.discarded.has(twin))
    }
  }

  stored = selection.filter((file, _) => not before.discarded.has(file))
  (rescued, after) = discard_or_rescue(before, stored)
  if not after.stranded().is_empty() { already_lost() }

  prove every file in before.wanted, twin: FileId {
    if before.is_only_made_from(file, twin) and before.is_only_made_from(twin, file) {
      not (after.catalog.discarded.has(file) and after.catalog.discarded.has(twin))
    }
  } by {
    if after.catalog.discarded.has(file) and after.catalog.discarded.has(twin) {
      catalog.a_cycle_is_no_backup(after.catalog, file, twin)
    }
  }

  var rulings = List<Ruling>(), freed_bytes = 0
  for file, bytes in selection {
    outcome = outcome_of(file, before, after)
    ruling = Ruling { file, outcome, needed_for: rescued.get(file) }
    prove is_true(ruling, before, after.catalog)
    rulings.push(ruling)
    if outcome.discards { freed_bytes += bytes }
  }

  Verdict { rulings, freed_bytes, after }
}

// Returns the files that are rescued, and the catalog without the others.
fn discard_or_rescue(before: Catalog, stored: Map<FileId, Int>) -> (Map<FileId, FileId>, Survey) {
  proved require every file, _ in stored { not before.discarded.has(file) }
  claim every file, _ in result.0 { stored.has(file) }
  claim rescue.is_what_remains(result.1.catalog, before, stored.keys(), result.0.keys())
  claim rescue.is_just_enough(result.1.catalog, before, result.0)

  // If they can all be rebuilt together, as a sweep's can, then none has to be tried.
  files = Set.of(stored.keys())
  all_gone = Survey.of(before.after_discarding(stored.keys()))
  if all_gone.can_recover_all(files) {
    prove if before.is_safe() { all_gone.catalog.is_safe() } by {
      catalog.rebuildable_is_no_loss(before, all_gone.catalog, files)
    }

    return (Map(), all_gone)
  }

  rescued = rescue.choose(before, stored)
  after = Survey.of(before.after_discarding(stored.keys().filter(file => not rescued.has(file))))
  prove rescue.is_what_remains(after.catalog, before, stored.keys(), rescued.keys())
  (rescued, after)
}

fn already_lost() -> never { panic("a wanted file was already lost before this cleanup") }

fn outcome_of(file: FileId, before: Catalog, after: Survey) -> Outcome {
  if before.discarded.has(file) { return :already_discarded }
  if not after.catalog.discarded.has(file) { return :rescued }
  if after.can_recover(file) { :rebuildable } else { :gone_for_good }
}

spec fn is_freed(file: FileId, before: Catalog, after: Catalog) -> Bool {
  not before.discarded.has(file) and after.discarded.has(file)
}

spec fn is_true(ruling: Ruling, before: Catalog, after: Catalog) -> Bool {
  file = ruling.file
  ruling.outcome.discards == is_freed(file, before, after)
    and (ruling.needed_for is none or ruling.outcome is :rescued)
    and match ruling.outcome {
      :rebuildable => after.is_recoverable(file)
      :gone_for_good => not after.is_recoverable(file) and not before.wanted.has(file)
      :rescued => not after.discarded.has(file)
        and ruling.needed_for is some(wanted)
        and after.must_keep(file, wanted)
      :already_discarded => before.discarded.has(file)
    }
}
