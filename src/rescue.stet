// Chooses which of the selected files have to stay.
//
// Freeing the most bytes is a set cover problem, so this tries one file at a time, largest first.
// Nothing here is trusted with safety, since the caller surveys what would remain.
import ./catalog { Catalog, FileId }
import ./trial { Trial }

// Takes stored files and their sizes. Returns those to keep, each with a wanted file that would be
// lost without it.
pub fn choose(catalog: Catalog, sizes: Map<FileId, Int>) -> Map<FileId, FileId> {
  proved require every file, _ in sizes { not catalog.discarded.has(file) }

  // Of two files of one size, the older is likelier to be the original, so it's tried last.
  files = sizes.keys().sorted_by(file => (sizes[file], file)).reversed()
  var trial = Trial.new(catalog, files)

  // What can be rebuilt goes first. Otherwise large raw reads would be given up for good, just to
  // keep a small result that they could have rebuilt.
  var irreplaceable = Set<FileId>()
  for at, file in files {
    invariant every each in irreplaceable { sizes.has(each) and files[..at].has(each) }
    invariant every each: FileId {
      trial.is_stored(each)
        == (not catalog.discarded.has(each)
          and (irreplaceable.has(each) or not files[..at].has(each)))
    }

    prove not files[..at].has(file)
    if not trial.discard_if_rebuildable(file) { irreplaceable.add(file) }
  }

  var rescued = Map<FileId, FileId>()
  for at, file in irreplaceable.keys() {
    invariant every each, _ in rescued { irreplaceable.keys()[..at].has(each) }
    invariant every each: FileId {
      trial.is_stored(each)
        == if sizes.has(each) {
          rescued.has(each) or irreplaceable.keys()[at..].has(each)
        } else {
          not catalog.discarded.has(each)
        }
    }

    prove not irreplaceable.keys()[..at].has(file) and not irreplaceable.keys()[at + 1..].has(file)
    if trial.discard_unless_needed(file) is some(wanted) { rescued[file] = wanted }
  }

  rescued
}
