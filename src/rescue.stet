// Chooses which of the selected files have to stay.
//
// Freeing the most bytes is a set cover problem, so this tries one file at a time, largest first.
// Nothing here is trusted with safety, since the caller surveys what would remain.
import ./catalog { Catalog, FileId }
import ./trial { Trial }

// Takes stored files and their sizes. Returns those to keep, each with a wanted file that would be
// lost without it.
pub fn choose(catalog: Catalog, sizes: Map<FileId, Int>) -> Map<FileId, FileId> {
  // Of two files of one size, the older is likelier to be the original, so it's tried last.
  files = sizes.keys().sorted_by(file => (sizes[file], file)).reversed()
  var trial = Trial.new(catalog, files)

  // What can be rebuilt goes first. Otherwise large raw reads would be given up for good, just to
  // keep a small result that they could have rebuilt.
  var irreplaceable = List<FileId>()
  for file in files {
    if not trial.discard_if_rebuildable(file) { irreplaceable.push(file) }
  }

  var rescued = Map<FileId, FileId>()
  for file in irreplaceable {
    if trial.discard_unless_needed(file) is some(wanted) { rescued[file] = wanted }
  }

  rescued
}
