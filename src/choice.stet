// Chooses a sweep's files.
import sql { Row }
import ./catalog { Catalog, FileId }
import ./depths { Depths }
import ./shortcut { Shortcut }

pub data Candidate is Row { id: FileId, bytes: Int }

const most_files = 10_000

// Tries the stored `candidates` in their order, until the chosen ones have `goal` bytes.
//
// A lab may have far more of them than it takes, so `load` is asked for the catalog that bears on
// one batch at a time. A file's limit is the same after each batch as before the first, since it
// either stayed as deep as it was or is within `max_depth`.
pub fn choose<E>(
  candidates: [Candidate],
  goal: Int,
  max_depth: Size,
  load: fn([FileId]) -> Catalog fails E,
  batch_size: Size = 100_000,
) -> List<FileId> {
  require goal > 0 and batch_size > 0

  var chosen = List<FileId>(), bytes = 0
  for batch in candidates.chunks(batch_size) {
    ids = batch.map(candidate => candidate.id)
    depths = Depths.new(load(copy chosen + ids).after_discarding(chosen), ids, max_depth)
    var shortcut = Shortcut.new(depths)
    for candidate in batch {
      if not shortcut.discard_if_shallow(candidate.id) { continue }
      chosen.push(candidate.id)
      bytes += candidate.bytes
      if bytes >= goal or chosen.size == most_files { return chosen }
    }
  }

  chosen
}
