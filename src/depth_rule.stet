// A sweep's depth rule: no file ends up deeper than both `max_depth` and its depth before.
import ./catalog { Catalog, FileId }
import ./survey { Survey }

pub spec fn holds(before: Catalog, after: Catalog, max_depth: Int) -> Bool {
  every file: FileId, depth: Int {
    if depth >= max_depth and before.is_within(file, depth) { after.is_within(file, depth) }
  }
}

// Every file that was stored or rebuildable still is, wanted or not.
pub spec fn loses_nothing(before: Catalog, after: Catalog) -> Bool {
  every file: FileId {
    if before.is_recoverable(file) { after.is_recoverable(file) }
  }
}

pub fn is_kept(before: Survey, after: Survey, max_depth: Size) -> Bool {
  claim result == holds(before.catalog, after.catalog, max_depth)
  claim if result { loses_nothing(before.catalog, after.catalog) }

  for file in after.catalog.discarded {
    limit = max(before.depth_of(file) else continue, max_depth)
    prove before.catalog.is_within(file, limit)
    if not (after.depth_of(file) is some(depth) and depth <= limit) { return false }
  }

  true
}
