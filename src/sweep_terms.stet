// What a sweep was asked for. Its cleanup is held to those terms until it's applied.
import format { Flat }
import json { Json }
import server/row_ids
import ./catalog { Catalog, FileId }
import ./depth_rule
import ./paths { FilePath }
import ./survey { Survey }

type Goal = Int where it >= 1
type MaxDepth = Int where 1 <= it <= 10

// A cleanup saves these as JSON.
pub data Terms is Json {
  bytes: Goal,
  under: FilePath? = none,
  owner_id: Int? = none,
  max_depth: MaxDepth = 1,
  include_wanted: Bool = false,
}

pub data Sweep is Json { terms: Flat<Terms>, short_by: Int }

// A repeat of a request may be shown these, since the cleanup around them has their row's id.
pub Sweep is row_ids.Searchable { skip terms }

// Whether these files may be discarded from the catalog as it is now.
pub fn Sweep.permits(self, before: Catalog, leaving: [FileId]) -> Bool {
  claim result == @is_kept_by(before, leaving)
  claim if result {
    depth_rule.loses_nothing(before, before.after_discarding(leaving))
  }

  terms = @terms.value
  if not terms.include_wanted and leaving.any(file => before.wanted.has(file)) { return false }
  depth_rule.is_kept(
    Survey.of(before),
    Survey.of(before.after_discarding(leaving)),
    terms.max_depth,
  )
}

pub spec fn Sweep.is_kept_by(self, before: Catalog, leaving: [FileId]) -> Bool {
  depth_rule.holds(before, before.after_discarding(leaving), @terms.value.max_depth)
    and (@terms.value.include_wanted or every file in leaving { not before.wanted.has(file) })
}
