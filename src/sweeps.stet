// A sweep is a cleanup whose files the service chooses, from those that are cheap to rebuild.
import error
import format { Flat }
import json { Json }
import server/db { Tx }
import server/http { Created, MaybeStaff }
import server/row_ids
import ./access
import ./catalog { Catalog, FileId }
import ./choice { Candidate }
import ./cleanups { Report }
import ./depth_rule
import ./files
import ./ledger
import ./paths { FilePath }
import ./routes
import ./scope { Scope }
import ./survey { Survey }

pub fn add_routes(edit router: http.Router<Text>) {
  routes.propose(edit router, "POST /sweeps", propose)
}

type Goal = Int where it >= 1
type MaxDepth = Int where 1 <= it <= 10

// A cleanup saves these as JSON.
pub data Terms is Json {
  bytes: Goal,
  under: FilePath? = none,
  owner_id: Int? = none,
  max_depth: MaxDepth = 1,
  include_wanted: Bool = false,
}

pub data Sweep is Json { terms: Flat<Terms>, short_by: Int }

// A repeat of a request may be shown these, since the cleanup around them has their row's id.
pub Sweep is row_ids.Searchable { skip terms }

// Whether these files may be discarded from the catalog as it is now.
pub fn Sweep.permits(self, before: Catalog, leaving: [FileId]) -> Bool {
  claim result == @is_kept_by(before, leaving)
  claim if result {
    depth_rule.loses_nothing(before, before.after_discarding(leaving))
  }

  terms = @terms.value
  if not terms.include_wanted and leaving.any(file => before.wanted.has(file)) { return false }
  depth_rule.is_kept(
    Survey.of(before),
    Survey.of(before.after_discarding(leaving)),
    terms.max_depth,
  )
}

pub spec fn Sweep.is_kept_by(self, before: Catalog, leaving: [FileId]) -> Bool {
  depth_rule.holds(before, before.after_discarding(leaving), @terms.value.max_depth)
    and (@terms.value.include_wanted or every file in leaving { not before.wanted.has(file) })
}

fn propose(user: MaybeStaff<Text>, edit tx: Tx, terms: Terms) -> Created<Report> {
  candidates = find_candidates(edit tx, terms)
  ids = choice.choose(
    candidates,
    terms.bytes,
    terms.max_depth,
    batch => ledger.load(edit tx, batch),
  )
  if ids.is_empty() {
    fail error.conflict("no file can go on those terms", code: "nothing_to_free")
  }

  chosen = files.find_all(edit tx, ids)
  short_by = max(terms.bytes - chosen.sum(file => file.bytes), 0)
  cleanups.save_proposal(user, edit tx, chosen, Sweep { terms: Flat(terms), short_by })
}

// In the order to try them. This leaves out the files that have no recipe, which could never go.
fn find_candidates(edit tx: Tx, terms: Terms) -> List<Candidate> {
  stored = Scope { under: terms.under, owner_id: terms.owner_id }.stored_files(edit tx)
  found = tx.all<Candidate>("""
    select id, bytes from {stored}
    where bytes > 0
      and exists (select 1 from {access.run_outputs()} where run_output.file_id = file.id)
      and ({terms.include_wanted}
        or not exists (select 1 from {access.wants()} where want.file_id = file.id))
    order by bytes desc, id desc
    """)

  overlapping = paths.find_overlapping(edit tx)
  found.filter(candidate => not overlapping.has(candidate.id))
}
