// A sweep is a cleanup whose files the service chooses, from those that are cheap to rebuild.
import error
import format { Flat }
import server/db { Tx }
import server/http { Created, MaybeStaff }
import ./access
import ./choice { Candidate }
import ./files
import ./ledger
import ./paths
import ./reports { Report }
import ./routes
import ./scope { Scope }
import ./sweep_terms { Sweep, Terms }

pub fn add_routes(edit router: http.Router<Text>) {
  routes.propose(edit router, "POST /sweeps", propose)
}

fn propose(user: MaybeStaff<Text>, edit tx: Tx, terms: Terms) -> Created<Report> {
  candidates = find_candidates(edit tx, terms)
  ids = choice.choose(
    candidates,
    terms.bytes,
    terms.max_depth,
    batch => ledger.load(edit tx, batch),
  )
  if ids.is_empty() {
    fail error.conflict("no file can go on those terms", code: "nothing_to_free")
  }

  chosen = files.find_all(edit tx, ids)
  short_by = max(terms.bytes - chosen.sum(file => file.bytes), 0)
  Created(reports.propose(user, edit tx, chosen, Sweep { terms: Flat(terms), short_by }))
}

// In the order to try them. This leaves out the files that have no recipe, which could never go.
fn find_candidates(edit tx: Tx, terms: Terms) -> List<Candidate> {
  stored = Scope { under: terms.under, owner_id: terms.owner_id }.stored_files(edit tx)
  found = tx.all<Candidate>("""
    select id, bytes from {stored}
    where bytes > 0
      and exists (select 1 from {access.run_outputs()} where run_output.file_id = file.id)
      and ({terms.include_wanted}
        or not exists (select 1 from {access.wants()} where want.file_id = file.id))
    order by bytes desc, id desc
    """)

  overlapping = paths.find_overlapping(edit tx)
  found.filter(candidate => not overlapping.has(candidate.id))
}
