// Saves a cleanup: first its verdict, when it's proposed, and later the fact that it was applied.
import json { Json }
import sql { Row }
import server/db { Tx }
import server/http { MaybeStaff }
import server/row
import server/row_ids { Id }
import ./access { CleanupRows }
import ./catalog { FileId }
import ./sweep_terms { Sweep }
import ./verdict { Outcome, Ruling, Verdict }

// A cleanup that was selected by hand has no `sweep`.
pub data Cleanup is Json, Row {
  id: Id<CleanupRows>,
  proposed_by: Int,
  proposed_at: Moment,
  freed_bytes: Int,
  applied_by: Int?,
  applied_at: Moment?,
  sweep: json.AsText<Sweep>?,
}

data SavedRuling is Row { cleanup_id: Int, file_id: FileId, outcome: Outcome, needed_for: FileId? }

// This changes nothing in the catalog.
pub fn save(user: MaybeStaff<Text>, edit tx: Tx, judged: Verdict, take sweep: Sweep?) -> Cleanup {
  cleanup = row.required(tx.execute_one<Cleanup>("""
    insert into {access.cleanups()} (proposed_by, freed_bytes, sweep)
    values ({access.account_id(user)}, {judged.freed_bytes}, {json.as_text(sweep)}) returning *
    """))
  _ = tx.insert_all(access.rulings(), to_save(cleanup, judged.rulings))
  cleanup
}

// Also records what each rescued file is needed for now, which may not be what it was when
// proposed.
pub fn mark_applied(
  user: MaybeStaff<Text>,
  edit tx: Tx,
  cleanup: Cleanup,
  judged: Verdict,
) -> Cleanup {
  _ = tx.insert_all(
    access.rulings(),
    to_save(cleanup, judged.rulings.filter(ruling => ruling.outcome is :rescued)),
    on_conflict: "(cleanup_id, file_id) do update set needed_for = excluded.needed_for",
  )
  row.required(tx.execute_one<Cleanup>("""
    update {access.cleanups()} set applied_by = {access.account_id(user)}, applied_at = now()
    where id = {cleanup.id} returning *
    """))
}

fn to_save(cleanup: Cleanup, rulings: [Ruling]) -> List<SavedRuling> {
  rulings.map(ruling => SavedRuling {
    cleanup_id: cleanup.id.value,
    file_id: ruling.file,
    outcome: ruling.outcome,
    needed_for: ruling.needed_for,
  })
}
