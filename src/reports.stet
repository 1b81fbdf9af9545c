// Shows a saved cleanup beside the catalog as it is now, and says whether it's still true.
import format { Flat }
import json { Json }
import sql { Row }
import server/db { Tx }
import server/http { MaybeStaff }
import ./access
import ./catalog { FileId }
import ./files { File }
import ./ledger
import ./pages { Listing }
import ./proposals { Cleanup }
import ./rebuilds { Position, Rebuilds }
import ./survey { Survey }
import ./sweep_terms { Sweep }
import ./verdict { Outcome, Verdict }

// A selected file as it is now, with the outcome that it got when it was proposed.
pub data Entry is Json, Row { file: File, outcome: Outcome, needed_for: FileId? }

// A proposal is stale if the catalog has changed so that some file would get another outcome, or
// so that it would break its sweep's terms.
pub type State = proposed | stale | applied

// A stale proposal has no `rebuilds`.
pub data Report is Json {
  cleanup: Flat<Cleanup>,
  state: State,
  files: List<Entry>,
  rebuilds: Rebuilds?,
}

// Judges the files, saves that as a proposal, and returns its first report.
pub fn propose(
  user: MaybeStaff<Text>,
  edit tx: Tx,
  selected: [File],
  take sweep: Sweep?,
) -> Report {
  sizes = sizes_of(selected)
  judged = verdict.judge(ledger.load(edit tx, sizes.keys()), sizes)
  cleanup = proposals.save(user, edit tx, judged, sweep)
  with_steps(edit tx, cleanup, :proposed, entries_of(edit tx, cleanup), judged.after)
}

pub fn as_of_now(edit tx: Tx, cleanup: Cleanup, position: Position) -> Report {
  var entries = entries_of(edit tx, cleanup)
  if cleanup.applied_at is not none {
    after = Survey.of(ledger.load(edit tx))
    return with_steps(edit tx, cleanup, :applied, entries, after, position)
  }

  judged = judge_again(edit tx, cleanup, entries)
    else return Report { cleanup: Flat(cleanup), state: :stale, files: entries, rebuilds: none }

  // The same files may now be rescued for the sake of other wanted files.
  for at, ruling in judged.rulings { entries[at].needed_for = ruling.needed_for }
  with_steps(edit tx, cleanup, :proposed, entries, judged.after, position)
}

// `after` is the catalog once the cleanup is done.
pub fn with_steps(
  edit tx: Tx,
  cleanup: Cleanup,
  state: State,
  take entries: List<Entry>,
  after: Survey,
  position: Position = Position {},
) -> Report {
  selected = Set.of(entries.map(entry => entry.file.id.value))
  listing = Listing { wanted: after.catalog.wanted, first: selected }
  steps = rebuilds.page(edit tx, after, listing, position)
  Report { cleanup: Flat(cleanup), state, files: entries, rebuilds: steps }
}

// A saved `needed_for` is left out once nobody wants that file.
pub fn entries_of(edit tx: Tx, cleanup: Cleanup) -> List<Entry> {
  tx.all<Entry>("""
    select file.*, ruling.outcome,
      (select file_id from {access.wants()} where file_id = ruling.needed_for limit 1) as needed_for
    from {access.rulings()} join {access.files()} on file.id = ruling.file_id
    where ruling.cleanup_id = {cleanup.id} order by file.id
    """)
}

// Judges a proposal against the catalog as it is now. Returns none if it's stale.
pub fn judge_again(edit tx: Tx, cleanup: Cleanup, entries: [Entry]) -> Verdict? {
  claim if succeeds and result is some(judged) { agrees(judged, entries) }

  sizes = sizes_of(entries.map(entry => copy entry.file))
  before = ledger.load(edit tx, sizes.keys())
  if cleanup.sweep is some(sweep) and not sweep.value.permits(before, leaving_ids(entries)) {
    return none
  }

  judged = verdict.judge(before, sizes)
  outcomes = judged.rulings.map(ruling => (ruling.file, ruling.outcome))
  if outcomes != entries.map(entry => (entry.file.id.value, entry.outcome)) { return none }
  judged
}

fn sizes_of(selected: [File]) -> Map<FileId, Int> {
  Map.of(selected, file => (file.id.value, file.bytes))
}

pub fn leaving_ids(entries: [Entry]) -> List<FileId> {
  claim is_what_goes(result, entries)

  entries.filter(entry => entry.outcome.discards).map(entry => entry.file.id.value)
}

pub spec fn is_what_goes(ids: [FileId], entries: [Entry]) -> Bool {
  ids == entries
    .filter(entry => entry.outcome is :rebuildable | :gone_for_good)
    .map(entry => entry.file.id.value)
}

pub spec fn agrees(judged: Verdict, entries: [Entry]) -> Bool {
  judged.rulings.size == entries.size and every at, ruling in judged.rulings {
    ruling.file == entries[at].file.id.value and ruling.outcome == entries[at].outcome
  }
}
