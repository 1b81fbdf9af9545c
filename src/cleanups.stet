// The routes for cleanups. A proposal changes nothing in the catalog, and only saves its verdict.
import error
import format { Flat }
import json { Json }
import sql { Row }
import server/db { Page, Tx }
import server/http { Created, MaybeStaff, SignedIn }
import server/row
import server/row_ids { Id }
import ./access { CleanupRows }
import ./catalog { FileId }
import ./depth_rule
import ./files { File }
import ./inputs { FileIds, Paging }
import ./ledger
import ./pages { Listing }
import ./rebuilds { Position, Rebuilds }
import ./routes
import ./survey { Survey }
import ./sweeps { Sweep }
import ./verdict { Outcome, Ruling, Verdict }

pub fn add_routes(edit router: http.Router<Text>) {
  routes.propose(edit router, "POST /cleanups", propose)
  routes.read(edit router, "GET /cleanups", list_cleanups)
  routes.query(edit router, "GET /cleanups/:id", show_cleanup)
  routes.change(edit router, "POST /cleanups/:id/apply", apply)
}

// A cleanup that was selected by hand has no `sweep`.
pub data Cleanup is Json, Row {
  id: Id<CleanupRows>,
  proposed_by: Int,
  proposed_at: Moment,
  freed_bytes: Int,
  applied_by: Int?,
  applied_at: Moment?,
  sweep: json.AsText<Sweep>?,
}

// A selected file as it is now, with the outcome that it got when it was proposed.
pub data Entry is Json, Row { file: File, outcome: Outcome, needed_for: FileId? }

// A proposal is stale if the catalog has changed so that some file would get another outcome, or
// so that it would break its sweep's terms.
pub type State = proposed | stale | applied

// A stale proposal has no `rebuilds`.
pub data Report is Json {
  cleanup: Flat<Cleanup>,
  state: State,
  files: List<Entry>,
  rebuilds: Rebuilds?,
}

data Selection is Json { files: FileIds }
data SavedRuling is Row { cleanup_id: Int, file_id: FileId, outcome: Outcome, needed_for: FileId? }

fn propose(user: MaybeStaff<Text>, edit tx: Tx, selection: Selection) -> Created<Report> {
  save_proposal(user, edit tx, files.find_all(edit tx, selection.files), sweep: none)
}

pub fn save_proposal(
  user: MaybeStaff<Text>,
  edit tx: Tx,
  selected: [File],
  take sweep: Sweep?,
) -> Created<Report> {
  sizes = sizes_of(selected)
  judged = verdict.judge(ledger.load(edit tx, sizes.keys()), sizes)
  cleanup = row.required(tx.execute_one<Cleanup>("""
    insert into {access.cleanups()} (proposed_by, freed_bytes, sweep)
    values ({access.account_id(user)}, {judged.freed_bytes}, {json.as_text(sweep)}) returning *
    """))
  _ = tx.insert_all(access.rulings(), to_save(cleanup, judged.rulings))
  Created(
    report(edit tx, cleanup, :proposed, entries_of(edit tx, cleanup), judged.after, Position {})
  )
}

fn to_save(cleanup: Cleanup, rulings: [Ruling]) -> List<SavedRuling> {
  rulings.map(ruling => SavedRuling {
    cleanup_id: cleanup.id.value,
    file_id: ruling.file,
    outcome: ruling.outcome,
    needed_for: ruling.needed_for,
  })
}

fn list_cleanups(_: SignedIn<Text>, paging: Paging) -> Page<Cleanup> {
  db.page<Cleanup>(access.cleanups(), "id", paging.page())
}

fn show_cleanup(_: SignedIn<Text>, edit tx: Tx, id: Int, position: Position) -> Report {
  cleanup = error.found(tx.find<Cleanup>(access.cleanups(), id))
  var entries = entries_of(edit tx, cleanup)
  if cleanup.applied_at is not none {
    return report(edit tx, cleanup, :applied, entries, Survey.of(ledger.load(edit tx)), position)
  }

  judged = judge_again(edit tx, cleanup, entries)
    else return Report { cleanup: Flat(cleanup), state: :stale, files: entries, rebuilds: none }

  // The same files may now be rescued for the sake of other wanted files.
  for at, ruling in judged.rulings { entries[at].needed_for = ruling.needed_for }
  report(edit tx, cleanup, :proposed, entries, judged.after, position)
}

// Discards exactly the files that the proposal said, or none of them.
fn apply(user: MaybeStaff<Text>, edit tx: Tx, id: Int) -> Report {
  claim if succeeds { ledger.make returned _ }
  claim ledger.make.calls.size <= 1

  // It discards the files that the saved report said would go, with the say of each one's owner.
  claim before ledger.make(_, change) {
    change is :discard(ids)
      and last entries_of(_, saved) returned listed
      and saved.applied_at is none
      and is_what_goes(ids, listed)
      and every entry in listed {
        if entry.outcome.discards { access.acts_for(user, entry.file.owner_id) }
      }
  }

  // A fresh verdict has just given each of the report's files the same outcome.
  claim before ledger.make(_, _) {
    last entries_of returned listed and last verdict.judge returned fresh and agrees(fresh, listed)
  }

  // A sweep keeps its terms and loses nothing, in the catalog as it has just been read.
  claim before ledger.make(_, change) {
    change is :discard(ids)
      and last entries_of(_, saved) returned _
      and last ledger.load returned loaded
      and if saved.sweep is some(sweep) {
        sweep.value.is_kept_by(loaded, ids)
          and depth_rule.loses_nothing(loaded, loaded.after_discarding(ids))
      }
  }

  cleanup = error.found(tx.find<Cleanup>(access.cleanups(), id))
  entries = entries_of(edit tx, cleanup)
  for entry in entries {
    if entry.outcome.discards { access.require_acts_for(user, entry.file.owner_id) }
  }

  if cleanup.applied_at is not none {
    fail error.conflict("that cleanup has already been applied", code: "already_applied")
  }

  judged = judge_again(edit tx, cleanup, entries)
    else fail error.conflict("the catalog has changed, so propose it again", code: "stale")
  ledger.make(edit tx, :discard(leaving_ids(entries)))
  save_reasons(edit tx, cleanup, judged)
  applied = row.required(tx.execute_one<Cleanup>("""
    update {access.cleanups()} set applied_by = {access.account_id(user)}, applied_at = now()
    where id = {id} returning *
    """))
  report(edit tx, applied, :applied, entries_of(edit tx, applied), judged.after, Position {})
}

pub spec fn is_what_goes(ids: [FileId], entries: [Entry]) -> Bool {
  ids == entries
    .filter(entry => entry.outcome is :rebuildable | :gone_for_good)
    .map(entry => entry.file.id.value)
}

spec fn agrees(judged: Verdict, entries: [Entry]) -> Bool {
  judged.rulings.size == entries.size and every at, ruling in judged.rulings {
    ruling.file == entries[at].file.id.value and ruling.outcome == entries[at].outcome
  }
}

// Records what each rescued file is needed for now, which may not be what it was when proposed.
fn save_reasons(edit tx: Tx, cleanup: Cleanup, judged: Verdict) {
  _ = tx.insert_all(
    access.rulings(),
    to_save(cleanup, judged.rulings.filter(ruling => ruling.outcome is :rescued)),
    on_conflict: "(cleanup_id, file_id) do update set needed_for = excluded.needed_for",
  )
}

fn sizes_of(selected: [File]) -> Map<FileId, Int> {
  Map.of(selected, file => (file.id.value, file.bytes))
}

fn leaving_ids(entries: [Entry]) -> List<FileId> {
  claim is_what_goes(result, entries)

  entries.filter(entry => entry.outcome.discards).map(entry => entry.file.id.value)
}

// Judges a proposal against the catalog as it is now. Returns none if it's stale.
fn judge_again(edit tx: Tx, cleanup: Cleanup, entries: [Entry]) -> Verdict? {
  claim if succeeds and result is some(judged) { agrees(judged, entries) }

  sizes = sizes_of(entries.map(entry => copy entry.file))
  before = ledger.load(edit tx, sizes.keys())
  if cleanup.sweep is some(sweep) and not sweep.value.permits(before, leaving_ids(entries)) {
    return none
  }

  judged = verdict.judge(before, sizes)
  outcomes = judged.rulings.map(ruling => (ruling.file, ruling.outcome))
  if outcomes != entries.map(entry => (entry.file.id.value, entry.outcome)) { return none }
  judged
}

// A saved `needed_for` is left out once nobody wants that file.
fn entries_of(edit tx: Tx, cleanup: Cleanup) -> List<Entry> {
  tx.all<Entry>("""
    select file.*, ruling.outcome,
      (select file_id from {access.wants()} where file_id = ruling.needed_for limit 1) as needed_for
    from {access.rulings()} join {access.files()} on file.id = ruling.file_id
    where ruling.cleanup_id = {cleanup.id} order by file.id
    """)
}

// `after` is the catalog once the cleanup is done.
fn report(
  edit tx: Tx,
  cleanup: Cleanup,
  state: State,
  take entries: List<Entry>,
  after: Survey,
  position: Position,
) -> Report {
  selected = Set.of(entries.map(entry => entry.file.id.value))
  listing = Listing { wanted: after.catalog.wanted, first: selected }
  steps = rebuilds.page(edit tx, after, listing, position)
  Report { cleanup: Flat(cleanup), state, files: entries, rebuilds: steps }
}
