// The routes for cleanups. A proposal changes nothing in the catalog, and only saves its verdict.
import error
import json { Json }
import server/db { Page, Tx }
import server/http { Created, MaybeStaff, SignedIn }
import ./access
import ./depth_rule
import ./files
import ./ledger
import ./proposals { Cleanup }
import ./rebuilds { Position }
import ./reports { Report, agrees, entries_of, is_what_goes }
import ./request_types { FileIds, Paging }
import ./routes
import ./verdict

pub fn add_routes(edit router: http.Router<Text>) {
  routes.propose(edit router, "POST /cleanups", propose)
  routes.read(edit router, "GET /cleanups", list_cleanups)
  routes.query(edit router, "GET /cleanups/:id", show_cleanup)
  routes.change(edit router, "POST /cleanups/:id/apply", apply)
}

data Selection is Json { files: FileIds }

fn propose(user: MaybeStaff<Text>, edit tx: Tx, selection: Selection) -> Created<Report> {
  Created(reports.propose(user, edit tx, files.find_all(edit tx, selection.files), sweep: none))
}

fn list_cleanups(_: SignedIn<Text>, paging: Paging) -> Page<Cleanup> {
  db.page<Cleanup>(access.cleanups(), "id", paging.page())
}

fn show_cleanup(_: SignedIn<Text>, edit tx: Tx, id: Int, position: Position) -> Report {
  reports.as_of_now(edit tx, error.found(tx.find<Cleanup>(access.cleanups(), id)), position)
}

// Discards exactly the files that the proposal said, or none of them.
fn apply(user: MaybeStaff<Text>, edit tx: Tx, id: Int) -> Report {
  claim if succeeds { ledger.make returned _ }
  claim ledger.make.calls.size <= 1

  // It discards the files that the saved report said would go, with the say of each one's owner.
  claim before ledger.make(_, change) {
    change is :discard(ids)
      and last entries_of(_, saved) returned listed
      and saved.applied_at is none
      and is_what_goes(ids, listed)
      and every entry in listed {
        if entry.outcome.discards { access.acts_for(user, entry.file.owner_id) }
      }
  }

  // A fresh verdict has just given each of the report's files the same outcome.
  claim before ledger.make(_, _) {
    last entries_of returned listed and last verdict.judge returned fresh and agrees(fresh, listed)
  }

  // A sweep keeps its terms and loses nothing, in the catalog as it has just been read.
  claim before ledger.make(_, change) {
    change is :discard(ids)
      and last entries_of(_, saved) returned _
      and last ledger.load returned loaded
      and if saved.sweep is some(sweep) {
        sweep.value.is_kept_by(loaded, ids)
          and depth_rule.loses_nothing(loaded, loaded.after_discarding(ids))
      }
  }

  cleanup = error.found(tx.find<Cleanup>(access.cleanups(), id))
  entries = entries_of(edit tx, cleanup)
  for entry in entries {
    if entry.outcome.discards { access.require_acts_for(user, entry.file.owner_id) }
  }

  if cleanup.applied_at is not none {
    fail error.conflict("that cleanup has already been applied", code: "already_applied")
  }

  judged = reports.judge_again(edit tx, cleanup, entries)
    else fail error.conflict("the catalog has changed, so propose it again", code: "stale")
  ledger.make(edit tx, :discard(reports.leaving_ids(entries)))
  applied = proposals.mark_applied(user, edit tx, cleanup, judged)
  reports.with_steps(edit tx, applied, :applied, entries_of(edit tx, applied), judged.after)
}
