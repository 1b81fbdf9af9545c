// The audit's second check, which would catch a catalog that was misread.
import server/db
import ../access
import ../audit
import ../catalog { Catalog }
import ../ledger
import ../model { catalog_of }
import ../survey { Survey }
import ../main { with_server }
import ./backstage { database_refuses }
import ./lab { add_project, admin, want }
import ./set_ups { set_up_twins, with_discarded_files }

with main

// With no `files`, the goals are all that the projects want.
fn missing_after(steps: [Int], files: [Int] = []) -> Int? {
  goals = if files.is_empty() { audit.every_want() } else { audit.just(files) }
  db.snapshot(tx => audit.find_missing(edit tx, steps, goals))
}

test "the audit only accepts steps that the tables bear out" {
  with_discarded_files(() => {
    expect missing_after([]) is none
    _ = want(admin(), add_project(admin()), [1, 3])
    expect missing_after([1, 2]) is none and missing_after([1], files: [1, 2]) is none
    expect missing_after([1, 2], files: [3, 4]) == 4

    expect missing_after([]) == 3   // as if the want had been missed
    expect missing_after([2]) == 2  // as if an input had been missed, or taken to be stored
    expect missing_after([1]) == 3 and missing_after([2, 1]) == 2 and missing_after([1, 9]) == 3

    expect not database_refuses("update {access.runs_for_ledger()} set is_sound = (id = 1)")
    expect missing_after([1, 2]) == 3

    expect not database_refuses("update {access.tools_for_ledger()} set is_available = (id = 2)")
    expect missing_after([1, 2]) == 2
  })
}

fn unconfirmed(change: ledger.Change, as_read: Catalog) -> Int? {
  db.snapshot(tx => ledger.find_unconfirmed(edit tx, change, Survey.of(as_read)))
}

test "no change is confirmed on a reading that missed an input, a discarded file or a want" {
  with_discarded_files(() => {
    _ = want(admin(), add_project(admin()), [3])
    (align, call) = (model.run(1, [1], [2]), model.run(2, [2], [3]))
    changes: List<ledger.Change> = [
      :discard([4]),
      :retire_tool(9),
      :mark_unsound(9),
      :add_inputs(9, [1]),
      :want(1, [3]),
    ]
    for change in changes {
      expect unconfirmed(change, catalog_of([align, call], [3], [2, 3, 4])) is none
      expect unconfirmed(change, catalog_of([align, model.run(2, [], [3])], [3], [2, 3, 4])) == 2
      expect unconfirmed(change, catalog_of([call], [3], [3, 4])) == 2
      expect unconfirmed(change, catalog_of([align], [], [2, 4])) == 3
    }

    for change in changes[..4] {
      expect unconfirmed(change, catalog_of([align, call], [], [2, 3, 4])) == 3
    }

    expect unconfirmed(:want(1, [4]), catalog_of([align, call], [3], [2, 3, 4])) == 4
  })
}

test "the audit doesn't take a cycle for a backup" {
  with_server(() => {
    _ = set_up_twins()
    expect not database_refuses("update {access.files_for_ledger()} set is_stored = false")
    for steps in [[1, 2, 1], [2, 1, 2]] { expect missing_after(steps) is not none }
  })
}
