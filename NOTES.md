# Notes

## Open questions
None.

## Rules that must always hold
1. Every file that a project wants is stored, or can be rebuilt from stored files by sound runs whose tools are available.
2. Two files that can each be made from the other are never both discarded on that basis alone.
3. Freed bytes count each file once.
4. The steps that I'm given work: in that order, each is sound and has its tool and its inputs, and they end with my file.
5. A cleanup discards only what its report said, and only with the say of the files' owner or of staff.
6. The recipes for a discarded file are never lost.
7. A selected file is rescued only if it can't be rebuilt, and a wanted file would be lost without it.
8. No new entry lies inside another or contains one, even when both are entered at the same moment.
9. Applying a sweep loses nothing: every file that was stored or rebuildable just before still is, even if nobody wants it.
10. Applying a sweep leaves no file deeper than both its `max_depth` and that file's depth just before, whatever has happened since it was proposed.
11. A request to add inputs to a run adds all of its files or none of them.
12. A run that gains inputs keeps its id, tool, command, outputs, soundness and earlier inputs, and no other run changes.
13. A request with a field or parameter that its route doesn't take changes nothing.
14. Removing an entry leaves every run, want and report as it was, even if another request starts to use that entry at the same moment.

## Other rules

### Files and runs
- A path is absolute, has up to 1,024 bytes, and has no ASCII control character and no empty, `.` or `..` part. Paths that differ in case or in Unicode form are separate, and links aren't followed, so enter each file under just one of its names.
- A file's path and size never change.
- A stored file that's in use only leaves through a cleanup. So to record a lost disk, projects first have to stop wanting the files that were lost with it.
- The catalog takes people's word that a recipe reproduces its outputs, and that a restored file is on disk. Delete an applied cleanup's files promptly, and don't restore one that's about to be deleted.
- A run needs at least one input, and none of its outputs may be an input. So a sequencer's raw reads have no recipe.
- A run is sound or unsound for all of its outputs together. A file may have several recipes, and any sound one will do. Its steps aren't always the fewest or the cheapest.
- A project may want anyone's file, which then binds that file's owner.

### Cleanups and reports
- A sweep's depth rule binds only that sweep. A later cleanup by hand, added input, retired tool or mark of unsound may make any discarded file deeper, or lose one that nobody wants, and its reply doesn't name those.
- In a selection, the files that can be rebuilt go first, and then the irreplaceable ones that no wanted file needs. Each group is tried largest first, and newest first on a tie. So inputs are rescued in place of their results, and the space freed isn't always the most possible.
- A report's outcomes, freed bytes and `short_by` are those of its proposal, but its rebuild steps and each file's `is_stored` are from the catalog as it is now. A stale report has no steps.
- A rescued file's `needed_for` is any one of the wanted files that need it. It's worked out afresh until the cleanup is applied. An applied report keeps the one from that moment, and a stale report has its proposal's.
- A report's rebuilds come in pages, with the selected files first.
- A sweep's filters only limit what it chooses. It passes over an entry that overlaps any other, even one that's discarded or outside those filters. Its report's `sweep` leaves out a filter that wasn't given.
- `GET /space` counts empty files, so a part or an owner may have 0 bytes. Its totals are exact, however large.

### Requests
- An id that's repeated in a list counts once.
- A removed entry's id gets what any unknown file's would, even if the request arrives along with the removal.
- An unknown parameter gets its 400 after a stranger's 401 and the 403 of a route for staff, and before an unknown id's 404, `not_owner` or a 409. So does a body on a write that takes no fields. A read's body is ignored.
- A request to add inputs with several faults gets the first of 400, 404, 403, `unknown_file`, `input_is_output` and `would_strand`.
- Among a few hundred thousand discarded files, a few callers at once may wait for each other, but none is turned away.
- Accounts are the lab's own people, so they have no quotas.
