# Notes

## Open questions
None.

## Rules that must always hold
1. Every file that a project wants is stored, or can be rebuilt from stored files by sound runs whose tools are available.
2. Two files that can each be made from the other are never both discarded on that basis alone.
3. Freed bytes count each file once.
4. The steps that I'm given work: in that order, each is sound and has its tool and its inputs, and they end with my file.
5. A cleanup discards only what its report said, and only with the say of the files' owner or of staff.
6. The recipes for a discarded file are never lost.
7. A selected file is rescued only if it can't be rebuilt, and a wanted file would be lost without it.
8. No new entry lies inside another or contains one, even when both are entered at the same moment.
9. Applying a sweep loses nothing: every file that was stored or rebuildable just before still is, even if nobody wants it.
10. Applying a sweep leaves no file deeper than both its `max_depth` and that file's depth just before, whatever has happened since it was proposed.
11. A request to add inputs to a run adds all of its files or none of them.
12. A run that gains inputs keeps its id, tool, command, outputs, soundness and earlier inputs, and no other run changes.
13. A request with a field or parameter that its route doesn't take changes nothing.
14. Removing an entry leaves every run, want and report as it was, even if another request starts to use that entry at the same moment.

## Other rules
- Projects have to stop wanting the lost files before a lost tool, disk, recipe or forgotten input can be recorded. A stored file only leaves through a cleanup, unless nothing uses it and its entry is removed.
- An irreplaceable file that nobody wants or needs may go. To protect raw data, have a project want it.
- The service deletes no bytes. Applying a cleanup is the permission to delete the files that it discards.
- Anyone may propose a cleanup, and the owner of all that goes, or staff, applies it.
- A few hundred thousand discarded files, and a few callers at once, are enough. At that load callers may wait for each other, but none is turned away.
- Paths that differ in case or in Unicode form are separate.
- A report gives outcomes just for the selected files. It doesn't name the unwanted files, discarded earlier, that it makes unrebuildable.
- The catalog takes people's word that a recipe reproduces its outputs until it's marked unsound, and that a restored file is on disk. Delete an applied cleanup's files promptly, and don't restore one that's about to be deleted.
- A path is absolute, has no ASCII control character and no empty, `.` or `..` part, and is entered once. It stays taken after its file is discarded. Links aren't followed, so enter each file under just one of its names.
- A request that names a removed entry gets what it would for any unknown file, even if the two arrive together.
- A file's path and size never change. A file is at most 100 TB, and a list of files in a request has 1 to 10,000 ids. An id that's repeated counts once. A run may pass 10,000 inputs by having more added.
- A run needs at least one input, and none of its outputs may be an input. So a sequencer's raw reads have no recipe.
- An added input counts as if the run had been recorded with it, and can't be taken away. It may make discarded files deeper, even a sweep's, or leave those that nobody wants unrebuildable. The reply doesn't name them.
- A request to add inputs with several faults gets the first of 400, 404, 403, `unknown_file`, `input_is_output` and `would_strand`.
- An unknown parameter gets its 400 after a stranger's 401 and the 403 of a route for staff, and before an unknown id's 404, `not_owner` or a 409. So does a body on a write that takes no fields. A read's body is ignored.
- A run is sound or unsound for all of its outputs together.
- A file may have several recipes, and any sound one will do. Its steps take the fewest rounds when run in parallel, but aren't always the fewest steps or the cheapest.
- In a selection, the files that can be rebuilt go first, and then the irreplaceable ones that no wanted file needs. Each group is tried largest first, and newest first on a tie. So inputs are rescued in place of their results, and the space freed isn't always the most possible.
- Only wanted files are protected, except from a sweep. A file that nobody wants may be reported as rebuildable, and lose its inputs, its tool or its recipe's soundness later.
- A proposal is stale while any of its files would get another outcome. A sweep's is also stale while it would break its depth rule or, without `include_wanted`, while one of its files is wanted. Applying it then gets 409 `stale`, and discards nothing.
- A report's outcomes and freed bytes are those of its proposal, but its rebuild steps and each file's `is_stored` are from the catalog as it is now. A stale report has no steps.
- A rescued file's `needed_for` is worked out afresh until its cleanup is applied. An applied report keeps the one from that moment, and a stale report has its proposal's. Both leave it out while no project wants that file.
- Rebuild steps come in pages, with the selected files first. Pass `next` as `after` to `GET /cleanups/:id` or `GET /projects/:id/rebuilds`.
- Where several wanted files need a rescued one, its `needed_for` is any one of them.
- A sweep's filters only limit what it chooses. Its depth rule covers every file, and binds only that sweep: a later cleanup by hand may make its files deeper, or lose those that nobody wants.
- A sweep passes over an entry that overlaps any other, even one that's discarded or outside its filters. `GET /space` counts both entries.
- A report's `sweep` leaves out a filter that wasn't given. `short_by` is inside it, and stays as it was when proposed.
- `GET /space` counts empty files, so a part or an owner may have 0 bytes. Its totals are exact, however large.
- A project may want anyone's file, which then binds that file's owner.
- Accounts are the lab's own people, so they have no quotas.
