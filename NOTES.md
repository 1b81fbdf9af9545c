# Notes

## Open questions
- **What if a tool really is gone, or a disk fails?** SPEC.md says that every wanted file is always stored or rebuildable. So marking a tool unavailable is refused while a wanted file depends on it, and a stored file can only leave through a cleanup. To record a real loss, the projects have to stop wanting the files first.
- **May an irreplaceable file that nobody wants be discarded?** Yes, if no wanted file needs it, since SPEC.md permits a deletion when the result is unwanted. The report calls it `gone_for_good`. To protect raw data, have a project want it.
- **Who deletes the bytes?** The service is a catalog and touches no disk. Applying a cleanup is the permission to delete the files that it lists as discarded.
- **Who may discard a file?** SPEC.md names owners but no rights. Anyone in the lab may propose a cleanup, and only the owner of all that it discards, or staff, may apply it.

## Rules that must always hold
1. Every file that a project wants is stored, or can be rebuilt from stored files with tools that are still marked available.
2. Two files that can each be made from the other are never both discarded on that basis alone.
3. Freed bytes count each file once.
4. The steps that I'm given work: in that order, each has its tool and its inputs, and they end with my file.
5. A cleanup discards only what its report said, and only with the say of the files' owner or of staff.
6. The recipes for a discarded file are never lost.
7. A selected file is rescued only if it can't be rebuilt, and a wanted file would be lost without it.
