# Notes

## Open questions
- **Is a file that's moved out of the folder "moved" or "deleted"?** It may have gone to a trash that will be emptied, so it's held and can be restored with its incident. It's listed as "moved out", and as "deleted" only once its last other name has gone.
- **What if one incident is too big for the budget?** Part of an irreplaceable set is better than none, so files are dropped one at a time, and the incident says how many it has lost.
- **What if a name got a new file while no watcher ran?** A save can't be told from a deletion and an unrelated new file. It counts as a save, which is far more common.

## Rules that must always hold
1. A file that still has a name in the watched folder is never listed as deleted.
2. Restoring never overwrites or removes anything.
3. When space runs short, leftovers from saves are dropped before any true deletion is.
4. What's held fits the budget, and no deletion is dropped while the deletions fit it.
5. Restoring an incident brings back every file of it that's still held.
6. A crash or a power cut never loses a file that was held.
7. Watching never writes to, renames or removes a file in the watched folder.

## Other rules
Saves and deletions:
- A file that loses its last name is judged after `--settle` (2 s), or up to twice that, and is listed from then on. Stopping the watcher judges it at once.
- It was replaced by a save if a file that arrived or was written in the last minute took its name, and is still in the folder. An older file that's moved on top of it deletes it.
- An original that's renamed, replaced and removed within `--settle` is a leftover. So is a backup such as `a.tif~`, while a file has its old name.
- An editor's own file (`.swp`, `.tmp`, `~$…` and the others in src/verdict.stet) is a leftover if it arrived in the last day and its folder remains. Any other short-lived file is a deletion.
- A pause of more than `--gap` (30 s) starts a new incident. Deletions while no watcher ran are dated when they're noticed.

Space:
- The budget counts the disk blocks, and at least 4 KiB, of each leftover and deleted file that has no other name. It's remembered from run to run, and is 10G at first. Units are powers of 1,024.
- Among leftovers, and then among deletions, a file that's larger than the whole budget goes first, and then the oldest. Each dropped deletion is logged. An incident with nothing left isn't listed.
- When the disk has less than `--keep-free` (500M) left, leftovers are dropped, but never deletions. On a full disk new incidents can't be recorded until there's room, though their files stay held.
- A file that has a hard link elsewhere, as in a `cp -al` snapshot or another store, is "moved out" and is never dropped.

Restoring:
- Files come back at the paths they last had. Of two that had one path, the later gets it. A file gets back its other names that were removed within a minute, where they're free. A name that went within 10 s of a new one was moved, and stays gone.
- Deleted folders come back with their owner, group and mode, but not their times or own ACLs. Empty ones come back if they went with a folder that had files.
- If a file or a symbolic link has a folder's name, the contents go in `NAME (restored)`.
- A restore goes on past a file that it can't place, and can be run again.

Watching:
- Regular files and symbolic links are held. Links aren't followed, and anything named `.safetynet` is left out.
- What can't be read or linked, such as a file on another mount, is logged and shown by `status`. Files in a folder that becomes unreadable don't count as gone.
- The whole folder is looked through at the start and the end, after lost events and every hour. Only that finds changes that have no event, as in a folder whose path is over 4,095 bytes.
- The count of protected files in `status` can be `--settle` behind, though a new file gets its spare at once.
- A store has one watcher. It exits with 1 if the folder or the store is moved or removed, and with 0 at SIGINT, SIGTERM or SIGHUP.
- The store is private. It's refused unless it belongs to this user or to the owner of the folder that it's in.
- Exit code 1 means a failure or an incomplete restore, and 2 a wrong command line. `scan` and `status` also exit with 1 if something isn't protected, and `status` if no watcher is running.
