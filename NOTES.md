# Notes

## Rules that must always hold
1. A file that still has a name in the watched folder is never listed as deleted.
2. Restoring never overwrites or removes anything, and watching never writes to, renames or removes a file in the watched folder.
3. When space runs short, every leftover, dismissed files included, is dropped before any deletion is.
4. What's held fits the budget, if that's known, and no deletion is dropped while the deletions fit it. A budget is always one that the user chose, or a new store's 10G. A known bug breaks this: one spare that can't be removed, as after `chattr +i`, stops all dropping, and only the log says so.
5. `restore` and `dismiss` act on just the files that `show` would list with the same patterns, which without `--only` is all that are still held. Every other file stays in its incident.
6. A crash or a power cut never loses a file that was held, or an incident that was listed, even on a full disk. Keeping the reserve never costs a deleted file.
7. A photograph is in an incident until it's dismissed if the watcher saw it go with its folder, or if a link, an empty file or a file with some other old date took its place. The one exception, for folders, is an original that a save set aside in a new one. The limits in README.md on a renamed store, a missing ledger and `hardlink` break this.
8. An ordinary save makes no incident. This gives way to 7 when the two can't be told apart, since a doubtful case counts as a deletion. A known bug breaks it: with no watcher, saving over a restored photograph before the next scan lists it as deleted again.
9. `status` never exits with 0 while a recorded file in the folder has no spare, or the watcher has failed to record a deletion. The limit in README.md on a missing ledger breaks this.
10. A dismissal is all or nothing, even if it's killed. After exit code 0 it outlasts a crash, and if it can't be recorded, nothing is dismissed, then or later.
11. Ignored litter never makes an incident, and never takes room from a deleted photograph, so 7 is about photographs that aren't at an ignored path. But one that has been protected for over a minute, under a name that this run's patterns don't choose, is never lost because of `--ignore`.
12. Copying another watched folder's contents into this one never harms a photograph, present or deleted, at a path that the other doesn't have. The exceptions are under "Copies".

## Other rules
### Saves and deletions
- A file that loses its last name is judged after `--settle` (2 s), or up to twice that, and is listed from then on. If its new version goes missing too before that, the time counts from then. Stopping the watcher judges it at once.
- It was replaced by a save if a file that arrived or was written in the last minute took its name and is still in the folder, and the dates allow it. They do if its modification time is within a minute of taking the name, or is the old file's own, to the second. That's read when the old file is judged, so a slow `cp -p` can pass for a save. Any other file that's moved on top of it deletes it. A file that the last look caught being written counts as newly written, however long ago that was.
- The rule on dates yields for an editor's backups in two cases, and no further. A backup such as `a.tif~` may be replaced by the next backup, which has an old date. And while a backup is kept, the new version may be written to again, if its date showed a save when it took the name.
- A file that's renamed and saved over before the watcher looks is a leftover, under its new name. If it's replaced under its new name before that's seen, and a newly written file takes the old one, that passes for a save too.
- The files that go with a removed folder are deletions, however soon the folder and their names come back, if a watcher saw it and lived to record it. Renaming a folder isn't removing it.
- A folder that's moved out of the watched folder counts as removed, since it may have gone to a trash. Its files are in an incident, as "moved out", however soon their names come back.
- A folder that's renamed and then removed takes its files with it, and so does one that's emptied and has another renamed over it. A version that was saved over just before goes with the folder too, unless the new version was moved elsewhere first.
- A folder's removal is recorded at the first pause of 0.1 s, or within `--settle`. If its events are lost, a new folder of the same name is told by its inode and its time of creation.
- A file that had several names is a leftover only if a save took the last. If the program finds several gone at once, a save has to have taken each. That leaves out names like an editor's own, and a file that got an extra name in its last minute, which may have been set aside by a link.
- If several files take a name in turn, each is judged by the next: by its date, and by whether it has data. So a save that first makes an empty file under the name, and then renames the new version over that, is a deletion if the watcher saw the empty one.
- A link or an empty file in a file's place counts as one with some other old date, if it's still that when the file is judged, unless the file was a link or empty itself, or is an editor's own. One that was only renamed to such a name isn't an editor's own.
- The minute is stretched back to the last recorded look if no watcher ran or it was suspended, to the last look that could read the file, and to the last look through the whole folder for a change that has no event. A store that has recorded no look uses the time when its ledger was saved.
- An original that's renamed, replaced and removed within `--settle` is a leftover. So is a backup such as `a.tif~`, while a file has its old name. Both are deletions if the date of the file that took the name rules out a save, or if they went before any file took it. If nothing shows which came first, as in a scan, only a backup's name or a new folder shows a save.
- An original that's itself moved into a folder made in the last minute, replaced by a save and removed, all within `--settle`, is a leftover under its old path, even if that new folder is removed too, and even if the save was really a copy from a card. It stays a deletion if its old folder goes too, if another file overwrites it in the new one, or if the watcher couldn't follow the move. The watcher has to have heard of the folder's making, under that name.
- In a batch of saves that reuses one temporary path, each original counts as saved if the watcher saw it gone from the new folder before the next came. Otherwise it may have been overwritten there, so it's a deletion.
- An editor's own file (`.swp`, `.tmp`, `~$…` and the others in src/verdict.stet) is a leftover if it arrived in the last day and its folder remains, unless a file with some other date replaced it. Any other short-lived file is a deletion, and so is one that was only renamed to such a name, if nothing took its place.
- A file that's moved out of the folder is held, and can be restored with its incident. It's listed as "moved out", and as "deleted" only once its last other name has gone.
- A file that's renamed on its way out, as to `.smbdeleteAAA1` or into a trash inside the folder, is found and restored only under that last name.
- A pause of more than `--gap` (30 s) starts a new incident. Deletions while no watcher ran are dated when they're noticed.

### Saves that make incidents
Since a doubtful case counts as a deletion, a save is also listed as one if it:
- hasn't written anything by `--settle`, or is followed within that time by the removal of its folder.
- keeps the original for longer than `--settle`, under a name that isn't like an editor's own, and then removes it.
- replaces a backup from before the watching, or a copied one that's over a day old.
- is one of a batch that sets each original aside under the same name, unless that's in a new folder.
- uses a temporary folder that's older than the watcher's run. It may also be if the move comes the instant after the folder is made, or if the watcher finds the whole save done at once, and last looked more than `--settle` before.
- is hidden by a rename. A save is followed through one by the kernel's events. That fails if no watcher ran or it was killed, if the name or its folder went into a folder that had only just been made, if a renamed folder has no creation time or its old name is used again, or if the save set the original aside. Then a save that the watcher didn't see before the rename, or whose new version is both renamed and saved again within `--settle`, can make an incident.
- replaces one of a file's names just as another is removed.

### Space
- The budget counts the disk blocks, and at least 4 KiB, of each leftover and deleted file that has no other name. It's remembered from run to run, in the ledger and in a file of its own. Units are powers of 1,024. A budget other than 0 needs one, as in `50B`, or it's a wrong command line. A bare number for `--keep-free` is in bytes.
- If both have been lost, or an older store has lost its ledger, the budget isn't known. Until one is given, each `watch` or `scan` says so without failing, `status` says that there's no limit, and only `--keep-free` drops anything. If the budget's own file can't be saved, that's logged and tried again, and only the ledger has it meanwhile.
- Among leftovers, and then among deletions, a file that's larger than the whole budget goes first, then any that has had only names that are ignored now, and then the oldest. Files go one at a time, even if their incident is over the budget by itself. Each dropped deletion is logged, and its incident says how many it has lost. An incident with nothing left isn't listed, and `find` can't find a dropped file.
- When the disk has less than `--keep-free` (500M) left, leftovers are dropped, but never deletions. The reserve counts as used space for that, and nothing else is dropped to make room for it.
- A file that has a hard link elsewhere, as in a `cp -al` snapshot or another store, is "moved out" and is never dropped. A leftover that has one may be, though that frees no space.
- So the budget does nothing if one watched folder is inside another, or if one `scan` without its usual `--store-in` has silently made a second store.

### A full disk
- The store reserves room, so that if the disk fills under a running watcher, deleting any or all of the recorded files is listed as soon as usual, and they can be dismissed. Restoring may need room.
- `reserve.1` and `reserve.2` each have the size of the ledger, plus 128 bytes and three times the length of the path for each file and folder, rounded up to 64 KiB. `dismissed`, `reserve.3` and `reserve.4` each take 32 bytes for each held file, rounded up to 4 KiB.
- The reserve is outside the budget, and grows with the folder but doesn't shrink. If it's used or removed, it's taken again within a minute of there being space. If the ledger can't be saved in it, it's given up, in case its space will do.
- A store that can't get it, as on a file system without `fallocate`, logs that and works without. On one that copies on write, such as Btrfs or ZFS, it may not help.

### Patterns
- `*` is any run of characters but `/`, and `?` is any one. A byte that isn't UTF-8 is one character. Everything else is literal, and ASCII case is ignored. Trailing slashes are removed, and an empty pattern is a wrong command line.
- A pattern without a slash has to match a whole name in a file's listed path. One with a slash has to match that path or a folder above it, from the top. A file's other names don't count.
- `--only` and `--ignore` may be repeated. `recover` takes `--only` in place of a number.
- Except with `--ignore`, a pattern that chooses no file is named on standard error and makes the exit code 1, but the others still take effect. That includes one that chooses only empty folders, so `restore --only empty` makes the folder, and still names the pattern and exits with 1.
- A pattern that begins with a dash goes after `--`, or is joined to its option, as in `--only=-a.tif`.
- `find` sorts by the path's bytes, and then newest first. It warns and exits as `list` does.

### Ignoring
- `watch` and `scan` ignore the files and folders that an `--ignore` pattern chooses, whatever an earlier run was given. They get no spare, aren't counted or shown by `status`, make no incident or leftover, and affect no exit code. One that an earlier run protected loses its spare when the run starts, even if it has been removed since, unless it once had a name that these patterns don't choose. A name that it lost in its first minute, in a run that didn't ignore it, doesn't count.
- If litter's spare can't be removed, that's logged and tried again within a minute. It doesn't count against the budget meanwhile.
- `status` prints the latest run's patterns as typed, except that control characters are replaced, as in a path. No restore makes an empty folder that those patterns choose.
- A file that also has a name that isn't ignored is protected under that name. While its only names are ignored ones, it stays held and counts as protected, and `status` says if its spare is missing or its folder can't be read. When the last goes, it's dated then, and listed under its last name that wasn't ignored. Empty folders that were moved with it don't come back, unless that was within a minute.
- Such a file is then a leftover if a file has its old name and its old folder hasn't just gone, and either a save replaced it as it left, or its ignored name is like a backup's and the dates allow a save. So is one that was an editor's own when it left. Any other is a deletion.
- A file that arrived and was written in the minute before it's moved to an ignored path is litter, as a temporary file is, unless it has gone from there by its verdict and another file has taken its place.
- Litter that a save renames to some other name, replaces and removes, all within `--settle`, is still litter, if the watcher heard of the rename. Any other file that leaves an ignored path is like one that's moved in from outside.
- A save of litter can still make an incident under a name that isn't ignored, if the watcher is killed just then, if the temporary file has an old date or is over a minute old, if the litter is set aside by a link, or if it's removed or set aside again at once.
- `--ignore` never discards deletions and leftovers from earlier runs, even if they're ignored now, since a mistyped pattern would destroy deleted photographs. Such litter is dropped before the others of its kind, and loses its spare if it comes back to an ignored path.
- Ignored folders are watched like the rest, to follow files into them, unless there are too many folders to watch at the start. A file that's moved into one then stays held, but its removal may not be listed until the whole folder is looked through.

### Dismissing
- Dismissed files, moved-out ones too, become leftovers, dated when they went. They never count as "no longer held". `dismiss` removes nothing itself, and works with or without a watcher.
- A file that joins the incident afterwards isn't dismissed. One that's recovered, seen, and deleted again is a new deletion.
- A file that's restored and deleted again within `--settle` can be listed in its old incident until the watcher has saved its ledger. Dismissing it then doesn't dismiss the new deletion.
- A running watcher acts on a dismissal within five seconds, whatever `--settle` is, unless another command is using the spares.
- `dismiss` waits up to 10 s for a restore, or for a watcher that was suspended while it dropped files, and then exits with 1.
- If a dismissal can't be synced, it's undone. If the disk refuses that too, three times, `dismiss` says that the files may have been dismissed, and exits with 1.
- While the store's file `dismissed` is damaged or can't be read, the watcher holds and records files but drops none, and the other commands fail.
- Dismissing an incident's last files ends it, with its empty folders. Until then, a whole restore also makes the folders that dismissed files were in, if they went with a folder that it brings back.

### Restoring
- Files come back at the paths they last had. Of two that had one path, the later gets it. A file gets back its other names that were removed within a minute, where they're free and no other file of the incident had them last. A name that went within 10 s of a new one was moved, and stays gone.
- A renamed folder's old name comes back for a file that was deleted from it, with empty subfolders if the rename was within a minute of the incident.
- A folder comes back with the owner, group, mode and POSIX ACLs that were last seen at its path, and no inherited ones, but not its times. The limit in README.md on a folder that was ignored breaks this. One that someone else has made again, or has renamed into its place, keeps theirs. Empty ones come back if they went with a folder that had files, unless that was made again before the program could tell that it had gone.
- If a folder's ACLs can't be set, or could never be read, it stays private to whoever restores it, is named, and the exit code is 1. One whose ACLs an older store never saw gets its mode, and whatever ACLs it inherits.
- With `--only`, empty folders come back only if a pattern chooses them. A later restore brings back the rest, even if no file is left and the incident isn't listed. That goes for any of its folders that's at its old path again when one of its files comes back.
- `recover --only` brings back every chosen leftover, and no empty folders. Of two that had one path, the later gets it. A known bug makes it take minutes if thousands had one path, as a database's journals do.
- If a file or a symbolic link has a folder's name, the contents go in `NAME (restored)`. A known bug splits a name that has a dot, so `1998.12` gives `1998 (restored).12`.
- A restore goes on past a file that it can't place, and can be run again. Once it has begun to put files back, it finishes in spite of SIGINT, SIGTERM and SIGHUP.
- A restore that's killed, or loses power, can leave a folder with the wrong owner or mode, and so lock staff out. The next can't tell it from someone's own.
- When `restore` or `recover` puts another user's file anywhere below a subfolder that it didn't make, and that's private to whoever runs it, it names that folder once on standard error. That isn't a failure, and the folder is left as it is. Private means that this user owns it, and its mode gives its group and others no rights.

### Watching
- Regular files and symbolic links are held. Links aren't followed, and anything named `.safetynet` is left out. Some tools refuse a file that has a spare, as `gzip` does without `-f`.
- What can't be read or linked, such as a file on another mount, or one that a user other than root neither owns nor can write, is logged and shown by `status`. Files in a folder that becomes unreadable don't count as gone.
- The whole folder is looked through at the start and the end, after lost events and every hour. Only that finds changes that have no event, as in a folder whose path is over 4,095 bytes.
- While the kernel's events can't be read, the whole folder is looked through every 10 s. A deletion is then listed that much later, with no warning.
- The count of protected files in `status` can be `--settle` behind, though a new file gets its spare at once. Its first spare is sure to outlast a power cut once it's counted.
- `status` leaves a file whose spare is missing out of the count, and shows each of its paths as "not protected". A spare is known by its name, so a copy in its place passes for it.
- The watcher checks for missing spares every minute, as does a scan, makes them again and logs how many. One that can't be made is tried again each minute. If the watcher first hears of some change to such a file, it holds it at once, as a new file, and doesn't count it.
- From when a running watcher fails to save its ledger or to judge a file, until it has done both, `list`, `find` and `status` say "recent changes aren't recorded yet" on standard error and exit with 1. They print what's recorded, but not "no incidents". Deleted files are still held, and the watcher tries again every minute. A failure to drop a file isn't such a failure, and nor is a suspended watcher. The watcher says so by a lock. If the kernel refuses that too, only its log tells, and it tries both again after `--settle`.

### The store
- A store is for one folder, and every command refuses it for another. It knows the folder by its inode or by its path from the store, so the folder may be renamed or made again, but not both before the next `watch` or `scan`. The limit in README.md on a deleted folder's store breaks this, when a new folder gets its inode.
- If the ledger is damaged, the commands say where it is. Once it's moved away, a scan lists the deleted files without their names.
- A store has one watcher. It exits with 1 if the folder or the store is moved or removed, and with 0 at SIGINT, SIGTERM or SIGHUP.
- The store is private. If it's opened to others, as by `chmod -R`, a scan closes it again, and so does the watcher within a minute. It's refused unless `.safetynet`, its own folder there and its `spares` belong to this user or to the owner of the folder that it's in. The limits in README.md on `chmod -R` and `chown -R` break its privacy.

### Copies
- Each store keeps its files in a folder of its own in `.safetynet`, whose name begins with `store-`, so copying another watched folder's contents in leaves this one's incidents and budget as they were. An older store, or one that came with a copy of its whole folder, gets such a name at its next `watch` or `scan`, and isn't safe until then.
- If an older or copied store can't be given its own name, as on a full disk, the run says so and uses it as it is. A command that meets that move may fail, and say to try again.
- Of several stores in `.safetynet`, the folder's own is the one that was named there. If none was, as after a move to another disk, it's the oldest, or the first by name if the disk has no times of creation. The others lose the spares that have another name, and are set aside but never removed.
- A scan sets a copied store aside as `.safetynet/copied-…`, and so does a watcher, within three minutes of the copy's end. It's outside the budget, and may be removed by hand. A scan in the middle of a copy can make that report errors. If `cp -a` gives `.safetynet` to another owner, the commands may refuse it until it's given back.
- A folder's own backup has the same spares' names, so `cp -r` writes through them, even to a photograph that has been renamed since. The same goes for copying back a folder whose copy of this store hasn't been set aside yet.
- A store that's copied into a subfolder, or into a folder that uses `--store-in`, is never touched. The links that `cp -a` makes in it keep deleted files listed as "moved out", and a second copy could write through them.

### Exit codes
- Exit code 1 means a failure or an incomplete restore, and 2 a wrong command line. `scan` and `status` also exit with 1 if something isn't protected, and `status` if no watcher is running.
