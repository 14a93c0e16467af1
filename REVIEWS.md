# Reviews

## 2027-01-08, at 4fe5842
I ran the built program as root on a real disk, with odd names and dates, links, nested and copied stores, a damaged ledger, a killed restore, saves by vim, sed, perl and SQLite, and 300,000 files. I also ran 400 random histories of moves, swaps, saves, deletions and ignored litter under a watcher. They lost no file. In four, a photograph that was swapped with another and then deleted passed for a save. I didn't try a full disk, a power cut, too many folders to watch or a second user.

Below, a watcher has the default times, and each step waits five seconds for it.

### Bugs, worst first
**1. Following the advice for a damaged ledger destroys deleted photographs.**
- Input: `photos` has three photographs and z.psd, of 4 GiB each (`fallocate -l 4G`). Run `scan photos --budget 50G`, delete the photographs, save over z.psd, and scan again. `status` shows three deletions and a leftover, in 16 of 50 GiB. Then `truncate -s 40 photos/.safetynet/ledger`. `list` says "Move it away and scan, to get deleted files without their names". Move it away, and run `scan photos`.
- Right: all three photographs can still be restored. The message promises that, and NOTES.md says that the budget is remembered, and has rules 3 and 4.
- Seen: the scan dropped two of the photographs "to keep to the budget", kept the old z.psd, and exited with 0. The budget was 10 GiB.

**2. A deleted photograph loses its spare if it also has an ignored name.**
- Input: `photos` has incoming/a.tif. Under `watch photos --ignore /incoming`, run `ln incoming/a.tif vases/a.tif`, and `status` counts it as protected. Run `rm vases/a.tif`. Restart the watcher, or just `chmod 644 incoming/a.tif`. Then `rm incoming/a.tif`.
- Right: vases/a.tif is listed and can be restored, as it is without the restart or the `chmod`. NOTES.md says that such a file "stays held, and is listed once the ignored name has gone too". The watcher had heard of both names, and the file never came back to an ignored path.
- Seen: the log says "incident 1: 1 gone", but `list` says "no incidents", and the spare and the data are gone.
- It also happens if both names are there from the start, and vases/a.tif is deleted, linked again from the ignored name, and deleted again before the restart.

**3. A restore gives a folder's group rights that it never had.**
- Input: `loans` has mode 700, owner 1001 and group 2000, and an ACL that gives one colleague `rwx`, as by `setfacl -m u:1002:rwx loans`. The group has no rights. Under a watcher, run `rm -r loans`, and restore it.
- Right: the group still has none. NOTES.md says that a folder's ACLs don't come back, but not that others are let in.
- Seen: `loans` is `drwxrwx---` with no ACL, so all of group 2000 may list it and delete from it. There's no warning, and the exit code is 0.

**4. Without a ledger, a running watcher passes for one with nothing to report.**
- Input: under a watcher, delete vases/a.tif and keep vases/b.tif. Cut the ledger short, and move it away as `list` advises, or just remove it. `scan` is refused, since the folder is being watched. Leave the folder alone for two minutes.
- Right: the incident is listed, or the commands warn and exit with 1, as in rule 11.
- Seen: `list` says "no incidents", and `status` says "protected: 0 files" and "deletions: 0 files". Both exit with 0. `find` and `restore` find nothing. The next change in the folder put it right, but when the watcher was killed first, the photograph became "unnamed files/1".
- `status` also said "protected: 0 files" and exited with 0 for the first four seconds of a first `watch` of 300,000 files.

**5. One file that can't be dropped ends the budget for all.**
- Input: `vases` has five small files. Under `watch photos --budget 8K`, move one out to an archive on the same disk, dismiss its incident, and lock it there with `chattr +i`. Save over the other four, and then delete them.
- Right: the four leftovers, at least, are dropped (rule 4). The archived file takes no room.
- Seen: nothing is dropped. Over a minute later, `status` says "32.0 KiB of 8.0 KiB used", and exits with 0. Only the watcher's log tells of a failure.

**6. Bringing back many files that had one path takes minutes.**
- Input: under a watcher, make 10,000 SQLite commits to cat.lrcat in 100 s. That left 9,755 leftovers of its journal. Run `recover photos --only '*-journal'`.
- Right: it takes a second or so. Restoring 150,000 files with different paths took 4 s.
- Seen: it took 177 s, nearly all of it processor time.

**7. A private folder that was ignored for a while comes back open to all, and root's.**
- Input: `drafts` has mode 700, owner 1001, a.tif and b.tif. Run `scan photos`, `rm drafts/a.tif`, `scan photos`, `scan photos --ignore drafts`, `rm -r drafts`, `scan photos` and `restore photos 1`.
- Right: `drafts` has "the owner, group and mode that were last seen at its path", as NOTES.md says.
- Seen: it has mode 755, and belongs to root. There's no warning.

### For the owner to decide
README.md or NOTES.md names each of these gaps. I tried them, and they could hurt.
- **A mistyped pattern can destroy a photograph.** Delete one while no watcher runs, and run `scan photos --ignore '*.tif'`. Its spare is removed, and nothing is printed.
- **So can an ignored trash.** A folder that's moved into an ignored `.Trashes`, and deleted from there later, leaves nothing.
- **A dropped deletion can leave no trace but the log.** After a file larger than the budget is deleted, `list` says "no incidents", and `status` exits with 0. `list` says the same if a clean-up job has removed a deleted file's spare.
- **Some replaced photographs pass for saves,** so they're unlisted and the first to be dropped. I saw that after `rm vases/*; cp ../card/* vases`, after `rm -r vases; cp -r ../card/vases .` with no watcher, and when the newcomer was a failed conversion's two bytes or had the same date.
- **With one watched folder inside another, the budget does nothing.** Each store calls a deleted file "moved out", counts it as 0 B, and never drops it.
- **A folder comes back with the mode of the last folder at its path.** Delete a private one, make and remove an ordinary one of that name, and the restore puts the private files in a folder of mode 755.
- **A killed restore can lock staff out.** It left `vases` as root's, with mode 700. The next restore named it, and exited with 0.
- **`rm -r photos` as root takes the store too,** and a `cp` onto a photograph can't be undone.

## 2027-01-08, at 13332ee
I looked where the review above didn't, again as root on a real disk, and mostly at what ordinary tools do to a folder that has a store in it. These all went well:
- 600 random histories in which folders were renamed, swapped, moved out and in, removed and copied back, with the watcher often suspended. Every file that was checked had its spare, and every one that went came back.
- 50,000 folders, a file with 50,000 names, and 5,000 patterns on an incident of 100,000 files. No command took over 7 s.
- Paths of 6,000 bytes, extreme dates, a folder reached by a link, `rm -r photos` with `--store-in`, saves by git, tar, unzip, install and `cp -b`, 30 kills at random moments, and running out of watches, which I faked with strace.

I didn't try a full disk, a power cut or a second user, so rights were seen in modes and ACLs. The steps below wait as they do above.

### Bugs, worst first
**8. Copying one watched folder's contents into another overwrites unrelated photographs, for good.**
- Input: `photos` has vases/a.tif, b.tif and c.tif, and `loans` has coins/x.tif, y.tif and z.tif. Run `scan photos`, `scan loans`, and then `cp -r loans/. photos` as the stores' owner.
- Right: `photos` gains `coins`, and `vases` is untouched, as it would be without this program. No photograph's path is in both. README.md warns only of a `cp` onto the photograph itself.
- Seen: vases/a.tif, b.tif and c.tif hold the data of x.tif, y.tif and z.tif. Their own is nowhere. `cp` exits with 0, and after another scan, `list` says "no incidents".
- It's the same under a watcher, and `status` exits with 0. If c.tif was in an incident, `restore` says "restored vases/c.tif", and that's the coin.
- With `cp -a` or `tar`, the files in `vases` survived, but the deleted c.tif and its incident were gone, with nothing in the log.
- The folder's own backup does it too. Run `cp -r photos backup`, rename b.tif to b2.tif, retouch it in place, and run `cp -r backup/. photos`. The retouching is lost, though the backup has no b2.tif.

**9. Opening up the watched folder also opens up files that have left it.**
- Input: under a watcher, run `mv photos/vases/donors.tif safe/`, where `safe` is outside `photos` on the same disk, and `chmod 600 safe/donors.tif`. Then run `chmod -R a+rwX photos`.
- Right: safe/donors.tif keeps mode 600. NOTES.md expects a `chmod -R` of the folder, and doesn't say that it reaches outside.
- Seen: it has mode 666, with no warning. `chown -R 1001 photos` gives it to that user. Dismissing its incident first makes no difference.

**10. A restored folder lets in a group that had been shut out of it.**
- Input: `photos` has a default ACL that gives group 2000 `rwx`. `loans`, inside it, has had its ACLs removed, and has mode 770, owner 1001 and group 3000. Under a watcher, remove `loans`, and restore it.
- Right: group 2000 still has no rights there. Unlike in bug 3, the folder had no ACL of its own to lose.
- Seen: `loans` has an ACL that gives group 2000 `rwx`. There's no warning, and the exit code is 0.

**11. A deleted folder's store can be taken over by an unrelated folder.**
- Input: on ext4, run `scan photos --store-in nets`, `rm -r photos` and `mkdir loans`, which got the same inode. Then run `scan loans --store-in nets`, by mistake.
- Right: it's refused, since "a store is for one folder, and every command refuses it for another". The photographs come back after `mkdir photos`, as README.md says.
- Seen: the scan exits with 0. After `mkdir photos`, `list photos --store-in nets` says that the store "is for another folder". `restore loans 1 --store-in nets` puts the photographs in `loans`.

**12. With no watcher, saving over a restored photograph lists it as deleted again.**
- Input: run `scan photos`, `rm vases/a.tif`, `scan photos` and `restore photos 1`. Save over a.tif with `sed -i`, and scan again.
- Right: there's a leftover and no incident, by rule 9. README.md doesn't have this among the saves that make incidents.
- Seen: `show photos 1` says "deleted: vases/a.tif".

**13. A folder with a dot in its name, such as an accession number, comes back with the number split.**
- Input: remove the folder `1998.12`, which has a.tif. Give its name to a file or a symbolic link, and restore.
- Right: a.tif goes in `1998.12 (restored)`, as NOTES.md says.
- Seen: it goes in `1998 (restored).12`.

### For the owner to decide
README.md or NOTES.md names or implies each of these gaps. I tried them, and they could hurt.
- **After the store is renamed, no old photograph's deletion is listed.** Run `mv photos/.safetynet photos/.safetynet.old`, start the watcher again, and `rm -r vases`. `list` says "no incidents", and `status` exits with 0, since the old spares count as names in the folder. Anyone who can write to `photos` can rename it, unless it's sticky.
- **A budget with no unit is in bytes, and applies at once.** `scan photos --budget 50` destroyed every deleted photograph, and exited with 0.
- **A tool that links duplicates can make a deletion vanish.** I deleted a photograph that had the same data and date as a leftover, ran `hardlink photos`, and restarted the watcher. `list` said "no incidents", and only the leftover remained, under its own name.
- **A photograph that's renamed on its way out loses its name.** After a rename to `.smbdeleteAAA1`, and its removal 0.3 s later, `find` doesn't know IMG_1.tif, and `restore` brings back the hidden name. One that's emptied from a trash inside the folder is restored into that trash.
- **`chown -R` hands the store to staff.** After `chown -R 1001 photos`, it stays that user's, and `status` exits with 0. If `photos` itself is then given back to root, `list` and `status` refuse the store.
- **A recovered photograph that's deleted before the next scan is in no incident.** It's still a leftover, so restoring its folder leaves it out, and it's among the first to be dropped.
- **One `scan` without `--store-in` ends the budget.** It makes a second store without a word, and the first then calls deleted files "moved out", and counts them as 0 B.
- **Running out of watches is hard to notice.** A new file still had no spare after 6 s, and was lost when I deleted it. `status` exits with 0, and the log says "too many files are open", which points to the wrong limit.
