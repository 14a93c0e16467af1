# Notes

## Open questions
- **Is a file that's moved out of the folder "moved" or "deleted"?** It may have gone to a trash that will be emptied, so it's held and can be restored with its incident. It's listed as "moved out", and as "deleted" only once its last other name has gone.
- **What if one incident is too big for the budget?** Part of an irreplaceable set is better than none, so files are dropped one at a time, and the incident says how many it has lost.
- **What if a name got a new file while no watcher ran?** A save can't be told from a deletion and an unrelated new file. It counts as a save, which is far more common.

## Rules that must always hold
1. A file that still has a name in the watched folder is never listed as deleted.
2. Restoring never overwrites or removes anything.
3. When space runs short, leftovers from saves are dropped before any true deletion is.
4. What's held fits the budget, and no deletion is dropped while the deletions fit it.
5. Restoring an incident brings back every file of it that's still held.
6. A crash or a power cut never loses a file that was held.
7. Watching never changes or removes anyone's files.
