// Gives each file exactly one spare, however many names it has. With a second spare, a deleted
// file would seem to have a name left.
import ./store { FileId, Store }
import ./tree { Inode }

// Inodes are looked up at each start and never saved, since they change if the disk is copied.
pub type Holder { ids: Map<Inode, FileId>, last_id: FileId }

// Finds the spares of earlier runs, which have used at least the ids up to `last_id`.
pub fn Holder.load(store: Store, last_id: FileId) -> Holder {
  var holder = Holder { ids: Map(), last_id }
  for id in store.spare_ids().sorted() {
    holder.last_id = max(holder.last_id, id)
    _ = holder.adopt(store, id)
  }

  holder
}

pub fn Holder.held_ids(self) -> List<FileId> { @ids.values() }

// The file's spare may have been removed since.
pub fn Holder.last_id_of(self, inode: Inode) -> FileId? { @ids.get(inode) }

// Returns the id of the file that was seen at `path`, and makes its spare if it has none, under
// `old_id` if that's given. Returns none if the file has gone since.
pub fn Holder.hold(edit self, store: Store, path: Str, seen: Inode, old_id: FileId?) -> FileId? {
  // It never makes a spare and then says that it couldn't.
  claim if Store.add_spare returned _ { succeeds }

  if @find(store, seen) is some(id) { return id }

  new_id = old_id else FileId(Int(@last_id) + 1)
  store.add_spare(new_id, path) catch e {
    if tree.means_absent(e.reason) { return none }
    fail e
  }

  @last_id = max(@last_id, new_id)
  @adopt(store, new_id) catch e {
    // It's all but sure to be the file that was seen, and `find` checks before it relies on that.
    Log.line("couldn't check the spare of {path}: {e.reason}")
    @ids[seen] = new_id
    some(new_id)
  }
}

// Removes a file's spare, which destroys the file if it has no other name.
pub fn Holder.release(edit self, store: Store, id: FileId) {
  spare = store.spare(id) else return
  store.remove_spare(id)
  _ = @ids.swap_remove(Inode.of(spare))
}

// Notes which file a spare belongs to. Another file may have taken the path just before the link
// was made, so this one may turn out to have a spare already.
fn Holder.adopt(edit self, store: Store, id: FileId) -> FileId? {
  // It removes a spare only if the disk has just shown another for the same data.
  claim before Store.remove_spare(_, removed) {
    any Store.spare(_, asked) returned some(spare) {
      asked == removed
        and any Store.spare(_, other) returned some(kept) {
          other != removed and kept.device == spare.device and kept.inode == spare.inode
        }
    }
  }

  claim Store.remove_spare.calls.size <= 1

  inode = Inode.of(try store.spare(id))
  if @find(store, inode) is some(earlier) and earlier != id {
    store.remove_spare(id)
    return earlier
  }

  @ids[inode] = id
  id
}

// It asks the disk too, since an inode is reused once its spare has been removed.
fn Holder.find(self, store: Store, inode: Inode) -> FileId? {
  id = try @ids.get(inode)
  if Inode.of(try store.spare(id)) == inode { id } else { none }
}
