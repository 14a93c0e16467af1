// The deletions that someone has said were meant. They're saved apart from the ledger, which only
// the watcher writes, and count from then on as if they were in it.
import bytes { Bytes }
import error
import io
import system
import ./checksums
import ./reserve { Saved }
import ./store { FileId, Store }

pub type Dismissal =
  | file(FileId, went: Moment)  // It has no effect if the file is recovered and goes again.
  | incident(Int)               // Its last files were dismissed, so its empty folders go too.

// The file has one of these marks, and then the journal with its checksum.
const unconfirmed: u8 = '?'
const confirmed: u8 = '!'
const mark_bytes = 1

// The latest command's dismissals count only once the file is marked as confirmed.
data Journal { earlier: List<Dismissal>, latest: List<Dismissal> }

Journal is Bytes { is_saved = true }

// Some of them may be in the ledger already.
pub fn load(store: Store) -> List<Dismissal> { store.read_saved(:dismissals, decode) else [] }

fn decode(saved: [u8]) -> List<Dismissal>? {
  mark = try saved.first()
  journal = try bytes.try_decode<Journal>(try checksums.strip(saved[mark_bytes..]))
  if mark == confirmed { journal.earlier + journal.latest } else { journal.earlier }
}

fn encode_unconfirmed(journal: Journal) -> List<u8> {
  concat([[unconfirmed], checksums.add(bytes.encode(journal))])
}

// Adds the `latest`, or if it fails, none of them. `earlier` are those that the ledger still lacks.
// The spares have to be locked.
//
// It saves them unconfirmed, and then confirms them in place. A rename can fail to be synced after
// it has replaced the old file, but a byte can be put back, so after a failure they're unconfirmed.
pub fn save(store: Store, take earlier: List<Dismissal>, take latest: List<Dismissal>) {
  claim never uses files except [
    reserve.save,
    io.Folder.open_to_write,
    io.File.write_at,
    io.File.sync,
  ]
  claim before reserve.save(folder, saved, _) {
    identical(folder, store.home) and saved is :dismissals
  }

  claim before io.Folder.open_to_write(folder, name) {
    identical(folder, store.home)
      and (name == "dismissed" or name == "reserve.3" or name == "reserve.4")
  }

  reserve.save(store.home, :dismissals, encode_unconfirmed(Journal { earlier, latest }))
  file = set_mark(store, confirmed)
  file.sync() catch e {
    if unconfirm(store) { fail e }
    fail error.other("the files may have been dismissed, but that couldn't be saved: {e}")
  }
}

// The disk has just failed, so one more failure is no reason to give up.
const undo_attempts = 3

// Returns false if other runs may still find them confirmed.
fn unconfirm(store: Store) -> Bool {
  var is_written = false
  for _ in 0..undo_attempts {
    file = set_mark(store, unconfirmed) catch _ { continue }
    is_written = true
    file.sync() catch _ { continue }
    break
  }

  is_written
}

fn set_mark(store: Store, mark: u8) -> io.File {
  file = store.home.open_to_write(Saved.dismissals.file_name, create: false)
  file.write_at(reserve.header_bytes, [mark])
  file
}

// It changes with each dismissal.
pub fn version(store: Store) -> system.Stat? { store.home.stat(Saved.dismissals.file_name) }

// A command may have been killed before it could sync its confirmation.
pub fn sync(store: Store) {
  claim never uses files except [io.Folder.sync]

  store.home.sync(Saved.dismissals.file_name)
}

// The most that it takes to save this many.
pub fn most_bytes(count: Int) -> Size { mark_bytes + checksums.size + 64 + 32 * count }

test "no dismissal takes more than its share" (id: Int, went: Moment, count: u8) {
  all = List.filled(count, Dismissal.file(FileId(id), went)) + [Dismissal.incident(id)]
  expect encode_unconfirmed(Journal { earlier: all, latest: all }).size <= most_bytes(2 * all.size)
}
