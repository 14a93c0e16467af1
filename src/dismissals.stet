// The deletions that someone has said were meant. They're saved apart from the ledger, which only
// the watcher writes, and count from then on as if they were in it.
import bytes { Bytes }
import ./store { FileId, Store }

pub type Dismissal =
  | file(FileId, went: Moment)  // It has no effect if the file is recovered and goes again.
  | incident(Int)               // Its last files were dismissed, so its empty folders go too.

// The latest command's dismissals count only once the store has confirmed them.
data Journal { earlier: List<Dismissal>, latest: List<Dismissal> }

Journal is Bytes { is_saved = true }

// Some of them may be in the ledger already.
pub fn load(store: Store) -> List<Dismissal> {
  (contents, is_confirmed) = store.read_dismissals() else return []
  journal = bytes.try_decode<Journal>(contents) else fail store.damaged(:dismissals)
  if is_confirmed { journal.earlier + journal.latest } else { journal.earlier }
}

// Adds the `latest`, or if it fails, none of them. `earlier` are those that the ledger still lacks.
// The spares have to be locked.
pub fn save(store: Store, take earlier: List<Dismissal>, take latest: List<Dismissal>) {
  store.save_dismissals(bytes.encode(Journal { earlier, latest }))
}

// The most that it takes to save this many.
pub fn most_bytes(count: Int) -> Size { 64 + 32 * count }

test "no dismissal takes more than its share" (id: Int, went: Moment, count: u8) {
  all = List.filled(count, Dismissal.file(FileId(id), went)) + [Dismissal.incident(id)]
  expect bytes.encode(Journal { earlier: all, latest: all }).size <= most_bytes(2 * all.size)
}
