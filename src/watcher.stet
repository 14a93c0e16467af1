// The event loop. An event only says where to look, since the disk may have changed again by the
// time that it's read.
import error
import file_watch { TreeWatch }
import io
import system
import tasks
import unix { Change }
import ./keeper { Keeper }
import ./store { Store }
import ./tree

// Some changes have no event, such as a new mount or a write from another machine.
const sweep_interval = 1h

// How often to take stock when nothing is happening.
const idle_interval = 1m

// How often to look through the whole folder while the system can't report changes.
const polling_interval = 10s

const everywhere: Set<Text> = Set.of([""])

// Watches until the task is canceled.
pub fn watch(edit keeper: Keeper) {
  // All that it changes is its own store.
  claim never uses files except [
    files.read,
    Store.add_spare,
    Store.remove_spare,
    Store.save_ledger,
    Store.lock_spares,
  ]

  folder = keeper.store.location.folder

  // The watch begins before the first look, so that no file can arrive unseen between the two.
  var events = file_watch.watch_tree(folder, [tree.store_name]) catch e {
    if e.reason is not :too_many { fail e }
    fail error.other("there are too many folders to watch. Raise fs.inotify.max_user_watches")
  }

  keeper.look_everywhere()
  var next_settling = settle(edit keeper), next_sweep = Clock.monotonic() + sweep_interval
  Log.line("watching {keeper.store.top.name}")

  while not tasks.is_canceled() {
    paths = changed_paths(edit events, next_settling) catch e {
      if e.reason is :closed { fail give_up(edit keeper) }
      Log.line("can't follow changes, so looking through the whole folder: {e}")
      _ = tasks.sleep(polling_interval)
      everywhere
    }

    now = Clock.monotonic()
    keeper.look_at(paths)
    is_sweep_due = now >= next_sweep
    if is_sweep_due {
      keeper.look_everywhere()
      next_sweep = now + sweep_interval
    }

    if is_sweep_due or not paths.is_empty() {
      next_settling = min(next_settling, Clock.monotonic() + keeper.timing.settle)
    }

    if now >= next_settling { next_settling = settle(edit keeper) }
  }

  // Some events may still be unread.
  paths = tasks.uncanceled(forever, () => changed_paths(edit events, Clock.monotonic())) catch e {
    Log.line("can't follow the last changes: {e}")
    Set<Text>()
  }

  keeper.look_at(paths)
  finish(edit keeper)
}

// Waits for changes until the deadline, and returns the paths to look at. Fails with `closed` if
// the folder itself has gone.
fn changed_paths(edit events: TreeWatch, deadline: MonotonicTime) -> Set<Text> {
  var paths = Set<Text>()
  for change in read_changes(edit events, deadline) {
    match change.kind {
      :created | :removed | :moved_away | :moved_here | :metadata_changed | :unreadable => {
        paths.add(system.decode_file_name(change.name))
      }
      :events_lost => paths.add("")
      :watch_ended => fail io.Error { path: "", reason: :closed }
      :written | :closed_after_write => {}  // The spare has the same data.
    }
  }

  paths
}

// Events are read even past a deadline, since one may show what became of a missing file.
const least_patience = 10ms

// A backlog comes in batches of at least this many changes.
const large_batch = 200

// That's enough for the kernel's usual queue of 16,384, and a flood can't put off a look for ever.
const most_batches = 100

// Waits for changes until the deadline. It reads all of a backlog, since a look sees the results of
// all of it.
fn read_changes(edit events: TreeWatch, deadline: MonotonicTime) -> List<Change> {
  patience = max(deadline - Clock.monotonic(), least_patience)

  // If the watcher was suspended past the deadline, its wait ends with the events still unread.
  var batch = next_batch(edit events, patience)
  if batch.is_empty() { batch = next_batch(edit events, least_patience) }
  var changes = copy batch
  for _ in 1..most_batches {
    if batch.size < large_batch { break }
    batch = next_batch(edit events, least_patience)
    changes.extend(batch)
  }

  changes
}

fn next_batch(edit events: TreeWatch, patience: Duration) -> List<Change> {
  tasks.limit_waits(patience, () => events.next()) else []
}

// Returns when to do it again. A failure, as on a full disk, is no reason to stop making spares.
fn settle(edit keeper: Keeper) -> MonotonicTime {
  if not keeper.store.is_in_place() { fail give_up(edit keeper) }
  is_done = tasks.uncanceled(forever, () => keeper.settle()) catch e {
    Log.line("will try again: {e}")
    return Clock.monotonic() + idle_interval
  }

  Clock.monotonic() + if is_done { idle_interval } else { keeper.timing.settle }
}

// Records what went with the folder, if the store has outlasted it.
fn give_up(edit keeper: Keeper) -> error.Error {
  finish(edit keeper) catch e { Log.line("couldn't record the last changes: {e}") }
  error.other("the folder or its store was moved or removed")
}

// It looks everywhere, since not every change may have been reported.
fn finish(edit keeper: Keeper) {
  tasks.uncanceled(forever, () => {
    keeper.look_everywhere()
    keeper.finish()
  })
}
