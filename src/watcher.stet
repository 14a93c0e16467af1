// The event loop. An event only says where to look, since the disk may have changed again by the
// time that it's read.
import error
import file_watch { TreeWatch }
import io
import system
import tasks
import ./keeper { Keeper }
import ./store { Store }
import ./tree

// Some changes have no event, such as a new mount or a write from another machine.
const sweep_interval = 1h

// How often to take stock when nothing is happening.
const idle_interval = 1m

// How often to look through the whole folder while the system can't report changes.
const polling_interval = 10s

const everywhere: Set<Text> = Set.of([""])

// Watches until the task is canceled.
pub fn watch(edit keeper: Keeper) {
  // All that it changes is its own store.
  claim never uses files except [
    files.read,
    Store.add_spare,
    Store.remove_spare,
    Store.save_ledger,
    Store.lock_spares,
  ]

  folder = keeper.store.location.folder

  // The watch begins before the first look, so that no file can arrive unseen between the two.
  var events = file_watch.watch_tree(folder, [tree.store_name]) catch e {
    if e.reason is not :too_many { fail e }
    fail error.other("there are too many folders to watch. Raise fs.inotify.max_user_watches")
  }

  keeper.look_everywhere()
  var next_settling = settle(edit keeper), next_sweep = Clock.monotonic() + sweep_interval
  Log.line("watching {keeper.store.top.name}")

  while not tasks.is_canceled() {
    var paths = changed_paths(edit events, next_settling) catch e {
      if e.reason is :closed { fail give_up(edit keeper) }
      Log.line("can't follow changes, so looking through the whole folder: {e}")
      _ = tasks.sleep(polling_interval)
      everywhere
    }

    now = Clock.monotonic()
    if now >= next_sweep {
      paths.add("")
      next_sweep = now + sweep_interval
    }

    if not paths.is_empty() {
      keeper.look_at(paths)
      next_settling = min(next_settling, Clock.monotonic() + keeper.timing.settle)
    }

    if now >= next_settling { next_settling = settle(edit keeper) }
  }

  finish(edit keeper)
}

// Waits for changes until the deadline, and returns the paths to look at. Fails with `closed` if
// the folder itself has gone.
fn changed_paths(edit events: TreeWatch, deadline: MonotonicTime) -> Set<Text> {
  // Events are read even past the deadline, since one may show that a missing file was saved.
  patience = max(deadline - Clock.monotonic(), 10ms)
  changes = tasks.limit_waits(patience, () => events.next())
  var paths = Set<Text>()
  for change in changes else [] {
    match change.kind {
      :created | :removed | :moved_away | :moved_here | :metadata_changed | :unreadable => {
        paths.add(system.decode_file_name(change.name))
      }
      :events_lost => paths.add("")
      :watch_ended => fail io.Error { path: "", reason: :closed }
      :written | :closed_after_write => {}  // The spare has the same data.
    }
  }

  paths
}

// Returns when to do it again. A failure, as on a full disk, is no reason to stop making spares.
fn settle(edit keeper: Keeper) -> MonotonicTime {
  if not keeper.store.is_in_place() { fail give_up(edit keeper) }
  is_done = tasks.uncanceled(forever, () => keeper.settle()) catch e {
    Log.line("will try again: {e}")
    return Clock.monotonic() + idle_interval
  }

  Clock.monotonic() + if is_done { idle_interval } else { keeper.timing.settle }
}

// Records what went with the folder, if the store has outlasted it.
fn give_up(edit keeper: Keeper) -> error.Error {
  finish(edit keeper) catch e { Log.line("couldn't record the last changes: {e}") }
  error.other("the folder or its store was moved or removed")
}

// It looks everywhere, since any number of events may still be unread.
fn finish(edit keeper: Keeper) {
  tasks.uncanceled(forever, () => {
    keeper.look_everywhere()
    keeper.finish()
  })
}
