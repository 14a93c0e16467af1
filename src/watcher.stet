// The event loop. An event says where to look and not what's there, since the disk may have changed
// again by the time that it's read.
import error
import tasks
import ./dismissals
import ./inbox { News }
import ./keeper { Keeper }
import ./store { Store }

// Some changes have no event, such as a new mount or a write from another machine.
const sweep_interval = 1h

// How often to check that no spare has been removed.
const spare_check_interval = 1m

// How often to check for dismissals, since the store has no events.
const dismissal_check_interval = 1s

// How often to take stock when nothing is happening.
const idle_interval = 1m

// How often to look through the whole folder while the system can't report changes.
const polling_interval = 10s

// A folder's removal is saved after this long a pause, since a later run may find no sign of it.
const lull = 100ms

// Watches until the task is canceled.
pub fn watch(edit keeper: Keeper) {
  // All that it changes is its own store.
  claim never uses files except [
    files.read,
    Store.keep_private,
    Store.disarm_copies,
    Store.add_spare,
    Store.remove_spare,
    Store.save_ledger,
    Store.save_budget,
    Store.keep_reserve,
    dismissals.sync,
    Store.lock_spares,
    Store.set_behind,
  ]

  folder = keeper.store.location.folder

  // The watch begins before the first look, so that no file can arrive unseen between the two.
  var events = inbox.open(folder, keeper.ledger.ignoring) catch e {
    if e.reason is not :too_many { fail e }
    fail error.other("there are too many folders to watch. Raise fs.inotify.max_user_watches")
  }

  keeper.look_everywhere()
  var next_settling = settle(edit keeper), next_sweep = Clock.monotonic() + sweep_interval
  var next_spare_check = Clock.monotonic() + spare_check_interval
  var next_dismissal_check = Clock.monotonic() + dismissal_check_interval
  Log.line("watching {keeper.store.top.name}")

  var has_folder_gone = false  // since the ledger was saved
  while not tasks.is_canceled() {
    deadline = if has_folder_gone {
      min(next_settling, Clock.monotonic() + lull)
    } else {
      next_settling
    }

    next_chore = min(deadline, next_spare_check)
    news = inbox.read(edit events, min(next_chore, next_dismissal_check)) catch e {
      if e.reason is :closed { fail give_up(edit keeper) }
      Log.line("can't follow changes, so looking through the whole folder: {e}")
      wait_to_poll(keeper)
      News { paths: Set.of([""]) }
    }

    now = Clock.monotonic()
    var has_dismissals = false
    if now >= next_dismissal_check {
      next_dismissal_check = now + dismissal_check_interval
      has_dismissals = keeper.has_new_dismissals()

      // The check alone doesn't count as a look, whose time goes into verdicts.
      if not has_dismissals and news.paths.is_empty() and now < next_chore { continue }
    }

    keeper.look_at(news.paths, news.events)
    if now >= next_spare_check {
      if keeper.replace_missing_spares() { next_settling = now }  // That syncs the new ones.
      next_spare_check = now + spare_check_interval
    }

    is_sweep_due = now >= next_sweep
    if is_sweep_due {
      keeper.look_everywhere()
      next_sweep = now + sweep_interval
    }

    if is_sweep_due or not news.paths.is_empty() {
      next_settling = min(next_settling, Clock.monotonic() + keeper.timing.settle)
    }

    if news.has_folder_gone() { has_folder_gone = true }
    if has_dismissals { next_settling = now }
    if has_dismissals or now >= deadline {
      if now >= next_settling or keeper.ledger.has_missing() { next_settling = settle(edit keeper) }
      has_folder_gone = false
    }
  }

  // Some events may still be unread.
  news = tasks.uncanceled(forever, () => inbox.read(edit events, Clock.monotonic())) catch e {
    Log.line("can't follow the last changes: {e}")
    News {}
  }

  keeper.look_at(news.paths, news.events)
  finish(edit keeper)
}

// A dismissal cuts the wait short.
fn wait_to_poll(keeper: Keeper) {
  end = Clock.monotonic() + polling_interval
  while Clock.monotonic() < end {
    if tasks.sleep(dismissal_check_interval) is not :woke or keeper.has_new_dismissals() { return }
  }
}

// Returns when to do it again. A failure, as on a full disk, is no reason to stop making spares.
fn settle(edit keeper: Keeper) -> MonotonicTime {
  claim if fails { Store.is_in_place returned false }

  is_in_place = keeper.store.is_in_place() catch e {
    Log.line("can't check that the store is in place: {e}")
    true
  }

  if not is_in_place { fail give_up(edit keeper) }
  can_rest = tasks.uncanceled(forever, () => keeper.settle()) catch e {
    Log.line("will try again: {e}")
    keeper.can_rest()
  }

  Clock.monotonic() + if can_rest { idle_interval } else { keeper.timing.settle }
}

// Records what went with the folder, if the store has outlasted it.
fn give_up(edit keeper: Keeper) -> error.Error {
  finish(edit keeper) catch e { Log.line("couldn't record the last changes: {e}") }
  error.other("the folder or its store was moved or removed")
}

// It looks everywhere, since not every change may have been reported.
fn finish(edit keeper: Keeper) {
  tasks.uncanceled(forever, () => {
    _ = keeper.replace_missing_spares()
    keeper.look_everywhere()
    keeper.finish()
  })
}
