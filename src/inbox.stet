// Reads the system's events.
import file_watch { TreeWatch }
import io
import system
import tasks
import unix { Change }
import ./patterns { Pattern }
import ./trail { Event }
import ./tree

pub type Inbox {
  watch: TreeWatch,
  unwatched: List<Pattern> = [],  // for the folders that there are no watches to spare for
}

// Ignored folders are watched too if they can be, since a held file may be moved into one.
pub fn open(folder: Path, litter: [Pattern]) -> Inbox {
  whole = file_watch.watch_tree(folder, [tree.store_name]) catch e {
    if e.reason is not :too_many or litter.is_empty() { fail e }
    Log.line("there are too many folders to watch, so the ignored ones aren't")
    watch = file_watch.watch_tree_filtered(folder, [tree.store_name], (path, is_folder) => {
      is_unwatched(litter, path, is_folder)
    })

    return Inbox { watch, unwatched: litter }
  }

  Inbox { watch: whole }
}

fn is_unwatched(unwatched: [Pattern], path: [u8], is_folder: Bool) -> Bool {
  is_folder and patterns.choose(unwatched, system.decode_file_name(path))
}

// The paths to look at, and what a look there may no longer show.
pub data News { paths: Set<Text> = Set(), events: List<Event> = [] }

pub fn News.has_folder_gone(self) -> Bool {
  @events.any(event => event is :folder_removed(_) | :moved_away(_, _, true))
}

// Waits for changes until the deadline. Fails with `closed` if the folder itself has gone.
pub fn read(edit events: Inbox, deadline: MonotonicTime) -> News {
  var changes = read_changes(edit events, deadline), news = News {}
  put_in_order(edit changes)
  for change in changes {
    path = system.decode_file_name(change.name)
    match change.kind {
      :created => if change.is_folder {
        news.events.push(:folder_made(path, not change.was_listed))
      } else if not change.was_listed {
        news.events.push(:file_made(path))  // One that was only listed may have come at any time.
      }
      :metadata_changed | :unreadable | :events_lost => {}
      :removed =>
        news.events.push(if change.is_folder { :folder_removed(path) } else { :file_removed(path) })
      :moved_away => news.events.push(:moved_away(path, change.move_id, change.is_folder))
      :moved_here => news.events.push(:moved_here(path, change.move_id))
      :watch_ended => fail io.Error { path: "", reason: :closed }
      :written | :closed_after_write => continue  // The spare has the same data.
    }

    news.paths.add(if change.kind is :events_lost { "" } else { path })
  }

  news
}

// When a folder is renamed over another, the watch reports its arrival, then the other's removal,
// and then a creation. In that order, it would seem that the newcomer had been removed.
fn put_in_order(edit changes: List<Change>) {
  for at in 2..changes.size {
    if changes[at - 2..=at] is [first, second, third]
        and (first.kind, second.kind, third.kind) is (:moved_here, :removed, :created)
        and first.name == second.name
        and second.name == third.name {
      changes.swap(at - 2, at - 1)
      changes[at].was_listed = true  // The folder was only found there, and not made.
    }
  }
}

// Events are read even past a deadline, since one may show what became of a missing file.
const least_patience = 10ms

// A backlog comes in batches of at least this many changes.
const large_batch = 200

// That's enough for the kernel's usual queue of 16,384, and a flood can't put off a look for ever.
const most_batches = 100

// Waits for changes until the deadline. It reads all of a backlog, since a look sees the results of
// all of it.
fn read_changes(edit events: Inbox, deadline: MonotonicTime) -> List<Change> {
  patience = max(deadline - Clock.monotonic(), least_patience)

  // If the watcher was suspended past the deadline, its wait ends with the events still unread.
  var batch = next_batch(edit events, patience)
  if batch.is_empty() { batch = next_batch(edit events, least_patience) }
  var changes = copy batch
  for _ in 1..most_batches {
    if batch.size < large_batch { break }
    batch = next_batch(edit events, least_patience)
    changes.extend(batch)
  }

  changes
}

fn next_batch(edit events: Inbox, patience: Duration) -> List<Change> {
  tasks.limit_waits(patience, () => events.next()) else []
}

fn Inbox.next(edit self) -> List<Change>? {
  if @unwatched.is_empty() { return @watch.next() }
  unwatched = @unwatched
  @watch.next_skipping((path, is_folder) => is_unwatched(unwatched, path, is_folder))
}
