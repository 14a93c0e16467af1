// The folders that were made in the last minute. A save may set the original aside in one.
import ./trail { Event }
import ./verdict { is_within }

data Making { heard: Moment, is_sure: Bool }

pub type NewFolders { folders: Map<Text, Making> = Map() }

pub fn NewFolders.new() -> NewFolders { NewFolders {} }

const newly_made = 1m

pub fn NewFolders.note(edit self, event: Event, now: Moment) {
  if event is :folder_made(path, is_sure) { @folders[path] = Making { heard: now, is_sure } }
  if event is :moved_here(path, _) { _ = @folders.swap_remove(path) }
}

// `created` is the disk's own word, in nanoseconds, since an event may be heard late.
pub fn NewFolders.has(self, path: Str, created: Int?, now: Moment) -> Bool {
  making = @folders.get(path) else return false
  is_within(making.heard, now, newly_made) and match created {
    some(nanoseconds) => is_within(Moment.from_ms(nanoseconds / 1_000_000), now, newly_made)
    none => making.is_sure
  }
}

pub fn NewFolders.tidy(edit self, now: Moment) {
  @folders.retain((_, making) => is_within(making.heard, now, newly_made))
}

// The simulated disk doesn't say when a folder was made.
test "the disk's time of creation outweighs an event's" {
  now = Moment.from_seconds(1_800_000_000)
  var folders = NewFolders.new()
  folders.note(:folder_made("a", each(true, false)), now)
  expect folders.has("a", (now - 59s).ms() * 1_000_000, now)
  expect not folders.has("a", (now - 61s).ms() * 1_000_000, now)
}
