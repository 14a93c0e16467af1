// Older releases kept a store's files in the hidden folder itself. Such a store is moved to a home
// in two steps, and is whole wherever that's stopped: its saved files go first, and its spares
// last.
import file_details
import io
import ./reserve { Saved }

// This is their path from the hidden folder.
pub const spares = "spares"

// Whether a hidden folder that has these names holds an older store.
pub fn is_among(found: [Text]) -> Bool { found.has(spares) or found.has(Saved.ledger.file_name) }

// This is the first step, once the draft has been renamed.
pub fn link_saved_files(hidden: io.Folder, draft: Str) {
  for saved in Saved.all {
    name = saved.file_name
    if hidden.exists(name) {
      file_details.make_hard_link_in(hidden, name, "{draft}/{name}")
    }
  }

  hidden.sync(draft)
}

// Whether a home has had only the first step.
pub fn is_half_moved(hidden: io.Folder, home: Str) -> Bool {
  not hidden.exists("{home}/spares") and hidden.exists(spares)
}

pub fn finish_move(hidden: io.Folder, home: Str) {
  for saved in Saved.all {
    hidden.remove(saved.file_name)
    move_into(hidden, home, [saved.first, saved.second])
  }

  hidden.rename(spares, "{home}/spares")
}

// Gathers one that was copied in with another folder.
pub fn set_aside(hidden: io.Folder, place: Str) {
  hidden.make_folders(place, mode: 0o700)
  for saved in Saved.all {
    move_into(hidden, place, [saved.file_name, saved.first, saved.second])
  }

  move_into(hidden, place, [spares])
}

fn move_into(hidden: io.Folder, place: Str, files: [Str]) {
  for file in files {
    if hidden.exists(file) { hidden.rename(file, "{place}/{file}") }
  }
}
