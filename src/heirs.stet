// What took a name that a file lost. There are three answers, since they're known in three ways:
// - A look sees the first file to take it. That's the `Heir`, whose date and data can rule out a
//   save.
// - If the name was moved before any look, only events lead to the file that took it: an
//   `UnseenHeir`.
// - The heir may have been saved over in turn, or may not be held. A save is then shown by the
//   path's latest `FreshFile`, which needn't have taken it from anyone.
import bytes { Bytes }
import ./store { FileId }
import ./verdict { Period, is_within }

// It's kept until the loss is judged, which for a backup may be days later.
pub data Heir {
  id: FileId?,  // none if it couldn't be held
  took_name: Period,
  look: Int,              // the one that found it
  early_date: Moment,     // its modification time, as last seen in its first minute with the name
  had_data: Bool = true,  // when it went missing itself. An older ledger doesn't say.
}

// It's worked out for each verdict. `path` is where the name had been moved to.
pub data UnseenHeir { id: FileId, path: Text }

// A newly written file that has just got its path. It has no id if it couldn't be held, and is
// forgotten after two settling times.
pub data FreshFile { id: FileId?, at: Moment }

pub type Heirs {
  last_losers: Map<Text, FileId> = Map(),
  by_loss: Map<(FileId, Text), Heir> = Map(),
}

pub Heirs is Bytes

pub fn Heirs.new() -> Heirs { Heirs {} }

pub fn Heirs.note_loss(edit self, id: FileId, path: Text) {
  claim @is_awaited(id, path)

  _ = @by_loss.swap_remove((id, path))
  @last_losers[path] = id
}

// Whether the next file that's found at a path will be this one's heir.
pub spec fn Heirs.is_awaited(self, id: FileId, path: Text) -> Bool {
  @last_losers.get(path) == id and not @by_loss.has((id, path))
}

// Notes the file that a look has found at a path.
pub fn Heirs.note_holder(edit self, path: Text, holder: Heir) {
  // The first file that's found there becomes the heir, and no later one takes its place.
  claim if (old @last_losers).get(path) is some(loser) and not (old @by_loss).has((loser, path)) {
    @by_loss.get((loser, path)) == holder
  }

  claim every loss, heir in old @by_loss {
    @by_loss.get(loss) is some(kept) and kept.id == heir.id and kept.took_name == heir.took_name
  }

  loser = @last_losers.get(path) else return
  edit heir = @by_loss.get_or_insert((loser, path), holder)
  if heir.id == holder.id and is_within(heir.took_name.until, holder.took_name.until, 1m) {
    heir.early_date = holder.early_date
  }
}

pub fn Heirs.find(self, id: FileId, path: Text) -> Heir? { @by_loss.get((id, path)) }

// `has_data` returns none for an heir of which there's nothing new to say.
pub fn Heirs.note_data(edit self, has_data: fn(FileId) -> Bool?) {
  for _, edit heir in @by_loss {
    heir.had_data = has_data(heir.id else continue) else continue
  }
}

// Returns the files that have taken a name from any file but these.
pub fn Heirs.of_all_but(self, losers: Set<FileId>) -> Set<FileId> {
  Set.of(@by_loss.filter_map((loss, heir) => if losers.has(loss.0) { none } else { heir.id }))
}

// Most names that files are moved from are never taken again.
const longest_vacancy = 1h

// `lost_at` says when a file lost a name, or none if no verdict will depend on that.
pub fn Heirs.tidy(edit self, now: Moment, lost_at: fn(FileId, Text) -> Moment?) {
  @by_loss.retain((loss, _) => lost_at(loss.0, loss.1) is not none)
  @last_losers.retain((path, id) => {
    lost_at(id, path) is some(at) and is_within(at, now, longest_vacancy)
  })
}
