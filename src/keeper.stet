// Keeps the spares and the ledger in step with the watched folder.
import io
import system
import ./holder { Holder }
import ./ledger { Access, Finding, Ledger, Timing }
import ./names
import ./store { Store }
import ./tree { Inode, Sighting }

pub type Keeper {
  pub readonly store: Store,
  pub readonly ledger: Ledger,
  pub readonly timing: Timing,
  holder: Holder,
  lock: io.Lock,
  has_unsaved_changes: Bool = true,
}

pub fn Keeper.start(take store: Store, timing: Timing) -> Keeper {
  lock = store.lock_for_watching()
  var ledger = Ledger.load(store)
  holder = Holder.load(store, ledger.last_id)
  now = Clock.now()
  for id in holder.held_ids() { ledger.adopt(id, now) }
  Keeper { store, ledger, timing, holder, lock }
}

pub fn Keeper.look_everywhere(edit self) { @look_at(Set.of([""])) }

// Holds every file at or below these paths, and notes which names have gone from there.
pub fn Keeper.look_at(edit self, paths: Set<Text>) {
  scopes = paths.keys().filter(path => not names.is_below_any(path, paths))
  var found = List<(Text, Finding)>()
  for scope in scopes {
    for (path, sighting) in tree.explore(@store.top, scope) {
      finding = @hold(path, sighting) else continue
      if finding is :unheld(reason) | :unreadable(reason) and not @ledger.problems.has(path) {
        Log.line("not protected: {path}: {system.unquoted_line(reason)}")
      }

      found.push((path, finding))
    }
  }

  @ledger.update(scopes, found, Clock.now())
  @has_unsaved_changes = true
}

// Returns none if the file has gone since it was seen.
fn Keeper.hold(edit self, path: Str, sighting: Sighting) -> Finding? {
  match sighting {
    :file(details) => {
      id = @holder.hold(@store, path, Inode.of(details)) catch e { return :unheld("{e.reason}") }
      :file(try id, details.modified.moment())
    }
    :folder(details) =>
      :folder(Access { mode: details.mode, user: details.user, group: details.group })
    :unreadable(reason) => :unreadable("{reason}")
  }
}

// Judges the files that have been missing for long enough, and saves what has changed.
pub fn Keeper.settle(edit self) { @take_stock(patience: @timing.settle) }

// Like `settle`, for every missing file, since nobody will be watching for one to turn up.
pub fn Keeper.finish(edit self) { @take_stock(patience: 0s) }

fn Keeper.take_stock(edit self, patience: Duration) {
  if @ledger.has_missing() { @judge(patience) }
  if @has_unsaved_changes { @ledger.save(@store) }
  @has_unsaved_changes = false
}

fn Keeper.judge(edit self, patience: Duration) {
  @has_unsaved_changes = true
  var counts = Map<Int, Int>()
  for incident in @ledger.judge_missing(@timing, patience, Clock.now()) {
    counts.increment(incident)
  }

  for incident, count in counts { Log.line("incident {incident}: {count} gone") }
}
