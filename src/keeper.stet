// Keeps the spares and the ledger in step with the watched folder.
part looking, space

import file_details
import io
import system
import unix { Metadata }
import ./acls { Acls }
import ./budget
import ./dismissals { Dismissal }
import ./holder { Holder }
import ./ledger { Finding, Ledger, Subject, Timing, names_add_up }
import ./lost_folders { Access }
import ./names
import ./new_folders { NewFolders }
import ./patterns { Pattern }
import ./store { FileId, Location, Store }
import ./survey
import ./trail { Event }
import ./tree { FolderIdentity, Inode, Sighting }
import ./verdict { Period, Traits }

pub type Keeper {
  pub readonly store: Store,
  pub readonly ledger: Ledger,
  pub readonly timing: Timing,
  keep_free: Size,
  holder: Holder,
  lock: io.Lock,
  last_sweep: Moment,  // Changes that have no event have been seen up to this time.
  folders: Map<Text, FolderIdentity> = Map(),  // as this run last saw them
  new_folders: NewFolders = NewFolders.new(),
  litter_paths: Map<Inode, Text> = Map(),   // No event tells of the old name when a link is made.
  unspared: Set<FileId>,                    // The next look makes these files' spares again.
  dismissals_version: system.Stat? = none,  // when they were last read
  has_unsaved_changes: Bool = true,
  largest_ledger: Size = 0,                     // its size if everything in the folder goes
  failed_precautions: Set<Precaution> = Set(),  // These have been logged already.
  is_behind: Bool = false,                      // It failed to record something when it last tried.
  has_told: Bool = true,                        // Other runs can see whether it is.
}

pub fn Keeper.start(
  location: Location,
  timing: Timing,
  new_budget: Size?,
  keep_free: Size,
  litter: [Pattern],
) -> Keeper {
  var store = Store.create(location)
  lock = store.lock_for_watching() catch e {
    _ = Ledger.load_as_saved(store)  // This fails first if the other watcher is another folder's.
    fail e
  }

  var ledger = Ledger.load_as_saved(store)
  keep_private(store)
  store.move_home() catch e {
    Log.line("a copy of another store could overwrite this one: {e}")
  }

  store = Store.open(location)
  ledger.budget = new_budget else ledger.saved_budget(store)
  if ledger.budget is none {
    Log.line("the budget isn't known, so nothing is dropped for it until you give --budget")
  }

  // If there's no room to save this one, the last mustn't be left to pass for it.
  store.save_budget(ledger.budget) catch _ { store.save_budget(none) }
  ledger.ignore(litter)
  holder = Holder.load(store, ledger.last_id)
  now = Clock.now()
  held = holder.held_ids()
  for id in held { ledger.adopt(id, now) }
  unspared = survey.unspared(ledger, held)

  // An older ledger doesn't tell of its last look, but it was saved just after it.
  last_sweep = ledger.last_look else store.ledger_saved_at() else now
  Keeper { store, ledger, timing, keep_free, holder, lock, last_sweep, unspared }
}

// A failure is no reason to leave the files unprotected.
fn keep_private(store: Store) {
  store.keep_private() catch e { Log.line("the store may be open to other users: {e}") }
}

// Judges the files that have been missing for long enough, keeps to the budget, and saves what has
// changed. Returns false if some of that is left to do soon.
pub fn Keeper.settle(edit self) -> Bool {
  @guard_store(quiet: longest_pause_in_copy)
  @update_store(patience: @timing.settle, wait: 0s) and not @ledger.has_missing()
}

// Like `settle`, for every missing file, since nobody will be watching for one to turn up.
pub fn Keeper.finish(edit self) {
  @guard_store(quiet: 0s)
  if not @update_store(patience: 0s, wait: 10s) {
    Log.line("a restore is under way, so the budget wasn't applied")
  }
}

const longest_pause_in_copy = 1m

// Undoes what copies and `chmod -R` have done to it. After a failure, that's left for next time.
fn Keeper.guard_store(self, quiet: Duration) {
  @store.disarm_copies(quiet) catch e {
    Log.line("can't set aside a store that was copied here: {e}")
  }

  keep_private(@store)
}

// Returns false if another run was using the spares. Litter's go last, or `status` could find them
// missing while they're still recorded.
fn Keeper.update_store(edit self, patience: Duration, wait: Duration) -> Bool {
  claim after Store.save_ledger failed _ { Store.set_behind(is_behind: true) called }
  claim before Store.set_behind(_, is_behind) {
    is_behind or not (Store.save_ledger failed _ or Keeper.judge failed _)
  }

  has_room = @judge_drop_and_save(patience, wait) catch e {
    _ = @release_litter(wait)
    fail e
  }

  is_released = @release_litter(wait)
  if @has_unsaved_changes { @save_or_warn(is_judged: true) }  // That syncs their removal.
  has_room and is_released
}

// Returns whether the budget was applied. What has been judged is saved, whatever fails.
fn Keeper.judge_drop_and_save(edit self, patience: Duration, wait: Duration) -> Bool {
  // Whenever a verdict or the ledger's saving fails, other runs are told so.
  claim after Store.save_ledger failed _ { Store.set_behind(is_behind: true) called }
  claim after Keeper.judge failed _ { Store.set_behind(is_behind: true) called }
  claim before Store.set_behind(_, is_behind) {
    is_behind or not (Store.save_ledger failed _ or Keeper.judge failed _)
  }

  @judge(patience) catch e {
    @save_or_warn(is_judged: false)
    fail e
  }

  has_room = @apply_budget(wait) catch e {
    @save_or_warn(is_judged: true)
    fail e
  }

  @save_or_warn(is_judged: true)
  has_room
}

// Saves the ledger, and warns other runs if that fails or if it lacks a verdict that's due. Saving
// may use the reserve, which is taken again as soon as there's space.
fn Keeper.save_or_warn(edit self, is_judged: Bool) {
  @write_ledger() catch e {
    @set_behind(true)
    @take_precaution(:reserve)
    fail e
  }

  @set_behind(not is_judged)
  @take_precaution(:reserve)
  @take_precaution(:budget_file)
}

fn Keeper.set_behind(edit self, is_behind: Bool) {
  @is_behind = is_behind
  @has_told = true
  @store.set_behind(is_behind) catch e {
    Log.line("can't tell other runs what's recorded: {e}")
    @has_told = false
  }
}

// After a failure, it mustn't rest while a deletion could go both unlisted and unreported.
pub fn Keeper.can_rest(self) -> Bool {
  if @is_behind { @has_told } else { not @ledger.has_missing() }
}

fn Keeper.write_ledger(edit self) {
  if not @has_unsaved_changes { return }
  @ledger.tidy(Clock.now())
  @new_folders.tidy(Clock.now())

  // A folder that has gone may yet be recognized under another name.
  @folders.retain((path, _) => {
    @ledger.entries.has(path) or @ledger.lost_folders.access(path) is not none
  })

  contents = @ledger.encode()
  @largest_ledger = contents.size + @ledger.most_growth()

  // It comes first, so that there's room to lose any file that's recorded.
  @take_precaution(:reserve)
  @store.save_ledger(contents)
  @has_unsaved_changes = false
}

// The store works without these, until the disk fills or the ledger is lost.
table Precaution | warning: LogLine {
  reserve        | "can't reserve room for a full disk"
  budget_file    | "the budget wouldn't outlast the ledger"
}

// A failure is logged only once, however often it's tried before it works.
fn Keeper.take_precaution(edit self, precaution: Precaution) {
  {
    match precaution {
      :reserve => {
        most_dismissals = dismissals.most_bytes(@ledger.records.size + @ledger.incidents.size)
        @store.keep_reserve(@largest_ledger, most_dismissals)
      }
      :budget_file => @store.save_budget(@ledger.budget)
    }
  } catch e {
    if not @failed_precautions.has(precaution) { Log.line("{precaution.warning}: {e}") }
    @failed_precautions.add(precaution)
    return
  }

  _ = @failed_precautions.swap_remove(precaution)
}

fn Keeper.judge(edit self, patience: Duration) {
  if not @ledger.has_missing() { return }
  @has_unsaved_changes = true
  @ledger.examine_missing_heirs(file => traits_of(@store, file))
  judgment = @ledger.judge_missing(
    @timing,
    patience,
    Clock.now(),
    file => traits_of(@store, file),
    (path, other) => tree.is_same_folder(@folders.get(path), @folders.get(other)),
  )
  var counts = Map<Int, Int>()
  for incident in judgment.joined { counts.increment(incident) }
  for incident, count in counts { Log.line("incident {incident}: {count} gone") }
  if judgment.failure is some(cause) { fail cause }
}

// Returns none if the file has gone, or is in a folder that can't be read.
fn traits_of(store: Store, file: Subject) -> Traits? {
  found = match file {
    :spare(id) => store.spare(id)
    :path(path) => details_at(store, path)
    :name_of(id, path) => {
      named = try details_at(store, path)
      if Inode.of(named) == Inode.of(try store.spare(id)) { some(named) } else { none }
    }
  }

  details = try found
  Traits {
    modified: details.modified.moment(),
    has_data: details.kind is :file and details.size > 0,
  }
}

fn details_at(store: Store, path: Str) -> Metadata? {
  file_details.metadata_in(store.top, path) catch e {
    if not tree.means_absent(e.reason) and e.reason is not :denied { fail e }
    none
  }
}
