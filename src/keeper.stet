// Keeps the spares and the ledger in step with the watched folder.
import file_details
import io
import system
import unix { Metadata }
import ./acls { Acls }
import ./budget
import ./dismissals { Dismissal }
import ./holder { Holder }
import ./ledger { Finding, Ledger, Subject, Timing, names_add_up }
import ./lost_folders { Access }
import ./names
import ./new_folders { NewFolders }
import ./patterns { Pattern }
import ./store { FileId, Location, Store }
import ./survey
import ./trail { Event }
import ./tree { FolderIdentity, Inode, Sighting }
import ./verdict { Period, Traits }

pub type Keeper {
  pub readonly store: Store,
  pub readonly ledger: Ledger,
  pub readonly timing: Timing,
  keep_free: Size,
  holder: Holder,
  lock: io.Lock,
  last_sweep: Moment,  // Changes that have no event have been seen up to this time.
  folders: Map<Text, FolderIdentity> = Map(),  // as this run last saw them
  new_folders: NewFolders = NewFolders.new(),
  litter_paths: Map<Inode, Text> = Map(),   // No event tells of the old name when a link is made.
  unspared: Set<FileId>,                    // The next look makes these files' spares again.
  dismissals_version: system.Stat? = none,  // when they were last read
  has_unsaved_changes: Bool = true,
  largest_ledger: Size = 0,  // its size if everything in the folder goes
  has_reserve: Bool = true,
  has_budget_file: Bool = true,
  is_behind: Bool = false,  // It failed to record something when it last tried.
  has_told: Bool = true,    // Other runs can see whether it is.
}

pub fn Keeper.start(
  location: Location,
  timing: Timing,
  new_budget: Size?,
  keep_free: Size,
  litter: [Pattern],
) -> Keeper {
  var store = Store.create(location)
  lock = store.lock_for_watching() catch e {
    _ = Ledger.load_as_saved(store)  // This fails first if the other watcher is another folder's.
    fail e
  }

  var ledger = Ledger.load_as_saved(store)
  keep_private(store)
  store.move_home() catch e {
    Log.line("a copy of another store could overwrite this one: {e}")
  }

  store = Store.open(location)
  match new_budget else ledger.saved_budget(store) {
    some(bytes) => ledger.set_budget(bytes)
    none => Log.line("the budget isn't known, so nothing is dropped for it until you give --budget")
  }

  // If there's no room to save this one, the last mustn't be left to pass for it.
  store.save_budget(ledger.known_budget()) catch _ { store.save_budget(none) }
  ledger.ignore(litter)
  holder = Holder.load(store, ledger.last_id)
  now = Clock.now()
  held = holder.held_ids()
  for id in held { ledger.adopt(id, now) }
  unspared = survey.unspared(ledger, held)

  // An older ledger doesn't tell of its last look, but it was saved just after it.
  last_sweep = ledger.last_look else store.ledger_saved_at() else now
  Keeper { store, ledger, timing, keep_free, holder, lock, last_sweep, unspared }
}

// A failure is no reason to leave the files unprotected.
fn keep_private(store: Store) {
  store.keep_private() catch e { Log.line("the store may be open to other users: {e}") }
}

// Finds the changes that no event has told of.
pub fn Keeper.look_everywhere(edit self) {
  since = replace(edit @last_sweep, Clock.now())
  @look(Set.of([""]), since)
}

// Looks where events say that something has changed since the last look, which may be nowhere.
pub fn Keeper.look_at(edit self, paths: Set<Text>, events: [Event]) {
  for event in events { @note(event, Clock.now()) }
  @ledger.note_order(events)
  @look(paths, since: @ledger.last_look else @last_sweep)
  @ledger.note_moves_from_litter(events, Clock.now())
}

fn Keeper.note(edit self, event: Event, now: Moment) {
  @ledger.note(event, now)
  @new_folders.note(event, now)
  :moved_here(path, move) = event else return
  folder = names.split(path).0
  if @new_folders.has(folder, @folders.get(folder)?.created, now) {
    @ledger.note(:into_new_folder(move), now)
  }
}

// Replaces the spares that someone has removed, which no event tells of. Returns whether any were.
pub fn Keeper.replace_missing_spares(edit self) -> Bool {
  held = @store.spare_ids() catch e {
    Log.line("can't check the spares: {e}")
    return false
  }

  @unspared = survey.unspared(@ledger, held)
  if @unspared.is_empty() { return false }
  @look_at(Set.of(@ledger.paths_of(@unspared)), [])
  true
}

// Holds every file at or below these paths, and notes which names have gone from there.
fn Keeper.look(edit self, paths: Set<Text>, since: Moment) {
  // An ignored path gets a spare only in place of one that a sheltered file has lost.
  claim before Store.add_spare(_, _, path) {
    not (old @ledger).ignores(path) or (old @ledger).file_at(path) is not none
  }

  @ledger.last_look = Clock.now()
  if paths.is_empty() { return }

  scopes = @scopes_for(paths)
  missing_spares = @unspared.size
  var found = List<(Text, Finding)>(), store_paths = Set<Text>()
  var linked_litter = List<(Text, Inode)>()
  if paths.has("") { @litter_paths = Map() }
  for scope in scopes {
    for (path, sighting) in tree.explore(@store.top, scope) {
      // If the store has been renamed, its spares mustn't pass for files that have come back.
      if sighting is :folder(details) and @store.own_folders.has(Inode.of(details)) {
        store_paths.add(path)
      }

      if store_paths.has(path) or names.is_below_any(path, store_paths) { continue }
      if @ledger.ignores(path) and @unspared_at(path) is none {
        if @find_sheltered(path, sighting) is some(finding) {
          found.push((path, finding))
        } else if sighting is :file(file) {
          @litter_paths[Inode.of(file)] = path
          if file.links > 1 { linked_litter.push((path, Inode.of(file))) }
        }

        continue
      }

      if sighting is :file(file) and @ignored_name_of(file) is some(other) {
        linked_litter.push((other, Inode.of(file)))
      }

      finding = @hold(path, sighting) else continue
      if finding is :unheld(reason, _) | :unreadable(reason) and not @ledger.problems.has(path) {
        Log.line("not protected: {path}: {system.unquoted_line(reason)}")
      }

      found.push((path, finding))
    }
  }

  made = missing_spares - replace(edit @unspared, Set()).size
  if made > 0 {
    Log.line("made {made} missing {if made == 1 { "spare" } else { "spares" }} again")
  }

  held_litter =
    linked_litter.filter_map(((path, inode)) => (try @holder.last_id_of(inode), copy path))
  if not @ledger.incidents.is_empty() {
    var ids = found.filter_map(((_, finding)) => if finding is :file(id, _) { id } else { none })
    ids.extend(held_litter.map(((id, _)) => id))
    @ledger.note_returns(ids, path => tree.has_folder(@store.top, path))
  }

  @ledger.update(scopes, found, Period { since, until: Clock.now() })
  when: Moment? = if paths.has("") { none } else { Clock.now() }
  for (id, path) in held_litter { @ledger.note_ignored_name(id, path, when) }
  @has_unsaved_changes = true
}

// Returns what keeps a sheltered file recorded, if one is at this ignored path or may be below it.
fn Keeper.find_sheltered(self, path: Text, sighting: Sighting) -> Finding? {
  match sighting {
    :file(file) => {
      id = try @ledger.file_at(path)
      if @holder.last_id_of(Inode.of(file)) == id {
        :file(id, file.modified.moment())
      } else {
        none
      }
    }
    :unreadable(reason) if @ledger.has_paths_in(path) => :unreadable("{reason}")
    :unreadable(_) | :folder(_) => none
  }
}

// Returns none if there's any doubt. The next look through the whole folder finds such a name.
fn Keeper.ignored_name_of(self, file: Metadata) -> Text? {
  if file.links <= 1 { return none }
  path = try @litter_paths.get(Inode.of(file))
  other = try (details_at(@store, path) catch _ { none })
  if Inode.of(other) == Inode.of(file) { path } else { none }
}

// A path may be inside a store that has moved, and only a look from the top can tell.
fn Keeper.scopes_for(self, paths: Set<Text>) -> List<Text> {
  is_in_place = @store.is_in_place() catch _ { true }  // The watcher logs that as it takes stock.
  if is_in_place {
    paths.keys().filter(path => not names.is_below_any(path, paths))
  } else {
    [""]
  }
}

// The look itself finds a folder that has gone or can't be read. It keeps the ACLs that it had.
fn Keeper.examine_folder(edit self, path: Text, details: Metadata) -> Access {
  found: Acls = {
    folder = @store.top.subfolder(path)
    @recognize_folder(path, folder)
    Acls.seen(Box.of(acls.read(folder)))
  } catch _ {
    if @ledger.entries.get(path) is some(:folder(known)) { known.acls } else { :unreadable }
  }

  Access { mode: details.mode, user: details.user, group: details.group, acls: found }
}

// Notices a folder that has taken another's place, in case the events that tell of it were lost.
fn Keeper.recognize_folder(edit self, path: Text, folder: io.Folder) {
  identity = tree.identify(folder) catch _ { return }
  if @folders.get(path) is some(known) and known != identity {
    @ledger.note(:folder_vanished(path), Clock.now())
  }

  @folders[path] = identity
}

// Returns none if the file has gone since it was seen.
fn Keeper.hold(edit self, path: Str, sighting: Sighting) -> Finding? {
  match sighting {
    :file(details) => {
      modified = details.modified.moment()
      old_id = @unspared_at(path)
      held = @holder.hold(@store, path, Inode.of(details), old_id) catch e {
        // A recorded file stays so, and the next check of the spares tries it again.
        if old_id is not none { return :unreadable("{e.reason}") }
        return :unheld("{e.reason}", modified)
      }

      id = try held
      if id == old_id { _ = @unspared.swap_remove(id) }
      :file(id, modified)
    }
    :folder(details) => :folder(@examine_folder(path, details))
    :unreadable(reason) => :unreadable("{reason}")
  }
}

// A file keeps its id when its spare is made again, or it would pass for one that had just arrived.
fn Keeper.unspared_at(self, path: Str) -> FileId? {
  if @unspared.is_empty() { return none }
  id = try @ledger.file_at(path)
  if @unspared.has(id) { id } else { none }
}

// Judges the files that have been missing for long enough, keeps to the budget, and saves what has
// changed. Returns false if some of that is left to do soon.
pub fn Keeper.settle(edit self) -> Bool {
  @disarm_copies(quiet: longest_pause_in_copy)
  @catch_up(patience: @timing.settle, wait: 0s) and not @ledger.has_missing()
}

// Like `settle`, for every missing file, since nobody will be watching for one to turn up.
pub fn Keeper.finish(edit self) {
  @disarm_copies(quiet: 0s)
  if not @catch_up(patience: 0s, wait: 10s) {
    Log.line("a restore is under way, so the budget wasn't applied")
  }
}

const longest_pause_in_copy = 1m

// After a failure, they're left for next time.
fn Keeper.disarm_copies(self, quiet: Duration) {
  @store.disarm_copies(quiet) catch e {
    Log.line("can't set aside a store that was copied here: {e}")
  }
}

// Litter's spares go last, or `status` could find them missing while they're still recorded.
fn Keeper.catch_up(edit self, patience: Duration, wait: Duration) -> Bool {
  claim after Store.save_ledger failed _ { Store.set_behind(is_behind: true) called }
  claim before Store.set_behind(_, is_behind) {
    is_behind or not (Store.save_ledger failed _ or Keeper.judge failed _)
  }

  has_room = @take_stock(patience, wait) catch e {
    _ = @release_litter(wait)
    fail e
  }

  is_released = @release_litter(wait)
  if @has_unsaved_changes { @record(is_complete: true) }  // That syncs their removal.
  has_room and is_released
}

// Returns false if another run is using the spares. After a failure, they're left for next time.
fn Keeper.release_litter(edit self, wait: Duration) -> Bool {
  claim before Store.remove_spare(_, id) {
    (old @ledger).records.get(id)?.state == :ignored and Store.lock_spares returned _
  }

  claim if names_add_up(old @ledger.entries, old @ledger.records) {
    names_add_up(@ledger.entries, @ledger.records)
  }

  litter = @ledger.ignored_files()
  if litter.is_empty() { return true }
  _lock = @store.lock_spares(wait) catch e {
    if e.reason is :busy { return false }
    Log.line("ignored files still have spares: {e}")
    return true
  }

  var released = List<FileId>()
  for id in litter {
    invariant every done in released { litter.has(done) }

    @holder.release(@store, id) catch e {
      Log.line("an ignored file still has a spare: {e}")
      continue
    }

    released.push(id)
  }

  @ledger.forget(released)
  if not released.is_empty() { @has_unsaved_changes = true }
  true
}

// Returns whether the budget was applied. A deletion is recorded even if that fails.
fn Keeper.take_stock(edit self, patience: Duration, wait: Duration) -> Bool {
  // Whenever a verdict or the ledger's saving fails, other runs are told so.
  claim after Store.save_ledger failed _ { Store.set_behind(is_behind: true) called }
  claim after Keeper.judge failed _ { Store.set_behind(is_behind: true) called }
  claim before Store.set_behind(_, is_behind) {
    is_behind or not (Store.save_ledger failed _ or Keeper.judge failed _)
  }

  keep_private(@store)
  @judge(patience) catch e {
    @record(is_complete: false)
    fail e
  }

  has_room = @apply_budget(wait) catch e {
    @record(is_complete: true)
    fail e
  }

  @record(is_complete: true)
  has_room
}

// Saves the ledger, and tells other runs if that fails or if it lacks a verdict that's due. Saving
// may use the reserve, which is taken again as soon as there's space.
fn Keeper.record(edit self, is_complete: Bool) {
  @save() catch e {
    @set_behind(true)
    @keep_reserve()
    fail e
  }

  @set_behind(not is_complete)
  @keep_reserve()
  @keep_budget_file()
}

// The ledger has the budget too, so the store works without this file until that's lost.
fn Keeper.keep_budget_file(edit self) {
  @store.save_budget(@ledger.known_budget()) catch e {
    if @has_budget_file { Log.line("the budget wouldn't outlast the ledger: {e}") }
    @has_budget_file = false
    return
  }

  @has_budget_file = true
}

fn Keeper.set_behind(edit self, is_behind: Bool) {
  @is_behind = is_behind
  @has_told = true
  @store.set_behind(is_behind) catch e {
    Log.line("can't tell other runs what's recorded: {e}")
    @has_told = false
  }
}

// After a failure, it mustn't rest while a deletion could go both unlisted and unreported.
pub fn Keeper.can_rest(self) -> Bool {
  if @is_behind { @has_told } else { not @ledger.has_missing() }
}

fn Keeper.save(edit self) {
  if not @has_unsaved_changes { return }
  @ledger.tidy(Clock.now())
  @new_folders.tidy(Clock.now())

  // A folder that has gone may yet be recognized under another name.
  @folders.retain((path, _) => {
    @ledger.entries.has(path) or @ledger.lost_folders.access(path) is not none
  })

  contents = @ledger.encode()
  @largest_ledger = contents.size + @ledger.most_growth()
  @keep_reserve()  // It comes first, so that there's room to lose any file that's recorded.
  @store.save_ledger(contents)
  @has_unsaved_changes = false
}

// The store works without it until the disk fills.
fn Keeper.keep_reserve(edit self) {
  most_dismissals = dismissals.most_bytes(@ledger.records.size + @ledger.incidents.size)
  @store.keep_reserve(@largest_ledger, most_dismissals) catch e {
    if @has_reserve { Log.line("can't reserve room for a full disk: {e}") }
    @has_reserve = false
    return
  }

  @has_reserve = true
}

// Returns false, and drops nothing, if another run is using the spares.
fn Keeper.apply_budget(edit self, wait: Duration) -> Bool {
  claim before dismissals.load { Store.lock_spares returned _ }

  // Nothing is dropped until the dismissals have been read. When a deletion that isn't among them
  // is dropped, every dismissed file has been already.
  claim before Store.remove_spare(_, id) {
    last dismissals.load returned recorded
      and if survey.kind_of(old @ledger, id) == :deletion
          and not is_dismissed(old @ledger, recorded, id) {
            every other, _ in (old @ledger).records {
              not is_dismissed(old @ledger, recorded, other) or is_dropped(other)
            }
          } else {
            true
          }
  }

  _lock = @store.lock_spares(wait) catch io.Error { reason: :busy, .. } { return false }
  @take_dismissals()
  @make_room()
  true
}

// Settling takes them in. It also reports any failure to read them, at least once a minute.
pub fn Keeper.has_new_dismissals(self) -> Bool {
  (@store.dismissals_version() != @dismissals_version) catch _ { false }
}

// The spares have to be locked, or it might find a dismissal that's about to fail and be undone.
fn Keeper.take_dismissals(edit self) {
  @dismissals_version = @store.dismissals_version()
  recorded = dismissals.load(@store)
  if not recorded.any(dismissal => @ledger.lacks(dismissal)) { return }
  @store.sync_dismissals()
  @ledger.dismiss(recorded)
  @has_unsaved_changes = true
}

fn Keeper.make_room(edit self) {
  // It never drops a file that has a name or awaits its verdict.
  claim before Store.remove_spare(_, id) { survey.kind_of(old @ledger, id) is not none }

  // When a deletion's spare is removed, every leftover's has gone already, whatever has failed.
  claim before Store.remove_spare(_, id) {
    if survey.kind_of(old @ledger, id) == :deletion {
      every other, record in (old @ledger).records {
        record.state is not :leftover(_) or is_dropped(other)
      }
    }
  }

  // It removes only what's chosen, from what's measured and for the budget that was set.
  claim before Store.remove_spare(_, id) {
    last budget.choose_drops returned drops and drops.any(file => file.id == id)
  }

  claim before budget.choose_drops(held, limit, _) {
    last survey.usage returned measured
      and held == measured.held
      and ((old @ledger).known_budget() is none or limit == (old @ledger).known_budget())
  }

  // While the budget isn't known, no deletion is dropped.
  claim before Store.remove_spare(_, id) {
    (old @ledger).known_budget() is not none or survey.kind_of(old @ledger, id) == :leftover
  }

  claim if names_add_up(old @ledger.entries, old @ledger.records) {
    names_add_up(@ledger.entries, @ledger.records)
  }

  // It removes all that's chosen.
  claim if succeeds {
    any budget.choose_drops(_, _, _) returned drops {
      every file in drops { is_dropped(file.id) }
    }
  }

  usage = survey.usage(@store, @ledger)
  shortfall = max(@keep_free - @store.free_bytes(), 0)
  limit = @ledger.known_budget() else budget.total(usage.held)
  drops = budget.choose_drops(usage.held, limit, shortfall)

  // After a failure or a crash here, the spares that were removed are found to have vanished.
  for at, file in drops {
    invariant every done in drops[..at] { is_dropped(done.id) }

    // Every leftover comes before the first deletion.
    prove if file.kind is :deletion {
      every other in usage.held { other.kind is :deletion or drops[..at].has(other) }
    }

    @holder.release(@store, file.id)
    if @ledger.records[file.id].state is :lost(name, incident) {
      Log.line("incident {incident}: dropped {name.path} to keep to the budget")
    }
  }

  unheld = usage.vanished + drops.map(file => file.id)
  @ledger.forget(unheld)
  if not unheld.is_empty() { @has_unsaved_changes = true }
}

spec fn is_dismissed(ledger: Ledger, recorded: [Dismissal], id: FileId) -> Bool {
  ledger.records.get(id)?.state is some(:lost(name, _)) and recorded.has(:file(id, name.at))
}

spec fn is_dropped(id: FileId) -> Bool {
  Store.remove_spare(id: id) returned _ or survey.has_no_spare(id)
}

fn Keeper.judge(edit self, patience: Duration) {
  if not @ledger.has_missing() { return }
  @has_unsaved_changes = true
  @ledger.examine_missing_heirs(file => traits_of(@store, file))
  judgment = @ledger.judge_missing(
    @timing,
    patience,
    Clock.now(),
    file => traits_of(@store, file),
    (path, other) => tree.is_same_folder(@folders.get(path), @folders.get(other)),
  )
  var counts = Map<Int, Int>()
  for incident in judgment.joined { counts.increment(incident) }
  for incident, count in counts { Log.line("incident {incident}: {count} gone") }
  if judgment.failure is some(cause) { fail cause }
}

// Returns none if the file has gone, or is in a folder that can't be read.
fn traits_of(store: Store, file: Subject) -> Traits? {
  found = match file {
    :spare(id) => store.spare(id)
    :path(path) => details_at(store, path)
    :name_of(id, path) => {
      named = try details_at(store, path)
      if Inode.of(named) == Inode.of(try store.spare(id)) { some(named) } else { none }
    }
  }

  details = try found
  Traits {
    modified: details.modified.moment(),
    has_data: details.kind is :file and details.size > 0,
  }
}

fn details_at(store: Store, path: Str) -> Metadata? {
  file_details.metadata_in(store.top, path) catch e {
    if not tree.means_absent(e.reason) and e.reason is not :denied { fail e }
    none
  }
}
