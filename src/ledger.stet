// What's known of each held file: its names, or how it lost the last of them. The ledger is told
// what's on the disk, so a missed event or a restart needs no code of its own. Events only add to
// the evidence of what became of a missing file.
part evidence, judging, ledger_terms, lines, litter, shelters

import bytes { Bytes }
import error
import io
import sorted { SortedMap }
import ./blind_spots { BlindSpots }
import ./dismissals { Dismissal }
import ./heirs { FreshFile, Heir, Heirs, UnseenHeir }
import ./lost_folders { Access, LostFolders }
import ./names
import ./older_ledgers { LedgerV1, RecordV1 }
import ./past { Former, Past, longest_detour, path_for_unnamed }
import ./patterns { Pattern }
import ./store { FileId, Store }
import ./trail { Event, Route, Trail }
import ./verdict {
  Evidence, FormerEvidence, LostName, Order, Period, Replacement, Shelter, Succession, Traits,
  Verdict, is_within,
}
import ./watched { WatchedFolder }

pub data Timing {
  settle: Duration,  // how long a missing file has to turn up or be replaced
  gap: Duration,     // the longest pause between two deletions of one incident
}

// What a look at the disk found at one path.
pub type Finding =
  | file(FileId, modified: Moment)
  | folder(Access)
  | unheld(reason: Text, modified: Moment)  // a file that can't be given a spare
  | unreadable(reason: Text)  // What was known of this path, and below it, still stands.

pub type Entry = file(FileId) | folder(Access)

pub type State =
  | named(count: Int)
  | missing(LostName)  // It hasn't been judged yet.
  | leftover(LostName)
  | lost(LostName, incident: Int)
  | ignored  // It's litter, whose spare has yet to be removed.

pub data Record {
  state: State,
  past: Past,
  missed_in: Int = 0,                 // the look that found its last name gone
  ignored_name: IgnoredName? = none,  // one that it has, and isn't recorded at
}

pub Record is Bytes {
  version = 2

  fn upgrade(take old: RecordV1) -> Record {
    Record {
      state: old.state,
      missed_in: old.missed_in,
      ignored_name: old.ignored_name,
      past: Past.from_older(old),
    }
  }
}

pub data Incident {
  number: Int,
  started: Moment,
  ended: Moment,
  dropped: Int = 0,             // how many of its files are no longer held
  was_dismissed: Bool = false,  // Its last files were, so it has no folders to restore.
}

pub type Ledger {
  pub readonly records: Map<FileId, Record> = Map(),
  pub readonly entries: SortedMap<Text, Entry> = SortedMap.new(),
  pub readonly problems: SortedMap<Text, Text> = SortedMap.new(),
  pub readonly incidents: List<Incident> = [],
  pub readonly lost_folders: LostFolders = LostFolders.new(),
  pub readonly last_id: FileId = FileId(0),
  pub budget: Size? = none,  // none if it isn't known
  last_incident: Int = 0,
  fresh_files: Map<Text, FreshFile> = Map(),
  has_looked: Bool = false,
  heirs: Heirs = Heirs.new(),
  trail: Trail = Trail.new(),
  pub last_look: Moment? = none,  // when it began
  blind_spots: BlindSpots = BlindSpots.new(),
  folder: WatchedFolder? = none,              // An older ledger doesn't say.
  pub readonly ignoring: List<Pattern> = [],  // the latest run's patterns
}
  // A file counts as named exactly while some path is recorded as its, so it isn't judged or
  // dropped.
  claim every pub method except [forget] {
    if names_add_up(old @entries, old @records) { names_add_up(@entries, @records) }
  }

pub Ledger is Bytes {
  is_saved = true
  version = 2

  fn upgrade(take old: LedgerV1) -> Ledger {
    Ledger {
      budget: if old.is_budget_known { old.budget } else { none },
      fresh_files: old.successors,
      records: old.records,
      entries: old.entries,
      problems: old.problems,
      incidents: old.incidents,
      lost_folders: old.lost_folders,
      last_id: old.last_id,
      last_incident: old.last_incident,
      has_looked: old.has_looked,
      heirs: old.heirs,
      trail: old.trail,
      last_look: old.last_look,
      blind_spots: old.blind_spots,
      folder: old.folder,
      ignoring: old.ignoring,
    }
  }
}

pub fn Ledger.new() -> Ledger {
  claim names_add_up(result.entries, result.records)

  Ledger {}
}

// Returns the ledger with every dismissal applied. Those are read first, since one stays in their
// file only until the ledger has it.
pub fn Ledger.load(store: Store) -> Ledger {
  recorded = dismissals.load(store)
  var ledger = Ledger.load_as_saved(store)
  ledger.dismiss(recorded)
  ledger
}

// Fails if the store is another folder's.
pub fn Ledger.load_as_saved(store: Store) -> Ledger {
  var ledger = store.read_ledger(saved => bytes.try_decode<Ledger>(saved)) else Ledger.new()
  folder = store.watched_folder()
  if ledger.folder is some(own) and not own.matches(folder) {
    host = store.location.store_in.display()
    fail error.other("the store in {host} is for another folder, {names.join(host, own.path)}")
  }

  ledger.folder = folder
  ledger
}

// The budget's own file comes first, since it's saved first.
pub fn Ledger.saved_budget(self, store: Store) -> Size? { store.read_budget() else @budget }

pub fn Ledger.encode(self) -> List<u8> { bytes.encode(self) }

// The most that it can grow by if everything in the folder goes. Until a lost path is judged, it
// may be in the file's record, among the heirs and in the trail.
pub fn Ledger.most_growth(self) -> Int {
  var total = 0
  for entry in @entries.iter() { total += 3 * entry.key.size + 128 }
  total
}

// Accounts for a spare that was made just before a crash, and never recorded. Its name is unknown,
// so it's given one to be restored under, unless it turns up in the folder.
pub fn Ledger.adopt(edit self, id: FileId, now: Moment) {
  if @records.has(id) { return }
  name = LostName { path: path_for_unnamed(id), at: now }
  @records[id] = Record { state: :missing(name), past: Past.new(@arrival(now)) }
  @last_id = max(@last_id, id)
}

// The files that the first look finds may be of any age.
fn Ledger.arrival(self, now: Moment) -> Moment? {
  if @has_looked { now } else { none }
}

// Notes an event whose result the next update will have.
pub fn Ledger.note(edit self, event: Event, now: Moment) {
  @trail.add(event)
  if event is :file_removed(path) | :moved_here(path, _) { @note_unlinking(path, now) }

  // The update won't miss a folder if another has its path by then.
  if event is :folder_removed(path) | :folder_vanished(path)
      and @entries.get(path) is some(:folder(access)) {
    @lost_folders.add(path, access, now)
  }
}

// Notes which renamed files these events show being replaced before they went. The next update
// will find both done at once.
pub fn Ledger.note_order(edit self, events: [Event]) {
  var taken = Set<Text>()
  for event in events {
    if event is :file_made(path) | :moved_here(path, _) { taken.add(path) }
    if event is :file_removed(path) | :moved_away(path, _, false) and @file_at(path) is some(id) {
      edit record = @records[id]
      former = record.past.former else continue
      is_taken = taken.has(former.name.path) or names.is_below_any(former.name.path, taken)
      record.past.note_order(if is_taken { :replaced_first } else { :removed_first })
    }
  }
}

// Replaces what's known of each of `scopes`, and of everything below it, with what was `found`
// there. Whatever has changed did so during `period`. No scope may be inside another.
pub fn Ledger.update(edit self, scopes: [Text], found: [(Text, Finding)], period: Period) {
  claim only_names_differ(@records, old @records)

  // The first file that's found at another's path becomes its heir.
  spec are_distinct = every later in 0..found.size {
    every at in 0..later { found[at].0 != found[later].0 }
  }

  claim if are_distinct {
    every item in found {
      every id: FileId {
        if (old self).was_last_at(id, item.0) {
          @has_heir(id, item.0, item.1, (old @blind_spots).period_at(item.0, period))
        }
      }
    }
  }

  now = period.until
  var present = Map<Text, FileId?>(), unreadable = Set<Text>()
  for (path, finding) in found {
    match finding {
      :file(id, _) => present[path] = id
      :folder(_) => present[path] = none
      :unreadable(_) => unreadable.add(path)
      :unheld(_, _) => {}
    }
  }

  // Losses come before gains, so that a file that's been renamed is seen to have moved.
  for scope in scopes {
    for path in paths_in(@problems, scope) { _ = @problems.remove(path) }
    for path in paths_in(@entries, scope) {
      if present.get(path) is some(holder) and holder == @file_at(path) { continue }
      if unreadable.has(path) or names.is_below_any(path, unreadable) { continue }
      @remove_entry(path, now)
    }
  }

  for at, (path, finding) in found {
    invariant only_names_differ(@records, old @records)
    invariant if are_distinct {
      every index, item in found {
        every id: FileId {
          if (old self).was_last_at(id, item.0) {
            if index < at {
              @has_heir(id, item.0, item.1, (old @blind_spots).period_at(item.0, period))
            } else {
              @was_last_at(id, item.0)
            }
          }
        }
      }
    }

    @take_in(path, finding, @blind_spots.period_at(path, period))
  }

  @blind_spots.note_look(scopes, unreadable, period)
  @has_looked = true
  @trail.end_look()
}

fn Ledger.take_in(edit self, path: Text, finding: Finding, period: Period) {
  claim every id: FileId {
    if (old self).was_last_at(id, path) { @has_heir(id, path, finding, period) }
  }

  claim every id: FileId {
    every other: Text {
      other == path
        or ((@was_last_at(id, other) or not (old self).was_last_at(id, other))
          and @heirs.find(id, other) == (old @heirs).find(id, other))
    }
  }

  now = period.until
  match finding {
    :file(id, modified) => {
      if @file_at(path) != id { @add_name(id, path, modified, now) }
      @heirs.note_holder(path, @found_now(id, modified, period))
    }
    :folder(access) => @add_folder(path, access, now)
    :unheld(reason, modified) => {
      @add_unheld(path, reason, modified, now)
      @heirs.note_holder(path, @found_now(none, modified, period))
    }
    :unreadable(reason) => _ = @problems.put(path, reason)
  }
}

// A look can't tell whether it will have data, since a new version is often empty at first.
fn Ledger.found_now(self, id: FileId?, modified: Moment, period: Period) -> Heir {
  Heir { id, took_name: period, look: @trail.look, early_date: modified, had_data: false }
}

fn paths_in<V>(map: SortedMap<Text, V>, scope: Text) -> List<Text> {
  if scope.is_empty() { return map.keys() }
  var paths = sorted.with_prefix(map.iter(), "{scope}/").map((path, _) => copy path)
  if map.has(scope) { paths.push(scope) }
  paths
}

pub fn Ledger.file_at(self, path: Text) -> FileId? {
  if @entries.get(path) is some(:file(id)) { id } else { none }
}

pub fn Ledger.has_paths_in(self, scope: Text) -> Bool { not paths_in(@entries, scope).is_empty() }

pub fn Ledger.paths_of(self, ids: Set<FileId>) -> List<Text> {
  var paths = List<Text>()
  if ids.is_empty() { return paths }
  for entry in @entries.iter() {
    if entry.value is :file(id) and ids.has(id) { paths.push(entry.key) }
  }

  paths
}

// Who could use the last folder that was seen at a path, even if it hasn't been missed yet.
pub fn Ledger.folder_access(self, path: Text) -> Access? {
  if @entries.get(path) is some(:folder(access)) { access } else { @lost_folders.access(path) }
}

fn Ledger.add_folder(edit self, path: Text, access: Access, now: Moment) {
  claim if names_add_up(old @entries, old @records) { names_add_up(@entries, @records) }

  if @file_at(path) is not none { @remove_entry(path, now) }
  _ = @entries.put(path, :folder(access))
}

fn Ledger.add_unheld(edit self, path: Text, reason: Text, modified: Moment, now: Moment) {
  _ = @problems.put(path, reason)

  // Nothing says when such a file arrived, so only the time of its last write can show a save.
  if verdict.is_newly_written(arrived: modified, modified: modified, now: now) {
    @fresh_files[path] = FreshFile { id: none, at: now }
  }
}

fn Ledger.remove_entry(edit self, path: Text, now: Moment) {
  claim if names_add_up(old @entries, old @records) {
    names_add_up(@entries, @records) and not @entries.has(path)
  }

  claim @has_last_holders_of(old self)

  match @entries.remove(path) {
    some(:file(id)) => @remove_name(id, path, now)
    some(:folder(access)) => {
      @lost_folders.add(path, access, now)
      @trail.add(:folder_vanished(path))
    }
    none => {}
  }
}

fn Ledger.remove_name(edit self, id: FileId, path: Text, now: Moment) {
  is_ignored = @ignores(path)
  edit record = @records.get(id) else panic("a file with a name has a record")
  :named(count) = record.state else panic("a file with a name is recorded as named")
  name = LostName { path, at: now }
  @heirs.note_loss(id, path)
  record.past.forget_old_aliases(now)
  if count == 1 {
    record.state = :missing(name)
    record.missed_in = @trail.look
  } else {
    record.state = :named(count - 1)
    record.past.note_extra_name_lost(id, name, is_ignored)
  }
}

fn Ledger.add_name(edit self, id: FileId, path: Text, modified: Moment, now: Moment) {
  claim if names_add_up(old @entries, old @records) { names_add_up(@entries, @records) }

  @remove_entry(path, now)
  _ = @entries.put(path, :file(id))
  @fresh_files.swap_remove(path)

  edit record = @records.get(id) else {
    @records[id] = Record { state: :named(1), past: Past.new(@arrival(now)) }
    @last_id = max(@last_id, id)
    if @has_looked { @fresh_files[path] = FreshFile { id, at: now } }
    return
  }

  match record.state {
    :named(count) => {
      record.past.note_link(now, is_first_look: not @has_looked)
      record.state = :named(count + 1)
    }
    :missing(name) => {
      if record.ignored_name?.since == name.at { record.ignored_name = none }  // It's back.
      record.past.note_move(id, name, @trail.was_set_aside(name.path, record.missed_in))
      record.state = :named(1)
    }
    :leftover(name) | :lost(name, _) => {
      record.past.note_return(id, name, path)
      record = Record { state: :named(1), past: record.past }
    }
    :ignored => record = Record { ..record, state: :named(1), ignored_name: none }
  }

  if verdict.is_newly_written(record.past.arrived, modified, now) {
    @fresh_files[path] = FreshFile { id, at: now }
  }
}

// Notes that these files are in the folder, before an update takes any of them out of its incident.
// `is_folder` says whether a folder has a path now.
pub fn Ledger.note_returns(edit self, ids: [FileId], is_folder: fn(Str) -> Bool) {
  var returns = Map<Int, List<LostName>>()
  for id in ids {
    some(:lost(name, incident)) = @records.get(id)?.state else continue
    returns.get_or_insert(incident, []).push(name)
  }

  for incident, files in returns { @lost_folders.note_return(incident, files, is_folder) }
}

// Returns the folders that belong to an incident that still has these files.
pub fn Ledger.folders_of(self, incident: Incident, files: [LostName]) -> List<Text> {
  claim every path in result { not @ignores(path) }

  if incident.was_dismissed and files.is_empty() { return [] }
  folders = @lost_folders.lost_with(incident.number, files, incident.started, incident.ended)
  folders.filter(path => not @ignores(path))
}

// Whether a dismissal has yet to take effect here.
pub fn Ledger.lacks(self, dismissal: Dismissal) -> Bool {
  match dismissal {
    :file(id, went) => @records.get(id)?.state is some(:lost(name, _)) and name.at == went
    :incident(number) => @incidents.any(known => known.number == number and not known.was_dismissed)
  }
}

// Makes leftovers of the deletions that are named. Doing it again changes nothing.
pub fn Ledger.dismiss(edit self, recorded: [Dismissal]) {
  // Each deletion that's named keeps its name and its time, and no other file changes.
  claim every id, record in old @records {
    @records.get(id)?.state == state_after(recorded, id, record.state)
  }

  for at, dismissal in recorded {
    invariant every id, record in old @records {
      @records.get(id)?.state == state_after(recorded[..at], id, record.state)
    }

    match dismissal {
      :file(id, went) => {
        edit record = @records.get(id) else continue
        if record.state is :lost(name, _) and name.at == went { record.state = :leftover(name) }
      }
      :incident(number) => for edit incident in @incidents {
        if incident.number == number { incident.was_dismissed = true }
      }
    }
  }
}

// Notes that these files are no longer held. None of them may have a name.
pub fn Ledger.forget(edit self, ids: [FileId]) {
  claim if names_add_up(old @entries, old @records)
      and every id in ids { not (old self).is_named(id) } {
    names_add_up(@entries, @records)
  }

  claim every id, record in old @records {
    @records.get(id) == if ids.has(id) { none } else { some(record) }
  }

  var dropped = Map<Int, Int>()
  for id in ids {
    if @records.swap_remove(id)?.state is some(:lost(_, number)) { dropped.increment(number) }
  }

  for edit incident in @incidents { incident.dropped += dropped.get(incident.number) else 0 }
}

// Forgets the incidents and folders that have nothing left to restore, and the evidence that no
// verdict will need.
pub fn Ledger.tidy(edit self, now: Moment) {
  // It keeps every file, a deleted one's incident, and a missing one's heir and trail.
  claim identical(@records, old @records)
  claim every id, record in @records {
    match record.state {
      :lost(_, number) => every incident in old @incidents {
        incident.number != number or @incidents.has(incident)
      }
      :missing(last) => @heirs.find(id, last.path) == (old @heirs).find(id, last.path)
        and @trail.remembers(old @trail, record.missed_in)
      :named(_) | :leftover(_) | :ignored => true
    }
  }

  var standing = Set<Int>(), lost_names = List<LostName>(), first_look = @trail.look
  for id, record in @records {
    invariant every other, done in @records {
      _rest.has(other) or match done.state {
        :lost(_, number) => standing.has(number)
        :missing(_) => first_look <= done.missed_in
        :named(_) | :leftover(_) | :ignored => true
      }
    }

    if record.state is :missing(_) { first_look = min(first_look, record.missed_in) }
    if record.state is :lost(_, number) { standing.add(number) }

    // It may be listed under one, if it's sheltered.
    lost_names.extend(record.past.earlier_names(id))
    if record.state is :missing(name) | :leftover(name) | :lost(name, _) {
      lost_names.push(name)
      lost_names.extend(record.past.aliases)
    }
  }

  unfinished = @incidents.filter(known => not standing.has(known.number) and @has_folders(known))
  standing.extend(unfinished.map(incident => incident.number))
  @incidents.retain(incident => standing.has(incident.number))
  @lost_folders.keep_for(lost_names, standing, now)
  @trail.forget_before(first_look)
  @heirs.tidy(now, (id, path) => (try @records.get(id)).unjudged_loss(path))
}

// Whether an incident that has no files left still has folders to restore.
fn Ledger.has_folders(self, incident: Incident) -> Bool {
  @folders_of(incident, []).any(path => not @entries.has(path))
}

// When the file lost this name, if its verdict may yet depend on what took it.
fn Record.unjudged_loss(self, path: Text) -> Moment? {
  match @state {
    :leftover(_) | :lost(_, _) | :ignored => none
    :missing(last) if last.path == path or not @past.aliases.is_empty() => last.at
    :missing(_) | :named(_) => if @past.former is some(former) and former.name.path == path {
      former.name.at
    } else {
      none
    }
  }
}
