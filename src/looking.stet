// Looks at the watched folder, gives each file there a spare, and tells the ledger what it found.
part of keeper

// Finds the changes that no event has told of.
pub fn Keeper.look_everywhere(edit self) {
  since = replace(edit @last_sweep, Clock.now())
  @look(Set.of([""]), since)
}

// Looks where events say that something has changed since the last look, which may be nowhere.
pub fn Keeper.look_at(edit self, paths: Set<Text>, events: [Event]) {
  for event in events { @note(event, Clock.now()) }
  @ledger.note_order(events)
  @look(paths, since: @ledger.last_look else @last_sweep)
  @ledger.note_moves_from_litter(events, Clock.now())
}

fn Keeper.note(edit self, event: Event, now: Moment) {
  @ledger.note(event, now)
  @new_folders.note(event, now)
  :moved_here(path, move) = event else return
  folder = names.split(path).0
  if @new_folders.has(folder, @folders.get(folder)?.created, now) {
    @ledger.note(:into_new_folder(move), now)
  }
}

// Replaces the spares that someone has removed, which no event tells of. Returns whether any were.
pub fn Keeper.replace_missing_spares(edit self) -> Bool {
  held = @store.spare_ids() catch e {
    Log.line("can't check the spares: {e}")
    return false
  }

  @unspared = survey.unspared(@ledger, held)
  if @unspared.is_empty() { return false }
  @look_at(Set.of(@ledger.paths_of(@unspared)), [])
  true
}

// What one look has come across.
data Look {
  found: List<(Text, Finding)> = [],
  // ignored names of files that have others, and may be held
  linked_litter: List<(Text, Inode)> = [],
}

// Holds every file at or below these paths, and notes which names have gone from there.
fn Keeper.look(edit self, paths: Set<Text>, since: Moment) {
  // An ignored path gets a spare only in place of one that a sheltered file has lost.
  claim before Store.add_spare(_, _, path) {
    not (old @ledger).ignores(path) or (old @ledger).file_at(path) is not none
  }

  @ledger.last_look = Clock.now()
  if paths.is_empty() { return }

  scopes = @scopes_for(paths)
  missing_spares = @unspared.size
  if paths.has("") { @litter_paths = Map() }
  var look = Look {}
  for scope in scopes {
    for (path, sighting) in take @explore(scope) {
      if @ledger.ignores(path) and @unspared_at(path) is none {
        @see_ignored(edit look, path, sighting)
      } else {
        @protect(edit look, path, sighting)
      }
    }
  }

  made = missing_spares - replace(edit @unspared, Set()).size
  if made > 0 {
    Log.line("made {made} missing {if made == 1 { "spare" } else { "spares" }} again")
  }

  @tell_ledger(look, scopes, since, is_everywhere: paths.has(""))
}

// If the store has been renamed, it's left out, or its spares would pass for files that have come
// back.
fn Keeper.explore(self, scope: Text) -> List<(Text, Sighting)> {
  var seen = tree.explore(@store.top, scope), store_paths = Set<Text>()
  for (path, sighting) in seen {
    if sighting is :folder(details) and @store.own_folders.has(Inode.of(details)) {
      store_paths.add(path)
    }
  }

  if not store_paths.is_empty() {
    seen.retain(
      ((path, _)) => not store_paths.has(path) and not names.is_below_any(path, store_paths)
    )
  }

  seen
}

fn Keeper.see_ignored(edit self, edit look: Look, path: Text, sighting: Sighting) {
  if @find_sheltered(path, sighting) is some(finding) {
    look.found.push((path, finding))
  } else if sighting is :file(file) {
    @litter_paths[Inode.of(file)] = path
    if file.links > 1 { look.linked_litter.push((path, Inode.of(file))) }
  }
}

fn Keeper.protect(edit self, edit look: Look, take path: Text, sighting: Sighting) {
  if sighting is :file(file) and @ignored_name_of(file) is some(other) {
    look.linked_litter.push((other, Inode.of(file)))
  }

  finding = @hold(path, sighting) else return
  if finding is :unheld(reason, _) | :unreadable(reason) and not @ledger.problems.has(path) {
    Log.line("not protected: {path}: {system.unquoted_line(reason)}")
  }

  look.found.push((path, finding))
}

fn Keeper.tell_ledger(edit self, look: Look, scopes: [Text], since: Moment, is_everywhere: Bool) {
  held_litter =
    look.linked_litter.filter_map(((path, inode)) => (try @holder.last_id_of(inode), copy path))
  if not @ledger.incidents.is_empty() {
    var ids =
      look.found.filter_map(((_, finding)) => if finding is :file(id, _) { id } else { none })
    ids.extend(held_litter.map(((id, _)) => id))
    @ledger.note_returns(ids, path => tree.has_folder(@store.top, path))
  }

  @ledger.update(scopes, look.found, Period { since, until: Clock.now() })
  when: Moment? = if is_everywhere { none } else { Clock.now() }
  for (id, path) in held_litter { @ledger.note_ignored_name(id, path, when) }
  @has_unsaved_changes = true
}

// Returns what keeps a sheltered file recorded, if one is at this ignored path or may be below it.
fn Keeper.find_sheltered(self, path: Text, sighting: Sighting) -> Finding? {
  match sighting {
    :file(file) => {
      id = try @ledger.file_at(path)
      if @holder.last_id_of(Inode.of(file)) == id {
        :file(id, file.modified.moment())
      } else {
        none
      }
    }
    :unreadable(reason) if @ledger.has_paths_in(path) => :unreadable("{reason}")
    :unreadable(_) | :folder(_) => none
  }
}

// Returns none if there's any doubt. The next look through the whole folder finds such a name.
fn Keeper.ignored_name_of(self, file: Metadata) -> Text? {
  if file.links <= 1 { return none }
  path = try @litter_paths.get(Inode.of(file))
  other = try (details_at(@store, path) catch _ { none })
  if Inode.of(other) == Inode.of(file) { path } else { none }
}

// A path may be inside a store that has moved, and only a look from the top can tell.
fn Keeper.scopes_for(self, paths: Set<Text>) -> List<Text> {
  is_in_place = @store.is_in_place() catch _ { true }  // The watcher logs that as it settles.
  if is_in_place {
    paths.keys().filter(path => not names.is_below_any(path, paths))
  } else {
    [""]
  }
}

// The look itself finds a folder that has gone or can't be read. It keeps the ACLs that it had.
fn Keeper.examine_folder(edit self, path: Text, details: Metadata) -> Access {
  found: Acls = {
    folder = @store.top.subfolder(path)
    @recognize_folder(path, folder)
    Acls.seen(Box.of(acls.read(folder)))
  } catch _ {
    if @ledger.entries.get(path) is some(:folder(known)) { known.acls } else { :unreadable }
  }

  Access { mode: details.mode, user: details.user, group: details.group, acls: found }
}

// Notices a folder that has taken another's place, in case the events that tell of it were lost.
fn Keeper.recognize_folder(edit self, path: Text, folder: io.Folder) {
  identity = tree.identify(folder) catch _ { return }
  if @folders.get(path) is some(known) and known != identity {
    @ledger.note(:folder_vanished(path), Clock.now())
  }

  @folders[path] = identity
}

// Returns none if the file has gone since it was seen.
fn Keeper.hold(edit self, path: Str, sighting: Sighting) -> Finding? {
  match sighting {
    :file(details) => {
      modified = details.modified.moment()
      old_id = @unspared_at(path)
      held = @holder.hold(@store, path, Inode.of(details), old_id) catch e {
        // A recorded file stays so, and the next check of the spares tries it again.
        if old_id is not none { return :unreadable("{e.reason}") }
        return :unheld("{e.reason}", modified)
      }

      id = try held
      if id == old_id { _ = @unspared.swap_remove(id) }
      :file(id, modified)
    }
    :folder(details) => :folder(@examine_folder(path, details))
    :unreadable(reason) => :unreadable("{reason}")
  }
}

// A file keeps its id when its spare is made again, or it would pass for one that had just arrived.
fn Keeper.unspared_at(self, path: Str) -> FileId? {
  if @unspared.is_empty() { return none }
  id = try @ledger.file_at(path)
  if @unspared.has(id) { id } else { none }
}
