// The files that a run has been told to ignore.
part of ledger

// An ignored path at which a held file was seen, and when it was first seen at one, if that's when
// it got there.
pub data IgnoredName { path: Text, since: Moment? }

// No pattern chooses the watched folder itself.
pub fn Ledger.ignores(self, path: Str) -> Bool {
  claim if @ignoring.is_empty() { not result }

  not @ignoring.is_empty() and not path.is_empty() and patterns.choose(@ignoring, path)
}

// Takes a run's patterns in place of the last one's, and forgets the paths that they choose,
// unless one shelters a file.
pub fn Ledger.ignore(edit self, take litter: List<Pattern>) {
  claim identical(@ignoring, old litter)
  claim if @ignoring.is_empty() { identical(@records, old @records) }

  // Every other path keeps its file, which is then still counted as named.
  claim if (old @entries).is_valid() {
    every path: Text { @ignores(path) or @file_at(path) == (old self).file_at(path) }
  }

  // No deletion or leftover is given up, and no file that awaits its verdict.
  claim every id, record in old @records {
    @records.get(id) is some(kept) and (record.state is :named(_) or kept.state == record.state)
  }

  // Any other is given up only if it's found to have had no name that these patterns leave out.
  claim every id, record in old @records {
    record.state is :ignored
      or @records.get(id)?.state != :ignored
      or Ledger.unignored_name(id: id) returned none
  }

  @ignoring = litter
  if @ignoring.is_empty() { return }
  for path in @entries.keys() {
    invariant identical(@ignoring, old litter)
    invariant if names_add_up(old @entries, old @records) { names_add_up(@entries, @records) }
    invariant if (old @entries).is_valid() {
      @entries.is_valid() and every other: Text {
        @ignores(other) or @file_at(other) == (old self).file_at(other)
      }
    }

    invariant every id, record in old @records {
      @records.get(id) is some(kept) and (record.state is :named(_) or kept.state == record.state)
    }

    invariant every id, record in old @records {
      record.state is :ignored
        or @records[id].state is not :ignored
        or Ledger.unignored_name(id: id) returned none
    }

    if @ignores(path) { @ignore_entry(path) }
  }
}

// The name isn't lost, so no restore brings it back.
fn Ledger.ignore_entry(edit self, path: Text) {
  claim if names_add_up(old @entries, old @records) { names_add_up(@entries, @records) }

  held = @file_at(path)
  if held is some(id) and @records[id].state == :named(1) and @unignored_name(id) is not none {
    return
  }

  _ = @entries.remove(path)
  id = held else return
  edit record = @records.get(id) else panic("a file with a name has a record")
  :named(count) = record.state else panic("a file with a name is recorded as named")
  record.state = if count == 1 { :ignored } else { :named(count - 1) }
  record.ignored_name = IgnoredName { path, since: none }
}

pub fn Ledger.ignored_files(self) -> List<FileId> {
  claim every id in result { @records.get(id)?.state == :ignored }

  @records.filter_map((id, record) => if record.state is :ignored { id } else { none })
}

// Notes that an update has left out this name of a held file. A look through the whole folder can't
// tell `when` it was given.
pub fn Ledger.note_ignored_name(edit self, id: FileId, path: Text, when: Moment?) {
  // It gives a file up only if it went from an ignored name, and isn't known to have had another.
  claim if (old @records).get(id) is some(record)
      and record.state is not :ignored
      and @records.get(id)?.state == :ignored {
    record.state is :lost(name, _) | :leftover(name)
      and @ignores(name.path)
      and not @has_had_unignored_name(id, record)
  }

  state = @records.get(id)?.state else return
  if state is :lost(name, _) | :leftover(name) {
    if @had_only_ignored_names(id, name) {
      @records[id] = Record { state: :ignored, past: Past.new(arrived: none) }
    } else {
      ruling: Verdict = if state is :lost(_, _) { :deleted } else { :leftover(name.path) }
      @shelter(Sheltering { id, path, last: name, ruling })
    }

    return
  }

  edit record = @records[id]
  since = match (record.ignored_name, record.state) {
    (some(earlier), _) => earlier.since
    (none, :missing(last)) => some(last.at)
    (none, _) => when
  }

  record.ignored_name = IgnoredName { path, since }
}

// Keeps a file from being taken for litter if the next to have its path is moved to an ignored one.
fn Ledger.note_unlinking(edit self, path: Text, now: Moment) {
  if @ignoring.is_empty() { return }
  id = @file_at(path) else return
  if @records[id].past.is_new(now) and @trail.destination(path, @trail.look) is none {
    @records[id].past.note_unlinking()
  }
}

// Notes which new files these events, whose results an update has had, took from ignored paths.
pub fn Ledger.note_moves_from_litter(edit self, events: [Event], now: Moment) {
  var sources = Map<Int, Text>()
  for event in events {
    if event is :moved_away(path, move, false) and @ignores(path) { sources[move] = path }
    :moved_here(path, move) = event else continue
    source = sources.get(move) else continue
    edit record = @records.get(@file_at(path) else continue) else panic("a named file has a record")
    if record.past.is_new(now) {
      record.past.note_move_from_litter(LostName { path: source, at: now })
    }
  }
}

// Whether a missing file needs no verdict.
fn Ledger.is_litter(
  self,
  id: FileId,
  last: LostName,
  settle: Duration,
  traits_of: fn(Subject) -> Traits? fails io.Error,
) -> Bool {
  claim if succeeds and @ignoring.is_empty() { not result }
  claim if succeeds and @went_as_litter(id, last) { result }
  claim if succeeds and @records.get(id) is some(record) and @has_had_unignored_name(id, record) {
    not result
  }

  // A file whose last name isn't ignored is given up only if it arrived in the minute before.
  claim if succeeds and result and not @ignores(last.path) and @records.get(id) is some(record) {
    record.past.arrived is some(arrived) and (last.at - arrived).abs() <= 1m
  }

  // An earlier run may have missed it, and then been killed.
  if @had_only_ignored_names(id, last) { return true }

  // Under any other name, it's litter only as a save of litter passes through that.
  @records[id].past.is_new(last.at)
    and @unignored_name(id) is none
    and @was_in_save_of_litter(id, last, settle, traits_of)
}

// Whether a new file was the temporary one of such a save, or the litter that it set aside.
fn Ledger.was_in_save_of_litter(
  self,
  id: FileId,
  last: LostName,
  settle: Duration,
  traits_of: fn(Subject) -> Traits? fails io.Error,
) -> Bool {
  new_path = @ignored_path_gained(@records[id], last.at, settle)
  if new_path is some(path) and read_traits(:name_of(id, path), traits_of) is some(found) {
    return was_just_written(found, last)
  }

  // It has gone. If it was replaced, it may be a photograph that a save set aside at an ignored
  // path.
  if @heirs.find(id, last.path)?.id is some(heir) and @is_named(heir) { return false }

  @was_litter_set_aside(id, last, settle, traits_of)
    or ((new_path is not none or @was_moved_to_litter(id, last))
      and was_just_written(read_traits(:spare(id), traits_of), last))
}

fn was_just_written(file: Traits?, last: LostName) -> Bool {
  file is some(found) and is_within(found.modified, last.at, longest_detour)
}

// Whether a file had only just left an ignored path, which another has now.
fn Ledger.was_litter_set_aside(
  self,
  id: FileId,
  last: LostName,
  settle: Duration,
  traits_of: fn(Subject) -> Traits? fails io.Error,
) -> Bool {
  @records[id].past.former is some(former)
    and @ignores(former.name.path)
    and is_within(former.name.at, last.at, settle)
    and read_traits(:path(former.name.path), traits_of) is not none
}

// Returns an ignored path that a file got as it went missing, and so wasn't just a second name.
fn Ledger.ignored_path_gained(self, record: Record, missed: Moment, settle: Duration) -> Text? {
  name = try record.ignored_name
  if is_within(try name.since, missed, settle) and @ignores(name.path) { name.path } else { none }
}

fn Ledger.was_moved_to_litter(self, id: FileId, last: LostName) -> Bool {
  not @ignoring.is_empty()
    and not @records[id].past.was_unlinked
    and @trail.destination(last.path, @records[id].missed_in) is some(path)
    and @ignores(path)
}
