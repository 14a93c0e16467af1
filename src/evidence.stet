// Gathers what's known of a missing file, for its verdict.
part of ledger

fn Ledger.judge_file(
  self,
  id: FileId,
  last: LostName,
  sequel: Sequel?,
  now: Moment,
  settle: Duration,
  traits_of: fn(Subject) -> Traits? fails io.Error,
) -> Verdict {
  // A photograph is a deletion if the first file to take its name has a date from over a minute
  // before the last look, and not the photograph's own.
  claim if succeeds
      and @heirs.find(id, last.path) is some(heir)
      and heir.id is some(newcomer)
      and not @had_left_new_folder(id, heir)
      and not verdict.is_scratch_name(names.split(last.path).1) {
    every own: Moment {
      every other: Moment {
        is_old = other < min(heir.took_name.since - 1s, heir.took_name.until - 1m)
        if has_date(id, own)
            and has_date(newcomer, other)
            and is_old
            and (other - own).abs() >= 1s {
          result is :deleted
        }
      }
    }
  }

  // So is one that has data, whatever the dates, if the first file to take its name has none.
  claim if succeeds
      and @heirs.find(id, last.path) is some(heir)
      and heir.id is some(newcomer)
      and not @had_left_new_folder(id, heir)
      and not verdict.is_scratch_name(names.split(last.path).1)
      and shows_data(id, true)
      and shows_data(newcomer, false) {
    result is :deleted
  }

  // A file that had just one name is a deletion if a folder above that was removed, and nothing
  // moved.
  claim if succeeds
      and sequel is none
      and @records.get(id) is some(record)
      and record.former is none
      and @trail.shows_plain_removal(last.path, record.missed_in) {
    result is :deleted
  }

  // So is a renamed photograph whose last path nothing took, if it was missed before any file was
  // found at its old one, and no event shows otherwise.
  claim if succeeds
      and sequel is none
      and @is_untaken(id, last.path)
      and @records.get(id) is some(record)
      and record.former is some(former)
      and former.at != last.at
      and record.was_replaced_first != true
      and not verdict.is_scratch_name(names.split(former.path).1)
      and @heirs.find(id, former.path) is some(heir)
      and heir.look > record.missed_in {
    result is :deleted
  }

  // A file is a leftover if a new one took its name and is still here, has data if the old one
  // had, is dated when it did so or as the old one was, nothing has happened to their folder, and
  // no other name went at that time.
  claim if succeeds
      and @heirs.find(id, last.path) is some(heir)
      and heir.id is some(newcomer)
      and @records.get(newcomer) is some(version)
      and version.state is :named(_)
      and (shows_data(newcomer, true) or shows_data(id, false))
      and version.arrived is some(arrived)
      and (heir.took_name.until - arrived).abs() <= 1m
      and @records.get(id) is some(record)
      and record.aliases.all(alias => alias.at != last.at)
      and @trail.is_quiet(last.path, record.missed_in) {
    every date: Moment {
      is_fresh = heir.took_name.since <= date <= heir.took_name.until
        or (heir.took_name.until - date).abs() <= 1m
      if has_date(newcomer, date) and (is_fresh or has_date(id, date)) { result is :leftover(_) }
    }
  }

  verdict.judge(@evidence(id, last, sequel, now, settle, traits_of), settle)
}

// Whether a file that was set aside in a new folder had been missed there before this heir came,
// as when a batch of saves uses one temporary path.
spec fn Ledger.had_left_new_folder(self, id: FileId, heir: Heir) -> Bool {
  @records.get(id) is some(record) and record.was_set_aside and heir.look != record.missed_in
}

spec fn Ledger.is_untaken(self, id: FileId, path: Text) -> Bool {
  @heirs.find(id, path) is none and @file_at(path) is none and not @successors.has(path)
}

// Whether every reading of a file's date gave this one.
spec fn has_date(id: FileId, date: Moment) -> Bool {
  every read_traits(subject) returned found { subject != :spare(id) or found?.modified == date }
}

// Whether every reading of a file gave this answer to whether it has data.
spec fn shows_data(id: FileId, answer: Bool) -> Bool {
  every read_traits(subject) returned found { subject != :spare(id) or found?.has_data == answer }
}

// Every file is read through this, since a claim can't name a callback's calls.
fn read_traits(subject: Subject, traits_of: fn(Subject) -> Traits? fails io.Error) -> Traits? {
  traits_of(subject)
}

fn Ledger.evidence(
  self,
  id: FileId,
  last: LostName,
  sequel: Sequel?,
  now: Moment,
  settle: Duration,
  traits_of: fn(Subject) -> Traits? fails io.Error,
) -> Evidence {
  record = @records[id]
  own_names = record.own_aliases(last.at)

  // Of the names that one look found gone, any may have been the last.
  for name in own_names.filter(alias => alias.at == last.at) {
    if @went_unsaved(id, name, @succession(id, name, last.at, now, settle, traits_of)) {
      return Evidence { last, lost_own_name: true }
    }
  }

  last_succession = @succession(id, last, last.at, now, settle, traits_of)
  if last_succession is :vacant | :taken
      and sequel is some(renamed)
      and @apparent_succession(renamed.path, last.at + settle) is :saved
      and @passes_for_save(id, renamed, last.at, traits_of) {
    return Evidence { last: LostName { path: renamed.path, at: last.at }, last_succession: :saved }
  }

  former_succession: Succession = match record.former {
    some(former) => match @succession(id, former, last.at, now, settle, traits_of) {
      :saved | :taken if @went_unreplaced(id, former, last) => :vacant
      other => other
    }
    none => :vacant
  }

  if @path_saved_by_new_folder(id, last, last_succession, former_succession, settle) is some(path) {
    return Evidence { last: LostName { path, at: last.at }, last_succession: :saved }
  }

  folder: Text = names.split(last.path).0
  Evidence {
    last,
    last_succession,
    former: record.former,
    former_succession,
    arrived: record.arrived,
    is_folder_gone: not folder.is_empty() and @entries.get(folder) is not some(:folder(_)),
    went_with_folder: @went_with_folder(id, last),
    lost_own_name: record.former is some(former)
      and own_names.has(former)
      and @went_unsaved(id, last, last_succession),
  }
}

// Whether a renamed file went before anything took its `former` name. A save that sets the original
// aside keeps it until the new version is in place.
fn Ledger.went_unreplaced(self, id: FileId, former: LostName, last: LostName) -> Bool {
  record = @records[id]
  if former.at == last.at { return false }  // It had both names, and either may have gone first.
  if record.was_replaced_first == true { return false }
  if @heirs.find(id, former.path) is some(heir) and heir.look != record.missed_in {
    return heir.look > record.missed_in
  }

  // If nothing shows the order, only its last name can show a save.
  record.was_replaced_first == false
    or not (record.was_set_aside or verdict.is_scratch_name(names.split(last.path).1))
}

// Returns a file's old path, if a save moved it from there into a new folder, replaced it and
// removed it. What became of that folder then makes no difference.
fn Ledger.path_saved_by_new_folder(
  self,
  id: FileId,
  last: LostName,
  last_succession: Succession,
  former_succession: Succession,
  settle: Duration,
) -> Text? {
  // No look records its stay in an ignored folder, new or not.
  if last_succession is :saved
      and @was_moved_to_litter(id, last)
      and @was_replaced_in_time(id, last, last.at, settle) {
    return last.path
  }

  record = @records[id]
  if @heirs.find(id, last.path) is some(heir) and heir.look == record.missed_in {
    if last_succession is :displaced { return none }  // It may have been overwritten there.

    // If one look found it all done, it may have begun at any time since the one before.
    if last_succession is :saved and @trail.was_set_aside(last.path, record.missed_in) {
      name = LostName { path: last.path, at: heir.took_name.since }
      if @was_replaced_in_time(id, name, last.at, settle) { return last.path }
    }
  }

  former = try record.former
  is_saved = record.was_set_aside and former_succession is :saved
  if is_saved and @was_replaced_in_time(id, former, last.at, settle) { former.path } else { none }
}

// Whether a file was replaced and removed within `settle` of losing a name, whose folder remains.
fn Ledger.was_replaced_in_time(
  self,
  id: FileId,
  name: LostName,
  removed: Moment,
  settle: Duration,
) -> Bool {
  heir = @heirs.find(id, name.path) else return false
  inside_folder = "{names.split(name.path).0}/"  // No file's moves lead this path astray.
  is_within(name.at, removed, settle)
    and is_within(name.at, heir.took_name.until, settle)
    and not @trail.went_with_folder(inside_folder, @records[id].missed_in, heir.look)
}

// The aliases that can't have been part of a save. If the file had just been given a name, any may
// have been, since an editor can set an original aside by a link.
fn Record.own_aliases(self, now: Moment) -> [LostName] {
  if @linked_at is some(linked) and is_within(linked, now, alias_memory) { [] } else { @aliases }
}

fn Ledger.went_unsaved(self, id: FileId, name: LostName, succession: Succession) -> Bool {
  not verdict.is_scratch_name(names.split(name.path).1)
    and (succession is not :saved or @went_with_folder(id, name))
}

// Whether a file and the name that it lost are an editor's own. A rename doesn't make them so.
fn Record.is_editors_own(self, path: Text) -> Bool {
  verdict.is_scratch_name(names.split(path).1)
    and verdict.is_scratch_name(names.split(@former?.path else path).1)
}

// No look need have seen the next file take the name, so the minute isn't stretched.
fn Ledger.passes_for_save(
  self,
  id: FileId,
  sequel: Sequel,
  removed: Moment,
  traits_of: fn(Subject) -> Traits? fails io.Error,
) -> Bool {
  original = read_traits(:spare(id), traits_of) else return false
  newcomer = read_traits(:spare(sequel.next), traits_of) else return false
  if verdict.blanks_out(newcomer, original) { return false }

  (old_date, new_date) = (original.modified, newcomer.modified)
  took_name = Period { since: removed, until: removed }
  Replacement { old_date, new_date, early_date: new_date, took_name, removed }.is_dated_as_save()
}

fn Ledger.went_with_folder(self, id: FileId, last: LostName) -> Bool {
  record = @records[id]
  var path = last.path, heir = @heirs.find(id, last.path)

  // An original that was set aside in the same folder shares the fate of its new version.
  if heir is none and record.former is some(former) {
    heir = @heirs.find(id, former.path)
    if heir is not none and names.split(former.path).0 == names.split(path).0 { path = former.path }
  }

  @trail.went_with_folder(path, record.missed_in, heir?.look)
}

// What has become of one of the names of a file that lost the last of them at `removed`.
fn Ledger.succession(
  self,
  id: FileId,
  name: LostName,
  removed: Moment,
  now: Moment,
  settle: Duration,
  traits_of: fn(Subject) -> Traits? fails io.Error,
) -> Succession {
  // If no heir is known, as in an older store, the file that has the name now stands in.
  heir =
    @heirs.find(id, name.path) else @found_now(none, now, Period { since: name.at, until: now })
  is_heir_here = heir.id is some(heir_id) and @is_named(heir_id)
  apparent: Succession = if is_heir_here and @was_new(heir) {
    :saved
  } else {
    @apparent_succession(name.path, removed + settle)
  }

  if apparent is :vacant and heir.id is none { return :vacant }

  // A run may have dropped it, and then failed to record that.
  original = read_traits(:spare(id), traits_of) else return apparent

  newcomer = match heir.id {
    // It may have been dropped.
    some(heir_id) => read_traits(:spare(heir_id), traits_of)
      else Traits { modified: heir.early_date, has_data: heir.had_data }
    // Nothing shows a save.
    none => read_traits(:path(name.path), traits_of) else return :displaced
  }

  if verdict.blanks_out(newcomer, original) and not @records[id].is_editors_own(name.path) {
    return :displaced
  }

  replacement = Replacement {
    old_date: original.modified,
    new_date: newcomer.modified,
    early_date: heir.early_date,
    took_name: heir.took_name,
    removed,
  }

  if replacement.is_dated_as_save() { apparent } else { :displaced }
}

// Whether an heir was new when it took the name, whatever has the name now.
fn Ledger.was_new(self, heir: Heir) -> Bool {
  heir.id is some(id)
    and @records.get(id)?.arrived is some(arrived)
    and verdict.was_new(arrived, heir.early_date, heir.took_name)
}

fn Ledger.is_named(self, id: FileId) -> Bool { @records.get(id)?.state is some(:named(_)) }

// What seems to have become of a name, before any dates are compared. A version that came after the
// verdict fell `due` counts even if it's missing, since the next save may be under way.
fn Ledger.apparent_succession(self, path: Text, due: Moment) -> Succession {
  if @successors.get(path) is some(successor) {
    is_still_here = match successor.id {
      some(id) => @is_named(id) or (successor.at >= due and @missing_since(id) is not none)
      none => @problems.has(path)
    }

    if is_still_here { return :saved }
  }

  if @file_at(path) is none { :vacant } else { :taken }
}

fn Ledger.missing_since(self, id: FileId) -> Moment? {
  if @records.get(id)?.state is some(:missing(name)) { name.at } else { none }
}

// When a missing file's settling time begins. If a later version is missing too, only time can tell
// a failed save from one that's halfway through.
fn Ledger.settling_start(self, id: FileId, last: LostName, settle: Duration) -> Moment {
  var start = last.at
  for name in [last, @records[id].former else last] {
    successor = @successors.get(name.path) else continue
    lost = @missing_since(successor.id else continue) else continue
    if successor.at < last.at + settle { start = max(start, lost) }
  }

  start
}
