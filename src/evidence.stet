// Gathers what's known of a missing file, for verdict.stet to judge.
part of ledger

fn Ledger.judge_file(
  self,
  id: FileId,
  last: LostName,
  unseen_heir: UnseenHeir?,
  now: Moment,
  settle: Duration,
  traits_of: fn(Subject) -> Traits? fails io.Error,
) -> Verdict {
  // A photograph is a deletion if the first file to take its name has a date from over a minute
  // before the last look, and not the photograph's own.
  claim if succeeds
      and @heirs.find(id, last.path) is some(heir)
      and heir.id is some(newcomer)
      and not @had_left_new_folder(id, heir)
      and not verdict.is_scratch_name(names.split(last.path).1) {
    every own: Moment {
      every other: Moment {
        is_old = other < min(heir.took_name.since - 1s, heir.took_name.until - 1m)
        if has_date(id, own)
            and has_date(newcomer, other)
            and is_old
            and (other - own).abs() >= 1s {
          result is :deleted
        }
      }
    }
  }

  // So is one that has data, whatever the dates, if the first file to take its name has none.
  claim if succeeds
      and @heirs.find(id, last.path) is some(heir)
      and heir.id is some(newcomer)
      and not @had_left_new_folder(id, heir)
      and not verdict.is_scratch_name(names.split(last.path).1)
      and shows_data(id, true)
      and shows_data(newcomer, false) {
    result is :deleted
  }

  // A file that had just one name is a deletion if a folder above that was removed, and nothing
  // moved.
  claim if succeeds
      and unseen_heir is none
      and @records.get(id) is some(record)
      and record.past.former is none
      and @trail.shows_plain_removal(last.path, record.missed_in) {
    result is :deleted
  }

  // So is a renamed photograph whose last path nothing took, if it was missed before any file was
  // found at its old one, and no event shows otherwise.
  claim if succeeds
      and unseen_heir is none
      and @is_untaken(id, last.path)
      and @records.get(id) is some(record)
      and record.past.former is some(former)
      and former.name.at != last.at
      and former.order is not :replaced_first
      and not verdict.is_scratch_name(names.split(former.name.path).1)
      and @heirs.find(id, former.name.path) is some(heir)
      and heir.look > record.missed_in {
    result is :deleted
  }

  // A file is a leftover if a new one took its name and is still here, has data if the old one
  // had, is dated when it did so or as the old one was, nothing has happened to their folder, and
  // no other name went at that time.
  claim if succeeds
      and @heirs.find(id, last.path) is some(heir)
      and heir.id is some(newcomer)
      and @records.get(newcomer) is some(version)
      and version.state is :named(_)
      and (shows_data(newcomer, true) or shows_data(id, false))
      and version.past.arrived is some(arrived)
      and (heir.took_name.until - arrived).abs() <= 1m
      and @records.get(id) is some(record)
      and record.past.aliases.all(alias => alias.at != last.at)
      and @trail.is_quiet(last.path, record.missed_in) {
    every date: Moment {
      is_fresh = heir.took_name.since <= date <= heir.took_name.until
        or (heir.took_name.until - date).abs() <= 1m
      if has_date(newcomer, date) and (is_fresh or has_date(id, date)) { result is :leftover(_) }
    }
  }

  verdict.judge(@evidence(id, last, unseen_heir, now, settle, traits_of), settle)
}

// Judges a file that has lost its `last` ignored name, under the last `name` that wasn't ignored.
fn Ledger.judge_sheltered(
  self,
  id: FileId,
  last: LostName,
  name: LostName,
  now: Moment,
  settle: Duration,
  traits_of: fn(Subject) -> Traits? fails io.Error,
) -> Verdict {
  // It's a deletion, unless a save set it aside or it was named like a backup.
  claim if succeeds and result is :leftover(path) {
    path == name.path
      and (@records[id].past.former?.was_leftover == true
        or verdict.is_scratch_name(names.split(last.path).1))
  }

  record = @records[id]
  shelter = Shelter { path: last.path, was_leftover: record.past.former?.was_leftover == true }
  went_with_folder = @trail.went_with_folder(name.path, record.missed_in, none)
  last_succession: Succession = if shelter.may_be_backup()
      and not shelter.is_scratch_file(name.path)
      and not went_with_folder {
    @succession(id, name, last.at, now, settle, traits_of)
  } else {
    :unread
  }

  verdict.judge(Evidence { last: name, last_succession, went_with_folder, shelter }, settle)
}

// Whether a file that was set aside in a new folder had been missed there before this heir came,
// as when a batch of saves uses one temporary path.
spec fn Ledger.had_left_new_folder(self, id: FileId, heir: Heir) -> Bool {
  @records.get(id) is some(record)
    and record.past.former?.was_set_aside == true
    and heir.look != record.missed_in
}

spec fn Ledger.is_untaken(self, id: FileId, path: Text) -> Bool {
  @heirs.find(id, path) is none and @file_at(path) is none and not @fresh_files.has(path)
}

// Whether every reading of a file's date gave this one.
spec fn has_date(id: FileId, date: Moment) -> Bool {
  every read_traits(subject) returned found { subject != :spare(id) or found?.modified == date }
}

// Whether every reading of a file gave this answer to whether it has data.
spec fn shows_data(id: FileId, answer: Bool) -> Bool {
  every read_traits(subject) returned found { subject != :spare(id) or found?.has_data == answer }
}

// Every file is read through this, since a claim can't name a callback's calls.
fn read_traits(subject: Subject, traits_of: fn(Subject) -> Traits? fails io.Error) -> Traits? {
  traits_of(subject)
}

// It reads no more of the disk than the verdict needs, since a read that fails puts the verdict
// off.
fn Ledger.evidence(
  self,
  id: FileId,
  last: LostName,
  unseen_heir: UnseenHeir?,
  now: Moment,
  settle: Duration,
  traits_of: fn(Subject) -> Traits? fails io.Error,
) -> Evidence {
  record = @records[id]

  // Of the names that one look found gone, any may have been the last.
  has_unsaved_alias = record.past.lasting_aliases(last.at).any(alias => {
    alias.at == last.at
      and verdict.went_unsaved(
        alias.path,
        @succession(id, alias, last.at, now, settle, traits_of),
        @went_with_folder(id, alias),
      )
  })

  last_succession: Succession = if has_unsaved_alias {
    :unread
  } else {
    @succession(id, last, last.at, now, settle, traits_of)
  }

  saved_as = if last_succession is :vacant | :taken and unseen_heir is some(heir) {
    @path_saved_as(id, heir, last.at, settle, traits_of)
  } else {
    none
  }

  former_succession: Succession = if record.past.former is some(former)
      and not has_unsaved_alias
      and saved_as is none {
    @succession(id, former.name, last.at, now, settle, traits_of)
  } else {
    :unread
  }

  folder: Text = names.split(last.path).0
  Evidence {
    last,
    last_succession,
    former: @former_evidence(id, former_succession, last.at, settle),
    arrived: record.past.arrived,
    is_folder_gone: not folder.is_empty() and @entries.get(folder) is not some(:folder(_)),
    went_with_folder: @went_with_folder(id, last),
    has_unsaved_alias,
    was_taken_at_once: @heirs.find(id, last.path)?.look == record.missed_in,
    was_briefly_aside: last_succession is :saved and @was_briefly_aside(id, last, settle),
    saved_as,
  }
}

fn Ledger.former_evidence(
  self,
  id: FileId,
  succession: Succession,
  removed: Moment,
  settle: Duration,
) -> FormerEvidence? {
  record = @records[id]
  former = try record.past.former

  // The looks show the order, unless one found both done.
  order: Order = match @heirs.find(id, former.name.path)?.look {
    some(look) if look < record.missed_in => :replaced_first
    some(look) if look > record.missed_in and former.order is :unknown => :removed_first
    else => former.order
  }

  FormerEvidence {
    name: former.name,
    succession,
    order,
    was_alias: record.past.lasting_aliases(removed).has(former.name),
    was_set_aside: former.was_set_aside,
    was_briefly_aside: former.was_set_aside
      and @was_replaced_in_time(id, former.name, removed, settle),
  }
}

// Whether a file went from its last name to a place where no look recorded it, and was then
// replaced and removed in time.
fn Ledger.was_briefly_aside(self, id: FileId, last: LostName, settle: Duration) -> Bool {
  // No look records its stay in an ignored folder, new or not.
  if @was_moved_to_litter(id, last) and @was_replaced_in_time(id, last, last.at, settle) {
    return true
  }

  // If one look found it all done, it may have begun at any time since the one before.
  missed_in = @records[id].missed_in
  @heirs.find(id, last.path) is some(heir)
    and heir.look == missed_in
    and @trail.was_set_aside(last.path, missed_in)
    and @was_replaced_in_time(id, LostName { ..last, at: heir.took_name.since }, last.at, settle)
}

// Whether a file was replaced and removed within `settle` of losing a name, whose folder remains.
fn Ledger.was_replaced_in_time(
  self,
  id: FileId,
  name: LostName,
  removed: Moment,
  settle: Duration,
) -> Bool {
  heir = @heirs.find(id, name.path) else return false
  inside_folder = "{names.split(name.path).0}/"  // No file's moves lead this path astray.
  is_within(name.at, removed, settle)
    and is_within(name.at, heir.took_name.until, settle)
    and not @trail.went_with_folder(inside_folder, @records[id].missed_in, heir.look)
}

// Whether a file and the name that it lost are an editor's own. A rename doesn't make them so.
fn Record.is_scratch_file(self, path: Text) -> Bool {
  verdict.is_scratch_path(path) and verdict.is_scratch_path(@past.former?.name.path else path)
}

// Returns the path that a file's name was moved to, if its heir there passes for a save.
fn Ledger.path_saved_as(
  self,
  id: FileId,
  heir: UnseenHeir,
  removed: Moment,
  settle: Duration,
  traits_of: fn(Subject) -> Traits? fails io.Error,
) -> Text? {
  if @apparent_succession(heir.path, removed + settle) is not :saved { return none }
  original = try read_traits(:spare(id), traits_of)
  newcomer = try read_traits(:spare(heir.id), traits_of)
  if verdict.blanks_out(newcomer, original) { return none }

  // No look need have seen the next file take the name, so the minute isn't stretched.
  (old_date, new_date) = (original.modified, newcomer.modified)
  took_name = Period { since: removed, until: removed }
  replacement = Replacement { old_date, new_date, early_date: new_date, took_name, removed }
  if replacement.is_dated_as_save() { heir.path } else { none }
}

fn Ledger.went_with_folder(self, id: FileId, last: LostName) -> Bool {
  record = @records[id]
  var path = last.path, heir = @heirs.find(id, last.path)

  // An original that was set aside in the same folder shares the fate of its new version.
  if heir is none and record.past.former is some(Former { name: former, .. }) {
    heir = @heirs.find(id, former.path)
    if heir is not none and names.split(former.path).0 == names.split(path).0 { path = former.path }
  }

  @trail.went_with_folder(path, record.missed_in, heir?.look)
}

// What has become of one of the names of a file that lost the last of them at `removed`.
fn Ledger.succession(
  self,
  id: FileId,
  name: LostName,
  removed: Moment,
  now: Moment,
  settle: Duration,
  traits_of: fn(Subject) -> Traits? fails io.Error,
) -> Succession {
  // If no heir is known, as in an older store, the file that has the name now stands in.
  heir =
    @heirs.find(id, name.path) else @found_now(none, now, Period { since: name.at, until: now })
  is_heir_here = heir.id is some(heir_id) and @is_named(heir_id)
  apparent: Succession = if is_heir_here and @was_new(heir) {
    :saved
  } else {
    @apparent_succession(name.path, removed + settle)
  }

  if apparent is :vacant and heir.id is none { return :vacant }

  // A run may have dropped it, and then failed to record that.
  original = read_traits(:spare(id), traits_of) else return apparent

  newcomer = match heir.id {
    // It may have been dropped.
    some(heir_id) => read_traits(:spare(heir_id), traits_of)
      else Traits { modified: heir.early_date, has_data: heir.had_data }
    // Nothing shows a save.
    none => read_traits(:path(name.path), traits_of) else return :displaced
  }

  if verdict.blanks_out(newcomer, original) and not @records[id].is_scratch_file(name.path) {
    return :displaced
  }

  replacement = Replacement {
    old_date: original.modified,
    new_date: newcomer.modified,
    early_date: heir.early_date,
    took_name: heir.took_name,
    removed,
  }

  if replacement.is_dated_as_save() { apparent } else { :displaced }
}

// Whether an heir was new when it took the name, whatever has the name now.
fn Ledger.was_new(self, heir: Heir) -> Bool {
  heir.id is some(id)
    and @records.get(id)?.past.arrived is some(arrived)
    and verdict.was_new(arrived, heir.early_date, heir.took_name)
}

fn Ledger.is_named(self, id: FileId) -> Bool { @records.get(id)?.state is some(:named(_)) }

// What seems to have become of a name, before any dates are compared. A version that came after the
// verdict fell `due` counts even if it's missing, since the next save may be under way.
fn Ledger.apparent_succession(self, path: Text, due: Moment) -> Succession {
  if @fresh_files.get(path) is some(fresh) {
    is_still_here = match fresh.id {
      some(id) => @is_named(id) or (fresh.at >= due and @missing_since(id) is not none)
      none => @problems.has(path)
    }

    if is_still_here { return :saved }
  }

  if @file_at(path) is none { :vacant } else { :taken }
}

fn Ledger.missing_since(self, id: FileId) -> Moment? {
  if @records.get(id)?.state is some(:missing(name)) { name.at } else { none }
}

// When a missing file's settling time begins. If a later version is missing too, only time can tell
// a failed save from one that's halfway through.
fn Ledger.settling_start(self, id: FileId, last: LostName, settle: Duration) -> Moment {
  var start = last.at
  for name in [last, @records[id].past.former?.name else last] {
    fresh = @fresh_files.get(name.path) else continue
    lost = @missing_since(fresh.id else continue) else continue
    if fresh.at < last.at + settle { start = max(start, lost) }
  }

  start
}
