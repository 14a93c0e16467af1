// Gathers what's known of a missing file, for its verdict.
part of ledger

fn Ledger.evidence(
  self,
  id: FileId,
  last: LostName,
  sequel: Sequel?,
  now: Moment,
  date_of: fn(Subject) -> Moment? fails io.Error,
) -> Evidence {
  last_succession = @succession(id, last, last.at, now, date_of)
  if last_succession is :vacant | :taken
      and sequel is some(renamed)
      and @was_saved_as(id, renamed, last.at, date_of) {
    return Evidence { last: LostName { path: renamed.path, at: last.at }, last_succession: :saved }
  }

  record = @records[id]
  folder: Text = names.split(last.path).0
  Evidence {
    last,
    last_succession,
    former: record.former,
    former_succession: match record.former {
      some(former) => @succession(id, former, last.at, now, date_of)
      none => :vacant
    },
    arrived: record.arrived,
    is_folder_gone: not folder.is_empty() and @entries.get(folder) is not some(:folder(_)),
    went_with_folder: @went_with_folder(id, last),
  }
}

// Whether a save replaced a file where its name was moved to. No look need have seen that happen,
// so the minute isn't stretched.
fn Ledger.was_saved_as(
  self,
  id: FileId,
  sequel: Sequel,
  removed: Moment,
  date_of: fn(Subject) -> Moment? fails io.Error,
) -> Bool {
  if @apparent_succession(sequel.path) is not :saved { return false }
  old_date = date_of(:spare(id)) else return false
  new_date = date_of(:spare(sequel.next)) else return false
  took_name = Period { since: removed, until: removed }
  Replacement { old_date, new_date, early_date: new_date, took_name, removed }.is_dated_as_save()
}

fn Ledger.went_with_folder(self, id: FileId, last: LostName) -> Bool {
  record = @records[id]
  var path = last.path, heir = @heirs.find(id, last.path)

  // An original that was set aside in the same folder shares the fate of its new version.
  if heir is none and record.former is some(former) {
    heir = @heirs.find(id, former.path)
    if heir is not none and names.split(former.path).0 == names.split(path).0 { path = former.path }
  }

  @trail.went_with_folder(path, record.missed_in, heir?.look)
}

// What has become of one of the names of a file that lost the last of them at `removed`.
fn Ledger.succession(
  self,
  id: FileId,
  name: LostName,
  removed: Moment,
  now: Moment,
  date_of: fn(Subject) -> Moment? fails io.Error,
) -> Succession {
  // If no heir is known, as in an older store, the file that has the name now stands in.
  heir =
    @heirs.find(id, name.path) else @found_now(none, now, Period { since: name.at, until: now })
  is_heir_here = heir.id is some(heir_id) and @is_named(heir_id)
  apparent: Succession = if is_heir_here and @was_new(heir) {
    :saved
  } else {
    @apparent_succession(name.path)
  }

  if apparent is :vacant and not is_heir_here { return :vacant }

  // A run may have dropped it, and then failed to record that.
  old_date = date_of(:spare(id)) else return apparent

  // If the heir has been dropped, a later version has the name. With no date, nothing shows a save.
  heir_date = if heir.id is some(heir_id) { date_of(:spare(heir_id)) } else { none }
  new_date = heir_date else date_of(:path(name.path)) else return :displaced
  replacement = Replacement {
    old_date,
    new_date,
    early_date: heir.early_date,
    took_name: heir.took_name,
    removed,
  }

  if replacement.is_dated_as_save() { apparent } else { :displaced }
}

// Whether an heir was new when it took the name, whatever has the name now.
fn Ledger.was_new(self, heir: Heir) -> Bool {
  heir.id is some(id)
    and @records.get(id)?.arrived is some(arrived)
    and verdict.was_new(arrived, heir.early_date, heir.took_name)
}

fn Ledger.is_named(self, id: FileId) -> Bool { @records.get(id)?.state is some(:named(_)) }

// What seems to have become of a name, before any dates are compared.
fn Ledger.apparent_succession(self, path: Text) -> Succession {
  if @successors.get(path) is some(successor) {
    is_still_here = match successor.id {
      some(id) => @is_named(id)
      none => @problems.has(path)
    }

    if is_still_here { return :saved }
  }

  if @file_at(path) is none { :vacant } else { :taken }
}
