// A held file whose only names are ignored ones is *sheltered*. It's recorded at one of them, and
// so stays held. When the last goes, it's judged under the last name that wasn't ignored.
part of ledger

// Returns the last name that a file has lost and that isn't ignored, if it has had one.
fn Ledger.unignored_name(self, id: FileId) -> LostName? {
  claim if @records.get(id) is some(record) and @has_had_unignored_name(id, record) {
    result is not none
  }

  record = try @records.get(id)
  known = record.past.aliases + record.past.earlier_names(id)
  for at, name in reverse known {
    invariant every later in known[at..] { @ignores(later.path) }

    if @is_unignored(id, name) { return name }
  }

  none
}

// No pattern chooses a file whose name is unknown.
fn Ledger.is_unignored(self, id: FileId, name: LostName) -> Bool {
  not @ignores(name.path) or name.path == path_for_unnamed(id)
}

// Whether a file that went from this name had none that isn't ignored.
pub fn Ledger.had_only_ignored_names(self, id: FileId, last: LostName) -> Bool {
  not @is_unignored(id, last) and @unignored_name(id) is none
}

// Returns an ignored path at which the disk shows a file now, unless another is still recorded
// there.
fn Ledger.find_shelter(
  self,
  id: FileId,
  traits_of: fn(Subject) -> Traits? fails io.Error,
) -> Text? {
  path = try @records[id].ignored_name?.path
  if not @ignores(path) or @entries.has(path) { return none }
  if read_traits(:name_of(id, path), traits_of) is not none { path } else { none }
}

// A file that has no recorded path, and has been found at an ignored one.
data Sheltering {
  id: FileId,
  path: Text,
  last: LostName,
  ruling: Verdict,  // what it would have been, if it had been removed when it lost `last`
}

fn Ledger.shelter(edit self, file: Sheltering) {
  claim if names_add_up(old @entries, old @records) { names_add_up(@entries, @records) }
  claim every other, record in old @records {
    @records.get(other) is some(kept)
      and (kept.state == record.state or (other == file.id and kept.state == :named(1)))
  }

  Sheltering { id, path, last, ruling } = file
  if @entries.has(path) or @is_named(id) { return }
  is_unignored = @is_unignored(id, last)
  _ = @entries.put(path, :file(id))
  edit record = @records[id]
  record.state = :named(1)
  record.ignored_name = none
  if is_unignored {
    name = if ruling is :leftover(known_as) { LostName { ..last, path: known_as } } else { last }
    record.past.note_shelter(id, name, was_leftover: ruling is :leftover(_))
  }
}
