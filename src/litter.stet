// The files that a run has been told to ignore.
part of ledger

// No pattern chooses the watched folder itself.
pub fn Ledger.ignores(self, path: Str) -> Bool {
  not @ignoring.is_empty() and not path.is_empty() and patterns.choose(@ignoring, path)
}

// Takes a run's patterns in place of the last one's, and forgets the paths that they choose.
pub fn Ledger.ignore(edit self, take litter: List<Pattern>) {
  @ignoring = litter
  if @ignoring.is_empty() { return }
  for path in @entries.keys() {
    if @ignores(path) { @ignore_entry(path) }
  }
}

// The name isn't lost, so no restore brings it back.
fn Ledger.ignore_entry(edit self, path: Text) {
  some(:file(id)) = @entries.remove(path) else return
  edit record = @records.get(id) else panic("a file with a name has a record")
  :named(count) = record.state else panic("a file with a name is recorded as named")
  record.state = if count == 1 { :ignored } else { :named(count - 1) }
}

pub fn Ledger.ignored_files(self) -> List<FileId> {
  @records.filter_map((id, record) => if record.state is :ignored { id } else { none })
}

// Whether a missing file needs no verdict. An earlier run may have missed it, and then been killed.
fn Ledger.is_litter(self, id: FileId, last: LostName) -> Bool {
  @ignores(last.path)
    and last.path != path_for_unnamed(id)
    and @records[id].aliases.all(alias => @ignores(alias.path))
}
