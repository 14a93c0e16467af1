// The terms that the ledger's claims use.
part of ledger

// Whether a file has a path, or has lost it and nothing has taken it since.
spec fn Ledger.was_last_at(self, id: FileId, path: Text) -> Bool {
  @entries.is_valid()
    and if @file_at(path) is some(holder) { holder == id } else { @heirs.is_awaited(id, path) }
}

spec fn Ledger.has_last_holders_of(self, earlier: Ledger) -> Bool {
  every id: FileId {
    every path: Text {
      if earlier.was_last_at(id, path) { @was_last_at(id, path) }
    }
  }
}

// Whether any other file that was found at a path is this one's heir there.
spec fn Ledger.has_heir(self, id: FileId, path: Text, finding: Finding, period: Period) -> Bool {
  if finding is :file(newcomer, _) and newcomer != id {
    @heirs.find(id, path) is some(heir) and heir.id == newcomer and heir.took_name == period
  } else {
    true
  }
}

pub spec fn names_add_up(entries: SortedMap<Text, Entry>, records: Map<FileId, Record>) -> Bool {
  entries.is_valid() and every id: FileId {
    paths = entries.entries().count(entry => entry.value == :file(id))
    if records.get(id)?.state is some(:named(count)) {
      paths == count and count > 0
    } else {
      paths == 0
    }
  }
}

// Whether no file has been forgotten, and none has been given a verdict.
spec fn only_names_differ(records: Map<FileId, Record>, earlier: Map<FileId, Record>) -> Bool {
  every id, record in earlier {
    records.get(id)?.state is some(state)
      and (state == record.state or state is :named(_) | :missing(_))
  }
}

spec fn was_judged(id: FileId, state: State) -> Bool {
  match state {
    :leftover(_) => Ledger.find_shelter(id: id) returned none
      and (Ledger.judge_file(id: id) returned :leftover(_)
        or Ledger.judge_sheltered(id: id) returned :leftover(_))
    :lost(_, _) => Ledger.find_shelter(id: id) returned none
      and (Ledger.judge_file(id: id) returned :deleted
        or Ledger.judge_sheltered(id: id) returned :deleted)
    :ignored => Ledger.is_litter(id: id) returned true
    :named(_) => Ledger.find_shelter(id: id) returned some(_)
    :missing(_) => false
  }
}

spec fn state_after(recorded: [Dismissal], id: FileId, state: State) -> State {
  if state is :lost(name, _) and recorded.has(:file(id, name.at)) { :leftover(name) } else { state }
}

// Whether a missing file's one name was ignored. A name that it was only given doesn't count.
spec fn Ledger.went_as_litter(self, id: FileId, last: LostName) -> Bool {
  @ignores(last.path)
    and last.path != path_for_unnamed(id)
    and @records.get(id) is some(record)
    and record.past.aliases.is_empty()
    and record.past.older.is_empty()
    and (record.past.former is none
      or record.past.former is some(Former { name, .. }) and record.past.is_new(name.at))
}

// Whether a file's record has an earlier name that isn't ignored. The last counts only if the file
// kept it past its first minute.
spec fn Ledger.has_had_unignored_name(self, id: FileId, record: Record) -> Bool {
  (any name in record.past.older { not @ignores(name.path) })
    or (record.past.former is some(Former { name, .. })
      and not @ignores(name.path)
      and name.path != path_for_unnamed(id)
      and (name.at - (record.past.arrived else (name.at - 2m))).abs() > 1m)
}
