// Finds what can be brought back right now. The ledger may be behind the disk, so it only proposes
// files, and the disk decides whether each one is really gone.
import system
import ./budget { Held }
import ./ledger { Incident, Ledger }
import ./patterns { Pattern }
import ./store { FileId, Store }
import ./tree { Inode }
import ./verdict { LostName }

pub table Absence | label: Str {
  deleted         | "deleted"
  moved_out       | "moved out"
}

pub data Absentee { id: FileId, name: LostName, absence: Absence, size: Int, owner: Int }

// An incident as it stands now, without the files that have come back.
pub data Damage { incident: Incident, files: List<Absentee> = [] }

// `links` is the system's count of a file's names, of which the spare is one. A search can miss a
// file that's being moved or is in an unreadable folder, but that count can't.
fn absence_of(links: Int, was_found: Bool) -> Absence? {
  claim if links > 1 or was_found { result != :deleted }
  claim if links == 1 and not was_found { result == :deleted }
  claim (result is none) == was_found

  if was_found { none } else if links > 1 { :moved_out } else { :deleted }
}

// Returns the incidents that have something to restore, oldest first.
pub fn incidents(store: Store, ledger: Ledger) -> List<Damage> {
  claim if succeeds {
    every damage in result { is_confirmed(damage) }
  }

  // Every file of an incident is examined, and each that's absent is listed under that incident.
  claim if succeeds {
    every id, record in ledger.records {
      record.state is not :lost(_, _) or Search.examine(id: id) returned _
    }
  }

  claim if succeeds {
    every Search.examine(_, _, id, _) returned found {
      if found is some(file) {
        any damage in result {
          incident_of(ledger, id) == damage.incident.number and damage.files.has(file)
        }
      }
    }
  }

  var damages = Map.of(ledger.incidents, incident => (incident.number, Damage { incident }))
  var search = Search {}
  for id, record in ledger.records {
    invariant every key, damage in damages {
      damage.incident.number == key and is_confirmed(damage)
    }

    invariant every done, judged in ledger.records {
      _rest.has(done) or judged.state is not :lost(_, _) or Search.examine(id: done) returned _
    }

    invariant every Search.examine(_, _, done, _) returned found {
      if found is some(file) {
        incident_of(ledger, done) is some(key)
          and damages.get(key) is some(damage)
          and damage.files.has(file)
      }
    }

    :lost(name, number) = record.state else continue
    edit damage = damages.get(number) else panic("a lost file's incident is recorded")
    if search.examine(store, id, name) is some(file) { damage.files.push(file) }
  }

  standing(damages.values())
}

spec fn incident_of(ledger: Ledger, id: FileId) -> Int? {
  if ledger.records.get(id)?.state is some(:lost(_, number)) { number } else { none }
}

fn standing(damages: [Damage]) -> List<Damage> {
  claim every damage in damages {
    every file in damage.files {
      any sorted in result {
        sorted.incident == damage.incident and sorted.files.has(file)
      }
    }
  }

  damages.filter(damage => not damage.files.is_empty()).map(damage => {
    Damage { incident: damage.incident, files: in_restoring_order(damage.files) }
  })
}

// Of two files that had one name, the later comes first, so that it gets that name back.
pub fn in_restoring_order(files: [Absentee]) -> List<Absentee> {
  claim every file in files { result.has(file) }

  files.sorted_by(file => (file.name.path[..], Moment.epoch() - file.name.at))
}

pub fn paths_of(files: [Absentee]) -> List<Text> { files.map(file => copy file.name.path) }

// Returns the folders that a whole restore of an incident makes, given the files that it has now.
// The ledger is told of those that have come back since it was saved.
pub fn folders(store: Store, edit ledger: Ledger, number: Int, files: [Absentee]) -> List<Text> {
  incident = ledger.incidents.first_where(known => known.number == number) else return []
  absent = Set.of(files.map(file => file.id))
  returned = ledger.records.filter_map((id, record) => {
    if record.state is :lost(_, own) and own == number and not absent.has(id) { id } else { none }
  })

  ledger.note_returns(returned, path => tree.has_folder(store.top, path))
  ledger.folders_of(incident, files.map(file => copy file.name))
}

// Returns the files that the patterns choose by their listed paths.
pub fn chosen(files: [Absentee], only: [Pattern]) -> List<Absentee> {
  claim every file: Absentee {
    result.has(file) == (files.has(file) and patterns.choose(only, file.name.path))
  }

  files.filter(file => patterns.choose(only, file.name.path))
}

// Whether each file that it calls deleted was found to have no name but its spare.
pub spec fn is_confirmed(damage: Damage) -> Bool {
  every file in damage.files { is_confirmed_file(file) }
}

pub spec fn is_confirmed_file(file: Absentee) -> Bool {
  file.absence is :moved_out or had_one_name(file.id)
}

spec fn had_one_name(id: FileId) -> Bool {
  any Store.spare(_, asked) returned found {
    asked == id and found is some(details) and details.links <= 1
  }
}

// Returns the leftovers that are still held, oldest first.
pub fn leftovers(store: Store, ledger: Ledger) -> List<Absentee> {
  var search = Search {}, found = List<Absentee>()
  for id, record in ledger.records {
    :leftover(name) = record.state else continue
    if search.examine(store, id, name) is some(file) { found.push(file) }
  }

  found.sorted_by(file => file.name.at)
}

// A file that `show` would list, or else a leftover.
pub data Match { file: Absentee, incident: Int? }

// Returns the chosen files of both kinds, sorted by their paths' bytes, and then newest first.
pub fn matches(store: Store, ledger: Ledger, wanted: [Pattern]) -> List<Match> {
  claim if succeeds {
    every found in result { found.incident is none or is_confirmed_file(found.file) }
  }

  var found = chosen(leftovers(store, ledger), wanted).map(file => Match { file, incident: none })
  for damage in incidents(store, ledger) {
    invariant every item in found { item.incident is none or is_confirmed_file(item.file) }

    for file in chosen(damage.files, wanted) {
      found.push(Match { file, incident: damage.incident.number })
    }
  }

  found.sorted_by(item => {
    (system.raw_name_bytes(item.file.name.path), Moment.epoch() - item.file.name.at)
  })
}

// Returns the files that are recorded as in the folder, and have no spare among the `held`.
pub fn unspared(ledger: Ledger, held: [FileId]) -> Set<FileId> {
  claim every id: FileId {
    result.has(id) == (ledger.records.get(id)?.state is some(:named(_)) and not held.has(id))
  }

  spares = Set.of(held)
  var found = Set<FileId>()
  for id, record in ledger.records {
    if record.state is :named(_) and not spares.has(id) { found.add(id) }
  }

  found
}

pub data Usage {
  held: List<Held>,        // litter from earlier runs first, and then the oldest
  vanished: List<FileId>,  // files whose spares have been removed
}

// Even an empty file takes an inode and a line in the ledger.
const least_bytes = 4096

// Measures what counts against the budget. A file that has another name costs nothing to hold, so
// one that was moved out isn't among them, and is never dropped.
pub fn usage(store: Store, ledger: Ledger) -> Usage {
  // Each file has the kind that it was judged to be, and the size that the disk gave.
  claim if succeeds {
    every file in result.held {
      kind_of(ledger, file.id) == file.kind and was_measured(file.id, file.bytes)
    }
  }

  // No leftover is left out, and no deletion unless it has another name.
  claim if succeeds {
    every id, record in ledger.records {
      is_counted = result.held.any(file => file.id == id) or has_no_spare(id)
      match record.state {
        :leftover(_) => is_counted
        :lost(_, _) => is_counted or was_measured(id, 0)
        :named(_) | :missing(_) | :ignored => true
      }
    }
  }

  // No file is counted twice.
  claim if succeeds {
    every id: FileId { result.held.count(file => file.id == id) <= 1 }
  }

  claim if succeeds {
    every id in result.vanished { kind_of(ledger, id) is not none and has_no_spare(id) }
  }

  var dated = List<((Bool, Int, Moment), Held)>(), vanished = List<FileId>()
  for id, record in ledger.records {
    invariant every item in dated { kind_of(ledger, item.1.id) == item.1.kind }
    invariant every done, _ in ledger.records {
      _rest.has(done)
        or kind_of(ledger, done) is none
        or dated.any(item => item.1.id == done)
        or has_no_spare(done)
        or (kind_of(ledger, done) == :deletion and was_measured(done, 0))
    }

    (kind, age) = match record.state {
      :named(_) | :missing(_) | :ignored => continue
      :leftover(name) =>
        (budget.Kind.leftover, (not ledger.had_only_ignored_names(id, name), 0, name.at))
      :lost(name, incident) =>
        (budget.Kind.deletion, (not ledger.had_only_ignored_names(id, name), incident, name.at))
    }

    match store.spare(id) {
      none => vanished.push(id)
      some(spare) if spare.links <= 1 => {
        dated.push((age, Held { id, kind, bytes: max(spare.blocks * 512, least_bytes) }))
      }
      some(_) => if kind is :leftover { dated.push((age, Held { id, kind, bytes: 0 })) }
    }
  }

  dated.sort_by(((age, _)) => age)
  Usage { held: dated.map(((_, file)) => file), vanished }
}

pub spec fn kind_of(ledger: Ledger, id: FileId) -> budget.Kind? {
  match ledger.records.get(id)?.state {
    some(:leftover(_)) => :leftover
    some(:lost(_, _)) => :deletion
    else => none
  }
}

pub spec fn has_no_spare(id: FileId) -> Bool { Store.spare(id: id) returned none }

spec fn was_measured(id: FileId, bytes: Int) -> Bool {
  any Store.spare(_, asked) returned found {
    asked == id
      and found is some(spare)
      and bytes == if spare.links > 1 { 0 } else { max(spare.blocks * 512, 4096) }
  }
}

// The watched folder is searched at most once, and only if some file has another name.
type Search { in_folder: Set<Inode>? = none }

// Returns none if the file is back in the folder, or is no longer held.
fn Search.examine(edit self, store: Store, id: FileId, name: LostName) -> Absentee? {
  // A file is called deleted only if the system has just said that the spare is its only name.
  claim if succeeds and result is some(file) and file.absence is :deleted { had_one_name(id) }

  claim if succeeds and result is some(file) { file.id == id and file.name == name }

  // A file whose only name is its spare is always called deleted.
  claim if succeeds and had_one_name(id) { result is some(file) and file.absence is :deleted }

  spare = try store.spare(id)
  was_found = spare.links > 1 and @finds(store, Inode.of(spare))
  absence = try absence_of(spare.links, was_found)
  Absentee { id, name, absence, size: spare.size, owner: spare.user }
}

fn Search.finds(edit self, store: Store, inode: Inode) -> Bool {
  if @in_folder is none {
    var inodes = Set<Inode>()
    for (_, sighting) in tree.explore(store.top, "") {
      if sighting is :file(details) { inodes.add(Inode.of(details)) }
    }

    @in_folder = inodes
  }

  @in_folder is some(found) and found.has(inode)
}
