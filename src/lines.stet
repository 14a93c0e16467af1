// Follows a missing file's name through renames, since a save may have replaced the file under a
// name that no look saw it with. The files whose names were moved to one path make a line, in which
// each was replaced by the next.
part of ledger

data Member { id: FileId, last: LostName, missed_in: Int, route: Route }

fn Ledger.unseen_heirs(self, is_same_folder: fn(Str, Str) -> Bool) -> Map<FileId, UnseenHeir> {
  // A file that plainly went with its folder has none.
  claim every id, _ in result { @may_have_unseen_heir(id) }

  var unseen_heirs = Map<FileId, UnseenHeir>(), members = Set<FileId>()
  for path, line in @lines() {
    invariant every id, _ in unseen_heirs { @may_have_unseen_heir(id) }

    var next = @file_at(path) else continue
    for member in reverse line {
      if @can_follow(member, is_same_folder) {
        unseen_heirs[member.id] = UnseenHeir { id: next, path }
      }

      members.add(member.id)
      next = member.id
    }
  }

  // A file that's in no line, as when it has a second name, may have come between the two.
  heirs_of_others = @heirs.of_all_but(members)
  unseen_heirs.retain((_, heir) => not heirs_of_others.has(heir.id))
  unseen_heirs
}

spec fn Ledger.may_have_unseen_heir(self, id: FileId) -> Bool {
  @records.get(id) is some(record)
    and record.state is :missing(last)
    and not @trail.shows_plain_removal(last.path, record.missed_in)
}

// Returns the line at each path that a newly written file has taken, earliest member first.
fn Ledger.lines(self) -> Map<Text, List<Member>> {
  claim every _, line in result {
    every member in line { @may_have_unseen_heir(member.id) }
  }

  var lines = Map<Text, List<Member>>()
  if @fresh_files.is_empty() { return lines }
  for id, record in @records {
    invariant every _, line in lines {
      every member in line { @may_have_unseen_heir(member.id) }
    }

    :missing(last) = record.state else continue
    route = @trail.follow(last.path, record.missed_in)
    if route.end is not :in_folder or not @fresh_files.has(route.path) { continue }
    lines.get_or_insert(route.path, [])
      .push(Member { id, last, missed_in: record.missed_in, route })
  }

  // Two routes share their last moves. The move before those says which of them came first.
  for _, edit line in lines {
    line.sort_by(member => (member.missed_in, member.route.moves.reversed()))
  }

  lines
}

// Whether the name was moved, and no folder on its way can have been replaced. Events can't show
// that, since none come from inside a renamed folder until the watcher has heard of the rename.
fn Ledger.can_follow(self, member: Member, is_same_folder: fn(Str, Str) -> Bool) -> Bool {
  (source, target) = (names.split(member.last.path).0, names.split(member.route.path).0)
  if member.route.moves.is_empty() or @trail.times_vanished(target, member.missed_in) > 0 {
    return false
  }

  vanishings = @trail.times_vanished(source, member.missed_in)
  if member.route.has_folder_move {
    vanishings == 1 and is_same_folder(source, target)
  } else {
    vanishings == 0
  }
}
