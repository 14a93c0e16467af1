// Decides what becomes of each missing file once it's due, and records that.
part of ledger

pub fn Ledger.has_missing(self) -> Bool { @records.any((_, record) => record.state is :missing(_)) }

pub type Subject =
  | spare(FileId)
  | path(Text)
  | name_of(FileId, path: Text)  // Any other file at that path counts as none.

pub data Judgment {
  joined: List<Int> = [],     // the incident of each file that was a deletion
  failure: io.Error? = none,  // why some file was left for next time
}

// A missing heir may be dropped long before the backup that it replaced is judged, so this notes
// whether it has data. If that can't be read, the doubt counts against a save.
pub fn Ledger.examine_missing_heirs(edit self, traits_of: fn(Subject) -> Traits? fails io.Error) {
  records = @records
  @heirs.note_data(id => {
    if records.get(id)?.state is not some(:missing(_)) { return none }
    (traits_of(:spare(id))?.has_data) catch _ { none }
  })
}

// Judges the files that have been missing for at least `patience`. `traits_of` reads a file as it
// is now, since a copy gets its data late and its date last. `is_same_folder` says whether the
// folders that were last seen at two paths are one.
pub fn Ledger.judge_missing(
  edit self,
  timing: Timing,
  patience: Duration,
  now: Moment,
  traits_of: fn(Subject) -> Traits? fails io.Error,
  is_same_folder: fn(Str, Str) -> Bool,
) -> Judgment {
  // Only missing files are judged, and each gets its own verdict, unless it's sheltered.
  claim every id, record in old @records {
    @records.get(id) is some(judged)
      and (judged.state == record.state
        or (record.state is :missing(_) and was_judged(id, judged.state)))
  }

  // Litter gets no verdict, so it's never in an incident or among the leftovers.
  claim before Ledger.judge_file(_, id, last, _) {
    Ledger.is_litter(id: id, last: last) returned false
  }

  claim before Ledger.judge_file(_, id, last, unseen_heir) {
    (old @records).get(id)?.state == :missing(last)
      and (unseen_heir is none or (old self).may_have_unseen_heir(id))
  }

  due = @due_files(timing.settle, patience, now)
  unseen_heirs = if due.is_empty() {
    Map<FileId, UnseenHeir>()
  } else {
    @unseen_heirs(is_same_folder)
  }

  var judgment = Judgment {}, to_shelter = List<Sheltering>()
  for (id, last) in due {
    invariant every file in to_shelter {
      (old @records).get(file.id)?.state is some(:missing(_))
        and Ledger.find_shelter(id: file.id) returned some(_)
    }

    fate = @fate_of(id, last, unseen_heirs.get(id), now, timing.settle, traits_of) catch e {
      judgment.failure = e
      continue
    }

    match fate {
      :litter => @records[id].state = :ignored
      :leftover(name) => @records[id].state = :leftover(name)
      :deletion(name) => {
        incident = @join_incident(name.at, timing.gap)
        @records[id].state = :lost(name, incident)
        judgment.joined.push(incident)
      }
      :sheltered(file) => to_shelter.push(file)
    }
  }

  // These get their paths last, so that none counts as a new version in another's verdict.
  for file in to_shelter { @shelter(file) }

  // A file that's still missing may have lost its former name up to two settling times ago.
  @fresh_files.retain((_, fresh) => is_within(fresh.at, now, timing.settle * 2))
  judgment
}

// What becomes of a missing file, and the name that it's listed under.
type Fate = litter | leftover(LostName) | deletion(LostName) | sheltered(Sheltering)

fn Ledger.fate_of(
  self,
  id: FileId,
  last: LostName,
  unseen_heir: UnseenHeir?,
  now: Moment,
  settle: Duration,
  traits_of: fn(Subject) -> Traits? fails io.Error,
) -> Fate {
  if @is_litter(id, last, settle, traits_of) { return :litter }

  unignored = if @is_unignored(id, last) { none } else { @unignored_name(id) }
  ruling = match unignored {
    some(name) => @judge_sheltered(id, last, name, now, settle, traits_of)
    none => @judge_file(id, last, unseen_heir, now, settle, traits_of)
  }

  if @find_shelter(id, traits_of) is some(path) {
    return :sheltered(Sheltering { id, path, last, ruling })
  }

  match ruling {
    :leftover(path) => :leftover(LostName { path, at: last.at })
    :deleted => :deletion(LostName { path: (unignored else last).path, at: last.at })
  }
}

// Returns the earliest first.
fn Ledger.due_files(
  self,
  settle: Duration,
  patience: Duration,
  now: Moment,
) -> List<(FileId, LostName)> {
  claim every file in result { @records.get(file.0)?.state == :missing(file.1) }

  var due = List<(FileId, LostName)>()
  for id, record in @records {
    :missing(name) = record.state else continue
    if (now - @settling_start(id, name, settle)).abs() >= patience { due.push((id, name)) }
  }

  due.sort_by(((_, name)) => name.at)
  due
}

fn Ledger.join_incident(edit self, at: Moment, gap: Duration) -> Int {
  if edit @incidents.last() is some(latest) and is_within(latest.ended, at, gap) {
    latest.ended = max(latest.ended, at)
    return latest.number
  }

  @last_incident += 1
  @incidents.push(Incident { number: @last_incident, started: at, ended: at })
  @last_incident
}
