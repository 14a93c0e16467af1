// Tells a save from a deletion. `judge` gives every verdict, from the facts that evidence.stet
// gathers. A leftover is the first thing to be dropped, so a doubtful case counts as a deletion.
import ./names

pub data LostName { path: Text, at: Moment }

// When a change happened, as nearly as is known: after one look at the disk, and by another.
pub data Period { since: Moment, until: Moment }

// What has become of a name since a file lost it.
pub type Succession =
  | vacant
  | taken      // Some other file has it.
  | saved      // A newly written file took it, and that file is still in the watched folder.
  | displaced  // The file that took it has a date that no save would give it, or lacks its data.
  | unread     // The disk wasn't asked, since the answer couldn't change the verdict.

// What's known of a file that has lost its last name in the watched folder.
pub data Evidence {
  last: LostName,  // its last name that wasn't ignored
  last_succession: Succession = :vacant,
  former: FormerEvidence? = none,  // of the name that it lost before that one
  arrived: Moment? = none,         // none if it was there before the folder was first watched
  // No folder has that name now, though it may only have been renamed.
  is_folder_gone: Bool = false,
  went_with_folder: Bool = false,  // Its folder was removed, though it may have come back.
  // The look that missed it found that another name `went_unsaved`.
  has_unsaved_alias: Bool = false,
  was_taken_at_once: Bool = false,  // That look found another file at `last`.
  // It was itself moved to a new folder or an ignored path, and then replaced and removed, all
  // within the settling time.
  was_briefly_aside: Bool = false,
  saved_as: Text? = none,  // a path that it was renamed to, and saved over at, before a look came
  shelter: Shelter? = none,
}

pub data FormerEvidence {
  name: LostName,
  succession: Succession,
  order: Order = :unknown,
  was_alias: Bool = false,          // The file had long had both names, so this wasn't a rename.
  was_set_aside: Bool = false,      // The file was itself moved from here into a new folder.
  was_briefly_aside: Bool = false,  // It was then replaced and removed within the settling time.
}

// Whether a renamed file's old name was taken before the file went.
pub type Order = replaced_first | removed_first | unknown

// The ignored path at which a file stayed held after it lost `last`.
pub data Shelter {
  path: Text,
  was_leftover: Bool,  // It would have been one, if it had been removed in place of going there.
}

// A leftover's path is the one that its owner would know it by.
pub type Verdict = leftover(path: Text) | deleted

// How long before it takes a name a file may have been written, for that to be a save.
const newly_written = 1m

// How long an editor may keep a lock or swap file.
const editing_session = 24h

pub fn judge(evidence: Evidence, settle: Duration) -> Verdict {
  // A save under one name doesn't make up for the loss of another.
  claim if evidence.has_unsaved_alias and evidence.shelter is none { result is :deleted }

  // Only a save that a rename or a new folder hid can outweigh the removal of a file's folder.
  claim if evidence.went_with_folder
      and evidence.saved_as is none
      and not evidence.was_briefly_aside
      and evidence.former?.was_briefly_aside != true {
    result is :deleted
  }

  if evidence.shelter is some(shelter) { return judge_sheltered(evidence, shelter) }
  if evidence.has_unsaved_alias { return :deleted }
  if path_of_hidden_save(evidence) is some(path) { return :leftover(path) }
  judge_by_names(evidence, settle)
}

// A sheltered file is a deletion, unless a save set it aside or it was named like a backup.
fn judge_sheltered(evidence: Evidence, shelter: Shelter) -> Verdict {
  if evidence.went_with_folder or not shelter.may_be_backup() { return :deleted }
  path = evidence.last.path
  if shelter.is_scratch_file(path) or evidence.last_succession is :saved | :taken {
    :leftover(path)
  } else {
    :deleted
  }
}

pub fn Shelter.may_be_backup(self) -> Bool { @was_leftover or is_scratch_path(@path) }

// Whether the file was an editor's own when it left that path.
pub fn Shelter.is_scratch_file(self, path: Str) -> Bool { @was_leftover and is_scratch_path(path) }

// Returns where a file was saved over, if the save took a name that no look saw it with, or set it
// aside for a moment. What became of the folder that it was last in then makes no difference.
fn path_of_hidden_save(evidence: Evidence) -> Text? {
  if evidence.saved_as is some(path) { return path }
  if evidence.was_briefly_aside and evidence.last_succession is :saved { return evidence.last.path }

  former = try evidence.former
  may_be_overwritten = evidence.was_taken_at_once and evidence.last_succession is :displaced
  is_saved = former.was_briefly_aside and evidence.former_succession() is :saved
  if is_saved and not may_be_overwritten { former.name.path } else { none }
}

// Judges a file by its last two names, and by what took them.
fn judge_by_names(evidence: Evidence, settle: Duration) -> Verdict {
  // A file that went with its folder is a deletion, whatever has its name now. So is one that had
  // two names, if no save took the last.
  spec was_removed = evidence.went_with_folder
    or (evidence.former?.was_alias == true
      and evidence.last_succession is not :saved
      and not is_scratch_name(names.split(evidence.last.path).1))

  claim if was_removed { result is :deleted }

  // Any other file that a save replaced is never a deletion.
  claim if evidence.last_succession is :saved and not was_removed { result is :leftover(_) }

  // A file from before the watching began is always a deletion, unless a file took its place.
  claim if evidence.arrived is none
      and evidence.last_succession is :vacant
      and evidence.former_succession() is :vacant {
    result is :deleted
  }

  // So is any file whose folder is no longer there, whatever it's called.
  claim if evidence.is_folder_gone
      and evidence.last_succession is :vacant
      and evidence.former_succession() is not :saved {
    result is :deleted
  }

  // And so is any photograph, however new it is and whatever it was last called.
  claim if evidence.last_succession is :vacant and evidence.former_succession() is :vacant {
    every name in [evidence.last, evidence.former?.name else evidence.last] {
      is_scratch_name(names.split(name.path).1) or result is :deleted
    }
  }

  // A photograph that was displaced is a deletion, however new it is and whatever it was called.
  claim if evidence.last_succession is :displaced
      and not is_scratch_name(names.split(evidence.last.path).1) {
    result is :deleted
  }

  // Setting it aside first, even as a backup, makes no difference.
  claim if evidence.former is not none
      and evidence.former_succession() is :displaced
      and evidence.last_succession is not :saved {
    result is :deleted
  }

  if evidence.went_with_folder { return :deleted }

  last = evidence.last
  if evidence.last_succession is :saved { return :leftover(last.path) }

  is_scratch = is_scratch_path(last.path) and not evidence.is_folder_gone
  is_displaced = evidence.last_succession is :displaced

  if evidence.former is some(former) {
    // Its other name went first, so this one's removal deleted it.
    if former.was_alias and not is_scratch_path(last.path) { return :deleted }

    // Many editors rename the original, write the new version, and then remove the original.
    succession = evidence.former_succession()
    if succession is :displaced { return :deleted }
    was_just_saved = succession is :saved and is_within(former.name.at, last.at, settle)
    is_backup = is_scratch and succession is :saved | :taken
    if (was_just_saved and not is_displaced) or is_backup { return :leftover(former.name.path) }

    // No new version stands in for it, and a rename doesn't make it an editor's own file.
    if not is_scratch_path(former.name.path) { return :deleted }
  }

  // Others copy it, with its date, in place of the last save's backup.
  is_copied_backup = evidence.former is none and last.path.ends_with("~")
  if is_displaced and not is_copied_backup { return :deleted }

  is_recent = evidence.arrived is some(arrived) and is_within(arrived, last.at, editing_session)
  if is_scratch and is_recent { :leftover(last.path) } else { :deleted }
}

// What took a file's former name counts for nothing if the file had gone by then, since a save that
// sets the original aside keeps it until the new version is in place.
fn Evidence.former_succession(self) -> Succession {
  former = @former else return :vacant
  went_unreplaced = match former.order {
    _ if former.name.at == @last.at => false  // It had both names, and either may have gone first.
    :replaced_first => false
    :removed_first => true
    :unknown => not (former.was_set_aside or is_scratch_path(@last.path))
  }

  if went_unreplaced and former.succession is :saved | :taken { :vacant } else { former.succession }
}

// Whether one of a file's names was lost in a way that deletes the file, if it was the last to go.
pub fn went_unsaved(path: Str, succession: Succession, went_with_folder: Bool) -> Bool {
  not is_scratch_path(path) and (succession is not :saved or went_with_folder)
}

// Whether a file that takes a name now can be the result of a save. If it can't, it's an old file
// that was moved on top of another, which destroys that one as surely as deleting it does.
pub fn is_newly_written(arrived: Moment?, modified: Moment, now: Moment) -> Bool {
  arrived is some(first_seen)
    and (is_within(first_seen, now, newly_written) or is_within(modified, now, newly_written))
}

// Whether a file had only just arrived when it took a name. If the last look was long ago, it may
// have caught a save halfway.
pub fn was_new(arrived: Moment, modified: Moment, took_name: Period) -> Bool {
  is_within(arrived, took_name.until, newly_written)
    or (is_within(arrived, took_name.since, newly_written) and modified > took_name.since)
}

// What's read of a file to judge a save by. A symbolic link counts as having no data.
pub data Traits { modified: Moment, has_data: Bool }

// Whether a link or an empty file has taken the place of data, as after a failed conversion.
pub fn blanks_out(newcomer: Traits, original: Traits) -> Bool {
  original.has_data and not newcomer.has_data
}

// A file that lost a name, and the newcomer that took it. A date is a modification time.
pub data Replacement {
  old_date: Moment,
  new_date: Moment,
  early_date: Moment,  // the newcomer's, just after it took the name
  took_name: Period,
  removed: Moment,  // when the old file lost its last name
}

// Whether the newcomer's date is one that a save would give it.
pub fn Replacement.is_dated_as_save(self) -> Bool {
  // An ordinary save passes, whether it keeps the date or not, and however late it's noticed.
  claim if @new_date == @old_date or @took_name.since <= @new_date <= @took_name.until { result }

  // A file with some other old date doesn't, and nor does one from the future.
  claim if (@new_date - @old_date).abs() >= 1s {
    is_old = @new_date < min(@took_name.since - 1s, @took_name.until - 1m)
    is_future = @new_date > max(@took_name.until + 1m, @removed)
    if is_old or is_future { not result }
  }

  // While the old file lingers as a backup, the version that was saved may be written to again.
  @fits(@new_date) or (@fits(@early_date) and @took_name.until <= @new_date <= @removed)
}

// Whole seconds are compared with `since` too, as a disk's clock is coarser than the program's.
fn Replacement.fits(self, date: Moment) -> Bool {
  date.seconds() == @old_date.seconds()
    or is_within(date, @took_name.until, newly_written)
    or (@took_name.since.seconds() <= date.seconds() and date <= @took_name.until)
}

// The order is ignored, so that a clock that's set back doesn't make everything recent.
pub fn is_within(a: Moment, b: Moment, span: Duration) -> Bool { (a - b).abs() <= span }

const scratch_prefixes: [Str] = ["~$", ".~", ".#", ".goutputstream-"]
const scratch_suffixes: [Str] = ["~", "#", ".tmp", ".swp", ".swx", ".lock", ".part", ".crdownload"]

pub fn is_scratch_path(path: Str) -> Bool { is_scratch_name(names.split(path).1) }

// Whether editors give this name to their own temporary, lock or backup files.
pub fn is_scratch_name(name: Str) -> Bool {
  // The claims on verdicts leave these names out, so a photograph's mustn't be among them.
  claim if name.size > 4 and (name[0].is_letter() or name[0].is_digit()) {
    every ending in [".tif", ".jpg", ".TIF", ".JPG"] { not (result and name.ends_with(ending)) }
  }

  lower = name.lower_ascii()
  lower == "4913"  // Vim makes this to see whether it may write to a folder.
    or scratch_prefixes.any(prefix => lower.starts_with(prefix))
    or scratch_suffixes.any(suffix => lower.ends_with(suffix))
}
