// Tells a save from a deletion. A leftover is the first thing to be dropped, so a doubtful case
// counts as a deletion.
import ./names

pub data LostName { path: Text, at: Moment }

// What has become of a name since a file lost it.
pub type Succession =
  | vacant
  | taken  // Some other file has it.
  | saved  // A newly written file took it, and that file is still in the watched folder.

// What's known of a file that has lost its last name in the watched folder.
pub data Evidence {
  last: LostName,
  last_succession: Succession = :vacant,
  former: LostName? = none,  // the name that it lost before that one
  former_succession: Succession = :vacant,
  arrived: Moment? = none,  // none if it was there before the folder was first watched
  is_folder_gone: Bool = false,
}

// A leftover's path is the one that its owner would know it by.
pub type Verdict = leftover(path: Text) | deleted

// How long before it takes a name a file may have been written, for that to be a save.
const newly_written = 1m

// How long an editor may keep a lock or swap file.
const editing_session = 24h

pub fn judge(evidence: Evidence, settle: Duration) -> Verdict {
  // A file that a save replaced is never a deletion.
  claim if evidence.last_succession is :saved { result is :leftover(_) }

  // A file from before the watching began is always a deletion, unless a file took its place.
  claim if evidence.arrived is none
      and evidence.last_succession is :vacant
      and evidence.former_succession is :vacant {
    result is :deleted
  }

  // So is any file that went with its folder, whatever it's called.
  claim if evidence.is_folder_gone
      and evidence.last_succession is :vacant
      and evidence.former_succession is not :saved {
    result is :deleted
  }

  last = evidence.last
  if evidence.last_succession is :saved { return :leftover(last.path) }

  is_scratch = is_scratch_name(names.split(last.path).1) and not evidence.is_folder_gone

  // Many editors rename the original, write the new version, and then remove the original.
  if evidence.former is some(former) {
    was_just_saved = evidence.former_succession is :saved and is_within(former.at, last.at, settle)
    is_backup = is_scratch and evidence.former_succession is not :vacant
    if was_just_saved or is_backup { return :leftover(former.path) }
  }

  is_recent = evidence.arrived is some(arrived) and is_within(arrived, last.at, editing_session)
  if is_scratch and is_recent { :leftover(last.path) } else { :deleted }
}

// Whether a file that takes a name now can be the result of a save. If it can't, it's an old file
// that was moved on top of another, which destroys that one as surely as deleting it does.
pub fn is_newly_written(arrived: Moment?, modified: Moment, now: Moment) -> Bool {
  arrived is some(first_seen)
    and (is_within(first_seen, now, newly_written) or is_within(modified, now, newly_written))
}

// The order is ignored, so that a clock that's set back doesn't make everything recent.
pub fn is_within(a: Moment, b: Moment, span: Duration) -> Bool { (a - b).abs() <= span }

const scratch_prefixes: [Str] = ["~$", ".~", ".#", ".goutputstream-"]
const scratch_suffixes: [Str] = ["~", "#", ".tmp", ".swp", ".swx", ".lock", ".part", ".crdownload"]

// Whether editors give this name to their own temporary, lock or backup files.
fn is_scratch_name(name: Str) -> Bool {
  lower = name.lower_ascii()
  lower == "4913"  // Vim makes this to see whether it may write to a folder.
    or scratch_prefixes.any(prefix => lower.starts_with(prefix))
    or scratch_suffixes.any(suffix => lower.ends_with(suffix))
}
