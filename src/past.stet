// The names that a held file has lost. Only these methods change them, one for each thing that can
// happen to a name.
import bytes { Bytes }
import ./older_ledgers { RecordV1 }
import ./store { FileId }
import ./verdict { LostName, Order, is_within }

// A lost name has up to three uses. A verdict looks at the `former` one, a restore brings back the
// `aliases`, and a file whose later names are ignored is listed under one of its `earlier_names`.
pub type Past {
  pub readonly arrived: Moment?,  // none if it's older than the watching, or was restored
  pub readonly former: Former? = none,  // the last that it lost, apart from any in its state
  pub readonly older: List<LostName> = [],  // those before that, oldest first and each path once
  pub readonly aliases: List<LostName> = [],  // those that were lately removed while it had others
  linked_at: Moment? = none,  // when it last got an extra name
  // While it was new, one was removed or taken by another.
  pub readonly was_unlinked: Bool = false,
}

pub Past is Bytes

// A name, and how the file left it.
pub data Former {
  name: LostName,
  was_set_aside: Bool = false,  // It was itself moved from there into a new folder.
  was_leftover: Bool = false,   // It would be one, but for the ignored path that it's recorded at.
  order: Order = :unknown,      // as far as events have shown
}

pub fn Past.new(arrived: Moment?) -> Past { Past { arrived } }

pub fn Past.from_older(take record: RecordV1) -> Past {
  order: Order = match record.was_replaced_first {
    some(true) => :replaced_first
    some(false) => :removed_first
    none => :unknown
  }

  (was_set_aside, was_leftover) = (record.was_set_aside, record.was_leftover)
  Past {
    arrived: record.arrived,
    former: record.former.map(name => Former { name, was_set_aside, was_leftover, order }),
    older: record.past_names,
    aliases: record.aliases,
    linked_at: record.linked_at,
    was_unlinked: record.was_unlinked,
  }
}

// A file whose name is unknown is restored under this one.
pub fn path_for_unnamed(id: FileId) -> Text { "unnamed files/{Int(id)}" }

// How long a file that's on its way to or from an ignored path may have some other name.
pub const longest_detour = 1m

// How far apart a file's names can be removed, and still be restored together.
const alias_memory = 1m

// A move's new name may be seen this long before its old one goes, as when it's made by a link.
const longest_move = 10s

pub fn Past.is_new(self, now: Moment) -> Bool {
  @arrived is some(arrived) and is_within(arrived, now, longest_detour)
}

// Oldest first. A name that it lost while it was new may have been a save's temporary one.
pub fn Past.earlier_names(self, id: FileId) -> List<LostName> {
  if @former is some(Former { name, .. })
      and not @is_new(name.at)
      and name.path != path_for_unnamed(id) {
    with_latest(@older, name)
  } else {
    @older
  }
}

fn with_latest(names: [LostName], name: LostName) -> List<LostName> {
  claim result.has(name)
  claim every other in names { other.path == name.path or result.has(other) }

  names.filter(other => other.path != name.path) + [name]
}

// The aliases that can't have been part of a save. If the file had just been given a name, any may
// have been, since an editor can set an original aside by a link.
pub fn Past.lasting_aliases(self, now: Moment) -> [LostName] {
  if @linked_at is some(linked) and is_within(linked, now, alias_memory) { [] } else { @aliases }
}

fn Past.set_former(edit self, id: FileId, take former: Former) {
  @older = @earlier_names(id)
  @former = former
}

// The file lost its last name, and has turned up under another.
pub fn Past.note_move(edit self, id: FileId, from: LostName, was_set_aside: Bool) {
  @set_former(id, Former { name: from, was_set_aside })
}

// The file has an extra name. If it has just lost one, that was moved there, and not deleted.
pub fn Past.note_link(edit self, now: Moment, is_first_look: Bool) {
  if @aliases.last() is some(alias) and is_within(alias.at, now, longest_move) {
    _ = @aliases.pop()
  } else if not is_first_look {
    @linked_at = now
  }
}

// The file has lost a name, and has another.
pub fn Past.note_extra_name_lost(edit self, id: FileId, name: LostName, is_ignored: Bool) {
  @set_former(id, Former { name })
  was_moved = @linked_at is some(linked) and is_within(linked, name.at, longest_move)
  if not was_moved and not is_ignored { @aliases.push(name) }
}

pub fn Past.forget_old_aliases(edit self, now: Moment) {
  @aliases.retain(alias => is_within(alias.at, now, alias_memory))
}

// The file has left this name for an ignored one. It's kept even if the file was new, and a file
// that had been set aside still counts as that.
pub fn Past.note_shelter(edit self, id: FileId, from: LostName, was_leftover: Bool) {
  was_set_aside = @former?.was_set_aside == true
  @set_former(id, Former { name: from, was_set_aside, was_leftover })
  @older = with_latest(@older, from)
}

// A new file came from this ignored path, where no look records one. That takes the place of the
// former name that the looks saw, and what's known of how it left stands.
pub fn Past.note_move_from_litter(edit self, from: LostName) {
  if edit @former is some(former) { former.name = from } else { @former = Former { name: from } }
}

// Events have shown which came first. Later ones may be about other files.
pub fn Past.note_order(edit self, order: Order) {
  if edit @former is some(former) and former.order is :unknown { former.order = order }
}

pub fn Past.note_unlinking(edit self) { @was_unlinked = true }

// The file is back at `path`, after a verdict under `last`. It's an old one from now on, so it
// isn't taken for a save.
pub fn Past.note_return(edit self, id: FileId, last: LostName, path: Str) {
  earlier = @earlier_names(id)
  older = if last.path == path { earlier } else { with_latest(earlier, last) }
  self = Past { arrived: none, older }
}
