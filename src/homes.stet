// A store's files are in its home, a folder in the hidden one whose name no other store has. So if
// another watched folder is copied over this one, its store lands beside this one's, and not on it.
import codec
import file_details
import io
import ./names
import ./reserve { Saved }
import ./tree

// An older store has its files in the hidden folder itself.
pub const older = ""

const prefix = "store-"

// A home has this name until it's ready.
const draft = "draft"

// Returns the home of each store that's in the hidden folder.
fn all(hidden: io.Folder) -> List<Text> {
  found = hidden.list_names()
  homes = found.filter(name => name.starts_with(prefix))
  if found.has("spares") or found.has(Saved.ledger.file_name) { [older] + homes } else { homes }
}

// Returns the home that was named in this hidden folder, or else the one that was there first.
pub fn find_own(hidden: io.Folder) -> Text? {
  var homes = all(hidden)
  if homes.size <= 1 { return homes.first() }
  own_prefix = prefix_for(hidden)
  if homes.any(home => home.starts_with(own_prefix)) {
    homes.retain(home => home.starts_with(own_prefix))
  }

  homes.map(home => (creation_of(hidden, home), copy home)).min()?.1
}

// One whose time is unknown comes last.
fn creation_of(hidden: io.Folder, home: Str) -> Int {
  folder = if home == older { "spares" } else { home }
  (tree.identify(hidden.subfolder(folder)).created catch _ { none }) else Int.max_value()
}

// No copy has the hidden folder's inode and time of creation, and copying into it changes neither.
fn prefix_for(hidden: io.Folder) -> Text {
  identity = tree.identify(hidden)
  "{prefix}{identity.inode.number}-{identity.created else 0}-"
}

// Folders on two disks may have one inode, and no time of creation.
fn new_name(hidden: io.Folder) -> Text { "{prefix_for(hidden)}{random_part()}" }

fn random_part() -> Text { codec.hex(Random.bytes(4)) }

// Where a home's spares are. An older store's stay behind until the rest of it has moved.
pub fn spares_of(hidden: io.Folder, home: Str) -> Text {
  own = "{home}/spares"
  if home == older or (not hidden.exists(own) and hidden.exists("spares")) { "spares" } else { own }
}

pub const budget_file = "budget"

// Makes a new store's home. It has its `budget` from the start, so one without any isn't new.
pub fn make(hidden: io.Folder, budget: [u8]) {
  hidden.remove_tree(draft)
  hidden.make_folders("{draft}/spares", mode: 0o700)
  hidden.save("{draft}/{budget_file}", budget)
  hidden.rename(draft, new_name(hidden))
}

// Whether a home is still as another store may have it: an older one, or a copy of another.
pub fn needs_move(hidden: io.Folder, home: Str) -> Bool {
  not home.starts_with(prefix_for(hidden)) or spares_of(hidden, home) == "spares"
}

// Gives a store a home of its own. Wherever this is stopped, the store is whole.
pub fn move(hidden: io.Folder, home: Str) {
  new_home = new_name(hidden)
  if home == older {
    hidden.remove_tree(draft)
    hidden.make_folders(draft, mode: 0o700)
    for saved in Saved.all {
      name = saved.file_name
      if hidden.exists(name) {
        file_details.make_hard_link_in(hidden, name, "{draft}/{name}")
      }
    }

    hidden.sync(draft)
  }

  hidden.rename(if home == older { draft } else { home }, new_home)
  if spares_of(hidden, new_home) != "spares" { return }
  for saved in Saved.all {
    hidden.remove(saved.file_name)
    move_into(hidden, new_home, [saved.first, saved.second])
  }

  hidden.rename("spares", "{new_home}/spares")
}

// Returns the homes of the stores that have been copied in beside this one.
pub fn copies(hidden: io.Folder, own: Str) -> List<Text> {
  is_older_own = spares_of(hidden, own) == "spares"
  all(hidden).filter(home => home != own and not (home == older and is_older_own))
}

// Removes a copied store's spares that have other names, or those files would never count as
// deleted. Returns when the copy last changed.
pub fn unlink_copy(hidden: io.Folder, home: Str) -> Moment {
  // It destroys no data.
  claim never uses files except [files.read, io.Folder.remove, io.Folder.sync]
  claim before io.Folder.remove(folder, name) {
    last file_details.metadata_in(folder, name) returned some(spare) and spare.links > 1
  }

  var changed = file_details.metadata_in(hidden, home)?.changed.moment() else Moment.epoch()
  spares = hidden.subfolder(names.join(home, "spares")) catch io.Error { reason: :missing, .. } {
    return changed
  }

  for name in spares.list_names() {
    spare = file_details.metadata_in(spares, name) else continue
    changed = max(changed, spare.changed.moment())
    if spare.links > 1 { spares.remove(name, durable: false) }
  }

  spares.sync()  // Nothing looks here again once it's set aside.
  max(changed, file_details.metadata_of(spares).changed.moment())
}

// Gives a copied store a name that its original lacks, or copying it back would overwrite that. It
// may hold the last of a deleted file, so it's never removed. Returns the name.
pub fn set_aside(hidden: io.Folder, home: Str) -> Text {
  name = "copied-{random_part()}"
  if home != older {
    hidden.rename(home, name)
    return name
  }

  hidden.make_folders(name, mode: 0o700)
  for saved in Saved.all {
    move_into(hidden, name, [saved.file_name, saved.first, saved.second])
  }

  move_into(hidden, name, ["spares"])
  name
}

fn move_into(hidden: io.Folder, home: Str, files: [Str]) {
  for file in files {
    if hidden.exists(file) { hidden.rename(file, "{home}/{file}") }
  }
}
