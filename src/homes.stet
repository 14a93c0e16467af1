// A store's files are in its home, a folder in the hidden one whose name no other store has. So if
// another watched folder is copied over this one, its store lands beside this one's, and not on it.
import codec
import file_details
import io
import ./reserve { Saved }
import ./tree

// An older store has its files in the hidden folder itself.
pub const older = ""

const prefix = "store-"

// A home has this name until it's ready.
const draft = "draft"

// Returns the home of each store that's in the hidden folder.
fn all(hidden: io.Folder) -> List<Text> {
  names = hidden.list_names()
  homes = names.filter(name => name.starts_with(prefix))
  if names.has("spares") or names.has(Saved.ledger.file_name) { [older] + homes } else { homes }
}

// Returns the home that was named in this hidden folder, or else the one that was there first.
pub fn find_own(hidden: io.Folder) -> Text? {
  var homes = all(hidden)
  if homes.size <= 1 { return homes.first() }
  own_prefix = prefix_for(hidden)
  if homes.any(home => home.starts_with(own_prefix)) {
    homes.retain(home => home.starts_with(own_prefix))
  }

  homes.map(home => (creation_of(hidden, home), copy home)).min()?.1
}

// One whose time is unknown comes last.
fn creation_of(hidden: io.Folder, home: Str) -> Int {
  folder = if home == older { "spares" } else { home }
  (tree.identify(hidden.subfolder(folder)).created catch _ { none }) else Int.max_value()
}

// No copy has the hidden folder's inode and time of creation, and copying into it changes neither.
fn prefix_for(hidden: io.Folder) -> Text {
  identity = tree.identify(hidden)
  "{prefix}{identity.inode.number}-{identity.created else 0}-"
}

// Folders on two disks may have one inode, and no time of creation.
fn new_name(hidden: io.Folder) -> Text { "{prefix_for(hidden)}{codec.hex(Random.bytes(4))}" }

// Where a home's spares are. An older store's stay behind until the rest of it has moved.
pub fn spares_of(hidden: io.Folder, home: Str) -> Text {
  own = "{home}/spares"
  if home == older or (not hidden.exists(own) and hidden.exists("spares")) { "spares" } else { own }
}

// Makes a new store's home.
pub fn make(hidden: io.Folder) {
  hidden.remove_tree(draft)
  hidden.make_folders("{draft}/spares", mode: 0o700)
  hidden.rename(draft, new_name(hidden))
}

// Whether a home is still as another store may have it: an older one, or a copy of another.
pub fn needs_move(hidden: io.Folder, home: Str) -> Bool {
  not home.starts_with(prefix_for(hidden)) or spares_of(hidden, home) == "spares"
}

// Gives a store a home of its own. Wherever this is stopped, the store is whole.
pub fn move(hidden: io.Folder, home: Str) {
  new_home = new_name(hidden)
  if home == older {
    hidden.remove_tree(draft)
    hidden.make_folders(draft, mode: 0o700)
    for saved in Saved.all {
      name = saved.file_name
      if hidden.exists(name) {
        file_details.make_hard_link_in(hidden, name, "{draft}/{name}")
      }
    }

    hidden.sync(draft)
  }

  hidden.rename(if home == older { draft } else { home }, new_home)
  if spares_of(hidden, new_home) != "spares" { return }
  for saved in Saved.all {
    hidden.remove(saved.file_name)
    for name in [saved.first, saved.second] {
      if hidden.exists(name) { hidden.rename(name, "{new_home}/{name}") }
    }
  }

  hidden.rename("spares", "{new_home}/spares")
}
