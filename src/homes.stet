// A store's files are in its home, a folder in the hidden one whose name no other store has. So if
// another watched folder is copied over this one, its store lands beside this one's, and not on it.
import codec
import file_details
import io
import ./names
import ./older_stores
import ./tree

pub type Home = named(Text) | older

// Its path from the hidden folder.
pub fn Home.path(self) -> Str {
  match self {
    :named(name) => name
    :older => ""
  }
}

const prefix = "store-"

// A home has this name until it's ready.
const draft = "draft"

// Returns the home of each store that's in the hidden folder.
fn all(hidden: io.Folder) -> List<Home> {
  found = hidden.list_names()
  homes = found.filter(name => name.starts_with(prefix)).map(name => Home.named(name))
  if older_stores.is_among(found) { [Home.older] + homes } else { homes }
}

// Returns the home that was named in this hidden folder, or else the one that was there first.
pub fn find_own(hidden: io.Folder) -> Home? {
  var homes = all(hidden)
  if homes.size <= 1 { return homes.first() }
  own_prefix = prefix_for(hidden)
  if homes.any(home => home.path().starts_with(own_prefix)) {
    homes.retain(home => home.path().starts_with(own_prefix))
  }

  homes.min_by(home => (creation_of(hidden, home), home.path()))
}

// One whose time is unknown comes last.
fn creation_of(hidden: io.Folder, home: Home) -> Int {
  folder = if home is :named(name) { name[..] } else { older_stores.spares }
  (tree.identify(hidden.subfolder(folder)).created catch _ { none }) else Int.max_value()
}

// No copy has the hidden folder's inode and time of creation, and copying into it changes neither.
fn prefix_for(hidden: io.Folder) -> Text {
  identity = tree.identify(hidden)
  "{prefix}{identity.inode.number}-{identity.created else 0}-"
}

// Folders on two disks may have one inode, and no time of creation.
fn new_name(hidden: io.Folder) -> Text { "{prefix_for(hidden)}{random_part()}" }

fn random_part() -> Text { codec.hex(Random.bytes(4)) }

fn has_older_spares(hidden: io.Folder, home: Home) -> Bool {
  match home {
    :named(name) => older_stores.is_half_moved(hidden, name)
    :older => true
  }
}

// The path of a home's spares from the hidden folder.
pub fn spares_of(hidden: io.Folder, home: Home) -> Text {
  if has_older_spares(hidden, home) { older_stores.spares } else { "{home.path()}/spares" }
}

pub const budget_file = "budget"

// Makes a new store's home. It has its `budget` from the start, so one without any isn't new.
pub fn make(hidden: io.Folder, budget: [u8]) {
  hidden.remove_tree(draft)
  hidden.make_folders("{draft}/spares", mode: 0o700)
  hidden.save("{draft}/{budget_file}", budget)
  hidden.rename(draft, new_name(hidden))
}

// Whether a home is still as another store may have it: an older one, or a copy of another.
pub fn needs_move(hidden: io.Folder, home: Home) -> Bool {
  not home.path().starts_with(prefix_for(hidden)) or has_older_spares(hidden, home)
}

// Gives a store a home of its own. Wherever this is stopped, the store is whole.
pub fn move(hidden: io.Folder, home: Home) {
  new_home = new_name(hidden)
  match home {
    :named(name) => hidden.rename(name, new_home)
    :older => {
      hidden.remove_tree(draft)
      hidden.make_folders(draft, mode: 0o700)
      older_stores.link_saved_files(hidden, draft)
      hidden.rename(draft, new_home)
    }
  }

  if older_stores.is_half_moved(hidden, new_home) { older_stores.finish_move(hidden, new_home) }
}

// Returns the homes of the stores that have been copied in beside this one. What a move has left
// behind isn't one.
pub fn copies(hidden: io.Folder, own: Home) -> List<Home> {
  is_older_own = has_older_spares(hidden, own)
  all(hidden).filter(home => home != own and not (home is :older and is_older_own))
}

// Removes a copied store's spares that have other names, or those files would never count as
// deleted. Returns when the copy last changed.
pub fn unlink_copy(hidden: io.Folder, home: Home) -> Moment {
  // It destroys no data.
  claim never uses files except [files.read, io.Folder.remove, io.Folder.sync]
  claim before io.Folder.remove(folder, name) {
    last file_details.metadata_in(folder, name) returned some(spare) and spare.links > 1
  }

  var changed = file_details.metadata_in(hidden, home.path())?.changed.moment() else Moment.epoch()
  spares = hidden.subfolder(
    names.join(home.path(), "spares")
  ) catch io.Error { reason: :missing, .. } {
    return changed
  }

  for name in spares.list_names() {
    spare = file_details.metadata_in(spares, name) else continue
    changed = max(changed, spare.changed.moment())
    if spare.links > 1 { spares.remove(name, durable: false) }
  }

  spares.sync()  // Nothing looks here again once it's set aside.
  max(changed, file_details.metadata_of(spares).changed.moment())
}

// Gives a copied store a name that its original lacks, or copying it back would overwrite that. It
// may hold the last of a deleted file, so it's never removed. Returns the name.
pub fn set_aside(hidden: io.Folder, home: Home) -> Text {
  place = "copied-{random_part()}"
  match home {
    :named(name) => hidden.rename(name, place)
    :older => older_stores.set_aside(hidden, place)
  }

  place
}
