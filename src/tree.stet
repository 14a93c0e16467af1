// Looks at what's in the watched folder. It changes nothing, and follows no symbolic link.
import file_details
import file_trees
import io
import system { FsError }
import unix { Metadata }
import ./names

// A folder of this name is left out at any depth, so that one net never holds another's spares.
pub const store_name = ".safetynet"

// Identifies a file's data, whatever its names are.
pub data Inode { device: Int, number: Int }

pub fn Inode.of(details: Metadata) -> Inode {
  Inode { device: details.device, number: details.inode }
}

pub fn Inode.of_folder(folder: io.Folder) -> Inode { Inode.of(file_details.metadata_of(folder)) }

// A removed folder's inode is soon used again. Not every file system says when one was made.
pub data FolderIdentity { inode: Inode, created: Int? }

// Returns false if there's any doubt.
pub fn is_same_folder(one: FolderIdentity?, other: FolderIdentity?) -> Bool {
  one is some(known) and known.created is not none and one == other
}

pub fn identify(folder: io.Folder) -> FolderIdentity {
  inode = Inode.of_folder(folder)
  match FileInfo.id_of(folder.handle) {
    :ok(identity) => FolderIdentity { inode, created: identity.created }
    :unsupported => FolderIdentity { inode, created: none }
    :failed(reason) => fail folder.error("", reason)
  }
}

// Returns false if there's any doubt.
pub fn has_folder(top: io.Folder, path: Str) -> Bool {
  details = file_details.metadata_in(top, path) catch _ { none }
  details?.kind == :folder
}

pub type Sighting =
  | file(Metadata)  // a regular file or a symbolic link
  | folder(Metadata)
  | unreadable(FsError)  // Nothing is known of what's at this path or below it.

// Returns what's at `path` and below it, with each folder before its contents.
pub fn explore(top: io.Folder, path: Str) -> List<(Text, Sighting)> {
  var found = List<(Text, Sighting)>()
  explore_into(edit found, top, path) catch e {
    if not means_absent(e.reason) { found.push((path, :unreadable(e.reason))) }
  }

  found
}

fn explore_into(edit found: List<(Text, Sighting)>, top: io.Folder, path: Str) {
  if path.is_empty() { return walk_into(edit found, top, path) }
  sighting = sighting_of(file_details.metadata_in(top, path)) else return
  found.push((path, sighting))
  if sighting is :folder(_) { walk_into(edit found, top.subfolder(path), path) }
}

fn walk_into(edit found: List<(Text, Sighting)>, folder: io.Folder, folder_path: Str) {
  file_trees.walk_in(folder, entry => {
    if entry.name == store_name.bytes { return :skip }
    sighting: Sighting? = match entry.event {
      :found(_) => sighting_of(file_trees.metadata_of(entry)) catch e { :unreadable(e.reason) }
      :failed(reason) => if means_absent(reason) { none } else { :unreadable(reason) }
      :leaving(..) => none
    }

    if sighting is some(seen) {
      found.push((names.join(folder_path, system.decode_file_name(entry.relative_path)), seen))
    }

    :enter
  })
}

fn sighting_of(details: Metadata?) -> Sighting? {
  found = try details
  match found.kind {
    :file | :link => :file(found)
    :folder => :folder(found)
    else => none
  }
}

// Whether a failure shows that nothing has the path, as when a link has replaced a folder above it.
pub fn means_absent(reason: FsError) -> Bool { reason is :missing | :not_folder | :link }
