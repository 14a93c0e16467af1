// Which folder a store is for. The same paths in another folder are other files.
import bytes { Bytes }

// The path leads from the folder that the store is in, so it survives a copy of the whole disk.
pub data WatchedFolder { path: Text, inode: Int }

pub WatchedFolder is Bytes

// A folder keeps its inode if it's renamed, and its path if it's deleted and made again.
pub fn WatchedFolder.matches(self, other: WatchedFolder) -> Bool {
  @path == other.path or @inode == other.inode
}

// Both have to be absolute, with their links resolved.
pub fn path_between(start: Str, end: Str) -> Text {
  (from, to) = (components(start), components(end))
  var common = 0
  while common < min(from.size, to.size) and from[common] == to[common] { common += 1 }
  (List.filled(from.size - common, "..") + to[common..]).join("/")
}

fn components(path: Str) -> List<Text> {
  path.split('/').filter(name => not name.is_empty()).map(name => copy name)
}

expect path_between("/srv/nets/a", "/srv/photos") == "../../photos"
expect path_between("/", "/a/b") == "a/b" and path_between("/a/b", "/a") == ".."
