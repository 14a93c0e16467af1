// Paths inside the watched folder, such as "vases/front.tif". The folder itself is "".

pub fn join(folder: Str, name: Str) -> Text {
  if folder.is_empty() or name.is_empty() { "{folder}{name}" } else { "{folder}/{name}" }
}

// Returns the folder that holds `path`, and its name there.
pub fn split(path: Str) -> (Str, Str) {
  (folder, some(name)) = path.cut_last('/') else return ("", path)
  (folder, name)
}

// Returns the folders above `path`, innermost first, down to and including "".
pub fn folders_above(path: Str) -> List<Text> {
  claim every folder: Text { result.has(folder) == is_above(folder, path) }

  var folders = List<Text>(), rest = path
  while not rest.is_empty() {
    invariant every folder: Text {
      is_above(folder, path) == (folders.has(folder) or is_above(folder, rest))
    }

    rest = split(rest).0
    folders.push(rest)
  }

  folders
}

pub spec fn is_above(folder: [u8], path: [u8]) -> Bool {
  folder.size < path.size
    and (folder.is_empty() or (path[folder.size] == '/' and path[..folder.size] == folder))
}

pub fn is_below_any(path: Str, folders: Set<Text>) -> Bool {
  not folders.is_empty() and folders_above(path).any(folder => folders.has(folder))
}

// Returns the innermost folder that all the paths are below.
pub fn common_folder(paths: [Text]) -> Text {
  first = paths.first() else return ""
  var folder = split(first).0
  for path in paths {
    while not folder.is_empty() and not path.starts_with("{folder}/") { folder = split(folder).0 }
  }

  folder
}

expect common_folder(["a/b/c", "a/bc/d"]) == "a" and common_folder(["a/b", "a"]) == ""
expect folders_above("a/b/c") == ["a/b", "a", ""] and folders_above("").is_empty()
expect join("", "a") == "a" and join("a", "") == "a" and join("a/b", "c") == "a/b/c"
expect split("a") == ("", "a") and split("a/b/c") == ("a/b", "c")
