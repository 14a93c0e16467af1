// Paths inside the watched folder, such as "vases/front.tif". The folder itself is "".

pub fn join(folder: Str, name: Str) -> Text {
  if folder.is_empty() or name.is_empty() { "{folder}{name}" } else { "{folder}/{name}" }
}

// Returns the folder that holds `path`, and its name there.
pub fn split(path: Str) -> (Str, Str) {
  (folder, some(name)) = path.cut_last('/') else return ("", path)
  (folder, name)
}

expect join("", "a") == "a" and join("a", "") == "a" and join("a/b", "c") == "a/b/c"
expect split("a") == ("", "a") and split("a/b/c") == ("a/b", "c")
