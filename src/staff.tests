// What the museum's staff do to the folder "photos", on a scenario's simulated machine.
import file_details
import io
import system
import server/scenarios { main_host, wait }

pub fn in_photos<R: Owned>(action: fn(io.Folder) -> R fails io.Error) -> R {
  main_host().run_function(() => {
    action(io.Folder.open_or_create("photos")) catch e { panic("{e}") }
  })
}

pub fn create(path: Str, contents: Str) {
  in_photos(photos => {
    if path.cut_last('/') is (folder, some(_)) { photos.make_folders(folder) }
    file = photos.create_new(path, replacing: none)
    file.add(contents)
    file.sync()
    sync_name(photos, path)
  })
}

// It leaves the store alone, or it would hide a sync that the program had left out.
fn sync_name(photos: io.Folder, path: Str) {
  photos.with_parent(path, (folder, _) => folder.sync())
}

pub fn make_folders_for(path: Str) {
  if path.cut_last('/') is (folder, some(_)) { in_photos(photos => photos.make_folders(folder)) }
}

pub fn link(path: Str, new_path: Str) {
  in_photos(photos => {
    file_details.make_hard_link_in(photos, path, new_path)
    sync_name(photos, new_path)
  })
}

pub fn name_count(path: Str) -> Int? {
  in_photos(photos => file_details.metadata_in(photos, path)?.links)
}

pub fn names_in(folder: Str) -> List<Text> { in_photos(photos => photos.list_names(folder)) }

// The path of one of the store's own files or folders. "" is the store's home.
pub fn in_store(path: Str) -> Text {
  homes = names_in(".safetynet").filter(name => name.starts_with("store-"))
  [home] = homes else panic("the store isn't alone")
  ".safetynet/{home}/{path}".trim_suffix("/")
}

pub fn spare_count() -> Int { names_in(in_store("spares")).size }

pub fn remove(path: Str) { in_photos(photos => photos.remove_tree(path)) }

pub fn mode_of(path: Str) -> Int? {
  in_photos(photos => file_details.metadata_in(photos, path)?.mode)
}

pub fn set_mode(path: Str, mode: Int) {
  in_photos(photos => file_details.set_metadata(photos, path, mode: mode))
}

pub fn give(path: Str, mode: Int, user: Int, group: Int) {
  in_photos(photos => file_details.set_metadata(photos, path, mode: mode, user: user, group: group))
}

pub fn move(path: Str, new_path: Str) { in_photos(photos => photos.rename(path, new_path)) }

pub fn move_to_trash(path: Str) {
  in_photos(photos => photos.rename(path, "item", into: io.Folder.open_or_create("trash")))
}

pub fn take_from_trash(path: Str) {
  in_photos(photos => io.Folder.open_or_create("trash").rename("item", path, into: photos))
}

pub fn empty_trash() { in_photos(_ => io.remove_tree("trash")) }

pub fn set_free_bytes(bytes: Int) {
  main_host().edit_disk(disk => { disk.free_bytes = bytes })
}

pub fn fill_disk() { set_free_bytes(0) }

pub const plenty = 1_000_000_000

pub fn clear_disk() { set_free_bytes(plenty) }

// Saves as most editors do, by renaming a new file over the old one.
pub fn save(path: Str, contents: Str) {
  create("{path}.Xq3z", contents)
  move("{path}.Xq3z", path)
}

// What's done with a file just before another takes its name.
pub type Prelude = nothing | removed | moved_to(Text) | linked_to(Text)

// Returns one for each style of saving. Two of them set the original `aside`.
pub fn preludes(aside: Str) -> List<Prelude> {
  [:nothing, :removed, :moved_to(aside), :linked_to(aside)]
}

pub fn Prelude.befall(self, path: Str) {
  match self {
    :nothing => {}
    :removed => remove(path)
    :moved_to(aside) => move(path, aside)
    :linked_to(aside) => link(path, aside)
  }
}

pub fn contents(path: Str) -> Text? {
  in_photos(photos => if photos.exists(path) { photos.read_text(path) } else { none })
}

pub fn all_contents() -> List<Text> { contents_by_path().values() }

pub fn contents_by_path(folder: Str = "photos") -> Map<Text, Text> {
  beside_photos(top => {
    entries = top.walk(folder, below => below != ".safetynet")
    files = entries.filter(entry => entry.stat.kind is :file)
    Map.of(files, file => (copy file.name, top.read_text("{folder}/{file.name}")))
  })
}

pub fn date(path: Str) -> Moment {
  in_photos(photos => photos.open(path).stat().modified.moment())
}

pub fn set_date(path: Str, date: Moment) {
  in_photos(photos => {
    file_details.set_metadata(photos, path, modified: system.FileTime.of(date))
    photos.sync(path)
  })
}

// Moves a file in from a camera's card, on top of any that has the name.
pub fn move_in(path: Str, contents: Str, date: Moment) {
  in_photos(photos => {
    card = io.Folder.open_or_create("card")
    card.save("item", contents)
    file_details.set_metadata(card, "item", modified: system.FileTime.of(date))
    card.sync("item")
    card.rename("item", path, into: photos)
  })
}

// Copies a file in as `cp -p` does, which gives it its date last.
pub fn copy_in(path: Str, contents: Str, date: Moment) {
  create(path, contents)
  wait(100ms)
  set_date(path, date)
}

// Puts a symbolic link in the place of whatever has the name, as `ln -sf` does.
pub fn symlink(target: Str, path: Str) {
  in_photos(photos => file_details.make_symlink_below(photos, "{path}.Lk7w", target))
  move("{path}.Lk7w", path)
}

// Writes to the end of the same file.
pub fn append(path: Str, contents: Str) {
  in_photos(photos => file_details.append_in(photos, path, contents))
}

// Runs an action in the folder that "photos" is in.
pub fn beside_photos<R: Owned>(action: fn(io.Folder) -> R fails io.Error) -> R {
  in_photos(_ => action(io.Folder.open_to_edit(".")))
}

// `cp -r` writes into a file that's there already. `cp -a` and `tar` replace it, and keep links.
pub type Copier = writing_into | replacing

// Copies all that's in one folder beside "photos" into another, hidden files too.
pub fn copy_contents(copier: Copier, source: Str, target: Str) {
  beside_photos(top => {
    top.make_folders(target)
    var copies = Map<Int, Text>()  // by the original's inode
    for entry in top.walk(source, _ => true) {
      (from, to) = ("{source}/{entry.name}", "{target}/{entry.name}")
      original = file_details.metadata_in(top, from) else panic("{from} has gone")
      if original.kind is :folder {
        top.make_folders(to, mode: original.mode & 0o777)
        continue
      }

      if copier is :replacing {
        top.remove(to)
        if copies.get(original.inode) is some(first) {
          file_details.make_hard_link_in(top, first, to)
          continue
        }

        copies[original.inode] = to
      }

      overwrite(top, to, top.read(from))
      if copier is :replacing {
        file_details.set_metadata(top, to, modified: original.modified)
      }
    }

    top.sync_tree(target)
  })
}

// Writes into the file that has a path, or else into a new one.
pub fn overwrite(top: io.Folder, path: Str, contents: [u8]) {
  file = top.open_to_write(path)
  file.resize(0)
  file.write_at(0, contents)
}

// Lays a folder's store out as older releases did, with its files in the hidden folder itself.
pub fn make_store_older(folder: Str = "photos") {
  beside_photos(top => {
    hidden = top.subfolder("{folder}/.safetynet")
    home = hidden.list_names()[0]
    hidden.remove("{home}/budget")
    for name in hidden.list_names(home) { hidden.rename("{home}/{name}", name) }
    hidden.remove(home)
  })
}
