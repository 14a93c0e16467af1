// Gives files their names back. It only ever makes links and folders, and the system refuses both
// if the name is taken, so there's no moment between a check and a write in which to lose a race.
import file_details
import io
import unix { Metadata }
import ./acls
import ./ledger { Ledger }
import ./lost_folders { Access }
import ./names
import ./store { FileId, Store, others_rights }
import ./survey { Absentee }
import ./tree { Inode }
import ./verdict { LostName }

pub type Outcome =
  | restored(path: Text, new_path: Text)
  | failed(path: Text, cause: io.Error)
  | access_lost(path: Text, cause: io.Error)  // A folder is back without its owner or its mode.
  | acls_lost(path: Text, cause: Text)  // A folder is back, but private to this user.
  | private_folder(path: Text)  // It keeps another user from a file that's been restored.

// Restores as many of the files and folders as it can. The spares stay, and protect the files
// again. No second name takes one of the `last_paths`, whose own files may come back later.
pub fn bring_back(
  store: Store,
  ledger: Ledger,
  absentees: [Absentee],
  folders: [Text],
  last_paths: Set<Text>,
) -> List<Outcome> {
  // Nothing is ever written to, renamed or removed.
  claim never uses files except [
    files.read,
    FileControl.link_in,
    Fs.mkdir,
    file_details.set_metadata,
    acls.give,
  ]

  // Only these files get names.
  claim before Store.add_name(_, id, _) { absentees.any(file => file.id == id) }

  // Every file gets a name, unless the result says that it didn't.
  claim every file in absentees { is_accounted_for(file, result) }

  var restorer = Restorer { store, ledger }
  for folder in folders { restorer.restore_folder(folder) }
  for at, file in absentees {
    // A later file's failure doesn't lose what became of the earlier ones.
    invariant every done in absentees[..at] { is_accounted_for(done, restorer.outcomes) }

    aliases = ledger.records[file.id].past.aliases.filter(alias => not last_paths.has(alias.path))
    restorer.restore_file(file, aliases)
  }

  restorer.finish()
}

spec fn is_accounted_for(file: Absentee, outcomes: [Outcome]) -> Bool {
  Store.add_name(id: file.id) returned true
    or any outcome in outcomes { outcome is :failed(path, _) and path == file.name.path }
}

data NewFolder { path: Text, inode: Inode, access: Access }

type Restorer {
  store: read Store,
  ledger: read Ledger,
  places: Map<Text, Text> = Map.of_pairs([("", "")]),  // where each folder's contents go
  read_only: List<NewFolder> = [],  // These stay writable until they're filled.
  needs_warning: Map<Text, Bool> = Map(),  // for each folder, if another user's file goes below it
  outcomes: List<Outcome> = [],
}

fn Restorer.restore_folder(edit self, path: Str) {
  _ = @place_folder(path) catch e { @outcomes.push(:failed(path, e)) }
}

fn Restorer.restore_file(edit self, file: Absentee, aliases: [LostName]) {
  claim is_accounted_for(file, @outcomes)
  claim every outcome in old @outcomes { @outcomes.has(outcome) }

  for at, name in [file.name] + aliases {
    {
      // The data is back already, so a second name isn't worth putting beside another file.
      if at > 0 and @store.top.stat(name.path) is not none { continue }
      new_path = @place_file(file.id, name.path)
      @outcomes.push(:restored(name.path, new_path))
      if file.owner != Process.user() { @warn_of_folders_above(new_path) }
    } catch e {
      @outcomes.push(:failed(name.path, e))
      return
    }
  }
}

// A killed restore may have left such a folder, but it can't be told from this user's own.
fn Restorer.warn_of_folders_above(edit self, path: Str) {
  claim every outcome in old @outcomes { @outcomes.has(outcome) }

  for folder in reverse names.folders_above(path) {
    if @needs_warning.get(folder) == true {
      @needs_warning[folder] = false
      @outcomes.push(:private_folder(folder))
    }
  }
}

fn is_private(folder: Metadata) -> Bool {
  folder.user == Process.user() and (folder.mode & others_rights) == 0
}

fn Restorer.finish(take self) -> List<Outcome> {
  for folder in reverse @read_only {
    folder.seal(@store.top) catch e { @outcomes.push(:access_lost(folder.path, e)) }
  }

  @outcomes
}

fn NewFolder.seal(self, top: io.Folder) {
  folder = top.subfolder(@path)
  if Inode.of_folder(folder) != @inode { fail top.error(@path, :changed) }
  file_details.set_metadata(folder, mode: @access.mode)
}

// Returns the path that the file was given.
fn Restorer.place_file(edit self, id: FileId, path: Str) -> Text {
  (folder, name) = names.split(path)
  place = @place_folder(folder)
  var attempt = 0
  loop {
    candidate = names.join(place, alternative_name(name, attempt))
    if @store.add_name(id, candidate) { return candidate }
    attempt += 1
  }
}

// Makes a folder and those above it. Returns its path, which is another if a file or a symbolic
// link has taken one of their names.
fn Restorer.place_folder(edit self, path: Str) -> Text {
  claim every outcome in old @outcomes { @outcomes.has(outcome) }

  if @places.get(path) is some(place) { return place }
  (parent, name) = names.split(path)
  parent_place = @place_folder(parent)
  var attempt = 0
  loop {
    candidate = names.join(parent_place, alternative_name(name, attempt))
    found = file_details.metadata_in(@store.top, candidate)
    if found is none and not @make_folder(candidate, @ledger.folder_access(path)) { continue }
    if found?.kind is none | some(:folder) {
      _ = @needs_warning.get_or_insert(candidate, found is some(folder) and is_private(folder))
      @places[path] = candidate
      return candidate
    }

    attempt += 1
  }
}

const owner_rights = 0o700

// Returns false if someone else has just taken the name.
fn Restorer.make_folder(edit self, path: Str, former_access: Access?) -> Bool {
  claim before file_details.set_metadata { Store.add_folder(path: path) returned true }

  // The very folder that it changes was found to be empty.
  claim before file_details.set_metadata<io.Folder>(folder, below) {
    below == "" and any io.Folder.list_names(listed, inner) returned found {
      identical(listed, folder) and inner == "" and found.is_empty()
    }
  }

  claim before acls.give(folder, _) {
    Store.add_folder(path: path) returned true
      and any io.Folder.list_names(listed, inner) returned found {
        identical(listed, folder) and inner == "" and found.is_empty()
      }
  }

  // It's opened to others only once it has the ACLs that were recorded.
  claim before file_details.set_metadata<io.Folder>(folder, _, mode) {
    mode is none or any acls.give(given, list) returned _ {
      identical(given, folder) and former_access?.acls == list
    }
  }

  access = former_access else return @store.add_folder(path, :default)

  // It stays private unless it gets its old group and ACLs, since its mode is meant for those.
  if not @store.add_folder(path, :private) { return false }
  folder = @store.top.subfolder(path)
  {
    // Someone may have renamed another folder into its place already. They gain nothing by an
    // empty one, which they could as well have removed and made again.
    if not folder.list_names().is_empty() { fail @store.top.error(path, :changed) }

    file_details.set_metadata(folder, group: access.group)
    acls.give(folder, access.acls) catch e {
      @outcomes.push(:acls_lost(path, "{e}"))
      return true
    }

    file_details.set_metadata(folder, mode: access.mode | owner_rights)
    if (access.mode & owner_rights) != owner_rights {
      @read_only.push(NewFolder { path, inode: Inode.of_folder(folder), access })
    }

    file_details.set_metadata(folder, user: access.user)
  } catch e {
    @outcomes.push(:access_lost(path, e))
  }

  true
}

const max_name_bytes = 255  // This is Linux's limit.
const max_extension_bytes = 16

// The name to try after `attempt` others were taken. It keeps the extension, so that the file still
// opens in the right program.
fn alternative_name(name: Str, attempt: Int) -> Text {
  if attempt == 0 { return name }
  mark = if attempt == 1 { " (restored)" } else { " (restored {attempt})" }
  (stem, ending) = match name.cut_last('.') {
    (start, some(extension)) if not start.is_empty() and extension.size <= max_extension_bytes => {
      (start, "{mark}.{extension}")
    }
    else => (name, mark)
  }

  "{stem.first_bytes(max_name_bytes - ending.size)}{ending}"
}

expect alternative_name("a.b.tif", 0) == "a.b.tif"
expect alternative_name("a.b.tif", 1) == "a.b (restored).tif"
expect alternative_name(".hidden", 2) == ".hidden (restored 2)"
expect alternative_name("{"é".repeat(125)}.tiff", 1) == "{"é".repeat(119)} (restored).tiff"
