// Gives files their names back. It only ever makes links and folders, and the system refuses both
// if the name is taken, so there's no moment between a check and a write in which to lose a race.
import io
import ./names
import ./store { FileId, Store }
import ./survey { Absentee }

pub type Outcome = restored(path: Text, new_path: Text) | failed(path: Text, cause: io.Error)

// Restores as many of the files as it can. Their spares stay, and protect them again.
pub fn bring_back(store: Store, absentees: [Absentee]) -> List<Outcome> {
  // Nothing is ever written to, renamed or removed.
  claim never uses files except [files.read, FileControl.link_in, io.Folder.make_folders]

  var restorer = Restorer { store }, outcomes = List<Outcome>()
  for file in absentees {
    path = file.name.path
    outcomes.push(Outcome.restored(path, restorer.place_file(file.id, path)) catch e {
      :failed(path, e)
    })
  }

  outcomes
}

type Restorer {
  store: read Store,
  places: Map<Text, Text> = Map.of_pairs([("", "")]),  // where each folder's contents go
}

// Returns the path that the file was given.
fn Restorer.place_file(edit self, id: FileId, path: Str) -> Text {
  (folder, name) = names.split(path)
  place = @place_folder(folder)
  var attempt = 0
  loop {
    candidate = names.join(place, alternative_name(name, attempt))
    if @store.add_name(id, candidate) { return candidate }
    attempt += 1
  }
}

// Makes a folder and those above it. Returns its path, which is another if a file or a symbolic
// link has taken one of their names.
fn Restorer.place_folder(edit self, path: Str) -> Text {
  if @places.get(path) is some(place) { return place }
  (parent, name) = names.split(path)
  parent_place = @place_folder(parent)
  var attempt = 0
  loop {
    candidate = names.join(parent_place, alternative_name(name, attempt))
    kind = @store.top.stat(candidate)?.kind
    if kind is none { @store.top.make_folders(candidate, durable: false) }
    if kind is none | some(:folder) {
      @places[path] = candidate
      return candidate
    }

    attempt += 1
  }
}

const max_name_bytes = 255  // This is Linux's limit.
const max_extension_bytes = 16

// The name to try after `attempt` others were taken. It keeps the extension, so that the file still
// opens in the right program.
fn alternative_name(name: Str, attempt: Int) -> Text {
  if attempt == 0 { return name }
  mark = if attempt == 1 { " (restored)" } else { " (restored {attempt})" }
  (stem, ending) = match name.cut_last('.') {
    (start, some(extension)) if not start.is_empty() and extension.size <= max_extension_bytes => {
      (start, "{mark}.{extension}")
    }
    else => (name, mark)
  }

  "{stem.first_bytes(max_name_bytes - ending.size)}{ending}"
}

expect alternative_name("a.b.tif", 0) == "a.b.tif"
expect alternative_name("a.b.tif", 1) == "a.b (restored).tif"
expect alternative_name(".hidden", 2) == ".hidden (restored 2)"
expect alternative_name("{"é".repeat(125)}.tiff", 1) == "{"é".repeat(119)} (restored).tiff"
