// Watched folders that are copied into each other, stores and all.
import random
import server/scenarios { run_command, wait }
import ./scenes { in_2020, printed, scan_photos, start_watcher, stop, with_collection }
import ./main as program
import ./staff { Copier }

const coins = ["coins/w.tif", "coins/x.tif", "coins/y.tif", "coins/z.tif"]

// Each file's data is its own path.
fn with_loans(scene: fn()) {
  scenarios.run(program.main, autostart: false, () => {
    for path in ["mask.tif", "vases/a.tif", "vases/b.tif", "vases/c.tif"] {
      staff.copy_in(path, path, in_2020)
    }

    staff.beside_photos(top => {
      top.make_folders("loans/coins")
      for path in coins { top.save("loans/{path}", path) }
    })

    scene()
  })
}

fn scan(folder: Str) { expect run_command("scan {folder}").exit_code == 0 }

test "merging another watched folder leaves this one's files, incident and budget" with scenarios {
  (copier, is_watched) = (each(Copier.all), each(true, false))
  older = each("", "photos", "loans")
  with_loans(() => {
    scan_photos()
    if older == "photos" { staff.make_store_older() }
    process = start_watcher("--budget 50G")
    if not is_watched { stop(process) }
    staff.remove("vases/c.tif")
    if is_watched { wait(5s) } else { scan_photos() }
    scan("loans")
    if older == "loans" { staff.make_store_older("loans") }
    staff.copy_contents(copier, "loans", "photos")
    if is_watched { wait(5s) } else { scan_photos() }

    status = run_command("status photos").stdout
    expect status.contains("protected: 7 files") and status.contains("of 50.0 GiB used")
    expect printed("list photos") == ["1 1 file deleted from vases (11 B)"]
    expect printed("restore photos 1") == ["restored vases/c.tif"]
    expect staff.contents_by_path().count((path, contents) => path == contents) == 8
    for path in coins {
      expect staff.beside_photos(top => top.read_text("loans/{path}")) == path
    }
  })
}

// Where the second folder's store came from.
type Origin = its_own | copied(Copier)

// What a folder's owner relies on.
data Collection { folder: Str, budget: Str, deleted: List<Text> = [] }

fn Collection.files(self) -> Map<Text, Text> { staff.contents_by_path(@folder) }

// Retouches a photograph in place, and then renames or deletes it.
fn Collection.work(edit self, edit rng: random.Rng, version: Text) {
  paths = @files().keys().sorted()
  path = "{@folder}/{rng.choice(paths) else return}"
  is_deleted = rng.below(2) == 0
  staff.beside_photos(top => {
    staff.overwrite(top, path, version)
    if is_deleted { top.remove(path) } else { top.rename(path, "{@folder}/{version}.tif") }
  })

  if is_deleted { @deleted.push(version) }
  scan(@folder)
}

fn Collection.take_in(self, other: Collection, copier: Copier) {
  (before, theirs) = (@files(), other.files())
  staff.copy_contents(copier, other.folder, @folder)
  scan(@folder)
  after = @files()
  for path, contents in before { expect after[path] == (theirs.get(path) else contents) }
  expect other.files() == theirs
  expect run_command("status {@folder}").stdout.contains("of {@budget} used")
}

fn Collection.expect_deletions_held(self) {
  for line in printed("list {@folder}") {
    expect not line.contains("moved out")
    if line != "no incidents" { _ = printed("restore {@folder} {line.cut(' ').0}") }
  }

  expect Set.of(@files().values()).has_all(Set.of(@deleted))
}

test "however two folders are worked on and merged, a copy harms only the paths that it has" (
  origin: Origin,
  seed: u32,
) with scenarios {
  var rng = random.new(seed)
  with_loans(() => {
    scan_photos("--budget 50G")
    if origin is :copied(copier) { staff.copy_contents(copier, "photos", "loans") }
    scan("loans --budget 20G")
    var both = [
      Collection { folder: "photos", budget: "50.0 GiB" },
      Collection { folder: "loans", budget: "20.0 GiB" },
    ]
    for step in 0..8 {
      wait(5s)  // A rename, a copy and a removal within the settling time would make a save.
      at = rng.below(2)
      match Copier.all.get(rng.below(4)) {
        some(copier) => both[at].take_in(both[1 - at], copier)
        none => both[at].work(edit rng, "version {step}")
      }
    }

    for collection in both { collection.expect_deletions_held() }
  })
}

fn set_aside_stores() -> List<Text> {
  staff.names_in(".safetynet").filter(name => name.starts_with("copied-"))
}

test "a watcher sets a copied store aside once it's quiet, and keeps what only that holds"
    with scenarios {
  is_older = each(true, false)
  with_loans(() => {
    process = start_watcher()
    scan("loans")
    staff.beside_photos(top => top.remove("loans/coins/w.tif"))
    if is_older { staff.make_store_older("loans") }
    staff.copy_contents(:replacing, "loans", "photos")
    wait(5s)
    staff.remove("coins/x.tif")
    wait(5s)
    expect printed("list photos") == ["1 1 file deleted from coins (11 B)"]
    expect set_aside_stores().is_empty()

    wait(3m)
    [name] = set_aside_stores() else panic("it wasn't set aside")
    expect staff.names_in(".safetynet").size == 2 and process.stderr().contains(name)
    expect staff.contents_by_path("photos/.safetynet/{name}/spares").values() == ["coins/w.tif"]
    stop(process)
  })
}

test "whatever stops the scan after a merge, this folder's store stays its own" with scenarios {
  set_time_limit(120s)
  is_older = each(true, false)
  with_loans(() => {
    scan_photos()
    staff.remove("vases/c.tif")
    scan_photos()
    scan("loans")
    if is_older { staff.make_store_older("loans") }
    staff.copy_contents(:replacing, "loans", "photos")
    _ = simulate(() => run_command("scan photos"))
    scan_photos()
    expect printed("restore photos 1") == ["restored vases/c.tif"]
    for path, contents in staff.contents_by_path() {
      expect contents == path and staff.name_count(path) == 2
    }
  })
}

test "a copy of the whole folder has its incident and its budget, and restores by itself"
    with scenarios {
  with_collection(() => {
    scan_photos("--budget 50G")
    staff.remove("mask.tif")
    scan_photos()
    staff.copy_contents(:replacing, "photos", "new")
    scan("new")
    expect printed("restore new 1") == ["restored mask.tif"]
    expect staff.contents_by_path("new").get("mask.tif") == "mask!"
    expect run_command("status new").stdout.contains("of 50.0 GiB used")
    expect printed("list photos") == ["1 1 file deleted (5 B)"]
  })
}
