import codec

const timing = Timing { settle: 2s, gap: 30s }

// A ledger with a clock.
type Scene { ledger: Ledger = Ledger.new(), now: Moment = Moment.from_seconds(1_800_000_000) }

// Starts with the files 1, 2 and 3.
fn Scene.new() -> Scene {
  var scene = Scene {}
  scene.see("", [("a", 1), ("b", 2), ("c/d", 3)])
  scene.wait(1h)
  scene
}

fn Scene.see(edit self, scope: Text, files: [(Str, Int)]) {
  found = files.map(((path, id)) => (copy path, Finding.file(FileId(id), Moment.epoch())))
  @update([scope], found)
}

fn Scene.note(edit self, event: Event) { @ledger.note(event, @now) }

fn Scene.update(edit self, scopes: [Text], found: [(Text, Finding)]) {
  @ledger.update(scopes, found, Period { since: @now, until: @now })
}

// Every file has data and the same date here, so neither rules out a save.
fn Scene.wait(edit self, time: Duration, is_same_folder: Bool = false) {
  @now += time
  _ = @ledger.judge_missing(
    timing,
    timing.settle,
    @now,
    _ => Traits { modified: Moment.epoch(), has_data: true },
    (_, _) => is_same_folder,
  )
}

fn Scene.fate(self, id: Int) -> Text {
  match @ledger.records[FileId(id)].state {
    :named(_) => "named"
    :missing(_) => "missing"
    :leftover(name) => "leftover of {name.path}"
    :lost(name, incident) => "{name.path} in {incident}"
    :ignored => "ignored"
  }
}

test "a file that's moved stays named, and is later lost under its new name" {
  var scene = Scene.new()
  scene.see("a", [])
  scene.wait(1s)
  expect scene.fate(1) == "missing"
  scene.see("e", [("e", 1)])
  scene.wait(1m)
  expect scene.fate(1) == "named"
  scene.see("e", [])
  scene.wait(2s)
  expect scene.fate(1) == "e in 1" and scene.ledger.records[FileId(1)].past.aliases.is_empty()
}

test "a save leaves a leftover, even if the new version is renamed at once" {
  var scene = Scene.new()
  scene.see("a", [("a", 4)])
  if each(true, false) { scene.see("", [("e", 4), ("b", 2), ("c/d", 3)]) }
  scene.wait(2s)
  expect scene.fate(1) == "leftover of a"
}

test "a save that fails and removes its own output has deleted the original" {
  var scene = Scene.new()
  scene.see("a", [("a", 4)])
  scene.now += each(0s, 1m)  // The watcher may be held up before it looks again.
  scene.see("a", [])
  scene.wait(2s)
  expect scene.fate(1) == "a in 1"
}

test "a save is still a save if its new version can't be held" {
  var scene = Scene.new()
  found: [(Text, Finding)] = [
    ("a", :unheld("denied", scene.now)),
    ("b", :unheld("denied", scene.now - 1h)),
  ]
  scene.update(["a", "b"], found)
  scene.wait(2s)
  expect scene.fate(1) == "leftover of a" and scene.fate(2) == "b in 1"
}

test "a save is still a save if a crash left its new version unrecorded" {
  var scene = Scene.new()
  scene.ledger.adopt(FileId(4), scene.now)
  scene.see("a", [("a", 4)])
  scene.wait(2s)
  expect scene.fate(1) == "leftover of a"
}

test "an old file that's moved on top of another deletes it" {
  var scene = Scene.new()
  scene.see("", [("b", 1), ("c/d", 3)])
  scene.wait(2s)
  expect scene.fate(1) == "named" and scene.fate(2) == "b in 1"
}

test "a pause longer than the gap starts a new incident" {
  var scene = Scene.new()
  scene.see("a", [])
  scene.wait(30s)
  scene.see("b", [])
  scene.wait(31s)
  scene.see("c", [])
  scene.wait(2s)
  expect [1, 2, 3].map(id => scene.fate(id)) == ["a in 1", "b in 1", "c/d in 2"]
}

test "a deletion is still judged after the clock is set back" {
  var scene = Scene.new()
  scene.see("a", [])
  scene.wait(-5h)
  expect scene.fate(1) == "a in 1"
}

test "files in a folder that can't be read aren't lost" {
  var scene = Scene.new()
  scene.update(["c"], [("c", :unreadable("denied"))])
  scene.wait(2s)
  expect scene.fate(3) == "named" and scene.ledger.problems.keys() == ["c"]
  scene.see("c", [("c/d", 3)])
  expect scene.ledger.problems.is_empty()
}

// "c.x" and "c0" sort on either side of the paths that are inside "c".
table Place | path: Str | scope: Str {
  before    | "c.x"     | "c.x"
  first     | "c/a"     | "c"
  second    | "c/b/a"   | "c"
  after     | "c0"      | "c0"
}

type SmallId = Int where 1 <= it <= 4
type Step = put(Place, SmallId) | remove(Place) | wait(seconds: u8) | restart

test "a file counts as named exactly while the disk has a name for it" (steps: List<Step>) {
  var scene = Scene {}, disk = Map<Place, Int>()
  for step in steps {
    match step {
      :put(place, id) => disk[place] = id
      :remove(place) => _ = disk.swap_remove(place)
      :wait(seconds) => scene.wait(1s * Int(seconds))
      :restart => {
        scene.ledger = bytes.try_decode<Ledger>(bytes.encode(scene.ledger)) else panic("unreadable")
      }
    }

    if step is :put(changed, _) | :remove(changed) {
      var files = List<(Str, Int)>()
      for place in Place.all {
        if place.scope == changed.scope and disk.get(place) is some(id) {
          files.push((place.path, id))
        }
      }

      scene.see(changed.scope, files)
    }

    for id in 1..=4 {
      state = scene.ledger.records.get(FileId(id))?.state
      recorded = if state is some(:named(count)) { count } else { 0 }
      expect recorded == disk.count((_, holder) => holder == id)
    }
  }
}

test "a date that can't be read puts off that file's verdict, and no other" {
  var scene = Scene.new()
  scene.see("", [("a", 4), ("c/d", 3)])
  judgment = scene.ledger.judge_missing(
    timing,
    0s,
    scene.now,
    _ => fail io.error("a", :other),
    (_, _) => false,
  )
  expect judgment.failure is not none and scene.fate(1) == "missing" and scene.fate(2) == "b in 1"
  scene.wait(2s)
  expect scene.fate(1) == "leftover of a"
}

test "a file is followed into a renamed folder only if that's known to be the same one" {
  is_same_folder = each(true, false)
  folder = Finding.folder(Access { mode: 0o755, user: 0, group: 0 })
  var scene = Scene.new()
  scene.update(["c"], [("c", folder), ("c/d", :file(FileId(3), Moment.epoch()))])
  scene.note(:moved_away("c", 1, true))
  scene.note(:moved_here("e", 1))
  scene.update(["c", "e"], [("e", folder), ("e/d", :file(FileId(4), Moment.epoch()))])

  // What's known of "c" is then another folder's.
  is_name_reused = each(true, false)
  if is_name_reused { scene.note(:folder_vanished("c")) }
  scene.wait(2s, is_same_folder)
  expect scene.fate(3)
    == if is_same_folder and not is_name_reused { "leftover of e/d" } else { "c/d in 1" }
}

test "a verdict waits for the next version's, and a name that keeps coming and going can't delay it" {
  var scene = Scene.new()
  scene.see("a", [("a", 4)])
  scene.wait(1s)
  scene.see("a", [])
  scene.wait(1s)
  expect scene.fate(1) == "missing"
  comes_back = each(true, false)
  if comes_back {
    scene.see("a", [("a", 5)])
    scene.see("a", [])
  }

  scene.wait(1s)
  expect scene.fate(1) == if comes_back { "leftover of a" } else { "a in 1" }
}

test "a file isn't followed through a folder that was replaced, or out of the watched one" {
  var scene = Scene.new()
  scene.note(:moved_away("c/d", 1, false))
  scene.note(:moved_here("e/d", 1))
  scene.note(
    each(Event.folder_vanished("c"), Event.folder_vanished("e"), Event.moved_away("e/d", 2, false))
  )
  scene.see("", [("a", 1), ("b", 2), ("e/d", 4)])
  scene.wait(2s)
  expect scene.fate(3) == "c/d in 1"
}

test "an original that was set aside waits for the next version's verdict too" {
  var scene = Scene.new()
  scene.see("", [("a", 4), ("aside", 1), ("b", 2), ("c/d", 3)])
  scene.see("aside", [])
  scene.wait(1s)
  scene.see("a", [])
  scene.wait(1s)
  scene.see("a", [("a", 5)])
  scene.wait(2s)
  expect scene.fate(1) == "leftover of a" and scene.fate(4) == "leftover of a"
}

test "an editor's own file is a deletion if its folder is gone" {
  var scene = Scene.new()
  scene.see("e", [("e/a.tmp", 4)])
  scene.see("e", [])
  scene.wait(2s)
  expect scene.fate(4) == "e/a.tmp in 1"
}

test "a restored file doesn't pass for a save" {
  var scene = Scene.new()
  scene.see("a", [])
  scene.wait(1m)
  scene.see("b", [("b", 1)])
  scene.wait(2s)
  expect scene.fate(2) == "b in 2"
}

test "a file isn't saved over by one that had its name before it" {
  var scene = Scene.new()
  scene.see("e", [("e/a", 4)])
  scene.see("", [("e/a", 1), ("e/b", 4), ("b", 2), ("c/d", 3)])
  scene.see("e/a", [])
  scene.wait(2s)
  expect scene.fate(1) == "e/a in 1"
}

// Each has a folder of its own or shares one, and has its id from a few, so some have many names.
data Spot { has_folder: Bool, name_bytes: u8, id: SmallId? }

type Going = removed | trashed_singly | folders_removed | folders_trashed

test "however everything goes, the ledger grows by no more than was reserved for" (
  spots: List<Spot>,
  going: Going,
) {
  var scene = Scene {}, found = List<(Text, Finding)>()
  for at, spot in spots {
    name = "{at}{"x".repeat(spot.name_bytes)}"
    if spot.has_folder {
      found.push((name, :folder(Access { mode: 0o755, user: 1001, group: 50 })))
    }

    path = if spot.has_folder { "{name}/{name}" } else { name }
    found.push((path, :file(FileId(spot.id else (1_000_000 + at)), scene.now)))
  }

  scene.update([""], found)
  largest = scene.ledger.encode().size + scene.ledger.most_growth()
  for at, (path, finding) in reverse found {
    is_folder = finding is :folder(_)
    if going is :trashed_singly or (going is :folders_trashed and is_folder) {
      scene.note(:moved_away(path, 4_000_000_000 + at, is_folder))
    } else if is_folder {
      scene.note(:folder_removed(path))
    }

    scene.see(path, [])
    expect scene.ledger.encode().size <= largest
    if going is :removed { scene.wait(31s) }  // Each is an incident of its own.
  }

  scene.wait(2s)
  expect scene.ledger.encode().size <= largest
}

fn read_older(saved: Str) -> Ledger {
  contents = codec.from_base64_wrapped(saved) else panic("it isn't base64")
  bytes.try_decode<Ledger>(contents) else panic("it can't be read")
}

// The last release to have a RecordV1 saved this, with a budget of 50G.
const older_records = """
  kV8YFh+7MLM4mVedWkxcfmmzbLaSMpnRtNu9AdKT16vtpvsAhcs6iVl5sJW3X+FgAABgYGCChiBE/GBgAOCBNQNgYOBmAYxS
  DIg1x0rRWuKCzJMtsni138KM7yD9xv+CqxyxyR4Ad1soF2UGR2lnbm9yZWSCrUKxyR7APYkoF2UGRmZvcm1lcsHztIKtQrHJ
  HgCAmCgXZQZEbGFzdAcBAAABoQKtQrHJHoD7eSgXZQZFYWxpYXOhAq1CsckewDRMKBdlBkVvbGRlch4AvGedD2UGHkC5aigX
  ZQYCjFIMiDXHStFa4oLMky2yeLXfwozvIP3G/+CCrUKxyR7APYkoF2UGRmZvcm1lcsHQhoKtQrHJHgCAmCgXZQZEbGFzdAAA
  AQEAYGDg4AOMUgyINcdK0VrigsyTLbJ4td/CjO8g/cb/4IKtQrHJHsA9iSgXZQZGZm9ybWVywDbhAADgAABgYODgHAAAAIAM
  YkRsYXN0gq1C2F0eAICYKBdlBgIBgvlTovdgYABgYA==
  """

test "an older ledger's records keep all that they knew" {
  at = Moment.from_seconds(1_800_000_000)
  (last, name) = (LostName { path: "last", at }, LostName { path: "former", at: at - 1s })
  ledger = read_older(older_records)
  [first, second, third] = ledger.records.values() else panic("it has three files")
  expect (first.state, second.state, third.state) == (:missing(last), :leftover(last), :ignored)
  expect first.past.former == Former { name, was_set_aside: true, order: :removed_first }
  expect second.past.former == Former { name, was_leftover: true, order: :replaced_first }
  expect third.past.former == Former { name }

  expect first.missed_in == 7 and first.past.arrived == at - 9h and first.past.was_unlinked
  expect first.ignored_name == IgnoredName { path: "ignored", since: at - 4s }
  expect first.past.older == [LostName { path: "older", at: at - 5s }]
  expect first.past.lasting_aliases(at + 57s).is_empty()  // It got a name 3 s before.
  expect first.past.lasting_aliases(at + 58s) == [LostName { path: "alias", at: at - 2s }]
  expect ledger.fresh_files.get("last") == FreshFile { id: FileId(2), at }
}

// That release saved this before it had looked, or had been given a budget.
const older_blank = """
  kV8YFh+7MLM4mVedWkxcfmmzbLaSMpnRtNu9AdKT16vtpvsAhcs6iVl5sJW3X+FgAABgYGCChiBE/GBgAOCBNQNgYOBgHAAA
  AIACYACC+VOi92BgAGBg
  """

test "an older ledger's budget is known just if it was" {
  expect read_older(older_records).budget == 50 << 30
  expect read_older(older_blank).budget is none
}
