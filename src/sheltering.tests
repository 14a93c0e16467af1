// Photographs whose only names are ignored ones.
import random
import server/scenarios { HostProcess, power_loss, run_command, wait }
import ./scenes {
  in_2020, in_2024, leftover_paths, printed, restore_everything, scan_photos, start_watcher, stop,
  with_collection, with_shoot,
}
import ./staff

fn restart(edit process: HostProcess, options: Str) {
  stop(process)
  process = start_watcher(options)
}

test "a folder that's dragged into the previews is listed once they're cleared" with scenarios {
  options = "--ignore *Previews.lrdata"
  with_shoot(() => {
    var process = start_watcher(options)
    staff.move("vases", "Cat Previews.lrdata")
    wait(5s)
    expect printed("list photos") == ["no incidents"]
    if each(true, false) { restart(edit process, options) }
    staff.remove("Cat Previews.lrdata")
    wait(5s)
    expect printed("list photos") == ["1 3 files deleted from vases (15 B)"]
    expect printed("restore photos 1") == [1, 2, 3].map(n => "restored vases/IMG_{n}.tif")
    stop(process)
  })
}

test "a save whose backup is ignored makes a leftover, and saved litter makes nothing"
    with scenarios {
  with_shoot(() => {
    staff.set_date("mask.tif", in_2020)
    process = start_watcher("--ignore *~ --ignore Thumbs.db")
    staff.move("mask.tif", "mask.tif~")
    staff.create("mask.tif", "new")
    wait(5s)
    staff.remove("mask.tif~")
    wait(5s)
    staff.create("Thumbs.db", "a")
    wait(5s)
    staff.save("Thumbs.db", "b")
    wait(5s)
    staff.remove("Thumbs.db")
    wait(5s)
    expect printed("list photos") == ["no incidents"]
    expect printed("leftovers photos") == ["1 mask.tif (4 B)"]
    stop(process)
  })
}

test "a photograph that was linked from an ignored name stays held until that goes too"
    with scenarios {
  options = "--ignore /incoming"
  with_shoot(() => {
    staff.copy_in("incoming/n.tif", "new 1", in_2020)
    var process = start_watcher(options)
    staff.link("incoming/n.tif", "vases/n.tif")
    wait(5s)
    staff.remove("vases/n.tif")
    wait(5s)
    if each(true, false) {
      restart(edit process, options)
    } else {
      staff.set_mode("incoming/n.tif", 0o644)
    }

    wait(5s)
    expect printed("list photos") == ["no incidents"]
    staff.remove("incoming/n.tif")
    wait(5s)
    expect printed("list photos") == ["1 1 file deleted from vases (5 B)"]
    expect printed("restore photos 1") == ["restored vases/n.tif"]
    stop(process)
  })
}

const ignore_previews = "--ignore /previews* --ignore *~"
const own_paths: [Str] = ["urn.tif", "pots/urn.tif"]
const ignored_paths: [Str] = ["urn.tif~", "previews/urn.tif", "previews 2/a/urn.tif"]

// What becomes of the watcher during a step.
type Lapse = no_lapse | suspended | stopped | killed | power_cut | run_without_patterns

// A photograph's names, and the last that it lost of those that aren't ignored.
type Wanderer { paths: List<Text> = ["urn.tif"], last_own: Text = "" }

fn Wanderer.lose(edit self, path: Text) {
  @paths.retain(other => other != path)
  if own_paths.has(path) { @last_own = path }
}

// Gives it a name, moves one or removes one, but never the last.
fn Wanderer.wander(edit self, edit rng: random.Rng) {
  path = copy @paths[rng.below(@paths.size)]
  new_path: Text = (own_paths + ignored_paths)[rng.below(5)]
  if not @paths.has(new_path) {
    staff.make_folders_for(new_path)
    @paths.push(new_path)
    if rng.below(3) == 0 { return staff.link(path, new_path) }
    staff.move(path, new_path)
    @lose(path)
  } else if @paths.size > 1 {
    staff.remove(path)
    @lose(path)
  } else {
    staff.set_mode(path, 0o644)
  }
}

test "wherever a photograph's names go, it's held, and then listed under the last of its own" (
  seed: u32,
) with scenarios {
  var rng = random.new(seed), photograph = Wanderer {}
  with_shoot(() => {
    var process = start_watcher(ignore_previews)
    staff.create("urn.tif", "urn")
    wait(62s)
    for _ in 0..8 {
      lapse = Lapse.all.get(rng.below(9)) else :no_lapse
      match lapse {
        :suspended => process.signal(:stop)
        :stopped => stop(process)
        :run_without_patterns => restart(edit process, "")
        :no_lapse | :killed | :power_cut => {}
      }

      photograph.wander(edit rng)
      wait(300ms)
      match lapse {
        :no_lapse => {}
        :suspended => process.signal(:cont)
        :stopped | :killed => process.signal(:kill)
        :power_cut => power_loss()
        :run_without_patterns => stop(process)
      }

      if lapse is not :no_lapse | :suspended { process = start_watcher(ignore_previews) }
      wait(if rng.below(4) == 0 { 2m } else { 5s })
      expect staff.name_count(photograph.paths[0]) == photograph.paths.size + 1
      expect printed("list photos") == ["no incidents"]
    }

    while rng.choice(photograph.paths) is some(chosen) {
      path = copy chosen
      staff.remove(path)
      photograph.lose(path)
      wait(5s)
    }

    [incident] = printed("list photos") else panic("there's more than one incident")
    expect printed("show photos {incident.cut(' ').0}")[1..]
      == ["deleted: {photograph.last_own} (3 B)"]
    stop(process)
  })
}

// What takes a photograph's name once it has been set aside, and what then becomes of that.
type Sequel =
  | saved
  | saved_twice
  | saved_late
  | saved_and_removed
  | old_photograph
  | folder_replaced

test "one that was set aside is a leftover just if a save replaced it, and the new version stays"
    with scenarios {
  (sequel, path) = (each(Sequel.all), "vases/IMG_1.tif")
  aside = each("vases/IMG_1.tif~", "previews/1")
  with_shoot(() => {
    staff.make_folders_for(aside)
    var process = start_watcher(ignore_previews)
    staff.move(path, aside)
    wait(if sequel is :saved_late { 5s } else { 300ms })
    if sequel is :old_photograph {
      staff.move_in(path, "card", in_2024)
    } else {
      staff.create(path, "new")
    }

    wait(10m)
    if each(true, false) { restart(edit process, ignore_previews) }
    if sequel is :saved_twice { staff.save(path, "newer") }
    if sequel is :saved_and_removed { staff.remove(path) }
    wait(10s)
    staff.remove(aside)
    if sequel is :folder_replaced {
      staff.remove("vases")
      staff.create(path, "card")
    }

    wait(5s)
    is_leftover =
      sequel is :saved | :saved_twice or (sequel is :saved_late and aside.ends_with("~"))
    expect printed("leftovers photos").has("2 {path} (5 B)") == is_leftover
    restore_everything()
    expect staff.all_contents().has("old 1") != is_leftover
    stop(process)
  })
}

test "saves that keep each original as an ignored backup make no incident" with scenarios {
  (backup, pause) = (each("vases/IMG_1.tif~", "previews/1"), each(5s, 10m))
  with_shoot(() => {
    staff.make_folders_for(backup)
    process = start_watcher(ignore_previews)
    for number in 1..=3 {
      staff.move("vases/IMG_1.tif", backup)
      staff.create("vases/IMG_1.tif", "version {number}")
      wait(pause)
    }

    staff.remove(backup)
    wait(5s)
    expect printed("list photos") == ["no incidents"]
    expect leftover_paths().size == if pause < 1m { 1 } else { 3 }
    stop(process)
  })
}

test "a folder that has been in the previews for days comes back with its owner and mode"
    with scenarios {
  with_shoot(() => {
    staff.give("vases", mode: 0o700, user: 1001, group: 50)
    scan_photos(ignore_previews)
    staff.move("vases", "previews")
    first_ignored = each(0, 2)
    for step in 0..5 {
      if step == 3 { staff.remove("previews") }
      scan_photos(if step >= first_ignored { ignore_previews } else { "" })
      wait(24h)
    }

    expect printed("restore photos 1").size == 3 and staff.mode_of("vases") == 0o700
  })
}

test "a photograph in the previews outlasts a lost spare, a lost ledger and an unreadable folder"
    with scenarios {
  with_shoot(() => {
    scan_photos(ignore_previews)
    staff.move("vases", "previews")
    scan_photos(ignore_previews)
    match each(0..3) {
      0 => staff.remove(staff.in_store("spares/2"))
      1 => staff.remove(staff.in_store("ledger"))
      else => {
        staff.set_mode("previews", 0)
        expect run_command("scan photos {ignore_previews}").exit_code == 1
        expect printed("list photos") == ["no incidents"]
        staff.set_mode("previews", 0o755)
      }
    }

    for _ in 0..2 { scan_photos(ignore_previews) }
    staff.remove("previews")
    scan_photos(ignore_previews)
    expect printed("restore photos 1").size == 3
  })
}

test "one that's replaced as it goes to an ignored trash is a leftover, however long it stays there"
    with scenarios {
  with_collection(() => {
    staff.make_folders_for(".Trashes/")
    process = start_watcher("--ignore .Trashes")
    staff.move("mask.tif", ".Trashes/mask.tif")
    staff.create("mask.tif", "new")
    wait(5s)
    expect printed("status photos")[1] == "protected: 5 files"
    wait(70s)
    staff.remove(".Trashes/mask.tif")
    wait(5s)
    expect printed("list photos") == ["no incidents"]
    expect printed("leftovers photos") == ["1 mask.tif (5 B)"]
    stop(process)
  })
}

test "a folder whose last two names are ignored comes back under the one before" with scenarios {
  with_collection(() => {
    scan_photos()
    staff.move("vases", "pots")
    scan_photos()
    staff.move("pots", "old")
    scan_photos("--ignore old")
    expect run_command("status photos").stdout.contains("protected: 4 files")
    staff.remove("old")
    scan_photos("--ignore old --ignore pots")
    expect printed("list photos") == ["1 3 files deleted from vases (15 B)"]
    expect printed("restore photos 1") == ["a", "b", "c"].map(name => "restored vases/{name}.tif")
  })
}
