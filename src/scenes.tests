// Scenes for the tests that run the real main on a simulated machine.
import server/scenarios { HostProcess, becomes_true, run_command, start_command, wait }
import ./main as program
import ./staff

pub const in_2020 = Moment.from_ms(1_590_000_000_200)
pub const in_2024 = Moment.from_seconds(1_710_000_000)

pub fn with_photos(scene: fn()) {
  scenarios.run(program.main, autostart: false, () => {
    staff.create("mask.tif", "mask")
    staff.create("vases/back.tif", "back")
    staff.create("vases/front.tif", "front")
    scene()
  })
}

// Incident 1 is the deletion of the folder "vases".
pub fn with_vases_deleted(scene: fn()) {
  with_photos(() => {
    scan_photos()
    staff.remove("vases")
    scan_photos()
    scene()
  })
}

// A camera named these, so another shoot's photographs have the same names.
pub fn with_shoot(scene: fn()) {
  scenarios.run(program.main, autostart: false, () => {
    staff.create("mask.tif", "mask")
    for number in 1..=3 {
      staff.copy_in("vases/IMG_{number}.tif", "old {number}", in_2020)
    }

    scene()
  })
}

// Each of the four files has 5 bytes of its own, and is dated 2020.
pub fn with_collection(scene: fn()) {
  scenarios.run(program.main, autostart: false, () => {
    staff.copy_in("mask.tif", "mask!", in_2020)
    for name in ["a", "b", "c"] { staff.copy_in("vases/{name}.tif", "old {name}", in_2020) }
    scene()
  })
}

// Incident 1 is the deletion of "vases", and 2 that of pots/IMG_1.tif. mask.tif has a leftover. The
// scene is given the watcher.
pub fn with_two_incidents(options: Str = "", scene: fn(HostProcess)) {
  scenarios.run(program.main, autostart: false, () => {
    for name in ["IMG_1.tif", "IMG_2.tif", "a[1].tif", "detail/IMG_1.TIF"] {
      staff.copy_in("vases/{name}", "old 1", in_2020)
    }

    for path in ["pots/IMG_1.tif", "mask.tif"] { staff.copy_in(path, "old 2", in_2020) }
    staff.make_folders_for("vases/empty/")
    staff.give("vases", mode: 0o775, user: 1001, group: 50)
    process = start_watcher(options)
    staff.remove("vases")
    wait(40s)
    staff.remove("pots/IMG_1.tif")
    staff.save("mask.tif", "new 2")
    wait(5s)
    scene(process)
  })
}

pub const ignore_litter =
  "--ignore .ds_store --ignore Thumbs.db --ignore *-journal --ignore /Previews.lrdata/"

// Those patterns choose four of the seven files.
pub fn with_litter(scene: fn()) {
  scenarios.run(program.main, autostart: false, () => {
    for path in ["mask.tif", "Previews.lrdata/a/1.jpg", "Previews.lrdata/a/2.jpg"] {
      staff.copy_in(path, "old 1", in_2020)
    }

    for name in ["IMG_1.tif", "IMG_2.tif", ".DS_Store", "Thumbs.db"] {
      staff.copy_in("vases/{name}", "old 2", in_2020)
    }

    scene()
  })
}

pub fn while_ignoring_litter(options: Str = "", scene: fn()) {
  with_litter(() => {
    process = start_watcher("{ignore_litter} {options}")
    scene()
    stop(process)
  })
}

pub fn scan_photos(options: Str = "") { expect run_command("scan photos {options}").exit_code == 0 }

pub fn start_watcher(options: Str = "") -> HostProcess {
  process = start_command("watch photos {options}")
  expect becomes_true(5s, () => process.stderr().contains("watching photos"))
  process
}

pub fn stop(process: HostProcess) {
  process.signal(:term)
  expect process.wait_for_exit(5s) == 0
}

pub fn while_watching(scene: fn()) {
  with_photos(() => {
    process = start_watcher()
    scene()
    stop(process)
  })
}

pub fn while_watching_shoot(scene: fn()) {
  with_shoot(() => {
    process = start_watcher()
    scene()
    stop(process)
  })
}

// How the watcher comes to hear of what the staff do.
pub type Hearing = promptly | late | at_shutdown | before_a_kill

// Returns once the changes have been judged, and the watcher has stopped.
pub fn watch_changes(hearing: Hearing, options: Str = "", changes: fn()) {
  process = start_watcher(options)
  if hearing is :late | :at_shutdown { process.signal(:stop) }
  changes()
  if hearing is :at_shutdown { process.signal(:term) }
  process.signal(:cont)
  match hearing {
    :promptly | :late => {
      wait(5s)
      stop(process)
    }
    :at_shutdown => expect process.wait_for_exit(5s) == 0
    :before_a_kill => {
      wait(300ms)
      process.signal(:kill)
      scan_photos(options)
    }
  }
}

// Returns the lines that a command prints, without the column of times.
pub fn printed(command: Str) -> List<Text> {
  outcome = run_command(command)
  expect outcome.exit_code == 0
  outcome.stdout.lines().map(line => match line.trim().split_text("  ").list() {
    [number, _, rest] => "{number} {rest}"
    else => copy line.trim()
  })
}

pub fn leftover_paths() -> List<Text> {
  lines = printed("leftovers photos").filter(line => line != "no leftovers")
  lines.map(line => copy line.words().list()[1])
}

pub fn restore_everything() {
  for line in printed("list photos") {
    if line != "no incidents" { _ = printed("restore photos {line.cut(' ').0}") }
  }
}

// Copies another shoot's folder as `cp -r` does, so its files are dated now.
pub fn copy_card(folder: Str) {
  for number in 1..=2 { staff.create("{folder}/IMG_{number}.tif", "card {number}") }
}

pub fn are_vases_back() -> Bool {
  staff.contents("vases/back.tif") == "back" and staff.contents("vases/front.tif") == "front"
}

pub fn expect_first_photograph_deleted() {
  expect printed("list photos") == ["1 1 file deleted from vases (5 B)"]
  expect printed("show photos 1")[1] == "deleted: vases/IMG_1.tif (5 B)"
}

pub fn expect_first_photograph_saved() {
  expect printed("list photos") == ["no incidents"] and leftover_paths() == ["vases/IMG_1.tif"]
}
