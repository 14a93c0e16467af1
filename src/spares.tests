// Each file's one spare, and spares that a clean-up job has removed.
import server/scenarios { CommandResult, main_host, run_command, wait }
import ./scenes {
  are_vases_back, in_2020, in_2024, printed, scan_photos, start_watcher, stop, while_watching,
  with_photos, with_shoot,
}
import ./staff

test "each file gets one spare, however many names it has and however often it's seen"
    with scenarios {
  with_photos(() => {
    staff.link("mask.tif", "vases/mask.tif")
    scan_photos()
    scan_photos()
    expect staff.spare_count() == 3
    expect staff.name_count("mask.tif") == 3 and staff.name_count("vases/back.tif") == 2
  })
}

test "a second spare that a crash left is removed" with scenarios {
  with_photos(() => {
    scan_photos()
    staff.link("mask.tif", staff.in_store("spares/10"))
    scan_photos()
    expect staff.name_count("mask.tif") == 2
  })
}

test "another mount can't have the store, and its files are named as unprotected" with scenarios {
  with_photos(() => {
    expect run_command("scan photos --store-in /tmp") == CommandResult {
      exit_code: 1,
      stderr: "safetynet: the store has to be on the same file system as photos\n",
    }

    staff.make_folders_for("loans/urn.tif")
    main_host().edit_disk(disk => disk.mount("photos/loans"))
    staff.create("loans/urn.tif", "urn")
    expect run_command("scan photos").exit_code == 1
    expect run_command("status photos").stdout.contains("not protected: loans/urn.tif: ")
  })
}

test "whatever stops a scan, no held file is lost" with scenarios {
  with_photos(() => {
    scan_photos()
    staff.remove("vases")
    staff.create("urn.tif", "urn")
    _ = simulate(() => run_command("scan photos"))
    scan_photos()
    expect run_command("restore photos 1").exit_code == 0
    expect are_vases_back() and staff.name_count("urn.tif") == 2
  })
}

test "a file whose spare was removed by hand gets another" with scenarios {
  while_watching(() => {
    staff.remove(staff.in_store("spares/1"))
    expect staff.name_count("mask.tif") == 1
    wait(2m)
    expect staff.name_count("mask.tif") == 2 and printed("list photos") == ["no incidents"]
  })
}

test "files whose spares were removed aren't protected, until the watcher makes them again"
    with scenarios {
  with_shoot(() => {
    process = start_watcher()
    process.signal(:stop)
    for id in 1..=4 { staff.remove(staff.in_store("spares/{id}")) }
    status = run_command("status photos")
    expect status.exit_code == 1 and status.stdout.lines()[1] == "protected: 0 files"
    expect status.stdout.lines()[5..] == [
      "not protected: mask.tif: its spare is missing",
      "not protected: vases/IMG_1.tif: its spare is missing",
      "not protected: vases/IMG_2.tif: its spare is missing",
      "not protected: vases/IMG_3.tif: its spare is missing",
    ]

    process.signal(:cont)
    wait(2m)
    expect printed("status photos")[1] == "protected: 4 files"
    expect process.stderr() == "watching photos\nmade 4 missing spares again\n"
    staff.remove("vases")
    wait(5s)
    expect printed("restore photos 1").size == 3
    stop(process)
  })
}

// Checks what `status` says against the disk. Of the four files, mask.tif has a second name.
fn expect_true_status() {
  paths = staff.contents_by_path().keys().sorted()
  bare =
    paths.filter(path => staff.name_count(path) == if path.ends_with("mask.tif") { 2 } else { 1 })
  status = run_command("status photos")
  lines = status.stdout.lines().map(line => copy line)
  expect lines[1] == "protected: {staff.spare_count().with_noun("file", "files")}"
  expect lines[5..] == bare.map(path => "not protected: {path}: its spare is missing")
  expect status.exit_code == if bare.is_empty() { 0 } else { 1 }
}

// What else goes on while the spares are missing.
type Meanwhile = nothing | busy | restart | long_settling

test "whichever spares go, status says just which, and they're soon made again" with scenarios {
  removed = [1, 2, 3, 4].filter(_ => each(true, false))
  meanwhile = each(Meanwhile.all)
  with_shoot(() => {
    staff.link("mask.tif", "vases/mask.tif")
    var process = start_watcher(if meanwhile is :long_settling { "--settle 10m" } else { "" })
    if meanwhile is :long_settling { staff.make_folders_for("pots/lid.tif") }
    wait(1s)
    for id in removed { staff.remove(staff.in_store("spares/{id}")) }
    expect_true_status()
    if meanwhile is :restart {
      process.signal(:kill)
      process = start_watcher()
    }

    for number in 0..13 {
      if meanwhile is :busy { staff.make_folders_for("pots/{number}/lid.tif") }
      wait(5s)
    }

    expect staff.spare_count() == 4
    expect_true_status()
    expect printed("list photos") == ["no incidents"]
    made = "made {removed.size.with_noun("missing spare", "missing spares")} again"
    expect process.stderr().lines().filter(line => line != "watching photos")
      == if removed.is_empty() { [] } else { [made] }
    stop(process)
  })
}

test "a spare that can't be made again is reported, and tried again" with scenarios {
  with_shoot(() => {
    process = start_watcher()
    staff.remove(staff.in_store("spares/1"))
    staff.set_mode(staff.in_store("spares"), 0o500)
    wait(5m)
    expect run_command("status photos").exit_code == 1
    expect process.stderr() == "watching photos\nnot protected: mask.tif: access is denied\n"
    staff.set_mode(staff.in_store("spares"), 0o700)
    wait(2m)
    expect printed("status photos")[1] == "protected: 4 files"
    stop(process)
  })
}

test "a displaced backup is still known for a photograph once its spare is made again"
    with scenarios {
  with_shoot(() => {
    process = start_watcher()
    staff.move("vases/IMG_1.tif", "vases/IMG_1.tif~")
    staff.move_in("vases/IMG_1.tif", "card 1", in_2024)
    wait(5s)
    for id in 1..=5 { staff.remove(staff.in_store("spares/{id}")) }
    wait(2m)
    staff.remove("vases/IMG_1.tif~")
    wait(5s)
    expect printed("list photos") == ["1 1 file deleted from vases (5 B)"]
    stop(process)
  })
}

test "files that were shuffled while they had no spares get one each" with scenarios {
  with_shoot(() => {
    staff.link("mask.tif", "vases/mask.tif")
    scan_photos()
    for id in 1..=4 {
      if each(true, false) { staff.remove(staff.in_store("spares/{id}")) }
    }

    staff.move("vases/IMG_1.tif", "urn.tif")
    staff.move("vases/IMG_2.tif", "vases/IMG_1.tif")
    staff.move_in("mask.tif", "card 1", in_2020)
    scan_photos()
    expect staff.spare_count() == 5
    for path, _ in staff.contents_by_path() { expect staff.name_count(path) == 2 }
    expect printed("list photos") == ["no incidents"]
  })
}
