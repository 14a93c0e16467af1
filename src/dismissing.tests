// Deletions that were meant.
import sim
import server/scenarios { CommandResult, main_host, power_loss, run_command, wait }
import ./scenes {
  leftover_paths, printed, scan_photos, start_watcher, stop, while_watching, with_two_incidents,
}
import ./staff

const second_incident = "2 1 file deleted from pots (5 B)"

fn expect_detail_dismissed() {
  expect printed("list photos") == ["1 3 files deleted from vases (15 B)", second_incident]
  status = run_command("status photos").stdout
  expect status.contains("leftovers: 2 files") and status.contains("deletions: 4 files")
  expect leftover_paths() == ["vases/detail/IMG_1.TIF", "mask.tif"]
}

test "every command sees a dismissal at once, and it outlasts a crash" with scenarios {
  (is_watched, is_power_cut) = (each(true, false), each(true, false))
  pause = each(0s, 5s)
  with_two_incidents(process => {
    if not is_watched { stop(process) }
    spares = staff.spare_count()
    expect run_command("dismiss photos 1 --only detail")
      == CommandResult { stdout: "dismissed vases/detail/IMG_1.TIF\n" }
    expect_detail_dismissed()
    expect printed("find photos detail")[0].starts_with("leftover ")

    wait(pause)
    if is_power_cut { power_loss() } else if is_watched { process.signal(:kill) }
    expect_detail_dismissed()
    _ = start_watcher()
    expect_detail_dismissed()
    expect staff.spare_count() == spares and printed("restore photos 1").size == 3
  })
}

test "a dismissed file that's recovered and deleted again is a new deletion" with scenarios {
  is_watched = each(true, false)
  with_two_incidents(process => {
    if not is_watched { stop(process) }
    expect printed("dismiss photos 1").size == 4
    expect printed("list photos") == [second_incident]
    expect printed("recover photos --only vases").size == 4
    expect leftover_paths() == ["mask.tif"] and staff.mode_of("vases") == 0o775

    if not is_watched { scan_photos() }
    wait(1m)
    expect run_command("restore photos 1").exit_code == 1
    staff.remove("vases/IMG_2.tif")
    if is_watched { wait(5s) } else { scan_photos() }
    expect printed("show photos 3")
      == ["3 1 file deleted from vases (5 B)", "deleted: vases/IMG_2.tif (5 B)"]
  })
}

test "a dismissed file is dropped before an older deletion" with scenarios {
  with_two_incidents(process => {
    expect printed("dismiss photos 2") == ["dismissed pots/IMG_1.tif"]
    process.signal(each(:term, :kill))
    wait(1s)
    expect run_command("scan photos --budget 16K") == CommandResult {}
    expect leftover_paths().is_empty()
    expect printed("list photos") == ["1 4 files deleted from vases (20 B)"]
  })
}

test "a file that joins an incident later isn't dismissed, even if it has been before"
    with scenarios {
  while_watching(() => {
    staff.remove("vases/back.tif")
    staff.move_to_trash("mask.tif")
    staff.remove("vases/front.tif")
    wait(5s)
    expect printed("dismiss photos 1 --only mask.tif --only back.tif").size == 2
    expect printed("recover photos --only mask.tif").size == 1
    wait(1s)
    staff.remove("mask.tif")
    wait(5s)
    expect printed("show photos 1")[1..]
      == ["moved out: mask.tif (4 B)", "deleted: vases/front.tif (5 B)"]
    expect leftover_paths() == ["vases/back.tif"]
  })
}

test "dismiss names an unused pattern, and fails on an unknown incident as restore does"
    with scenarios {
  with_two_incidents(_ => {
    expect run_command("dismiss photos 9") == run_command("restore photos 9")
    complaint = "safetynet: no file matches pots\n"
    expect run_command("dismiss photos 1 --only pots")
      == CommandResult { exit_code: 1, stderr: complaint }
    expect run_command("dismiss photos 1 --only pots --only detail") == CommandResult {
      exit_code: 1,
      stdout: "dismissed vases/detail/IMG_1.TIF\n",
      stderr: complaint,
    }

    expect_detail_dismissed()
  })
}

test "an incident's empty folders go just if its last files are dismissed" with scenarios {
  is_dismissed_last = each(true, false)
  pause = each(0s, 2m)
  with_two_incidents(_ => {
    (first, last) = if is_dismissed_last { ("restore", "dismiss") } else { ("dismiss", "restore") }
    expect printed("{first} photos 1 --only IMG_2.tif").size == 1
    expect printed("{last} photos 1 --only *.tif").size == 3
    wait(pause)
    expect printed("list photos") == [second_incident]
    expect run_command("restore photos 1").exit_code == if is_dismissed_last { 1 } else { 0 }
    expect (staff.name_count("vases/empty") is none) == is_dismissed_last
  })
}

test "while the dismissals are damaged, new files are held and nothing is dropped" with scenarios {
  with_two_incidents(process => {
    stop(process)
    _ = printed("dismiss photos 2")
    staff.in_photos(photos => photos.save(staff.in_store("dismissed"), "!something else"))
    staff.create("urn.tif", "urn")
    spares = staff.spare_count()
    for command in ["list photos", "scan photos --budget 16K"] {
      outcome = run_command(command)
      expect outcome.exit_code == 1 and outcome.stderr.contains("`dismissed` is damaged")
    }

    expect staff.spare_count() == spares + 1
    staff.remove(staff.in_store("dismissed"))
    expect printed("list photos").size == 2
  })
}

test "a running watcher frees a dismissed file's room within five seconds" with scenarios {
  settle = each("2s", "1h")
  pause = each(0s, 700ms, 1400ms, 10m)
  with_two_incidents(first => {
    stop(first)
    process = start_watcher("--keep-free 1000G --settle {settle}")
    wait(pause)
    expect leftover_paths().is_empty() and printed("dismiss photos 1").size == 4
    wait(5s)
    expect_vases_dropped()
    expect not process.stderr().contains("incident")
  })
}

fn expect_vases_dropped() {
  expect staff.spare_count() == 2
  expect printed("status photos")[2..4]
    == ["leftovers: 0 files (0 B)", "deletions: 1 file (4.0 KiB)"]
  expect printed("list photos") == [second_incident]
}

test "so does a watcher that can't read the kernel's events" with scenarios {
  pause = each(1s, 4s, 8s)
  with_two_incidents("--keep-free 1000G", process => {
    main_host().edit_disk(disk => { disk.max_watches = 1 })
    staff.make_folders_for("urns/")
    wait(pause)
    expect process.stderr().contains("can't follow changes")
    _ = printed("dismiss photos 1")
    wait(5s)
    expect_vases_dropped()
  })
}

test "a dropped file that was dismissed never counts as no longer held" with scenarios {
  with_two_incidents("--keep-free 1000G", process => {
    _ = printed("dismiss photos 1 --only detail")
    simulate(() => wait(3s))
    process.signal(:kill)
    scan_photos()
    expect printed("list photos") == ["1 3 files deleted from vases (15 B)", second_incident]
  })
}

fn dismiss_pots() -> Bool {
  started = Clock.now()
  outcome = run_command("dismiss photos 2")
  expect Clock.now() - started < 15s
  expect (outcome.exit_code, outcome.stdout) is (0, "dismissed pots/IMG_1.tif\n") | (1, "")
  outcome.exit_code == 0
}

fn expect_watcher_carries_on(is_dismissed: Bool) {
  staff.remove("mask.tif")
  wait(5s)
  found = printed("find photos mask.tif pots")
  expect found[0].ends_with(" deleted: mask.tif (5 B)")
  expect found[2].starts_with(if is_dismissed { "leftover " } else { "incident 2 " })
}

test "a dismissal doesn't wait for a suspended watcher" with scenarios {
  with_two_incidents(process => {
    process.signal(:stop)
    expect dismiss_pots()
    process.signal(:cont)
    expect_watcher_carries_on(is_dismissed: true)
  })
}

test "wherever the watcher is held up, dismiss ends soon and its exit code is true" with scenarios {
  operation = each(1..=50)
  with_two_incidents(_ => {
    staff.create("urn.tif", "urn")  // This has it take stock.
    (_, outcome) = sim.pause_at_file_operation(operation, 1m, () => wait(3s), _ => dismiss_pots())
    if operation == 50 { expect outcome is none }  // So no operation was left out.
    expect_watcher_carries_on(is_dismissed: outcome == true)
  })
}

test "while another run keeps the spares locked, dismiss gives up, and has no effect later"
    with scenarios {
  with_two_incidents(_ => {
    lock = staff.in_photos(photos => photos.subfolder(staff.in_store("spares")).lock())
    expect not dismiss_pots()
    drop(lock)
    expect_watcher_carries_on(is_dismissed: false)
  })
}
