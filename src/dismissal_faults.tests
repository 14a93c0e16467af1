// Dismissals that meet a full disk, failures and other commands.
import sim
import unix
import server/scenarios {
  check_all_or_nothing, check_concurrent, main_host, power_loss, run_command, wait,
}
import ./scenes {
  leftover_paths, printed, scan_photos, stop, while_watching, with_two_incidents,
  with_vases_deleted,
}
import ./staff

test "dismissing frees room on a disk that has just filled" with scenarios {
  with_two_incidents(_ => {
    staff.fill_disk()
    expect printed("dismiss photos 1").size == 4
    wait(5s)
    expect staff.spare_count() == 2
    expect printed("status photos")[2..4]
      == ["leftovers: 0 files (0 B)", "deletions: 1 file (4.0 KiB)"]
    expect printed("list photos") == ["2 1 file deleted from pots (5 B)"]
  })
}

test "any number of dismissals fit on a full disk, whatever has become of the watcher"
    with scenarios {
  signal = each(unix.SignalKind.cont, :stop, :kill)
  with_two_incidents(process => {
    process.signal(signal)
    for pattern in ["IMG_2.tif", "detail", "a*", "IMG_1.tif"] {
      staff.fill_disk()
      expect printed("dismiss photos 1 --only {pattern}").size == 1
      wait(700ms)
    }

    power_loss()
    expect printed("list photos") == ["2 1 file deleted from pots (5 B)"]
  })
}

test "there's room to dismiss every file, even those that came after the watcher" with scenarios {
  while_watching(() => {
    for number in 0..400 { staff.create("pots/{number}.tif", "pot") }
    wait(5s)
    staff.fill_disk()
    staff.remove("pots")
    wait(5s)
    staff.fill_disk()
    expect printed("dismiss photos 1").size == 400
  })
}

test "a snapshot that shares the dismissals' files isn't written to" with scenarios {
  with_two_incidents(_ => {
    _ = printed("dismiss photos 2")
    wait(5s)
    names = ["dismissed", "reserve.3", "reserve.4"]
    for name in names {
      staff.link(staff.in_store("{name}"), staff.in_store("old {name}"))
    }

    snapshot =
      names.map(name => staff.in_photos(photos => photos.read(staff.in_store("old {name}"))))
    for pattern in ["IMG_2.tif", "detail", "a*"] {
      _ = printed("dismiss photos 1 --only {pattern}")
    }

    for at, name in names {
      expect staff.in_photos(photos => photos.read(staff.in_store("old {name}"))) == snapshot[at]
    }
  })
}

test "whatever stops a dismissal, it's all or nothing" with scenarios {
  set_time_limit(120s)
  has_earlier = each(true, false)
  with_two_incidents(process => {
    stop(process)
    if has_earlier { _ = printed("dismiss photos 2") }

    // The reserve keeps whichever version was last traded, and nothing reads it.
    check_all_or_nothing(
      "dismiss photos 1",
      reads: ["list photos", "leftovers photos"],
      ignored_files: ["reserve.3", "reserve.4"].map(name => "photos/{staff.in_store(name)}"),
    )
  })
}

test "whichever call fails, the exit code says whether the files are dismissed, then and later"
    with scenarios {
  can_swap = each(true, false)
  with_two_incidents(process => {
    main_host().edit_disk(disk => { disk.supports_swaps = can_swap })
    _ = printed("dismiss photos 2")
    outcome = simulate(only: [:error], () => run_command("dismiss photos 1"))
    count = if outcome.exit_code == 0 { 6 } else { 2 }
    expect outcome.exit_code <= 1 and leftover_paths().size == count
    wait(5s)
    stop(process)
    power_loss()
    expect leftover_paths().size == count
  })
}

test "a dismissal that can't be synced is undone, even if the first try at that fails"
    with scenarios {
  with_two_incidents(_ => {
    main_host().edit_disk(disk => { disk.supports_swaps = false })
    _ = printed("dismiss photos 2")
    faults = "error(Disk.sync_yielding, 7, failed(other)), error(Disk.open, 11, failed(other))"
    outcome = simulate(only: [:error], replay: faults, () => run_command("dismiss photos 1"))
    expect outcome.exit_code == 1 and leftover_paths().size == 2
  })
}

test "if syncs begin to fail for good, the exit code is still true" with scenarios {
  (working_syncs, is_watched) = (each(0..=9), each(true, false))
  with_two_incidents(process => {
    if not is_watched { stop(process) }
    _ = printed("dismiss photos 2")
    main_host().edit_disk(disk => { disk.syncs_before_failure = working_syncs })
    outcome = run_command("dismiss photos 1")
    if working_syncs is 0 | 9 {
      expect outcome.exit_code == if working_syncs == 0 { 1 } else { 0 }
    }

    count = if outcome.exit_code == 0 { 6 } else { 2 }
    expect leftover_paths().size == count
    main_host().edit_disk(disk => { disk.syncs_before_failure = none })
    wait(each(0s, 2m))
    power_loss()
    scan_photos()
    expect leftover_paths().size == count
  })
}

test "a dismissal beside another command acts as if one ran after the other" with scenarios {
  other = each("dismiss photos 1 --only front.tif", "restore photos 1")
  with_vases_deleted(() => {
    check_concurrent("dismiss photos 1", other, reads: ["find photos *"])
  })
}

test "a command that's held up doesn't miss a dismissal that moves into the ledger" with scenarios {
  operation = each(1..=60)
  with_vases_deleted(() => {
    _ = printed("dismiss photos 1 --only back.tif")
    (outcome, was_held_up) = sim.pause_at_file_operation(
      operation,
      1m,
      () => run_command("leftovers photos"),
      _ => {
        scan_photos()
        _ = printed("dismiss photos 1")
      },
    )
    if operation == 60 { expect was_held_up is none }  // So no operation was left out.
    expect outcome.exit_code == 0 and outcome.stdout.contains("vases/back.tif")
  })
}

test "a scan that meets a dismissal drops the dismissed file, unless the scan came first"
    with scenarios {
  operation = each(1..=120)
  with_vases_deleted(() => {
    (_, scan) = sim.pause_at_file_operation(
      operation,
      1m,
      () => printed("dismiss photos 1 --only front.tif"),
      _ => (leftover_paths(), run_command("scan photos --budget 4K")),
    )
    if operation == 120 { expect scan is none }  // So no operation was left out.

    // As with a restore, a scan that has waited too long for the lock leaves the budget for later.
    if scan is some((_, outcome)) and outcome.stderr.contains("the budget wasn't applied") {
      expect staff.spare_count() == 3
    }

    expect run_command("scan photos --budget 4K").exit_code == 0
    held = printed("find photos *")
    if scan is some((leftovers, outcome)) and outcome.stderr.contains("dropped vases/back.tif") {
      expect leftovers.is_empty() and held == ["leftover 3 vases/front.tif (5 B)"]
    } else {
      expect held == ["incident 1 deleted: vases/back.tif (4 B)"]
    }
  })
}
