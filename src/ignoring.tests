// Watching and scanning with --ignore.
import server/scenarios { CommandResult, check_concurrent, main_host, run_command, wait }
import ./scenes {
  ignore_litter, leftover_paths, printed, scan_photos, start_watcher, stop, while_ignoring_litter,
  with_litter, with_vases_deleted,
}
import ./staff

const status_while_ignoring = """
  watcher: running
  protected: 3 files
  leftovers: 0 files (0 B)
  deletions: 0 files (0 B)
  budget: 0 B of 10.0 GiB used
  ignoring: .ds_store
  ignoring: Thumbs.db
  ignoring: *-journal
  ignoring: /Previews.lrdata/

  """

test "litter has no spare and isn't counted, and status gives the patterns" with scenarios {
  while_ignoring_litter(() => {
    expect run_command("status photos") == CommandResult { stdout: status_while_ignoring }
    expect staff.spare_count() == 3
  })
}

test "removing litter or saving over it makes no incident and no leftover" with scenarios {
  while_ignoring_litter(() => {
    staff.create("cat.lrcat-journal", "x\n")
    wait(1s)
    for path in ["cat.lrcat-journal", "vases/.DS_Store"] { staff.remove(path) }
    staff.save("vases/Thumbs.db", "new 1")
    wait(5s)
    expect printed("list photos") == ["no incidents"] and leftover_paths().is_empty()
  })
}

test "a folder is restored without its litter, and without its ignored folders" with scenarios {
  while_ignoring_litter(() => {
    for path in ["vases/empty/", "vases/old-journal/"] { staff.make_folders_for(path) }
    wait(5s)
    staff.remove("vases")
    wait(5s)
    expect printed("list photos") == ["1 2 files deleted from vases (10 B)"]
    _ = printed("restore photos 1")
    expect staff.names_in("vases") == ["IMG_1.tif", "IMG_2.tif", "empty"]
  })
}

test "an ignored folder isn't restored, even if an earlier run saw it go" with scenarios {
  with_litter(() => {
    for path in ["vases/empty/", "vases/old-journal/"] { staff.make_folders_for(path) }
    scan_photos()
    staff.remove("vases")
    scan_photos()
    scan_photos("--ignore *-journal")
    _ = printed("restore photos 1")
    expect staff.name_count("vases/empty") is not none
    expect staff.name_count("vases/old-journal") is none
  })
}

test "clearing the previews doesn't cost a deleted photograph" with scenarios {
  while_ignoring_litter("--budget 8K", () => {
    staff.remove("vases/IMG_1.tif")
    wait(5s)
    staff.remove("Previews.lrdata")
    wait(5s)
    expect printed("list photos") == ["1 1 file deleted from vases (5 B)"]
  })
}

test "a pattern with a slash ignores only from the top" with scenarios {
  while_ignoring_litter(() => {
    staff.create("vases/Previews.lrdata/1.jpg", "new 1")
    wait(5s)
    staff.remove("vases/Previews.lrdata/1.jpg")
    wait(5s)
    expect printed("show photos 1")[1..] == ["deleted: vases/Previews.lrdata/1.jpg (5 B)"]
  })
}

test "an empty pattern is refused, and one that ignores nothing is fine" with scenarios {
  with_litter(() => {
    for command in ["scan photos --ignore /", "scan photos --ignore=", "watch photos --ignore /"] {
      expect run_command(command).exit_code == 2 and staff.name_count(".safetynet") is none
    }

    expect run_command("scan photos --ignore nothing") == CommandResult {}
    lines = run_command("status photos").stdout.lines().map(line => copy line)
    expect lines[1] == "protected: 7 files" and lines[5..] == ["ignoring: nothing"]
  })
}

test "litter that can't be read or linked isn't reported, and all else still is" with scenarios {
  with_litter(() => {
    staff.set_mode(each("Previews.lrdata", "Previews.lrdata/a"), each(0, 0o444))
    staff.make_folders_for("loans-journal/")
    main_host().edit_disk(disk => disk.mount("photos/loans-journal"))
    staff.create("loans-journal/1", "x")
    expect run_command("scan photos {ignore_litter}") == CommandResult {}

    process = start_watcher(ignore_litter)
    expect run_command("status photos") == CommandResult { stdout: status_while_ignoring }
    staff.set_mode("vases", 0)
    wait(5s)
    expect run_command("status photos") == CommandResult {
      exit_code: 1,
      stdout: "{status_while_ignoring}not protected: vases: access is denied\n",
    }

    stop(process)
  })
}

test "a scan that's refused doesn't change the patterns" with scenarios {
  while_ignoring_litter(() => {
    expect run_command("scan photos --ignore *.tif").exit_code == 1
    expect run_command("status photos") == CommandResult { stdout: status_while_ignoring }
  })
}

test "litter that was protected loses its spare, until a run without the patterns" with scenarios {
  with_litter(() => {
    scan_photos()
    expect run_command("status photos").stdout.contains("protected: 7 files")
    process = start_watcher(ignore_litter)
    expect run_command("status photos") == CommandResult { stdout: status_while_ignoring }
    expect staff.contents("vases/Thumbs.db") == "old 2" and staff.name_count("vases/Thumbs.db") == 1
    stop(process)

    scan_photos()
    status = run_command("status photos").stdout
    expect status.contains("protected: 7 files") and not status.contains("ignoring")
    staff.remove("vases/Thumbs.db")
    scan_photos()
    expect printed("show photos 1")[1..] == ["deleted: vases/Thumbs.db (5 B)"]
  })
}

test "litter that went after the last run protected it makes no incident" with scenarios {
  with_litter(() => {
    process = start_watcher("--budget 8K")
    if each(true, false) { stop(process) }
    staff.save("vases/Thumbs.db", "new 1")
    for path in ["vases/IMG_1.tif", "Previews.lrdata"] { staff.remove(path) }
    wait(300ms)
    process.signal(:kill)

    scan_photos(ignore_litter)
    expect printed("list photos") == ["1 1 file deleted from vases (5 B)"]
    expect leftover_paths().is_empty() and staff.spare_count() == 3
  })
}

test "protected litter that has been given another name stays protected under that" with scenarios {
  with_litter(() => {
    is_linked = each(true, false)
    if is_linked { staff.link("Previews.lrdata/a/1.jpg", "best.jpg") }
    scan_photos()
    if not is_linked { staff.move("Previews.lrdata/a/1.jpg", "best.jpg") }
    scan_photos(ignore_litter)
    expect run_command("status photos").stdout.contains("protected: 4 files")

    for path in ["Previews.lrdata", "best.jpg"] { staff.remove(path) }
    scan_photos(ignore_litter)
    expect printed("restore photos 1") == ["restored best.jpg"]
  })
}

test "no pattern costs a deleted file whose name is unknown" with scenarios {
  with_litter(() => {
    scan_photos()
    for path in ["mask.tif", staff.in_store("ledger")] { staff.remove(path) }
    scan_photos("--ignore unnamed*")
    expect printed("list photos") == ["1 1 file deleted from unnamed files (5 B)"]
  })
}

test "whatever stops the first run that ignores litter, the next protects just what it should"
    with scenarios {
  (options, protected) = each((ignore_litter, 2), ("", 6))
  with_litter(() => {
    scan_photos()
    staff.remove("vases/IMG_1.tif")
    _ = simulate(() => run_command("scan photos {ignore_litter}"))
    scan_photos(options)
    expect run_command("status photos").stdout.contains("protected: {protected} files")
    expect printed("list photos") == ["1 1 file deleted from vases (5 B)"]
    expect leftover_paths().is_empty() and staff.spare_count() == protected + 1
  })
}

test "litter whose spare can't be removed changes no answer, and is tried again" with scenarios {
  with_litter(() => {
    scan_photos()
    staff.remove("Previews.lrdata")
    staff.set_mode(staff.in_store("spares"), 0o500)
    scan_photos(ignore_litter)
    process = start_watcher(ignore_litter)
    expect run_command("status photos") == CommandResult { stdout: status_while_ignoring }
    expect process.stderr().contains("an ignored file still has a spare")

    staff.set_mode(staff.in_store("spares"), 0o700)
    wait(61s)
    expect staff.spare_count() == 3 and printed("list photos") == ["no incidents"]
    stop(process)
  })
}

// Incident 1 is a photograph's deletion, and 2 that of the previews.
fn with_litter_deleted(scene: fn()) {
  with_litter(() => {
    staff.make_folders_for("vases/empty/")
    for path in ["mask.tif", "Previews.lrdata"] {
      scan_photos()
      wait(1m)
      staff.remove(path)
    }

    scan_photos()
    wait(1m)
    scene()
  })
}

test "litter in an earlier incident stays, but is dropped before an older photograph"
    with scenarios {
  with_litter_deleted(() => {
    incidents = printed("list photos")
    process = start_watcher("{ignore_litter} --budget 12K")
    expect printed("list photos") == incidents and incidents.size == 2
    staff.remove("vases/IMG_1.tif")
    wait(5s)
    expect printed("list photos") == [
      "1 1 file deleted (5 B)",
      "2 1 file deleted from Previews.lrdata/a (5 B), and 1 more no longer held",
      "3 1 file deleted from vases (5 B)",
    ]

    stop(process)
  })
}

test "litter among the leftovers is dropped before a dismissed photograph" with scenarios {
  with_litter_deleted(() => {
    for incident in 1..=2 { _ = printed("dismiss photos {incident}") }
    scan_photos("{ignore_litter} --budget 4K")
    expect leftover_paths() == ["mask.tif"]
  })
}

test "litter that's brought back loses its spare, and isn't listed again" with scenarios {
  with_litter_deleted(() => {
    process = start_watcher(ignore_litter)
    if each(true, false) {
      _ = printed("restore photos 2")
    } else {
      _ = printed("dismiss photos 2")
      _ = printed("recover photos --only *.jpg")
    }

    wait(5s)
    expect staff.name_count("Previews.lrdata/a/1.jpg") == 1
    staff.remove("Previews.lrdata")
    wait(5s)
    expect printed("list photos") == ["1 1 file deleted (5 B)"] and leftover_paths().is_empty()
    stop(process)
  })
}

test "an incident keeps its empty folders when its last files come back as litter" with scenarios {
  with_litter_deleted(() => {
    staff.remove("vases")
    scan_photos()
    _ = printed("restore photos 3 --only *.*")
    scan_photos("--ignore *.*")
    _ = printed("restore photos 3")
    expect staff.name_count("vases/empty") is not none
  })
}

test "litter doesn't lose its spare from under a restore" with scenarios {
  set_time_limit(120s)
  with_vases_deleted(() => {
    check_concurrent("restore photos 1", "scan photos --ignore vases", reads: ["list photos"])
  })
}

test "ignored folders don't stop a watcher that has too few watches for them" with scenarios {
  with_litter(() => {
    main_host().edit_disk(disk => { disk.max_watches = 3 })
    for name in ["b", "c"] { staff.make_folders_for("Previews.lrdata/{name}/") }
    expect run_command("watch photos --ignore Thumbs.db").exit_code == 1

    process = start_watcher(ignore_litter)
    staff.make_folders_for("new-journal/a/b/")
    staff.create("vases/sedXq3z", "new")
    wait(100ms)
    staff.move("vases/sedXq3z", "vases/Thumbs.db")
    staff.move("mask.tif", "Previews.lrdata/a/mask.tif")
    staff.remove("vases/IMG_1.tif")
    wait(5s)
    expect printed("list photos") == ["1 1 file deleted from vases (5 B)"]

    staff.remove("Previews.lrdata")
    expect printed("restore photos 1") == ["restored mask.tif", "restored vases/IMG_1.tif"]
    expect staff.name_count("vases/Thumbs.db") == 1
    stop(process)
  })
}
