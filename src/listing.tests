// What `list`, `show` and `status` say.
import server/scenarios { CommandResult, run_command, wait }
import ./scenes {
  printed, scan_photos, start_watcher, stop, with_collection, with_photos, with_vases_deleted,
}
import ./staff

test "status counts the protected files, and names what isn't protected" with scenarios {
  with_photos(() => {
    expect run_command("status photos").stderr
      == "safetynet: \"photos\" has never been watched, or its store is elsewhere\n"
    staff.set_mode("vases", 0)
    expect run_command("scan photos")
      == CommandResult { exit_code: 1, stderr: "not protected: vases: access is denied\n" }
    expect run_command("status photos").stdout.ends_with("not protected: vases: access is denied\n")

    staff.set_mode("vases", 0o755)
    scan_photos()
    expect run_command("status photos") == CommandResult {
      exit_code: 1,
      stdout: """
        watcher: not running
        protected: 3 files
        leftovers: 0 files (0 B)
        deletions: 0 files (0 B)
        budget: 0 B of 10.0 GiB used

        """,
    }
  })
}

test "a scan notices what was deleted since the last one" with scenarios {
  with_photos(() => {
    scan_photos()
    staff.remove("vases")
    expect run_command("scan photos") == CommandResult { stderr: "incident 1: 2 gone\n" }
    expect run_command("scan photos") == CommandResult {}
  })
}

test "a deletion is listed, and a move and a save aren't" with scenarios {
  with_photos(() => {
    scan_photos()
    staff.save("mask.tif", "retouched")
    staff.move("vases/back.tif", "back.tif")
    scan_photos()
    expect printed("list photos") == ["no incidents"]

    staff.remove("vases")
    scan_photos()
    expect printed("show photos 1")
      == ["1 1 file deleted from vases (5 B)", "deleted: vases/front.tif (5 B)"]
    expect run_command("show photos 2") == CommandResult {
      exit_code: 1,
      stderr: "safetynet: there's nothing to restore from incident 2\n",
    }
  })
}

test "a file in the trash is moved out, until the trash is emptied" with scenarios {
  with_photos(() => {
    scan_photos()
    staff.move_to_trash("vases")
    scan_photos()
    expect printed("list photos") == ["1 2 files moved out from vases (9 B)"]
    staff.empty_trash()
    expect printed("list photos") == ["1 2 files deleted from vases (9 B)"]
  })
}

test "an incident tells its deleted files from those that were moved out" with scenarios {
  with_photos(() => {
    scan_photos()
    staff.move_to_trash("vases")
    staff.remove("mask.tif")
    scan_photos()
    expect printed("show photos 1") == [
      "1 1 file deleted and 2 files moved out (13 B)",
      "deleted: mask.tif (4 B)",
      "moved out: vases/back.tif (4 B)",
      "moved out: vases/front.tif (5 B)",
    ]
  })
}

test "a file with a name that the ledger doesn't know isn't listed as deleted" with scenarios {
  with_photos(() => {
    scan_photos()
    staff.remove("mask.tif")
    scan_photos()
    staff.link(staff.in_store("spares/1"), "vases/mask.tif")
    expect printed("list photos") == ["no incidents"]
    staff.set_mode("vases", 0)
    expect printed("list photos") == ["1 1 file moved out (4 B)"]
  })
}

test "a list warns that it may be out of date if no watcher is running" with scenarios {
  with_vases_deleted(() => {
    expect run_command("list photos").stderr.starts_with("no watcher is running")
    process = start_watcher()
    expect run_command("list photos").stderr == ""
    stop(process)
  })
}

test "a file that was moved out counts as a deletion as soon as its last name goes" with scenarios {
  with_collection(() => {
    process = start_watcher()
    staff.move_to_trash("vases/a.tif")
    staff.remove("vases/b.tif")
    wait(5s)
    expect printed("list photos") == ["1 1 file deleted and 1 file moved out from vases (10 B)"]
    expect printed("status photos")[3] == "deletions: 1 file (4.0 KiB)"
    staff.empty_trash()
    expect printed("list photos") == ["1 2 files deleted from vases (10 B)"]
    expect printed("status photos")[3] == "deletions: 2 files (8.0 KiB)"
    stop(process)
  })
}
