// These tests run the real main on a simulated machine.
import codec
import file_details
import io
import server/scenarios { CommandResult, main_host, run_command, wait }
import ./scenes {
  are_vases_back, leftover_paths, printed, scan_photos, start_watcher, stop, while_watching,
  with_collection, with_photos, with_shoot, with_vases_deleted,
}
import ./staff

test "the store is private, and one that another user planted is refused" with scenarios {
  with_photos(() => {
    scan_photos()
    expect staff.in_photos(photos => file_details.metadata_in(photos, ".safetynet")?.mode) == 0o700
    staff.in_photos(photos => file_details.set_metadata(photos, ".safetynet", user: 1234))
    expect run_command("scan photos") == CommandResult {
      exit_code: 1,
      stderr: "safetynet: \"photos/.safetynet\" belongs to another user\n",
    }
  })
}

test "status counts the protected files, and names what isn't protected" with scenarios {
  with_photos(() => {
    expect run_command("status photos").stderr
      == "safetynet: \"photos\" has never been watched, or its store is elsewhere\n"
    staff.set_mode("vases", 0)
    expect run_command("scan photos")
      == CommandResult { exit_code: 1, stderr: "not protected: vases: access is denied\n" }
    expect run_command("status photos").stdout.ends_with("not protected: vases: access is denied\n")

    staff.set_mode("vases", 0o755)
    scan_photos()
    expect run_command("status photos") == CommandResult {
      exit_code: 1,
      stdout: """
        watcher: not running
        protected: 3 files
        leftovers: 0 files (0 B)
        deletions: 0 files (0 B)
        budget: 0 B of 10.0 GiB used

        """,
    }
  })
}

test "a scan notices what was deleted since the last one" with scenarios {
  with_photos(() => {
    scan_photos()
    staff.remove("vases")
    expect run_command("scan photos") == CommandResult { stderr: "incident 1: 2 gone\n" }
    expect run_command("scan photos") == CommandResult {}
  })
}

test "a damaged ledger is refused, and the files outlast it" with scenarios {
  with_photos(() => {
    scan_photos()
    staff.remove("mask.tif")
    saved = staff.in_photos(photos => photos.read(staff.in_store("ledger")))
    damaged = each(saved.replace("mask", "task"), concat(["nonsense"]), concat([""]))
    staff.in_photos(photos => photos.save(staff.in_store("ledger"), damaged))
    refusal = run_command("scan photos")
    expect refusal.exit_code == 1 and refusal.stderr.contains("ledger is damaged")

    staff.remove(staff.in_store("ledger"))
    expect run_command("scan photos") == CommandResult { stderr: "incident 1: 1 gone\n" }
    expect staff.spare_count() == 3
  })
}

test "a deletion is listed, and a move and a save aren't" with scenarios {
  with_photos(() => {
    scan_photos()
    staff.save("mask.tif", "retouched")
    staff.move("vases/back.tif", "back.tif")
    scan_photos()
    expect printed("list photos") == ["no incidents"]

    staff.remove("vases")
    scan_photos()
    expect printed("show photos 1")
      == ["1 1 file deleted from vases (5 B)", "deleted: vases/front.tif (5 B)"]
    expect run_command("show photos 2") == CommandResult {
      exit_code: 1,
      stderr: "safetynet: there's nothing to restore from incident 2\n",
    }
  })
}

test "a file in the trash is moved out, until the trash is emptied" with scenarios {
  with_photos(() => {
    scan_photos()
    staff.move_to_trash("vases")
    scan_photos()
    expect printed("list photos") == ["1 2 files moved out from vases (9 B)"]
    staff.empty_trash()
    expect printed("list photos") == ["1 2 files deleted from vases (9 B)"]
  })
}

test "an incident tells its deleted files from those that were moved out" with scenarios {
  with_photos(() => {
    scan_photos()
    staff.move_to_trash("vases")
    staff.remove("mask.tif")
    scan_photos()
    expect printed("show photos 1") == [
      "1 1 file deleted and 2 files moved out (13 B)",
      "deleted: mask.tif (4 B)",
      "moved out: vases/back.tif (4 B)",
      "moved out: vases/front.tif (5 B)",
    ]
  })
}

test "a file with a name that the ledger doesn't know isn't listed as deleted" with scenarios {
  with_photos(() => {
    scan_photos()
    staff.remove("mask.tif")
    scan_photos()
    staff.link(staff.in_store("spares/1"), "vases/mask.tif")
    expect printed("list photos") == ["no incidents"]
    staff.set_mode("vases", 0)
    expect printed("list photos") == ["1 1 file moved out (4 B)"]
  })
}

test "the watcher holds a new file, and groups deletions by the pauses between them"
    with scenarios {
  while_watching(() => {
    staff.create("urns/greek/a.tif", "urn")
    wait(100ms)
    expect staff.name_count("urns/greek/a.tif") == 2
    wait(3s)
    expect printed("status photos")[..2] == ["watcher: running", "protected: 4 files"]
    staff.remove("urns")
    wait(20s)
    staff.remove("vases")
    wait(40s)
    staff.remove("mask.tif")
    wait(5s)
    expect printed("list photos") == ["1 3 files deleted (12 B)", "2 1 file deleted (4 B)"]
    expect printed("restore photos 1").size == 3
    expect are_vases_back() and staff.contents("urns/greek/a.tif") == "urn"
  })
}

test "a deletion just before the watcher stops can be restored without it" with scenarios {
  with_photos(() => {
    process = start_watcher()
    staff.remove("vases")
    stop(process)
    expect printed("restore photos 1").size == 2
  })
}

test "a second watcher is refused" with scenarios {
  while_watching(() => {
    expect run_command("watch photos")
      == CommandResult { exit_code: 1, stderr: "safetynet: \"photos\" is already being watched\n" }
  })
}

test "the watcher outlasts running out of watches" with scenarios {
  while_watching(() => {
    main_host().edit_disk(disk => { disk.max_watches = 2 })
    staff.create("urns/a.tif", "urn")
    wait(30s)
    expect staff.name_count("urns/a.tif") == 2
  })
}

test "the watcher says so and exits if its store is removed" with scenarios {
  with_photos(() => {
    process = start_watcher()
    staff.remove(".safetynet")
    expect process.wait_for_exit(2m) == 1
    expect process.stderr().ends_with("safetynet: the folder or its store was moved or removed\n")
  })
}

test "a store that's kept outside outlasts the deletion of the whole folder" with scenarios {
  with_photos(() => {
    process = start_watcher("--store-in .")
    staff.in_photos(_ => io.remove_tree("photos"))
    expect process.wait_for_exit(2m) == 1

    staff.in_photos(_ => io.make_folders("photos"))
    expect printed("restore photos 1 --store-in .").size == 3
    expect are_vases_back()
  })
}

test "a list warns that it may be out of date if no watcher is running" with scenarios {
  with_vases_deleted(() => {
    expect run_command("list photos").stderr.starts_with("no watcher is running")
    process = start_watcher()
    expect run_command("list photos").stderr == ""
    stop(process)
  })
}

// A release that recorded no looks saved this, after mask.tif was saved and IMG_3.tif was removed.
const older_ledger = """
  0LI5U4pfGLswmVe2kjKZ0bQB0pPXq+2m+wFgAWoBhYg1x0rfwiD9xv/gwdCGgq1CsckeyrGa9IdkBkhtYXNrLnRpZmDg4AKF
  iDXHSt/CIP3G/+DBQ4ABYODgA4WINcdK38Ig/cb/4MFDgAFg4OAEhYg1x0rfwiD9xv/gwg+Rgq1CsckeyrGa9IdkBk92YXNl
  cy9JTUdfMy50aWYBYODgBYWINcdK38Ig/cb/4MFDgAFgHsqxmvSHZAbgHAAAAIACYkhtYXNrLnRpZoKtQthdHsqxmvSHZAYF
  gaL3YAVoSG1hc2sudGlmwan9BUV2YXNlc8GzbIN8DIo+NUEZ7QEAAE92YXNlcy9JTUdfMS50aWbBqf0CT3Zhc2VzL0lNR18y
  LnRpZsGp/QOhBHZrXYgLpcfbAQAeyrGa9IdkBh7KsZr0h2QG
  """

test "an older store keeps its incidents and leftovers, and its last look is when it was saved"
    with scenarios {
  with_shoot(() => {
    scan_photos()
    staff.save("mask.tif", "retouched")
    staff.remove("vases/IMG_3.tif")
    scan_photos()
    saved = codec.from_base64(older_ledger.replace("\n", "")) else panic("it isn't base64")
    staff.in_photos(photos => photos.save(staff.in_store("ledger"), saved))
    staff.make_store_older()

    staff.move_in("vases/IMG_1.tif", "card 1", Clock.now() - 5s)
    staff.save("vases/IMG_2.tif", "retouched")
    wait(1h)
    scan_photos()
    expect printed("show photos 1")[1..] == ["deleted: vases/IMG_3.tif (5 B)"]
    expect printed("show photos 2")[1..] == ["deleted: vases/IMG_1.tif (5 B)"]
    expect leftover_paths().sorted() == ["mask.tif", "vases/IMG_2.tif"]
    expect run_command("status photos").stdout.contains("of 10.0 GiB used")
  })
}

test "a file that was moved out counts as a deletion as soon as its last name goes" with scenarios {
  with_collection(() => {
    process = start_watcher()
    staff.move_to_trash("vases/a.tif")
    staff.remove("vases/b.tif")
    wait(5s)
    expect printed("list photos") == ["1 1 file deleted and 1 file moved out from vases (10 B)"]
    expect printed("status photos")[3] == "deletions: 1 file (4.0 KiB)"
    staff.empty_trash()
    expect printed("list photos") == ["1 2 files deleted from vases (10 B)"]
    expect printed("status photos")[3] == "deletions: 2 files (8.0 KiB)"
    stop(process)
  })
}
