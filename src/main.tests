// These tests run the real main on a simulated machine.
import codec
import file_details
import io
import sim
import server/scenarios {
  CommandResult, check_concurrent, main_host, power_loss, run_command, wait,
}
import ./scenes {
  are_vases_back, in_2020, in_2024, leftover_paths, printed, restore_everything, scan_photos,
  start_watcher, stop, while_watching, with_collection, with_photos, with_shoot, with_vases_deleted,
}
import ./staff

test "each file gets one spare, however many names it has and however often it's seen"
    with scenarios {
  with_photos(() => {
    staff.link("mask.tif", "vases/mask.tif")
    scan_photos()
    scan_photos()
    expect staff.spare_count() == 3
    expect staff.name_count("mask.tif") == 3 and staff.name_count("vases/back.tif") == 2
  })
}

test "a second spare that a crash left is removed" with scenarios {
  with_photos(() => {
    scan_photos()
    staff.link("mask.tif", staff.in_store("spares/10"))
    scan_photos()
    expect staff.name_count("mask.tif") == 2
  })
}

test "a file whose spare was removed by hand gets another" with scenarios {
  while_watching(() => {
    staff.remove(staff.in_store("spares/1"))
    expect staff.name_count("mask.tif") == 1
    wait(2m)
    expect staff.name_count("mask.tif") == 2 and printed("list photos") == ["no incidents"]
  })
}

test "the store is private, and one that another user planted is refused" with scenarios {
  with_photos(() => {
    scan_photos()
    expect staff.in_photos(photos => file_details.metadata_in(photos, ".safetynet")?.mode) == 0o700
    staff.in_photos(photos => file_details.set_metadata(photos, ".safetynet", user: 1234))
    expect run_command("scan photos") == CommandResult {
      exit_code: 1,
      stderr: "safetynet: \"photos/.safetynet\" belongs to another user\n",
    }
  })
}

test "status counts the protected files, and names what isn't protected" with scenarios {
  with_photos(() => {
    expect run_command("status photos").stderr
      == "safetynet: \"photos\" has never been watched, or its store is elsewhere\n"
    staff.set_mode("vases", 0)
    expect run_command("scan photos")
      == CommandResult { exit_code: 1, stderr: "not protected: vases: access is denied\n" }
    expect run_command("status photos").stdout.ends_with("not protected: vases: access is denied\n")

    staff.set_mode("vases", 0o755)
    scan_photos()
    expect run_command("status photos") == CommandResult {
      exit_code: 1,
      stdout: """
        watcher: not running
        protected: 3 files
        leftovers: 0 files (0 B)
        deletions: 0 files (0 B)
        budget: 0 B of 10.0 GiB used

        """,
    }
  })
}

test "a scan notices what was deleted since the last one" with scenarios {
  with_photos(() => {
    scan_photos()
    staff.remove("vases")
    expect run_command("scan photos") == CommandResult { stderr: "incident 1: 2 gone\n" }
    expect run_command("scan photos") == CommandResult {}
  })
}

test "a damaged ledger is refused, and the files outlast it" with scenarios {
  with_photos(() => {
    scan_photos()
    staff.remove("mask.tif")
    saved = staff.in_photos(photos => photos.read(staff.in_store("ledger")))
    damaged = each(saved.replace("mask", "task"), concat(["nonsense"]), concat([""]))
    staff.in_photos(photos => photos.save(staff.in_store("ledger"), damaged))
    refusal = run_command("scan photos")
    expect refusal.exit_code == 1 and refusal.stderr.contains("ledger is damaged")

    staff.remove(staff.in_store("ledger"))
    expect run_command("scan photos") == CommandResult { stderr: "incident 1: 1 gone\n" }
    expect staff.spare_count() == 3
  })
}

test "a deletion is listed, and a move and a save aren't" with scenarios {
  with_photos(() => {
    scan_photos()
    staff.save("mask.tif", "retouched")
    staff.move("vases/back.tif", "back.tif")
    scan_photos()
    expect printed("list photos") == ["no incidents"]

    staff.remove("vases")
    scan_photos()
    expect printed("show photos 1")
      == ["1 1 file deleted from vases (5 B)", "deleted: vases/front.tif (5 B)"]
    expect run_command("show photos 2") == CommandResult {
      exit_code: 1,
      stderr: "safetynet: there's nothing to restore from incident 2\n",
    }
  })
}

test "a file in the trash is moved out, until the trash is emptied" with scenarios {
  with_photos(() => {
    scan_photos()
    staff.move_to_trash("vases")
    scan_photos()
    expect printed("list photos") == ["1 2 files moved out from vases (9 B)"]
    staff.empty_trash()
    expect printed("list photos") == ["1 2 files deleted from vases (9 B)"]
  })
}

test "an incident tells its deleted files from those that were moved out" with scenarios {
  with_photos(() => {
    scan_photos()
    staff.move_to_trash("vases")
    staff.remove("mask.tif")
    scan_photos()
    expect printed("show photos 1") == [
      "1 1 file deleted and 2 files moved out (13 B)",
      "deleted: mask.tif (4 B)",
      "moved out: vases/back.tif (4 B)",
      "moved out: vases/front.tif (5 B)",
    ]
  })
}

test "a file with a name that the ledger doesn't know isn't listed as deleted" with scenarios {
  with_photos(() => {
    scan_photos()
    staff.remove("mask.tif")
    scan_photos()
    staff.link(staff.in_store("spares/1"), "vases/mask.tif")
    expect printed("list photos") == ["no incidents"]
    staff.set_mode("vases", 0)
    expect printed("list photos") == ["1 1 file moved out (4 B)"]
  })
}

test "an incident is restored whole, and its files are protected again" with scenarios {
  with_vases_deleted(() => {
    expect printed("restore photos 1") == ["restored vases/back.tif", "restored vases/front.tif"]
    power_loss()
    expect are_vases_back() and printed("list photos") == ["no incidents"]

    staff.remove("vases/back.tif")
    expect printed("restore photos 1") == ["restored vases/back.tif"]
  })
}

test "a file whose name is taken is restored beside it" with scenarios {
  with_vases_deleted(() => {
    staff.create("vases/back.tif", "new")
    staff.create("vases/back (restored).tif/a", "in a folder")
    expect printed("restore photos 1")[0]
      == "restored vases/back.tif as vases/back (restored 2).tif"
    expect staff.contents("vases/back.tif") == "new"
    expect staff.contents("vases/back (restored 2).tif") == "back"
  })
}

test "a file or a link in the place of a folder is left alone" with scenarios {
  with_vases_deleted(() => {
    staff.create("other/a", "")
    if each(true, false) {
      staff.create("vases", "a file")
    } else {
      staff.in_photos(photos => file_details.make_symlink_below(photos, "vases", "other"))
    }

    expect printed("restore photos 1")[0] == "restored vases/back.tif as vases (restored)/back.tif"
    expect staff.contents("other/back.tif") is none
  })
}

test "a file that's saved at any point in a restore isn't overwritten" with scenarios {
  with_vases_deleted(() => {
    operation = each(1..=200)
    (outcome, was_private) = sim.pause_at_file_operation(
      operation,
      1m,
      () => run_command("restore photos 1"),
      _ => {
        staff.save("vases/back.tif", "new")
        staff.mode_of("vases") == 0o700
      },
    )

    if operation == 200 { expect was_private is none }  // So no operation was left out.

    // A new folder that has a file in it before it's opened to others may be someone else's.
    doubt =
      "safetynet: couldn't give vases its old owner and mode: it has changed since it was read\n"
    expect outcome.exit_code == if was_private == true and outcome.stderr == doubt { 1 } else { 0 }
    expect staff.contents("vases/front.tif") == "front"
    expect staff.contents("vases/back.tif") == if was_private is none { "back" } else { "new" }
  })
}

test "a restore goes on past a file that it can't place, and can be finished later" with scenarios {
  with_photos(() => {
    scan_photos()
    for path in ["vases/back.tif", "mask.tif"] { staff.remove(path) }
    scan_photos()
    staff.set_mode("vases", 0o500)
    expect run_command("restore photos 1") == CommandResult {
      exit_code: 1,
      stdout: "restored mask.tif\n",
      stderr: "safetynet: couldn't restore vases/back.tif: access is denied\n",
    }

    staff.set_mode("vases", 0o700)
    expect printed("restore photos 1") == ["restored vases/back.tif"]
  })
}

test "a restore beside another command acts as if one ran after the other" with scenarios {
  set_time_limit(120s)
  other = each("restore photos 1", "list photos", "scan photos")
  with_vases_deleted(() => check_concurrent("restore photos 1", other, reads: ["list photos"]))
}

test "whatever stops a restore, running it again brings each file back once" with scenarios {
  with_vases_deleted(() => {
    _ = simulate(() => run_command("restore photos 1"))
    _ = run_command("restore photos 1")
    expect are_vases_back()
    expect staff.name_count("vases/back.tif") == 2 and staff.name_count("vases/front.tif") == 2
  })
}

test "whatever stops a scan, no held file is lost" with scenarios {
  with_photos(() => {
    scan_photos()
    staff.remove("vases")
    staff.create("urn.tif", "urn")
    _ = simulate(() => run_command("scan photos"))
    scan_photos()
    expect run_command("restore photos 1").exit_code == 0
    expect are_vases_back() and staff.name_count("urn.tif") == 2
  })
}

test "the watcher holds a new file, and groups deletions by the pauses between them"
    with scenarios {
  while_watching(() => {
    staff.create("urns/greek/a.tif", "urn")
    wait(100ms)
    expect staff.name_count("urns/greek/a.tif") == 2
    wait(3s)
    expect printed("status photos")[..2] == ["watcher: running", "protected: 4 files"]
    staff.remove("urns")
    wait(20s)
    staff.remove("vases")
    wait(40s)
    staff.remove("mask.tif")
    wait(5s)
    expect printed("list photos") == ["1 3 files deleted (12 B)", "2 1 file deleted (4 B)"]
    expect printed("restore photos 1").size == 3
    expect are_vases_back() and staff.contents("urns/greek/a.tif") == "urn"
  })
}

test "a deletion just before the watcher stops can be restored without it" with scenarios {
  with_photos(() => {
    process = start_watcher()
    staff.remove("vases")
    stop(process)
    expect printed("restore photos 1").size == 2
  })
}

test "a second watcher is refused" with scenarios {
  while_watching(() => {
    expect run_command("watch photos")
      == CommandResult { exit_code: 1, stderr: "safetynet: \"photos\" is already being watched\n" }
  })
}

test "whatever fails while the watcher judges and drops, the deletions outlast the leftover"
    with scenarios {
  with_shoot(() => {
    process = start_watcher("--budget 8K")
    process.signal(:stop)
    staff.remove("vases/IMG_1.tif")
    staff.move_in("vases/IMG_2.tif", "card 2", in_2024)
    staff.save("vases/IMG_3.tif", "retouched")
    simulate(() => {
      process.signal(:cont)
      wait(5s)
    })

    process.signal(:kill)
    scan_photos()
    restore_everything()
    expect staff.all_contents().sorted() == ["card 2", "mask", "old 1", "old 2", "retouched"]
  })
}

test "another mount can't have the store, and its files are named as unprotected" with scenarios {
  with_photos(() => {
    expect run_command("scan photos --store-in /tmp") == CommandResult {
      exit_code: 1,
      stderr: "safetynet: the store has to be on the same file system as photos\n",
    }

    staff.make_folders_for("loans/urn.tif")
    main_host().edit_disk(disk => disk.mount("photos/loans"))
    staff.create("loans/urn.tif", "urn")
    expect run_command("scan photos").exit_code == 1
    expect run_command("status photos").stdout.contains("not protected: loans/urn.tif: ")
  })
}

test "the watcher outlasts a full disk" with scenarios {
  while_watching(() => {
    staff.remove("vases")
    staff.fill_disk()
    wait(10s)
    staff.clear_disk()
    wait(2m)
    expect printed("restore photos 1").size == 2
  })
}

test "the watcher outlasts running out of watches" with scenarios {
  while_watching(() => {
    main_host().edit_disk(disk => { disk.max_watches = 2 })
    staff.create("urns/a.tif", "urn")
    wait(30s)
    expect staff.name_count("urns/a.tif") == 2
  })
}

test "the watcher says so and exits if its store is removed" with scenarios {
  with_photos(() => {
    process = start_watcher()
    staff.remove(".safetynet")
    expect process.wait_for_exit(2m) == 1
    expect process.stderr().ends_with("safetynet: the folder or its store was moved or removed\n")
  })
}

// Each of these small files counts as 4K.
test "a new leftover is dropped before an old deletion, and an incident owns up to its loss"
    with scenarios {
  with_vases_deleted(() => {
    process = start_watcher("--budget 8K")
    staff.save("mask.tif", "retouched")
    wait(1m)
    expect printed("status photos")[2..] == [
      "leftovers: 0 files (0 B)",
      "deletions: 2 files (8.0 KiB)",
      "budget: 8.0 KiB of 8.0 KiB used",
    ]

    staff.remove("mask.tif")
    wait(5s)
    expect printed("list photos")
      == ["1 1 file deleted from vases (5 B), and 1 more no longer held", "2 1 file deleted (9 B)"]
    expect process.stderr().contains("incident 1: dropped vases/back.tif to keep to the budget")
    expect staff.spare_count() == 2
    stop(process)
  })
}

test "the budget is remembered, and never costs a file that has another name" with scenarios {
  with_photos(() => {
    expect run_command("scan photos --budget lots").exit_code == 2
    expect run_command("scan photos --budget 0") == CommandResult {}
    staff.move_to_trash("mask.tif")
    staff.remove("vases/back.tif")
    scan_photos()
    expect printed("list photos") == ["1 1 file moved out (4 B), and 1 more no longer held"]
    expect staff.name_count("vases/front.tif") == 2
  })
}

test "a nearly full disk costs the leftovers, and no deletion" with scenarios {
  with_vases_deleted(() => {
    staff.save("mask.tif", "retouched")
    scan_photos()
    expect staff.spare_count() == 4
    staff.set_free_bytes(1_000_000)
    scan_photos()
    expect staff.spare_count() == 3 and printed("restore photos 1").size == 2
  })
}

test "files aren't dropped from under a restore" with scenarios {
  set_time_limit(120s)
  with_vases_deleted(() => {
    check_concurrent("restore photos 1", "scan photos --budget 0", reads: ["list photos"])
  })
}

test "whatever stops the dropping, the deletions outlast the leftover" with scenarios {
  with_vases_deleted(() => {
    staff.save("mask.tif", "retouched")
    _ = simulate(() => run_command("scan photos --budget 8K"))
    expect run_command("scan photos --budget 8K").exit_code == 0
    expect printed("list photos") == ["1 2 files deleted from vases (9 B)"]
  })
}

test "folders come back with their owners and modes, and so do empty ones" with scenarios {
  with_photos(() => {
    staff.in_photos(photos => {
      for path in ["vases/to do/later", "unrelated"] { photos.make_folders(path) }
      file_details.set_metadata(photos, "vases", mode: 0o2550, user: 1001, group: 50)
    })

    scan_photos()
    for path in ["vases", "unrelated"] { staff.remove(path) }
    scan_photos()
    wait(48h)
    scan_photos()

    expect printed("restore photos 1").size == 2
    vases = staff.in_photos(photos => file_details.metadata_of(photos.subfolder("vases")))
    expect (vases.mode, vases.user, vases.group) == (0o2550, 1001, 50)
    expect staff.name_count("vases/to do/later") is not none
    expect staff.name_count("unrelated") is none
  })
}

test "a file with two names isn't deleted until both are, and gets both back" with scenarios {
  while_watching(() => {
    staff.link("mask.tif", "vases/mask.tif")
    wait(1m)
    staff.remove("mask.tif")
    wait(10s)
    expect printed("list photos") == ["no incidents"]
    staff.remove("vases/mask.tif")
    wait(5s)
    expect printed("restore photos 1") == ["restored vases/mask.tif", "restored mask.tif"]
  })
}

test "a store that's kept outside outlasts the deletion of the whole folder" with scenarios {
  with_photos(() => {
    process = start_watcher("--store-in .")
    staff.in_photos(_ => io.remove_tree("photos"))
    expect process.wait_for_exit(2m) == 1

    staff.in_photos(_ => io.make_folders("photos"))
    expect printed("restore photos 1 --store-in .").size == 3
    expect are_vases_back()
  })
}

table Place | path: Str {
  top       | "mask.tif"
  back      | "vases/back.tif"
  front     | "vases/front.tif"
}

type Step = save(Place) | move(Place, Place) | remove(Place) | remove_vases | power_cut

test "restoring every incident brings back just what was deleted" (steps: [Step; 6])
    with scenarios {
  with_photos(() => {
    var present: Map<Place, Text> =
      Map.of_pairs([(:top, "mask"), (:back, "back"), (:front, "front")])
    var deleted = List<Text>(), process = start_watcher()
    for number, step in steps {
      var destroyed = List<Place>(), arrival: (Place, Text)? = none
      match step {
        :save(place) => {
          staff.save(place.path, "version {number}")
          arrival = (place, "version {number}")
        }
        :move(source, target) => if source != target and present.swap_remove(source) is some(text) {
          staff.in_photos(photos => photos.make_folders("vases"))
          staff.move(source.path, target.path)
          (destroyed, arrival) = ([target], (target, text))
        }
        :remove(place) => if present.has(place) {
          staff.remove(place.path)
          destroyed = [place]
        }
        :remove_vases => {
          staff.remove("vases")
          destroyed = [:back, :front]
        }
        :power_cut => {
          power_loss()
          process = start_watcher()
        }
      }

      for place in destroyed {
        if present.swap_remove(place) is some(text) { deleted.push(text) }
      }

      if arrival is some((place, text)) { present[place] = text }
      wait(2m)
    }

    restore_everything()
    for place, text in present { expect staff.contents(place.path) == text }
    expect staff.all_contents().sorted() == (present.values() + deleted).sorted()
    stop(process)
  })
}

test "a deletion is recorded even if a leftover can't be dropped" with scenarios {
  with_photos(() => {
    scan_photos()
    staff.save("mask.tif", "retouched")
    scan_photos()
    staff.remove("vases")
    staff.set_mode(staff.in_store("spares"), 0o500)
    expect run_command("scan photos --budget 8K").exit_code == 1
    expect printed("list photos") == ["1 2 files deleted from vases (9 B)"]
  })
}

test "a list warns that it may be out of date if no watcher is running" with scenarios {
  with_vases_deleted(() => {
    expect run_command("list photos").stderr.starts_with("no watcher is running")
    process = start_watcher()
    expect run_command("list photos").stderr == ""
    stop(process)
  })
}

test "a file that was moved by a link and a removal doesn't get its old name back" with scenarios {
  while_watching(() => {
    staff.link("mask.tif", "vases/mask.tif")
    wait(1s)
    staff.remove("mask.tif")
    wait(1s)
    staff.remove("vases/mask.tif")
    wait(5s)
    expect printed("restore photos 1") == ["restored vases/mask.tif"]
  })
}

// A release that recorded no looks saved this, after mask.tif was saved and IMG_3.tif was removed.
const older_ledger = """
  0LI5U4pfGLswmVe2kjKZ0bQB0pPXq+2m+wFgAWoBhYg1x0rfwiD9xv/gwdCGgq1CsckeyrGa9IdkBkhtYXNrLnRpZmDg4AKF
  iDXHSt/CIP3G/+DBQ4ABYODgA4WINcdK38Ig/cb/4MFDgAFg4OAEhYg1x0rfwiD9xv/gwg+Rgq1CsckeyrGa9IdkBk92YXNl
  cy9JTUdfMy50aWYBYODgBYWINcdK38Ig/cb/4MFDgAFgHsqxmvSHZAbgHAAAAIACYkhtYXNrLnRpZoKtQthdHsqxmvSHZAYF
  gaL3YAVoSG1hc2sudGlmwan9BUV2YXNlc8GzbIN8DIo+NUEZ7QEAAE92YXNlcy9JTUdfMS50aWbBqf0CT3Zhc2VzL0lNR18y
  LnRpZsGp/QOhBHZrXYgLpcfbAQAeyrGa9IdkBh7KsZr0h2QG
  """

test "an older store keeps its incidents and leftovers, and its last look is when it was saved"
    with scenarios {
  with_shoot(() => {
    scan_photos()
    staff.save("mask.tif", "retouched")
    staff.remove("vases/IMG_3.tif")
    scan_photos()
    saved = codec.from_base64(older_ledger.replace("\n", "")) else panic("it isn't base64")
    staff.in_photos(photos => photos.save(staff.in_store("ledger"), saved))
    staff.make_store_older()

    staff.move_in("vases/IMG_1.tif", "card 1", Clock.now() - 5s)
    staff.save("vases/IMG_2.tif", "retouched")
    wait(1h)
    scan_photos()
    expect printed("show photos 1")[1..] == ["deleted: vases/IMG_3.tif (5 B)"]
    expect printed("show photos 2")[1..] == ["deleted: vases/IMG_1.tif (5 B)"]
    expect leftover_paths().sorted() == ["mask.tif", "vases/IMG_2.tif"]
    expect run_command("status photos").stdout.contains("of 10.0 GiB used")
  })
}

test "a file that was moved out counts as a deletion as soon as its last name goes" with scenarios {
  with_collection(() => {
    process = start_watcher()
    staff.move_to_trash("vases/a.tif")
    staff.remove("vases/b.tif")
    wait(5s)
    expect printed("list photos") == ["1 1 file deleted and 1 file moved out from vases (10 B)"]
    expect printed("status photos")[3] == "deletions: 1 file (4.0 KiB)"
    staff.empty_trash()
    expect printed("list photos") == ["1 2 files deleted from vases (10 B)"]
    expect printed("status photos")[3] == "deletions: 2 files (8.0 KiB)"
    stop(process)
  })
}

test "a deletion that's larger than the whole budget is dropped, and the older ones stay"
    with scenarios {
  with_collection(() => {
    staff.copy_in("big.tif", "x".repeat(20 << 10), in_2020)
    scan_photos("--budget 16K")
    staff.remove("vases")
    scan_photos()
    staff.remove("big.tif")
    expect run_command("scan photos").stderr
      .contains("incident 1: dropped big.tif to keep to the budget")
    expect printed("list photos")
      == ["1 3 files deleted from vases (15 B), and 1 more no longer held"]
    expect run_command("status photos").stdout.contains("budget: 12.0 KiB of 16.0 KiB used")
  })
}
