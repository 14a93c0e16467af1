// True deletions that look like the end of a save.
import server/scenarios { wait }
import ./scenes {
  Hearing, in_2020, in_2024, leftover_paths, printed, restore_everything, scan_photos,
  start_watcher, stop, watch_changes, while_watching_shoot, with_collection, with_photos,
  with_shoot,
}
import ./staff { Prelude, Prelude }

test "today's photograph is a deletion if a save sets it aside, fails and tidies up"
    with scenarios {
  with_photos(() => {
    watch_changes(:promptly, () => {
      staff.copy_in("urn.tif", "urn", in_2020)
      wait(1h)
      staff.move("urn.tif", "urn.tif~")
      wait(300ms)
      staff.remove("urn.tif~")
    })

    expect printed("list photos") == ["1 1 file deleted (3 B)"]
  })
}

test "a master that's deleted just after its second name is saved over is a deletion"
    with scenarios {
  with_photos(() => {
    staff.copy_in("masters/urn.tif", "urn", in_2020)
    staff.link("masters/urn.tif", "vases/urn.tif")
    watch_changes(:promptly, () => {
      staff.save("vases/urn.tif", "cropped")
      wait(200ms)
      staff.remove("masters/urn.tif")
    })

    expect printed("list photos") == ["1 1 file deleted from masters (3 B)"]
  })
}

// What becomes of a photograph's last name, after its others have been saved over.
type Ending = saved | removed | folder_removed | folder_replaced | displaced

test "a photograph with several names is a leftover just if its last was saved over"
    with scenarios {
  ending = each(Ending.all)
  folder = each("masters", "works")  // These sort on either side of its other names.
  copies = each(1, 2)
  hearing = each([none] + Hearing.all.map(way => some(way)))
  with_photos(() => {
    staff.copy_in("{folder}/urn.tif", "urn", in_2020)
    for number in 0..copies { staff.link("{folder}/urn.tif", "vases/{number}.tif") }
    notice(hearing, () => {
      for number in 0..copies { staff.save("vases/{number}.tif", "cropped") }
      wait(200ms)
      match ending {
        :saved => staff.save("{folder}/urn.tif", "retouched")
        :removed => staff.remove("{folder}/urn.tif")
        :folder_removed | :folder_replaced => staff.remove(folder)
        :displaced => staff.move_in("{folder}/urn.tif", "card", in_2024)
      }

      // README.md says that this passes for a save if no watcher saw it.
      if ending is :folder_replaced and hearing is not none {
        staff.create("{folder}/urn.tif", "card")
      }
    })

    restore_everything()
    expect staff.all_contents().has("urn") == (ending != :saved)
  })
}

// With no hearing, the changes are found by a watcher that starts an hour later.
fn notice(hearing: Hearing?, changes: fn()) {
  if hearing is some(way) { return watch_changes(way, changes) }
  scan_photos()
  changes()
  wait(1h)
  watch_changes(:promptly, () => {})
}

test "a photograph that an empty file replaces is a deletion, and outlasts a nearly full disk"
    with scenarios {
  with_shoot(() => {
    process = start_watcher("--keep-free 100G")
    staff.save("vases/IMG_1.tif", "")
    wait(5s)
    expect printed("list photos") == ["1 1 file deleted from vases (5 B)"]
    expect printed("restore photos 1") == ["restored vases/IMG_1.tif as vases/IMG_1 (restored).tif"]
    expect staff.contents("vases/IMG_1 (restored).tif") == "old 1"
    expect staff.contents("vases/IMG_1.tif") == ""
    stop(process)
  })
}

test "a photograph that a symbolic link replaces is a deletion" with scenarios {
  while_watching_shoot(() => {
    staff.symlink("nothing.tif", "vases/IMG_1.tif")
    wait(5s)
    expect printed("show photos 1")[1..] == ["deleted: vases/IMG_1.tif (5 B)"]
    expect leftover_paths().is_empty()
  })
}

type Newcomer = with_data | empty | symlink

fn put(newcomer: Newcomer, path: Str) {
  match newcomer {
    :with_data => staff.save(path, "new")
    :empty => staff.save(path, "")
    :symlink => staff.symlink("nothing.tif", path)
  }
}

test "however its name is taken, a photograph is in an incident unless the newcomer has data"
    with scenarios {
  renaming = Prelude.moved_to("vases/1987.12.tif")
  (prelude, newcomer) = (each(staff.preludes("vases/aside") + [renaming]), each(Newcomer.all))
  hearing = each(Hearing.all)
  with_shoot(() => {
    watch_changes(hearing, () => {
      prelude.befall("vases/IMG_1.tif")
      wait(100ms)
      put(newcomer, if prelude == renaming { "vases/1987.12.tif" } else { "vases/IMG_1.tif" })
      wait(100ms)
      staff.remove("vases/aside")
    })

    // The rename's events die with the watcher, and NOTES.md says that it then hides a save.
    is_hidden = prelude == renaming and hearing is :before_a_kill
    restore_everything()
    expect staff.all_contents().has("old 1") == (newcomer != :with_data or is_hidden)
  })
}

test "a backup is in an incident unless its newcomer had data, even once that has been dropped"
    with scenarios {
  newcomer = each(Newcomer.all)
  with_shoot(() => {
    process = start_watcher("--keep-free 100G")
    staff.move("vases/IMG_1.tif", "vases/IMG_1.tif~")
    put(if newcomer is :with_data { :empty } else { newcomer }, "vases/IMG_1.tif")
    wait(1s)
    if newcomer is :with_data { staff.append("vases/IMG_1.tif", "new") }  // No look sees this.
    wait(10m)
    if each(true, false) { staff.save("vases/IMG_1.tif", "retouched") }
    wait(10s)
    staff.remove("vases/IMG_1.tif~")
    wait(5s)
    restore_everything()
    expect staff.all_contents().has("old 1") == (newcomer != :with_data)
    stop(process)
  })
}

test "only a regular file with data is deleted by a newcomer that has none" with scenarios {
  (original, newcomer) = (each(Newcomer.all), each(Newcomer.all))
  path = each("urn.tif", "urn.tif.lock", "urn.tif~")
  while_watching_shoot(() => {
    // It's made under that name, since a file that's renamed to one isn't an editor's own.
    if original is :with_data { staff.create(path, "old") } else { put(original, path) }
    wait(5s)
    put(newcomer, path)
    wait(5s)
    if path == "urn.tif" and original is :with_data and newcomer is not :with_data {
      expect printed("list photos") == ["1 1 file deleted (3 B)"] and leftover_paths().is_empty()
    } else {
      expect printed("list photos") == ["no incidents"] and leftover_paths() == [path]
    }
  })
}

test "a rename doesn't make a photograph an editor's own, for a newcomer to replace"
    with scenarios {
  while_watching_shoot(() => {
    staff.move("vases/IMG_1.tif", "vases/IMG_1.tmp")
    wait(5s)
    put(each(Newcomer.empty, :symlink), "vases/IMG_1.tmp")
    wait(5s)
    expect printed("list photos") == ["1 1 file deleted from vases (5 B)"]
  })
}

test "a new version that's empty at first is still a save" with scenarios {
  while_watching_shoot(() => {
    staff.remove("vases/IMG_1.tif")
    staff.create("vases/IMG_1.tif", "")
    wait(1s)
    staff.append("vases/IMG_1.tif", "new")
    wait(5s)
    expect printed("list photos") == ["no incidents"] and leftover_paths() == ["vases/IMG_1.tif"]
  })
}

test "a photograph that's removed from a renamed folder isn't saved by a file at its old path"
    with scenarios {
  while_watching_shoot(() => {
    staff.move("vases", "pots")
    wait(1s)
    staff.remove("pots/IMG_1.tif")
    staff.create("vases/IMG_1.tif", "n")
    wait(5s)
    expect leftover_paths().is_empty()
    expect printed("show photos 1")[1..] == ["deleted: pots/IMG_1.tif (5 B)"]
  })
}

// How the watcher comes to hear of the two steps that follow a rename.
type Pace = one_by_one | together | by_a_scan

test "a renamed photograph is a leftover just if it's seen to be replaced before it's removed"
    with scenarios {
  (source, target, new_path) = each(
    ("vases", "pots", "pots/IMG_1.tif"),
    ("vases/IMG_1.tif", "vases/aside", "vases/aside"),
    ("vases/IMG_1.tif", "vases/IMG_1.tif~", "vases/IMG_1.tif~"),
    ("vases/IMG_1.tif", "archive/1.tif", "archive/1.tif"),
  )
  (is_replaced_first, is_trashed, is_renamed_in) =
    (each(true, false), each(true, false), each(true, false))
  pace = each(Pace.all)
  with_shoot(() => {
    staff.make_folders_for("archive/")
    process = start_watcher()
    staff.move(source, target)
    staff.make_folders_for("vases/")
    wait(500ms)
    if pace is :together { process.signal(:stop) }
    if pace is :by_a_scan { stop(process) }
    for is_replacing in [is_replaced_first, not is_replaced_first] {
      match (is_replacing, is_renamed_in, is_trashed) {
        (true, true, _) => staff.save("vases/IMG_1.tif", "n")
        (true, false, _) => staff.create("vases/IMG_1.tif", "n")
        (false, _, true) => staff.move_to_trash(new_path)
        (false, _, false) => staff.remove(new_path)
      }

      wait(100ms)
    }

    if pace is :by_a_scan { scan_photos() } else { process.signal(:cont) }
    wait(5s)

    // A scan can't tell the order, and gives only a backup the benefit of the doubt.
    if (if pace is :by_a_scan { new_path.ends_with("~") } else { is_replaced_first }) {
      expect printed("list photos") == ["no incidents"] and leftover_paths() == ["vases/IMG_1.tif"]
    } else {
      expect printed("restore photos 1") == ["restored {new_path}"] and leftover_paths().is_empty()
    }
  })
}

test "of two renamed photographs that a scan finds replaced and gone, only the backup was saved"
    with scenarios {
  with_collection(() => {
    scan_photos()
    staff.move("vases/a.tif", "vases/a.old")
    staff.move("vases/b.tif", "vases/b.tif~")
    scan_photos()
    for name in ["a.tif", "b.tif"] { staff.create("vases/{name}", "new") }
    for name in ["a.old", "b.tif~"] { staff.remove("vases/{name}") }
    scan_photos()
    expect printed("show photos 1")[1..] == ["deleted: vases/a.old (5 B)"]
    expect leftover_paths() == ["vases/b.tif"]
  })
}
