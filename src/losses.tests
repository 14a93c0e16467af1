// True deletions that look like the end of a save.
import server/scenarios { wait }
import ./scenes {
  Hearing, in_2020, in_2024, leftover_paths, printed, restore_everything, scan_photos,
  start_watcher, stop, watch_changes, while_watching_shoot, with_photos, with_shoot,
}
import ./staff

test "today's photograph is a deletion if a save sets it aside, fails and tidies up"
    with scenarios {
  with_photos(() => {
    watch_changes(:promptly, () => {
      staff.copy_in("urn.tif", "urn", in_2020)
      wait(1h)
      staff.move("urn.tif", "urn.tif~")
      wait(300ms)
      staff.remove("urn.tif~")
    })

    expect printed("list photos") == ["1 1 file deleted (3 B)"]
  })
}

test "a master that's deleted just after its second name is saved over is a deletion"
    with scenarios {
  with_photos(() => {
    staff.copy_in("masters/urn.tif", "urn", in_2020)
    staff.link("masters/urn.tif", "vases/urn.tif")
    watch_changes(:promptly, () => {
      staff.save("vases/urn.tif", "cropped")
      wait(200ms)
      staff.remove("masters/urn.tif")
    })

    expect printed("list photos") == ["1 1 file deleted from masters (3 B)"]
  })
}

// What becomes of a photograph's last name, after its others have been saved over.
type Ending = saved | removed | folder_removed | folder_replaced | displaced

test "a photograph with several names is a leftover just if its last was saved over"
    with scenarios {
  ending = each(Ending.all)
  folder = each("masters", "works")  // These sort on either side of its other names.
  copies = each(1, 2)
  hearing = each([none] + Hearing.all.map(way => some(way)))
  with_photos(() => {
    staff.copy_in("{folder}/urn.tif", "urn", in_2020)
    for number in 0..copies { staff.link("{folder}/urn.tif", "vases/{number}.tif") }
    notice(hearing, () => {
      for number in 0..copies { staff.save("vases/{number}.tif", "cropped") }
      wait(200ms)
      match ending {
        :saved => staff.save("{folder}/urn.tif", "retouched")
        :removed => staff.remove("{folder}/urn.tif")
        :folder_removed | :folder_replaced => staff.remove(folder)
        :displaced => staff.move_in("{folder}/urn.tif", "card", in_2024)
      }

      // README.md says that this passes for a save if no watcher saw it.
      if ending is :folder_replaced and hearing is not none {
        staff.create("{folder}/urn.tif", "card")
      }
    })

    restore_everything()
    expect staff.all_contents().has("urn") == (ending != :saved)
  })
}

// With no hearing, the changes are found by a watcher that starts an hour later.
fn notice(hearing: Hearing?, changes: fn()) {
  if hearing is some(way) { return watch_changes(way, changes) }
  scan_photos()
  changes()
  wait(1h)
  watch_changes(:promptly, () => {})
}

test "a photograph that an empty file replaces is a deletion, and outlasts a nearly full disk"
    with scenarios {
  with_shoot(() => {
    process = start_watcher("--keep-free 100G")
    staff.save("vases/IMG_1.tif", "")
    wait(5s)
    expect printed("list photos") == ["1 1 file deleted from vases (5 B)"]
    expect printed("restore photos 1") == ["restored vases/IMG_1.tif as vases/IMG_1 (restored).tif"]
    expect staff.contents("vases/IMG_1 (restored).tif") == "old 1"
    expect staff.contents("vases/IMG_1.tif") == ""
    stop(process)
  })
}

test "a photograph that a symbolic link replaces is a deletion" with scenarios {
  while_watching_shoot(() => {
    staff.symlink("nothing.tif", "vases/IMG_1.tif")
    wait(5s)
    expect printed("show photos 1")[1..] == ["deleted: vases/IMG_1.tif (5 B)"]
    expect leftover_paths().is_empty()
  })
}
