// Saves and renames that come faster than the watcher looks.
import server/scenarios { wait }
import ./scenes {
  Hearing, copy_card, in_2020, in_2024, leftover_paths, printed, restore_everything, scan_photos,
  start_watcher, stop, watch_changes, with_shoot,
}
import ./staff

// The simulated disk doesn't say when a folder was made, so test/renames.sh renames the folders.
test "saves just before and after a rename make no incident" with scenarios {
  new_path = each("vases/1987.12.tif", "IMG_1.tif")
  hearing = each(Hearing.promptly, :late, :at_shutdown)
  (saves_before, saves_after) = each((true, false), (false, true), (true, true))
  with_shoot(() => {
    watch_changes(hearing, () => {
      if saves_before { staff.save("vases/IMG_1.tif", "cropped") }
      wait(100ms)
      staff.move("vases/IMG_1.tif", new_path)
      wait(100ms)
      if saves_after { staff.save(new_path, "retouched") }
    })

    expect printed("list photos") == ["no incidents"]
    expect printed("leftovers photos")[0].ends_with("(5 B)")
  })
}

test "a version that was only seen under its temporary name is a leftover" with scenarios {
  with_shoot(() => {
    process = start_watcher()
    staff.create("vases/sed1", "cropped")
    wait(100ms)
    process.signal(:stop)
    staff.move("vases/sed1", "vases/IMG_1.tif")
    staff.save("vases/IMG_1.tif", "retouched")
    process.signal(:cont)
    wait(5s)
    expect printed("list photos") == ["no incidents"]
    expect leftover_paths() == ["vases/IMG_1.tif", "vases/IMG_1.tif"]
    stop(process)
  })
}

// What destroys a photograph under its new name.
type Intruder = neighbor | from_card | with_second_name

test "a renamed photograph that another replaces is deleted, though a save follows" with scenarios {
  (intruder, is_seen) = each(
    (Intruder.neighbor, false),
    (Intruder.neighbor, true),
    (Intruder.from_card, true),
    (Intruder.with_second_name, true),
  )
  with_shoot(() => {
    staff.set_date("vases/IMG_2.tif", in_2024)
    if intruder is :with_second_name { staff.link("vases/IMG_2.tif", "best.tif") }
    process = start_watcher()
    process.signal(:stop)
    staff.move("vases/IMG_1.tif", "vases/1987.12.tif")
    match intruder {
      :neighbor | :with_second_name => staff.move("vases/IMG_2.tif", "vases/1987.12.tif")
      :from_card => staff.move_in("vases/1987.12.tif", "card 1", in_2024)
    }

    if is_seen { process.signal(:cont) }
    wait(100ms)
    staff.save("vases/1987.12.tif", "retouched")
    process.signal(:cont)
    wait(5s)
    expect printed("show photos 1")[1..] == ["deleted: vases/IMG_1.tif (5 B)"]
    stop(process)
  })
}

// No event tells of what happens in a renamed folder, until the watcher has heard of the rename.
test "a folder that's replaced inside one that was just renamed has lost its files" with scenarios {
  hearing = each(Hearing.all)
  with_shoot(() => {
    staff.copy_in("vases/raw/IMG_1.tif", "old 4", in_2020)
    watch_changes(hearing, () => {
      staff.move("mask.tif", "vases/raw/IMG_2.tif")
      staff.move("vases", "pots")
      staff.remove("pots/raw")
      copy_card("pots/raw")
    })

    expect leftover_paths().is_empty()
    restore_everything()
    expect staff.all_contents().has("old 4") and staff.all_contents().has("mask")
  })
}

test "a save is still a save if its folder is renamed and an old file is given its path"
    with scenarios {
  with_shoot(() => {
    watch_changes(:promptly, () => {
      staff.save("vases/IMG_1.tif", "retouched")
      wait(100ms)
      staff.move("vases", "pots")
      staff.make_folders_for("vases/IMG_1.tif")
      staff.move("mask.tif", "vases/IMG_1.tif")
    })

    expect printed("list photos") == ["no incidents"] and leftover_paths() == ["vases/IMG_1.tif"]
  })
}

test "a save that a scan saw begin is a save, and a finished copy that's moved later isn't"
    with scenarios {
  with_shoot(() => {
    scan_photos()
    staff.create("vases/draft", "retou")
    staff.create("vases/copy", "card 2")
    scan_photos()
    wait(10s)
    staff.set_date("vases/draft", Clock.now())
    staff.move("vases/draft", "vases/IMG_1.tif")
    staff.move("vases/copy", "vases/IMG_2.tif")
    wait(1h)
    scan_photos()
    expect printed("show photos 1")[1..] == ["deleted: vases/IMG_2.tif (5 B)"]
    expect leftover_paths() == ["vases/IMG_1.tif"]
  })
}

test "an old file that's moved on top of another deletes it, even if it's then touched"
    with scenarios {
  with_shoot(() => {
    watch_changes(:promptly, () => {
      staff.create("urn.tif", "urn")
      wait(1h)
      staff.move("urn.tif", "vases/IMG_1.tif")
      wait(100ms)
      staff.set_date("vases/IMG_1.tif", Clock.now())
    })

    expect printed("show photos 1")[1..] == ["deleted: vases/IMG_1.tif (5 B)"]
  })
}

test "of two photographs that are given one name unseen, the first is deleted" with scenarios {
  (first, second) = each((1, 2), (2, 1))
  with_shoot(() => {
    staff.set_date("vases/IMG_2.tif", in_2024)
    watch_changes(:late, () => {
      for number in [first, second] { staff.move("vases/IMG_{number}.tif", "vases/1987.12.tif") }
      staff.save("vases/1987.12.tif", "retouched")
    })

    expect printed("show photos 1")[1..] == ["deleted: vases/IMG_{first}.tif (5 B)"]
  })
}
