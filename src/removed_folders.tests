// Files that go with their folder, and saves in a folder that goes.
import server/scenarios { wait }
import ./scenes {
  Hearing, copy_card, expect_first_photograph_saved, in_2020, leftover_paths, printed,
  start_watcher, stop, watch_changes, while_watching_shoot, with_shoot,
}
import ./staff

test "a folder that's removed and replaced has lost all its files" with scenarios {
  while_watching_shoot(() => {
    staff.remove("vases")
    wait(each(1s, 0s))
    copy_card("vases")
    wait(5s)
    expect printed("list photos") == ["1 3 files deleted from vases (15 B)"]
    expect leftover_paths().is_empty()
    expect printed("restore photos 1") == [
      "restored vases/IMG_1.tif as vases/IMG_1 (restored).tif",
      "restored vases/IMG_2.tif as vases/IMG_2 (restored).tif",
      "restored vases/IMG_3.tif",
    ]

    for number in 1..=2 {
      expect staff.contents("vases/IMG_{number}.tif") == "card {number}"
      expect staff.contents("vases/IMG_{number} (restored).tif") == "old {number}"
    }
  })
}

test "a replaced folder's files outlast the leftovers of later saves" with scenarios {
  with_shoot(() => {
    process = start_watcher("--budget 12K")
    staff.remove("vases")
    wait(each(1s, 0s))
    copy_card("vases")
    wait(5s)
    for number in 1..=3 { staff.save("mask.tif", "version {number}") }
    wait(5s)
    expect printed("list photos") == ["1 3 files deleted from vases (15 B)"]
    expect leftover_paths().is_empty()
    stop(process)
  })
}

test "a save is still a save if its folder is then renamed" with scenarios {
  while_watching_shoot(() => {
    staff.save("vases/IMG_1.tif", "retouched")
    wait(500ms)
    staff.move("vases", "ceramics")
    wait(5s)
    expect_first_photograph_saved()
  })
}

type Removal = plain | emptied_first | renamed_first | nested_first | renamed_over | trashed

test "however a folder goes and comes back, all its files are in an incident" with scenarios {
  removal = each(Removal.all)
  hearing = each(Hearing.all)
  pause = each(0s, 400ms)
  with_shoot(() => {
    staff.copy_in("vases/raw/IMG_1.tif", "old 4", in_2020)
    watch_changes(hearing, () => {
      match removal {
        :plain => staff.remove("vases")
        :emptied_first | :renamed_over => {
          for name in ["IMG_1.tif", "IMG_2.tif", "IMG_3.tif", "raw"] {
            staff.remove("vases/{name}")
          }
        }
        :renamed_first => staff.move("vases", "old")
        :nested_first => {
          staff.in_photos(photos => photos.make_folders("old"))
          staff.move("vases", "old/vases")
        }
        :trashed => staff.move_to_trash("vases")
      }

      wait(pause)
      if removal is :emptied_first { staff.remove("vases") }
      folder = if removal is :renamed_over { "new" } else { "vases" }
      copy_card(folder)
      copy_card("{folder}/raw")
      if removal is :renamed_over { staff.move("new", "vases") }
      wait(pause)
      staff.remove("old")
    })

    expect leftover_paths().is_empty() and printed("restore photos 1").size == 4
    for number in 1..=4 { expect staff.all_contents().has("old {number}") }
  })
}

// What may happen to a folder around a save, without taking the saved file with it.
type Upheaval =
  | renamed
  | renamed_onto_empty
  | renamed_back
  | nested
  | name_reused
  | emptied
  | neighbor_removed

test "a save makes no incident, whatever else becomes of its folder" with scenarios {
  upheaval = each(Upheaval.all)
  with_shoot(() => {
    if upheaval is :renamed_onto_empty { staff.in_photos(photos => photos.make_folders("pots")) }
    watch_changes(:promptly, () => {
      if each(true, false) { staff.move("vases/IMG_1.tif", "vases/aside") }
      staff.save("vases/IMG_1.tif", "retouched")
      staff.remove("vases/aside")
      wait(500ms)
      staff.in_photos(photos => match upheaval {
        :renamed | :renamed_onto_empty => photos.rename("vases", "pots")
        :renamed_back => {
          photos.rename("vases", "pots")
          photos.rename("pots", "vases")
        }
        :nested => {
          photos.make_folders("pots", durable: false)
          photos.rename("vases", "pots/vases", durable: false)
        }
        :name_reused => {
          photos.rename("vases", "pots")
          photos.make_folders("vases")
          photos.remove("vases")
        }
        :emptied => {
          for name in photos.list_names("vases") { photos.rename("vases/{name}", name) }
          photos.remove("vases")
        }
        :neighbor_removed => for folder in ["vase", "vases/IMG_1"] {
          photos.make_folders(folder)
          photos.remove(folder)
        }
      })
    })

    expect_first_photograph_saved()
  })
}

test "a save in a folder that has only just come back is still a save" with scenarios {
  while_watching_shoot(() => {
    staff.remove("vases")
    copy_card("vases")
    wait(300ms)
    staff.save("vases/IMG_1.tif", "retouched")
    wait(5s)
    expect printed("list photos") == ["1 3 files deleted from vases (15 B)"]
    expect leftover_paths() == ["vases/IMG_1.tif"]
  })
}
