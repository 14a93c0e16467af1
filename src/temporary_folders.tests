// Saves that set the original aside in a folder that they make, and deletions that look like them.
import io
import server/scenarios { wait }
import ./scenes {
  copy_card, in_2020, in_2024, leftover_paths, printed, restore_everything, start_watcher, stop,
  while_watching_shoot, with_shoot,
}
import ./staff

test "a save by way of a temporary folder is a leftover under its old path" with scenarios {
  while_watching_shoot(() => {
    staff.create("vases/.sb-1/t", "new")
    wait(300ms)
    staff.move("vases/IMG_1.tif", "vases/.sb-1/o")
    staff.move("vases/.sb-1/t", "vases/IMG_1.tif")
    wait(300ms)
    staff.remove("vases/.sb-1")
    wait(5s)
    expect printed("list photos") == ["no incidents"] and leftover_paths() == ["vases/IMG_1.tif"]
  })
}

// Where the folder that the original goes into comes from.
type Origin = just_made | made_earlier | older_than_watching | renamed | renamed_over | moved_in

fn provide_folder(origin: Origin, path: Str) {
  staff.in_photos(photos => match origin {
    :just_made | :made_earlier => photos.make_folders(path)
    :older_than_watching => photos.make_folders("unrelated")
    :renamed | :renamed_over => {
      if origin is :renamed_over { photos.make_folders(path) }
      wait(300ms)
      photos.rename("archive", path)
    }
    :moved_in => {
      card = io.Folder.open_or_create("card")
      card.make_folders("item")
      card.rename("item", path, into: photos)
    }
  })

  wait(if origin is :made_earlier { 61s } else { 300ms })
}

// What takes the original's name.
type Successor = new_version | late_version | nothing | old_photograph | empty_file | symlink

test "a file that goes with another folder is a leftover just if that's new, and it's saved in time"
    with scenarios {
  (origin, successor) = (each(Origin.all), each(Successor.all))
  is_seen_there = each(true, false)
  is_folder_remade = each(true, false)
  with_shoot(() => {
    staff.make_folders_for("archive/o")
    if origin is :older_than_watching { staff.make_folders_for("aside/o") }
    process = start_watcher()
    provide_folder(origin, "aside")
    if not is_seen_there { process.signal(:stop) }
    staff.move("vases/IMG_1.tif", "aside/o")
    if successor is :late_version { wait(1s) }
    match successor {
      :new_version => staff.create("vases/IMG_1.tif", "new")
      :old_photograph => staff.move_in("vases/IMG_1.tif", "card 1", in_2024)
      :empty_file => staff.create("vases/IMG_1.tif", "")
      :symlink => staff.symlink("nothing.tif", "vases/IMG_1.tif")
      :late_version | :nothing => {}
    }

    wait(300ms)
    staff.remove("aside")
    if is_folder_remade { staff.make_folders_for("aside/o") }
    process.signal(:cont)
    wait(1200ms)
    if successor is :late_version { staff.create("vases/IMG_1.tif", "new") }
    wait(5s)
    if origin is :just_made and successor is :new_version {
      expect printed("list photos") == ["no incidents"] and leftover_paths() == ["vases/IMG_1.tif"]
    } else {
      expect printed("restore photos 1").size == 1 and staff.all_contents().has("old 1")
    }

    stop(process)
  })
}

test "an original that's kept for longer than the settling time goes with its folder"
    with scenarios {
  name = each("o", "IMG_1.tif~")
  is_seen_there = each(true, false)
  with_shoot(() => {
    process = start_watcher()
    provide_folder(:just_made, "old")
    if not is_seen_there { process.signal(:stop) }
    staff.move("vases/IMG_1.tif", "old/{name}")
    staff.create("vases/IMG_1.tif", "new")
    wait(3s)
    staff.remove("old")
    process.signal(:cont)
    wait(5s)
    expect printed("restore photos 1").size == 1 and staff.all_contents().has("old 1")
    stop(process)
  })
}

// How a whole shoot comes to be in the folder "old", which is then removed.
type Clearing = moved_singly | renamed | moved_whole | linked | moved_and_folder_replaced

test "a shoot that's cleared away is deleted, though a name or its folder comes back"
    with scenarios {
  clearing = each(Clearing.all)
  pause = each(0s, 300ms)
  with_shoot(() => {
    process = start_watcher()
    if clearing is not :renamed { provide_folder(:just_made, "old") }
    match clearing {
      :renamed => staff.move("vases", "old")
      :moved_whole => staff.move("vases", "old/vases")
      :linked => for number in 1..=3 {
        staff.link("vases/IMG_{number}.tif", "old/IMG_{number}.tif")
        staff.remove("vases/IMG_{number}.tif")
      }
      :moved_singly | :moved_and_folder_replaced => for number in 1..=3 {
        staff.move("vases/IMG_{number}.tif", "old/IMG_{number}.tif")
      }
    }

    if clearing is :renamed | :moved_whole | :linked { copy_card("vases") }
    wait(pause)
    staff.remove("old")
    if clearing is :moved_and_folder_replaced {
      staff.remove("vases")
      copy_card("vases")
    }

    wait(5s)
    expect leftover_paths().is_empty() and printed("restore photos 1").size >= 3
    for number in 1..=3 { expect staff.all_contents().has("old {number}") }
    stop(process)
  })
}

test "such saves can follow any others, use one folder's name again, and precede a rename"
    with scenarios {
  numbers = each([1, 1, 1], [1, 2, 3])
  is_seen_there = each(true, false)
  with_shoot(() => {
    for number in 1..=3 {
      staff.set_date("vases/IMG_{number}.tif", in_2020 + 1h * number)
    }

    process = start_watcher()
    staff.save("vases/IMG_1.tif", "cropped")
    for number in numbers {
      staff.create("vases/.sb/t", "new")
      wait(100ms)
      if not is_seen_there { process.signal(:stop) }
      staff.move("vases/IMG_{number}.tif", "vases/.sb/o")
      staff.move("vases/.sb/t", "vases/IMG_{number}.tif")
      wait(100ms)
      staff.remove("vases/.sb")
      process.signal(:cont)
      wait(100ms)
    }

    if each(true, false) { staff.move("vases", "pots") }
    wait(5s)
    expect printed("list photos") == ["no incidents"]
    expect leftover_paths() == ["vases/IMG_1.tif"] + numbers.map(number => "vases/IMG_{number}.tif")
    stop(process)
  })
}

test "an original that another file replaces in the temporary folder is still a deletion"
    with scenarios {
  while_watching_shoot(() => {
    provide_folder(:just_made, "aside")
    staff.move("vases/IMG_1.tif", "aside/o")
    staff.create("vases/IMG_1.tif", "new")
    wait(300ms)
    staff.move_in("aside/o", "card 1", in_2024)
    wait(300ms)
    staff.remove("aside")
    wait(5s)
    restore_everything()
    expect staff.all_contents().has("old 1")
  })
}

test "such a save under one name doesn't make up for the deletion of another" with scenarios {
  with_shoot(() => {
    staff.link("vases/IMG_1.tif", "master.tif")
    process = start_watcher()
    provide_folder(:just_made, "aside")
    if each(true, false) { process.signal(:stop) }
    staff.move("vases/IMG_1.tif", "aside/o")
    staff.create("vases/IMG_1.tif", "new")
    wait(100ms)
    staff.remove("aside")
    if each(true, false) { process.signal(:cont) }
    wait(100ms)
    staff.remove("master.tif")
    process.signal(:cont)
    wait(5s)
    restore_everything()
    expect staff.all_contents().has("old 1")
    stop(process)
  })
}
