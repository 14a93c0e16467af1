// Files that go to and from ignored paths.
import server/scenarios { run_command, wait }
import ./scenes {
  Hearing, ignore_litter, in_2024, leftover_paths, printed, scan_photos, start_watcher, stop,
  watch_changes, while_ignoring_litter, with_litter,
}
import ./staff

fn holds_only_named_files(count: Int) -> Bool {
  run_command("status photos").stdout.contains("protected: {count.with_noun("file", "files")}")
    and staff.spare_count() == count
}

type Style = rename_over | link_and_remove | set_aside

fn save_litter(style: Style, path: Str) {
  staff.create("vases/sedXq3z", "new")
  wait(100ms)
  match style {
    :rename_over => staff.move("vases/sedXq3z", path)
    :link_and_remove => {
      staff.remove(path)
      staff.link("vases/sedXq3z", path)
      wait(100ms)
      staff.remove("vases/sedXq3z")
    }
    :set_aside => {
      staff.move(path, "vases/aside")
      staff.move("vases/sedXq3z", path)
      wait(100ms)
      staff.remove("vases/aside")
    }
  }

  wait(100ms)
}

test "a save of litter leaves nothing, though its files have other names on the way"
    with scenarios {
  (style, path) = (each(Style.all), each("vases/Thumbs.db", "Previews.lrdata/a/1.jpg"))
  with_litter(() => {
    watch_changes(each(:promptly, :late), ignore_litter, () => {
      for _ in 0..each(1, 3) { save_litter(style, path) }
    })

    expect holds_only_named_files(3) and staff.name_count(path) == 1
    staff.remove(path)
    scan_photos(ignore_litter)
    expect printed("list photos") == ["no incidents"] and leftover_paths().is_empty()
  })
}

test "a temporary file that becomes litter, and goes before it's seen there, leaves nothing"
    with scenarios {
  with_litter(() => {
    process = start_watcher(ignore_litter)
    staff.create("preview", "new")
    wait(each(100ms, 10s))
    process.signal(:stop)
    staff.move("preview", "Previews.lrdata/a/3.jpg")
    staff.remove(each("Previews.lrdata/a/3.jpg", "Previews.lrdata"))
    process.signal(:cont)
    wait(5s)
    expect holds_only_named_files(3) and printed("list photos") == ["no incidents"]
    stop(process)
  })
}

test "a photograph that's moved to an ignored path stays held until it goes from there"
    with scenarios {
  (path, new_path, summary) = each(
    ("mask.tif", "Previews.lrdata/mask.tif", "1 1 file deleted (5 B)"),
    ("mask.tif", "new-journal/mask.tif", "1 1 file deleted (5 B)"),
    ("vases", "vases-journal", "1 2 files deleted from vases (10 B)"),
  )
  with_litter(() => {
    move = Move { path, new_path }
    match Hearing.all.get(each(0..=4)) {
      some(hearing) => watch_changes(hearing, ignore_litter, () => move.make())
      none => {
        scan_photos()
        move.make()
        scan_photos(ignore_litter)
      }
    }

    expect holds_only_named_files(3) and printed("list photos") == ["no incidents"]
    staff.remove(new_path)
    scan_photos(ignore_litter)
    expect printed("list photos") == [summary] and leftover_paths().is_empty()
  })
}

test "so does one that comes back from the trash to an ignored path" with scenarios {
  while_ignoring_litter(() => {
    staff.move_to_trash("mask.tif")
    wait(5s)
    staff.take_from_trash("Previews.lrdata/mask.tif")
    wait(5s)
    expect holds_only_named_files(3) and printed("list photos") == ["no incidents"]
    staff.remove("Previews.lrdata")
    wait(5s)
    expect printed("restore photos 2") == ["restored mask.tif"]
  })
}

test "so does one that's deleted by way of an ignored path, restored, and moved back unseen"
    with scenarios {
  with_litter(() => {
    watch_changes(:promptly, ignore_litter, () => {
      staff.move("mask.tif", "mask-journal")
      wait(300ms)
      staff.remove("mask-journal")
    })

    expect printed("restore photos 1") == ["restored mask.tif"]
    staff.move("mask.tif", "mask-journal")
    scan_photos(ignore_litter)
    expect holds_only_named_files(3)
  })
}

data Move { path: Str, new_path: Str }

fn Move.make(self) {
  staff.make_folders_for(@new_path)
  staff.move(@path, @new_path)
}

test "a file that leaves an ignored path is protected at once" with scenarios {
  while_ignoring_litter(() => {
    staff.create("new-journal", "new 1")
    staff.move(each("new-journal", "vases/Thumbs.db"), "best.jpg")
    wait(1s)
    staff.remove("best.jpg")
    wait(5s)
    expect printed("show photos 1")[1..] == ["deleted: best.jpg (5 B)"]
  })
}

// What takes the name of a photograph that's set aside.
type Successor = new_version | nothing | old_photograph | empty_file

test "a photograph that's set aside at an ignored path, and removed, is judged as usual"
    with scenarios {
  (successor, aside) = (each(Successor.all), each("IMG-journal", "save-journal/original"))
  path = each("vases/IMG_1.tif", "vases/just_imported.tif")
  while_ignoring_litter(() => {
    staff.move_in("vases/just_imported.tif", "card1", in_2024 - 24h)
    staff.make_folders_for(aside)
    wait(300ms)
    staff.move(path, aside)
    wait(300ms)
    match successor {
      :new_version => staff.create(path, "new")
      :nothing => {}
      :old_photograph => staff.move_in(path, "card2", in_2024)
      :empty_file => staff.create(path, "")
    }

    wait(300ms)
    staff.remove(aside.cut('/').0)
    wait(5s)
    if successor is :new_version {
      expect printed("list photos") == ["no incidents"] and leftover_paths() == [path]
    } else {
      expect printed("show photos 1")[1..] == ["deleted: {path} (5 B)"]
    }
  })
}

test "a save whose new version is written at an ignored path is still a save" with scenarios {
  while_ignoring_litter(() => {
    staff.create("mask-journal", "new")
    wait(300ms)
    staff.move("mask-journal", "mask.tif")
    wait(5s)
    expect printed("list photos") == ["no incidents"] and leftover_paths() == ["mask.tif"]
    expect staff.name_count("mask.tif") == 2
  })
}

test "a new photograph's deletion stands, though its folder or its name then goes to litter"
    with scenarios {
  while_ignoring_litter(() => {
    staff.create("pots/lid.tif", "lid")
    wait(300ms)
    staff.remove("pots/lid.tif")
    wait(300ms)
    staff.create("pots/lid.tif", "other")
    wait(300ms)
    staff.move(each("pots", "pots/lid.tif"), "pots-journal")
    wait(5s)
    expect printed("show photos 1")[1..] == ["deleted: pots/lid.tif (3 B)"]
  })
}

test "so does one whose name is taken and moved to litter before the watcher looks" with scenarios {
  with_litter(() => {
    process = start_watcher(ignore_litter)
    staff.create("lid.tif", "lid")
    wait(300ms)
    process.signal(:stop)
    if each(true, false) { staff.remove("lid.tif") }
    staff.move_in("lid.tif", "other", in_2024)
    staff.move("lid.tif", "lid-journal")
    process.signal(:cont)
    wait(5s)
    expect printed("show photos 1")[1..] == ["deleted: lid.tif (3 B)"]
    stop(process)
  })
}

test "a deleted photograph that has an ignored name too is listed once that has gone"
    with scenarios {
  (is_watched, is_linked_first) = (each(true, false), each(true, false))
  with_litter(() => {
    if is_linked_first { staff.link("mask.tif", "Previews.lrdata/mask.tif") }
    process = start_watcher(if is_watched or not is_linked_first { ignore_litter } else { "" })
    if not is_linked_first {
      staff.link("mask.tif", "Previews.lrdata/mask.tif")
      wait(5s)
    }

    if not is_watched { stop(process) }
    staff.remove("mask.tif")
    if is_watched { stop(process) }
    scan_photos(ignore_litter)
    expect printed("list photos") == ["no incidents"]

    staff.remove("Previews.lrdata")
    scan_photos(ignore_litter)
    expect printed("restore photos 1") == ["restored mask.tif"]
  })
}
