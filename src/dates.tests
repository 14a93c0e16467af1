// Files that take a photograph's name, and whose dates say whether that was a save.
import server/scenarios { run_command, wait }
import ./scenes {
  expect_first_photograph_deleted, in_2020, in_2024, leftover_paths, printed, restore_everything,
  scan_photos, start_watcher, stop, watch_changes, while_watching, while_watching_shoot,
  with_photos, with_shoot,
}
import ./staff { Prelude, Prelude }

test "a file that's moved on top of another deletes it" with scenarios {
  while_watching(() => {
    staff.move("vases/back.tif", "mask.tif")
    wait(5s)
    expect printed("restore photos 1") == ["restored mask.tif as mask (restored).tif"]
  })
}

test "a photograph that's replaced by one with another old date is deleted" with scenarios {
  while_watching_shoot(() => {
    if each(true, false) {
      staff.move_in("vases/IMG_1.tif", "card 1", in_2024)
    } else {
      staff.remove("vases/IMG_1.tif")
      staff.copy_in("vases/IMG_1.tif", "card 1", in_2024)
    }

    wait(5s)
    expect_first_photograph_deleted()
    expect leftover_paths().is_empty()
  })
}

test "a batch rename that gives two new photographs one name deletes the first" with scenarios {
  while_watching_shoot(() => {
    for day in 1..=2 {
      staff.copy_in("new/IMG_{day}.tif", "card {day}", in_2024 + 24h * day)
    }

    wait(5s)
    staff.move("new/IMG_1.tif", "new/1987.12.tif")
    wait(1s)
    staff.move("new/IMG_2.tif", "new/1987.12.tif")
    wait(5s)
    expect printed("list photos") == ["1 1 file deleted from new (6 B)"]
    expect printed("restore photos 1").size == 1
    expect staff.contents("new/1987.12 (restored).tif") == "card 1"
  })
}

test "a scan tells a replaced photograph from one that was saved since the last scan"
    with scenarios {
  with_shoot(() => {
    scan_photos()
    staff.move_in("vases/IMG_1.tif", "card 1", in_2024)
    staff.save("vases/IMG_2.tif", "retouched")
    wait(1h)
    scan_photos()
    expect_first_photograph_deleted()
    expect leftover_paths() == ["vases/IMG_2.tif"]
  })
}

// The date of a file that takes a photograph's name.
type Dating = from_now(Duration) | from_original(Duration)

fn Dating.date(self) -> Moment {
  match self {
    :from_now(offset) => Clock.now() + offset
    :from_original(offset) => in_2020 + offset
  }
}

// The original's date is 200 ms into its second.
const dates_of_saves: [Dating] = [:from_now(-55s), :from_now(55s), :from_original(700ms)]
const other_dates: [Dating] = [:from_now(-65s), :from_now(65s), :from_original(-300ms)]

// How the newcomer gets the name.
type Arrival = moved_in | renamed_over | copied_in

// What happens to the newcomer before the old file is judged.
type Sequel = stays | is_saved | is_replaced

test "however its name is taken, a photograph is in an incident unless the date shows a save"
    with scenarios {
  path = "vases/IMG_1.tif"
  (prelude, arrival) = each(
    (Prelude.nothing, Arrival.moved_in),
    (:nothing, :renamed_over),
    (:removed, :copied_in),
    (:moved_to("aside"), :copied_in),
    (:linked_to("aside"), :moved_in),
    (:moved_to("{path}~"), :copied_in),
  )
  dating = each(dates_of_saves + other_dates)
  sequel = each(Sequel.all)
  with_photos(() => {
    is_new = each(true, false)
    if is_new { scan_photos() }
    staff.copy_in(path, "original", in_2020)
    process = start_watcher()
    prelude.befall(path)
    if arrival is :renamed_over { staff.copy_in("import.tif", "newcomer", dating.date()) }
    wait(300ms)
    match arrival {
      :moved_in => staff.move_in(path, "newcomer", dating.date())
      :renamed_over => staff.move("import.tif", path)
      :copied_in => staff.copy_in(path, "newcomer", dating.date())
    }

    wait(300ms)
    staff.remove("aside")
    match sequel {
      :stays => {}
      :is_saved => staff.save(path, "third")
      :is_replaced => staff.move_in(path, "third", in_2024)
    }

    wait(5m)
    staff.remove("{path}~")
    wait(5s)
    restore_everything()
    expect staff.all_contents().has("original") == other_dates.has(dating)
    expect staff.all_contents().has("newcomer") == (sequel != :is_saved)
    stop(process)
  })
}

test "a backup is judged by the file that took its name, even once that has been dropped"
    with scenarios {
  is_save = each(true, false)
  with_shoot(() => {
    process = start_watcher("--keep-free 100G")
    staff.move("vases/IMG_1.tif", "vases/IMG_1.tif~")
    staff.move_in("vases/IMG_1.tif", "newcomer", if is_save { Clock.now() } else { in_2024 })
    wait(each(10s, 10m))
    staff.save("vases/IMG_1.tif", "retouched")
    wait(10s)
    expect leftover_paths().is_empty()

    staff.remove("vases/IMG_1.tif~")
    wait(5s)
    expect printed("list photos")
      == [if is_save { "no incidents" } else { "1 1 file deleted from vases (5 B)" }]

    stop(process)
  })
}

test "a new photograph that another displaced is a deletion, even if the other goes first"
    with scenarios {
  with_photos(() => {
    watch_changes(:promptly, () => {
      staff.copy_in("vases/IMG_1.tif", "old 1", in_2020)
      staff.move("vases/IMG_1.tif", "vases/IMG_1.tif~")
      staff.move_in("vases/IMG_1.tif", "card 1", in_2024)
      wait(100ms)
      for path in ["vases/IMG_1.tif", "vases/IMG_1.tif~"] { staff.remove(path) }
    })

    expect printed("list photos") == ["1 2 files deleted from vases (11 B)"]
  })
}

test "the minute is stretched back over the looks that couldn't read a folder, and only there"
    with scenarios {
  with_shoot(() => {
    staff.set_date("mask.tif", in_2020)
    scan_photos()
    staff.save("vases/IMG_1.tif", "retouched")
    saved = Clock.now()
    staff.set_mode("vases", 0)
    for _ in 0..2 {
      wait(1h)
      expect run_command("scan photos").exit_code == 1
    }

    staff.set_mode("vases", 0o755)
    staff.move_in("mask.tif", "card 1", saved)
    scan_photos()
    staff.move_in("vases/IMG_2.tif", "card 2", saved)
    scan_photos()
    expect printed("show photos 1")[1..]
      == ["deleted: mask.tif (4 B)", "deleted: vases/IMG_2.tif (5 B)"]
    expect leftover_paths() == ["vases/IMG_1.tif"]
  })
}

type Lapse = stopped | killed | paused

test "however late it's noticed, a file is a save just if it's dated since the last look"
    with scenarios {
  lapse = each(Lapse.all)
  with_shoot(() => {
    var process = start_watcher()
    match lapse {
      :stopped => stop(process)
      :killed => process.signal(:kill)
      :paused => process.signal(:stop)
    }

    wait(10s)
    staff.move_in("vases/IMG_1.tif", "card 1", Clock.now() + each(-15s, 32m))
    staff.move_in("vases/IMG_2.tif", "card 2", each(Clock.now() - 5s, in_2020))
    wait(30m)
    if lapse is :paused { process.signal(:cont) } else { process = start_watcher() }
    wait(5s)
    expect_first_photograph_deleted()
    expect leftover_paths() == ["vases/IMG_2.tif"]
    stop(process)
  })
}

test "a quiet spell doesn't stretch the minute, even if the watcher then stops" with scenarios {
  with_shoot(() => {
    process = start_watcher()
    wait(30m)
    process.signal(:stop)
    staff.move_in("vases/IMG_1.tif", "card 1", Clock.now() - 65s)
    process.signal(:term)
    process.signal(:cont)
    expect process.wait_for_exit(5s) == 0
    expect_first_photograph_deleted()
  })
}
