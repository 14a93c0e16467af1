// Deletions on a disk that has filled up under the watcher.
import io
import sim
import server/scenarios { main_host, power_loss, run_command, wait }
import ./scenes { printed, start_watcher, stop, while_watching, while_watching_shoot, with_shoot }
import ./staff

test "a deletion on a full disk is listed, and can be restored once there's room" with scenarios {
  while_watching_shoot(() => {
    staff.fill_disk()
    staff.remove("vases")
    wait(5s)
    expect printed("list photos") == ["1 3 files deleted from vases (15 B)"]
    staff.clear_disk()
    expect printed("restore photos 1").size == 3
  })
}

// Another program takes whatever space comes free meanwhile.
fn wait_while_full(time: Duration) {
  for _ in 0..time.ms() / 500 {
    staff.fill_disk()
    wait(500ms)
  }

  staff.fill_disk()
}

test "however many deletions follow, each is listed, and so again each time that the disk fills"
    with scenarios {
  room_between = each(0, 3000, 70_000, staff.plenty)
  with_shoot(() => {
    for number in 0..8 { staff.create("pots/{number}.tif", "pot") }
    process = start_watcher("--gap 1s")
    for number in 0..8 {
      staff.fill_disk()
      staff.remove("pots/{number}.tif")
      wait_while_full(5s)
      expect printed("list photos").size == number + 1
      if number % 3 == 2 {
        staff.set_free_bytes(room_between)
        staff.set_mode("mask.tif", 0o600)  // This has the ledger saved.
        wait(2m)
      }
    }

    stop(process)
  })
}

test "there's room for every file to go, even those that came after the watcher" with scenarios {
  is_trashed = each(true, false)
  while_watching_shoot(() => {
    for number in 0..150 { staff.create("pots/{"long".repeat(60)}{number}.tif", "pot") }
    staff.in_photos(_ => io.make_folders("trash"))
    wait(5s)
    staff.fill_disk()
    if is_trashed { staff.move_to_trash("pots") } else { staff.remove("pots") }
    wait_while_full(5s)
    expect printed("list photos")
      == ["1 150 files {if is_trashed { "moved out" } else { "deleted" }} from pots (450 B)"]
  })
}

test "whatever fails on a full disk, an incident that was listed stays so" with scenarios {
  earlier = each(1..=2)
  with_shoot(() => {
    process = start_watcher("--gap 1s")
    for number in 1..=earlier {
      staff.fill_disk()
      staff.remove("vases/IMG_{number}.tif")
      wait_while_full(5s)
    }

    listed = printed("list photos")
    staff.remove("mask.tif")
    simulate(() => wait(5s))

    // Another run builds on whatever that left, and then the power fails.
    process.signal(:kill)
    staff.fill_disk()
    expect printed("list photos")[..earlier] == listed

    // A failed write gives up the reserve, and a kill can come before it's taken again.
    has_reserve =
      staff.in_photos(photos => (photos.stat(staff.in_store("reserve.1"))?.size else 0) > 0)
    if not has_reserve { staff.set_free_bytes(5000) }
    expect run_command("scan photos --gap 1s").exit_code == 0
    power_loss()
    expect printed("list photos") == listed + ["{earlier + 1} 1 file deleted (4 B)"]
  })
}

test "wherever a command is held up, the ledger that it reads is whole" with scenarios {
  deletions = each(1..=3)
  with_shoot(() => {
    process = start_watcher()
    stop(process)
    operation = each(1..=60)
    staff.fill_disk()
    (outcome, was_held_up) = sim.pause_at_file_operation(
      operation,
      1m,
      () => run_command("leftovers photos"),
      _ => for number in 1..=deletions {
        staff.remove("vases/IMG_{number}.tif")
        expect run_command("scan photos").exit_code == 0
      },
    )
    if operation == 60 { expect was_held_up is none }  // So no operation was left out.
    expect (outcome.exit_code, outcome.stdout) == (0, "no leftovers\n")
  })
}

test "with little room to spare, the store still works, and it never costs a deletion"
    with scenarios {
  room = each(5000, 70_000, 140_000)
  with_shoot(() => {
    staff.set_free_bytes(room)
    process = start_watcher("--budget 12K")
    staff.remove("vases")
    wait(5m)
    expect printed("status photos")[3..]
      == ["deletions: 3 files (12.0 KiB)", "budget: 12.0 KiB of 12.0 KiB used"]
    expect printed("restore photos 1").size == 3
    stop(process)
  })
}

test "a snapshot that shares the store's files isn't written to" with scenarios {
  while_watching_shoot(() => {
    names = ["ledger", "reserve.1", "reserve.2"]
    for name in names {
      staff.link(staff.in_store("{name}"), staff.in_store("old {name}"))
    }

    snapshot =
      names.map(name => staff.in_photos(photos => photos.read(staff.in_store("old {name}"))))
    wait(each(0s, 2m))
    for number in 1..=3 {
      staff.fill_disk()
      staff.remove("vases/IMG_{number}.tif")
      wait(5s)
    }

    staff.clear_disk()
    wait(2m)
    for at, name in names {
      expect staff.in_photos(photos => photos.read(staff.in_store("old {name}"))) == snapshot[at]
    }
  })
}

test "a reserve that's removed, or couldn't be had, is taken when there's space" with scenarios {
  with_shoot(() => {
    main_host().edit_disk(disk => { disk.supports_swaps = each(true, false) })
    staff.set_free_bytes(each(5000, staff.plenty))
    process = start_watcher()
    for name in ["reserve.1", "reserve.2"] { staff.remove(staff.in_store("{name}")) }
    staff.clear_disk()
    wait(61s)
    staff.fill_disk()
    staff.remove("vases")
    wait_while_full(5s)
    expect printed("list photos") == ["1 3 files deleted from vases (15 B)"]
    stop(process)
  })
}

test "a reserve or a budget's file that can't be had is logged once, until it has been"
    with scenarios {
  (file, warning) = each(
    ("reserve.1", "can't reserve room for a full disk: "),
    ("budget", "the budget wouldn't outlast the ledger: "),
  )
  with_shoot(() => {
    process = start_watcher()
    for spell in 1..=2 {
      staff.remove(staff.in_store(file))
      wait_while_full(3m)
      expect process.stderr().lines().count(line => line.starts_with(warning)) == spell
      staff.clear_disk()
      wait(2m)
    }

    stop(process)
  })
}

test "the watcher outlasts a full disk" with scenarios {
  while_watching(() => {
    staff.remove("vases")
    staff.fill_disk()
    wait(10s)
    staff.clear_disk()
    wait(2m)
    expect printed("restore photos 1").size == 2
  })
}
