// What's dropped when space runs short. budget.tests has the choice by itself.
import server/scenarios { CommandResult, check_concurrent, run_command, wait }
import ./scenes {
  in_2020, in_2024, printed, restore_everything, scan_photos, start_watcher, stop, with_collection,
  with_photos, with_shoot, with_vases_deleted,
}
import ./staff

// Each of these small files counts as 4K.
test "a new leftover is dropped before an old deletion, and an incident owns up to its loss"
    with scenarios {
  with_vases_deleted(() => {
    process = start_watcher("--budget 8K")
    staff.save("mask.tif", "retouched")
    wait(1m)
    expect printed("status photos")[2..] == [
      "leftovers: 0 files (0 B)",
      "deletions: 2 files (8.0 KiB)",
      "budget: 8.0 KiB of 8.0 KiB used",
    ]

    staff.remove("mask.tif")
    wait(5s)
    expect printed("list photos")
      == ["1 1 file deleted from vases (5 B), and 1 more no longer held", "2 1 file deleted (9 B)"]
    expect process.stderr().contains("incident 1: dropped vases/back.tif to keep to the budget")
    expect staff.spare_count() == 2
    stop(process)
  })
}

test "a deletion that's larger than the whole budget is dropped, and the older ones stay"
    with scenarios {
  with_collection(() => {
    staff.copy_in("big.tif", "x".repeat(20 << 10), in_2020)
    scan_photos("--budget 16K")
    staff.remove("vases")
    scan_photos()
    staff.remove("big.tif")
    expect run_command("scan photos").stderr
      .contains("incident 1: dropped big.tif to keep to the budget")
    expect printed("list photos")
      == ["1 3 files deleted from vases (15 B), and 1 more no longer held"]
    expect run_command("status photos").stdout.contains("budget: 12.0 KiB of 16.0 KiB used")
  })
}

test "the budget is remembered, and never costs a file that has another name" with scenarios {
  with_photos(() => {
    expect run_command("scan photos --budget lots").exit_code == 2
    expect run_command("scan photos --budget 0") == CommandResult {}
    staff.move_to_trash("mask.tif")
    staff.remove("vases/back.tif")
    scan_photos()
    expect printed("list photos") == ["1 1 file moved out (4 B), and 1 more no longer held"]
    expect staff.name_count("vases/front.tif") == 2
  })
}

test "a nearly full disk costs the leftovers, and no deletion" with scenarios {
  with_vases_deleted(() => {
    staff.save("mask.tif", "retouched")
    scan_photos()
    expect staff.spare_count() == 4
    staff.set_free_bytes(1_000_000)
    scan_photos()
    expect staff.spare_count() == 3 and printed("restore photos 1").size == 2
  })
}

test "files aren't dropped from under a restore" with scenarios {
  set_time_limit(120s)
  with_vases_deleted(() => {
    check_concurrent("restore photos 1", "scan photos --budget 0", reads: ["list photos"])
  })
}

test "whatever stops the dropping, the deletions outlast the leftover" with scenarios {
  with_vases_deleted(() => {
    staff.save("mask.tif", "retouched")
    _ = simulate(() => run_command("scan photos --budget 8K"))
    expect run_command("scan photos --budget 8K").exit_code == 0
    expect printed("list photos") == ["1 2 files deleted from vases (9 B)"]
  })
}

test "whatever fails while the watcher judges and drops, the deletions outlast the leftover"
    with scenarios {
  with_shoot(() => {
    process = start_watcher("--budget 8K")
    process.signal(:stop)
    staff.remove("vases/IMG_1.tif")
    staff.move_in("vases/IMG_2.tif", "card 2", in_2024)
    staff.save("vases/IMG_3.tif", "retouched")
    simulate(() => {
      process.signal(:cont)
      wait(5s)
    })

    process.signal(:kill)
    scan_photos()
    restore_everything()
    expect staff.all_contents().sorted() == ["card 2", "mask", "old 1", "old 2", "retouched"]
  })
}

test "a deletion is recorded even if a leftover can't be dropped" with scenarios {
  with_photos(() => {
    scan_photos()
    staff.save("mask.tif", "retouched")
    scan_photos()
    staff.remove("vases")
    staff.set_mode(staff.in_store("spares"), 0o500)
    expect run_command("scan photos --budget 8K").exit_code == 1
    expect printed("list photos") == ["1 2 files deleted from vases (9 B)"]
  })
}
