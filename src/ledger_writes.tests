// Deletions that come while the ledger is hard to write.
import server/scenarios { CommandResult, main_host, run_command, wait }
import ./scenes { in_2024, printed, start_watcher, stop, while_watching_shoot, with_shoot }
import ./staff

const warning = "recent changes aren't recorded yet\n"

fn expect_all_well() {
  for command in ["list", "status"] {
    outcome = run_command("{command} photos")
    expect (outcome.exit_code, outcome.stderr) == (0, "")
  }
}

test "while no write works, list and status say that changes aren't recorded" with scenarios {
  while_watching_shoot(() => {
    usual_status = run_command("status photos").stdout
    main_host().edit_disk(disk => { disk.fullness = :full })
    staff.remove("vases")
    wait(5s)
    expect run_command("list photos") == CommandResult { exit_code: 1, stderr: warning }
    expect run_command("status photos")
      == CommandResult { exit_code: 1, stdout: usual_status, stderr: warning }

    main_host().edit_disk(disk => { disk.fullness = :not_full })
    wait(2m)
    expect printed("list photos") == ["1 3 files deleted from vases (15 B)"]
    expect_all_well()
  })
}

type Trouble = no_room | size_limit | failing_syncs | read_only_store

fn set_trouble(trouble: Trouble, is_on: Bool) {
  match trouble {
    :no_room => main_host().edit_disk(disk => {
      disk.fullness = if is_on { :full } else { :not_full }
    })
    :size_limit => main_host().edit_disk(disk => {
      disk.max_file_size = if is_on { 0 } else { 1 << 30 }
    })
    :failing_syncs => main_host().edit_disk(disk => {
      disk.failing_syncs = if is_on { 1000 } else { 0 }
    })
    :read_only_store => staff.set_mode(staff.in_store(""), if is_on { 0o500 } else { 0o700 })
  }
}

test "whatever keeps the ledger from being saved, the warning lasts just as long" with scenarios {
  trouble = each(Trouble.all)
  while_watching_shoot(() => {
    staff.remove("mask.tif")
    wait(1m)
    staff.remove("vases/IMG_1.tif")
    set_trouble(trouble, true)
    for pause in [5s, 10m] {
      wait(pause)
      listing = run_command("list photos")
      expect (listing.exit_code, listing.stderr) == (1, warning)
      expect listing.stdout.ends_with("  1 file deleted (4 B)\n")
      status = run_command("status photos")
      expect (status.exit_code, status.stderr) == (1, warning)
    }

    set_trouble(trouble, false)
    wait(2m)
    expect printed("list photos").size == 2
    expect_all_well()
  })
}

test "whichever call fails, a deletion is listed or status exits with 1" with scenarios {
  with_shoot(() => {
    process = start_watcher()
    process.signal(:stop)
    staff.remove("vases/IMG_1.tif")
    staff.move_in("vases/IMG_2.tif", "card 2", in_2024)
    simulate(only: [:error], () => {
      process.signal(:cont)

      // Each failure to read events puts the next look off by 10 s. A retry would take a minute.
      wait(45s)
      (status, listing) = (run_command("status photos"), run_command("list photos"))
      if status.exit_code == 0 and listing.exit_code == 0 {
        expect listing.stdout.ends_with("  2 files deleted from vases (10 B)\n")
      }
    })

    stop(process)
  })
}

test "the warning goes with its watcher, and a new one that fails gives it too" with scenarios {
  with_shoot(() => {
    process = start_watcher()
    set_trouble(:no_room, true)
    staff.remove("vases")
    wait(5s)
    process.signal(:kill)
    expect run_command("list photos").stderr
      == "no watcher is running, so scan to see later deletions\n"
    _ = start_watcher()
    expect run_command("list photos") == CommandResult { exit_code: 1, stderr: warning }
  })
}

test "a leftover that can't be dropped is no reason for the warning, or for a delay"
    with scenarios {
  with_shoot(() => {
    process = start_watcher("--budget 0")
    staff.save("mask.tif", "retouched")
    wait(1s)
    staff.set_mode(staff.in_store("spares"), 0o500)
    wait(5s)
    expect process.stderr().contains("will try again")
    expect_all_well()
    staff.remove("vases")
    wait(5s)
    expect printed("list photos") == ["1 3 files deleted from vases (15 B)"]
  })
}

test "a watcher that can't even give the warning soon tries again" with scenarios {
  while_watching_shoot(() => {
    staff.remove("vases/IMG_1.tif")
    faults = "error(Disk.sync_yielding, 1, failed(other)), error(Disk.lock, 1, failed(other))"
    simulate(only: [:error], replay: faults, () => {
      wait(5s)
      expect printed("list photos") == ["1 1 file deleted from vases (5 B)"]
    })
  })
}
