// These tests run the real main on a simulated machine.
import file_details
import server/scenarios { CommandResult, run_command }
import ./staff

fn with_photos(scene: fn()) {
  scenarios.run(main, autostart: false, () => {
    staff.create("mask.tif", "mask")
    staff.create("vases/back.tif", "back")
    staff.create("vases/front.tif", "front")
    scene()
  })
}

fn scan_photos() { expect run_command("scan photos").exit_code == 0 }

// Returns the lines that a command prints, without the column of times.
fn printed(command: Str) -> List<Text> {
  outcome = run_command(command)
  expect outcome.exit_code == 0
  outcome.stdout.lines().map(line => match line.trim().split_text("  ").list() {
    [number, _, rest] => "{number} {rest}"
    else => copy line.trim()
  })
}

test "each file gets one spare, however many names it has and however often it's seen"
    with scenarios {
  with_photos(() => {
    staff.link("mask.tif", "vases/mask.tif")
    scan_photos()
    scan_photos()
    expect staff.spare_count() == 3
    expect staff.name_count("mask.tif") == 3 and staff.name_count("vases/back.tif") == 2
  })
}

test "a second spare that a crash left is removed" with scenarios {
  with_photos(() => {
    scan_photos()
    staff.link("mask.tif", ".safetynet/spares/10")
    scan_photos()
    expect staff.name_count("mask.tif") == 2
  })
}

test "the store is private, and one that another user planted is refused" with scenarios {
  with_photos(() => {
    scan_photos()
    expect staff.in_photos(photos => file_details.metadata_in(photos, ".safetynet")?.mode) == 0o700
    staff.in_photos(photos => file_details.set_metadata(photos, ".safetynet", user: 1234))
    expect run_command("scan photos") == CommandResult {
      exit_code: 1,
      stderr: "safetynet: \"photos/.safetynet\" belongs to another user\n",
    }
  })
}

test "status counts the protected files, and names what isn't protected" with scenarios {
  with_photos(() => {
    expect run_command("status photos").stderr == "safetynet: \"photos\" has never been watched\n"
    staff.set_mode("vases", 0)
    expect run_command("scan photos")
      == CommandResult { exit_code: 1, stderr: "not protected: vases: access is denied\n" }
    expect run_command("status photos").stdout.ends_with("not protected: vases: access is denied\n")

    staff.set_mode("vases", 0o755)
    scan_photos()
    expect run_command("status photos")
      == CommandResult { exit_code: 1, stdout: "watcher: not running\nprotected: 3 files\n" }
  })
}

test "a scan notices what was deleted since the last one" with scenarios {
  with_photos(() => {
    scan_photos()
    staff.remove("vases")
    expect run_command("scan photos") == CommandResult { stderr: "incident 1: 2 gone\n" }
    expect run_command("scan photos") == CommandResult {}
  })
}

test "a damaged ledger is refused, and the files outlast it" with scenarios {
  with_photos(() => {
    scan_photos()
    staff.remove("mask.tif")
    staff.in_photos(photos => photos.save(".safetynet/ledger", "nonsense"))
    refusal = run_command("scan photos")
    expect refusal.exit_code == 1 and refusal.stderr.contains("ledger is damaged")

    staff.remove(".safetynet/ledger")
    expect run_command("scan photos") == CommandResult { stderr: "incident 1: 1 gone\n" }
    expect staff.spare_count() == 3
  })
}

test "a deletion is listed, and a move and a save aren't" with scenarios {
  with_photos(() => {
    scan_photos()
    staff.save("mask.tif", "retouched")
    staff.move("vases/back.tif", "back.tif")
    scan_photos()
    expect printed("list photos") == ["no incidents"]

    staff.remove("vases")
    scan_photos()
    expect printed("show photos 1")
      == ["1 1 file deleted from vases (5 B)", "deleted: vases/front.tif (5 B)"]
    expect run_command("show photos 2") == CommandResult {
      exit_code: 1,
      stderr: "safetynet: there's nothing to restore from incident 2\n",
    }
  })
}

test "a file in the trash is moved out, until the trash is emptied" with scenarios {
  with_photos(() => {
    scan_photos()
    staff.move_to_trash("vases")
    scan_photos()
    expect printed("list photos") == ["1 2 files moved out from vases (9 B)"]
    staff.empty_trash()
    expect printed("list photos") == ["1 2 files deleted from vases (9 B)"]
  })
}

test "a file with a name that the ledger doesn't know isn't listed as deleted" with scenarios {
  with_photos(() => {
    scan_photos()
    staff.remove("mask.tif")
    scan_photos()
    staff.link(".safetynet/spares/1", "vases/mask.tif")
    expect printed("list photos") == ["no incidents"]
    staff.set_mode("vases", 0)
    expect printed("list photos") == ["1 1 file moved out (4 B)"]
  })
}
