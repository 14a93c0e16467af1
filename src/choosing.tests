// Commands that choose files by patterns.
import file_details
import io
import system
import server/scenarios { CommandResult, main_host, run_command, wait }
import ./scenes { printed, scan_photos, stop, while_watching, with_photos, with_two_incidents }
import ./staff

test "show prints the whole summary, and then just the chosen files" with scenarios {
  (first, second) = ("vases/IMG_1.tif", "vases/IMG_2.tif")
  (bracketed, detail) = ("vases/a[1].tif", "vases/detail/IMG_1.TIF")
  cases: List<(Str, List<Str>)> = [
    ("detail", [detail]),
    ("vases/detail/", [detail]),
    ("/vases/*/*.tif", [detail]),
    ("a[1].tif", [bracketed]),
    ("vases/IMG_?.tif", [first, second]),
    ("vases/*", [first, second, bracketed, detail]),
    ("detail --only img_1.*", [first, detail]),
    ("IMG", []),
    ("/detail", []),
    ("pots", []),
  ]
  with_two_incidents(
    _ => for (pattern, paths) in cases {
      outcome = run_command("show photos 1 --only {pattern}")
      lines = outcome.stdout.lines()
      expect lines[0].ends_with("  4 files deleted from vases (20 B)")
      expect lines[1..].map(line => copy line) == paths.map(path => "  deleted: {path} (5 B)")
      expect outcome.exit_code == if paths.is_empty() { 1 } else { 0 }
      expect outcome.stderr.contains(pattern) == paths.is_empty()
    }
  )
}

test "an empty pattern is a wrong command line" with scenarios {
  with_two_incidents(
    _ => for command in [
      "show photos 1 --only=",
      "show photos 1 --only /",
      "find photos /",
      "find photos",
    ] {
      outcome = run_command(command)
      expect (outcome.exit_code, outcome.stdout) == (2, "")
    }
  )
}

test "find prints each chosen file once, until it's back" with scenarios {
  with_two_incidents(_ => {
    leftover = printed("leftovers photos")[0].cut(' ').0
    expect printed("find photos img_1.* mask.tif pots") == [
      "leftover {leftover} mask.tif (5 B)",
      "incident 2 deleted: pots/IMG_1.tif (5 B)",
      "incident 1 deleted: vases/IMG_1.tif (5 B)",
      "incident 1 deleted: vases/detail/IMG_1.TIF (5 B)",
    ]

    _ = printed("restore photos 2")
    complaint = "safetynet: no file matches pots\n"
    expect run_command("find photos pots") == CommandResult { exit_code: 1, stderr: complaint }
    expect run_command("find photos pots mask.tif") == CommandResult {
      exit_code: 1,
      stdout: "leftover {run_command("leftovers photos").stdout}",
      stderr: complaint,
    }
  })
}

test "find puts the newest of one path first, and dates each file when it went" with scenarios {
  while_watching(() => {
    var times = List<Text>()
    for step in 0..3 {
      wait(10s)
      times.push("{Clock.now()}"[11..19])
      match step {
        0 => staff.remove("vases/back.tif")
        1 => staff.save("mask.tif", "retouched")
        else => staff.move_to_trash("mask.tif")
      }
    }

    wait(5s)
    expect printed("find photos *") == [
      "incident 1 moved out: mask.tif (9 B)",
      "leftover 1 mask.tif (4 B)",
      "incident 1 deleted: vases/back.tif (4 B)",
    ]
    lines = run_command("find photos *").stdout.lines()
    expect lines.map(line => copy line.words().list()[3]) == times.reversed()
  })
}

test "find sorts by the bytes of a path, even if they aren't UTF-8" with scenarios {
  with_photos(() => {
    latin = system.decode_file_name(concat(["a", [u8(0xc0)]]))
    for at, path in ["B", "a.b", "a/b", latin[..], "aé"] {
      staff.create("pots/{path}", "x".repeat(at + 1))
    }

    scan_photos()
    staff.remove("pots")
    scan_photos()
    sizes = printed("find photos pots").map(line => copy line.last_bytes(5))
    expect sizes == ["(1 B)", "(2 B)", "(3 B)", "(4 B)", "(5 B)"]
  })
}

test "find warns and exits as list does" with scenarios {
  is_watched = each(true, false)
  with_two_incidents(process => {
    if is_watched {
      main_host().edit_disk(disk => { disk.fullness = :full })
      staff.remove("mask.tif")
      wait(5s)
    } else {
      stop(process)
    }

    (listing, found) = (run_command("list photos"), run_command("find photos pots"))
    expect not listing.stderr.is_empty() and found.stdout.lines().size == 1
    expect (found.exit_code, found.stderr) == (listing.exit_code, listing.stderr)
  })
}

test "restore brings back just the chosen files, and the rest later" with scenarios {
  with_two_incidents(_ => {
    expect run_command("restore photos 1 --only IMG_2.tif --only nothing") == CommandResult {
      exit_code: 1,
      stdout: "restored vases/IMG_2.tif\n",
      stderr: "safetynet: no file matches nothing\n",
    }

    vases = staff.in_photos(photos => file_details.metadata_of(photos.subfolder("vases")))
    expect (vases.mode, vases.user, vases.group) == (0o775, 1001, 50)
    expect staff.in_photos(photos => photos.list_names("vases")) == ["IMG_2.tif"]
    expect printed("list photos")[0] == "1 3 files deleted from vases (15 B)"

    wait(2m)
    expect printed("restore photos 1")
      == ["restored vases/IMG_1.tif", "restored vases/a[1].tif", "restored vases/detail/IMG_1.TIF"]
    expect staff.name_count("vases/empty") is not none
  })
}

test "an empty folder comes back just if a pattern chooses it" with scenarios {
  cases: List<(Str, Bool, Int)> = [
    ("*.tif", false, 0),
    ("detail", false, 0),
    ("nothing", false, 1),
    ("vases", true, 0),
    ("vases/*", true, 0),
    ("EMPTY", true, 1),
  ]
  (pattern, is_back, exit_code) = cases[each(0..cases.size)]
  with_two_incidents(_ => {
    expect run_command("restore photos 1 --only {pattern}").exit_code == exit_code
    expect (staff.name_count("vases/empty") is not none) == is_back
    expect (staff.name_count("vases") is none) == (pattern == "nothing")
  })
}

test "a second name doesn't take the path of a file that stays in the incident" with scenarios {
  while_watching(() => {
    staff.link("mask.tif", "poster.tif")
    wait(1m)
    staff.move("vases/back.tif", "poster.tif")
    wait(5s)
    for path in ["mask.tif", "poster.tif"] { staff.remove(path) }
    wait(5s)
    expect printed("restore photos 1 --only mask.tif") == ["restored mask.tif"]
    expect printed("restore photos 1") == ["restored poster.tif"]
    expect staff.contents("poster.tif") == "back"
  })
}

test "recover brings back every chosen leftover, and the later of two gets their path"
    with scenarios {
  while_watching(() => {
    for version in ["second", "third"] {
      for path in ["mask.tif", "vases/back.tif"] { staff.save(path, version) }
      wait(5s)
    }

    staff.remove("mask.tif")
    wait(5s)
    expect run_command("recover photos --only m* --only front.tif") == CommandResult {
      exit_code: 1,
      stdout: "restored mask.tif\nrestored mask.tif as mask (restored).tif\n",
      stderr: "safetynet: no file matches front.tif\n",
    }

    expect staff.contents("mask.tif") == "second"
    expect scenes.leftover_paths() == ["vases/back.tif", "vases/back.tif"]
    expect printed("list photos") == ["1 1 file deleted (5 B)"]
  })
}

test "recover takes a number or patterns, and not both" with scenarios {
  with_two_incidents(
    _ => for command in ["recover photos", "recover photos 1 --only mask.tif"] {
      outcome = run_command(command)
      expect (outcome.exit_code, outcome.stdout) == (2, "")
    }
  )
}

// Incident 1 is the deletion of "vases" and "pots", each of which has an empty folder.
fn with_two_trees_deleted(is_watched: Bool, scene: fn()) {
  with_photos(() => {
    staff.create("pots/lid.tif", "lid")
    for folder in ["pots", "vases"] { staff.make_folders_for("{folder}/empty/") }
    staff.give("pots/empty", mode: 0o770, user: 1001, group: 50)
    process = scenes.start_watcher()
    for folder in ["pots", "vases"] { staff.remove(folder) }
    wait(5s)
    if not is_watched { stop(process) }
    scene()
  })
}

test "empty folders can be restored later, even once their trees have no files left to restore"
    with scenarios {
  (is_watched, is_scanned) = each((true, false), (false, true), (false, false))
  pattern = each("lid.tif", "*.tif")
  pause = each(0s, 2h)
  with_two_trees_deleted(is_watched, () => {
    _ = printed("restore photos 1 --only {pattern}")
    expect staff.name_count("pots/empty") is none
    expect (printed("list photos") == ["no incidents"]) == (pattern == "*.tif")
    staff.move("pots/lid.tif", each("pots/lid.tif", "lid.tif", "pots/other.tif"))
    wait(pause)
    staff.create("urn.tif", "urn")  // This has the ledger tidied.
    if is_scanned { scan_photos() } else { wait(min(pause, 5s)) }

    expect printed("restore photos 1").size == if pattern == "*.tif" { 0 } else { 2 }
    expect staff.mode_of("pots/empty") == 0o770 and staff.mode_of("vases/empty") is not none
    expect run_command("restore photos 1").exit_code == 1
  })
}

test "a folder that has come back under another name isn't made again" with scenarios {
  is_watched = each(true, false)
  with_photos(() => {
    staff.make_folders_for("vases/empty/")
    process = scenes.start_watcher()
    staff.move_to_trash("vases")
    staff.remove("mask.tif")
    wait(5s)
    if not is_watched { stop(process) }
    staff.in_photos(photos => io.Folder.open_to_edit("trash").rename("item", "pots", into: photos))
    wait(5s)
    expect printed("restore photos 1") == ["restored mask.tif"]
    expect staff.name_count("vases") is none
  })
}
