// The folders that a restore makes, and their owners and modes. rights.tests has their ACLs.
import file_details
import sim
import unix
import server/scenarios { CommandResult, main_host, run_command, start_command, wait }
import ./scenes { Hearing, printed, scan_photos, watch_changes, while_watching, with_photos }
import ./staff

test "folders come back with their owners and modes, and so do empty ones" with scenarios {
  with_photos(() => {
    staff.in_photos(photos => {
      for path in ["vases/to do/later", "unrelated"] { photos.make_folders(path) }
      file_details.set_metadata(photos, "vases", mode: 0o2550, user: 1001, group: 50)
    })

    scan_photos()
    for path in ["vases", "unrelated"] { staff.remove(path) }
    scan_photos()
    wait(48h)
    scan_photos()

    expect printed("restore photos 1").size == 2
    vases = staff.in_photos(photos => file_details.metadata_of(photos.subfolder("vases")))
    expect (vases.mode, vases.user, vases.group) == (0o2550, 1001, 50)
    expect staff.name_count("vases/to do/later") is not none
    expect staff.name_count("unrelated") is none
  })
}

fn access_to_vases() -> (Int, Int, Int) {
  vases = staff.in_photos(photos => file_details.metadata_of(photos.subfolder("vases")))
  (vases.mode, vases.user, vases.group)
}

// Incident 1 is the deletion of "vases", which belonged to user 1001.
fn with_shared_vases_deleted(scene: fn()) {
  with_photos(() => {
    staff.give("vases", mode: 0o775, user: 1001, group: 50)
    scan_photos()
    staff.remove("vases")
    scan_photos()
    scene()
  })
}

test "a folder gets its owner back, even if it was removed after the last scan" with scenarios {
  with_photos(() => {
    staff.give("vases", mode: 0o750, user: 1001, group: 50)
    scan_photos()
    staff.remove("vases/back.tif")
    scan_photos()
    staff.remove("vases")
    expect printed("restore photos 1") == ["restored vases/back.tif"]
    expect access_to_vases() == (0o750, 1001, 50)
  })
}

test "a folder gets its owner back however it went, and whether or not that was seen"
    with scenarios {
  with_photos(() => {
    staff.create("vases/raw/lid.tif", "lid")
    staff.give("vases", mode: 0o750, user: 1001, group: 50)
    scan_photos()
    staff.remove(each("vases/back.tif", "vases/raw/lid.tif", "vases/raw"))
    scan_photos()
    if each(true, false) { staff.remove("vases") } else { staff.move("vases", "pots") }
    for _ in 0..each(0..=2) {
      wait(24h)
      scan_photos()
    }

    expect printed("restore photos 1").size == 1
    expect access_to_vases() == (0o750, 1001, 50)
  })
}

// Returns false if the name is taken.
fn make_private_vases() -> Bool {
  staff.in_photos(photos => {
    if photos.exists("vases") { return false }
    photos.make_folders("vases", mode: 0o700)
    file_details.set_metadata(photos, "vases", user: 1002, group: 60)
    true
  })
}

test "a folder that's made at any point in a restore keeps its owner and its mode" with scenarios {
  with_shared_vases_deleted(() => {
    operation = each(1..=200)
    (outcome, was_made) = sim.pause_at_file_operation(
      operation,
      1m,
      () => run_command("restore photos 1"),
      _ => make_private_vases(),
    )
    if operation == 200 { expect was_made is none }  // So no operation was left out.
    expect outcome.exit_code == 0 and staff.contents("vases/back.tif") == "back"
    expect access_to_vases() == if was_made == true { (0o700, 1002, 60) } else { (0o775, 1001, 50) }
  })
}

test "someone who can't give a folder back to its owner gets the files, and is told"
    with scenarios {
  with_shared_vases_deleted(() => {
    main_host().edit_disk(disk => { (disk.user, disk.group) = (1002, 60) })
    expect run_command("restore photos 1") == CommandResult {
      exit_code: 1,
      stdout: "restored vases/back.tif\nrestored vases/front.tif\n",
      stderr: "safetynet: couldn't give vases its old owner and mode: access is denied\n",
    }

    expect access_to_vases() == (0o700, 1002, 60)
  })
}

test "an empty folder comes back, though the folder above it has been made again" with scenarios {
  while_watching(() => {
    staff.make_folders_for("vases/to do/a.tif")
    wait(1s)
    staff.remove("vases")
    wait(1s)
    staff.make_folders_for("vases/a.tif")
    wait(5s)
    expect printed("restore photos 1").size == 2
    expect staff.name_count("vases/to do") is not none
  })
}

test "an empty folder comes back just if it went with the files' folder" with scenarios {
  hearing = each(Hearing.all)
  is_all_removed = each(true, false)
  with_photos(() => {
    staff.make_folders_for("vases/to do/later/a.tif")
    watch_changes(hearing, () => {
      // That the name was once lost, long before, makes no difference.
      for (name, new_name) in [("vases", "pots"), ("pots", "vases")] {
        staff.move(name, new_name)
        wait(10m)
      }

      for path in ["vases/to do", "vases/back.tif"] { staff.remove(path) }
      if is_all_removed { staff.remove("vases") }
      wait(each(0s, 1s))
      if each(true, false) { staff.make_folders_for("vases/a.tif") }
    })

    wait(48h)
    scan_photos()
    _ = printed("restore photos 1")
    expect (staff.name_count("vases/to do/later") is not none) == is_all_removed
  })
}

// Returns false if "vases" isn't back yet.
fn put_loans_in_place_of_vases() -> Bool {
  staff.in_photos(photos => {
    if not photos.exists("vases") { return false }
    photos.rename("vases", "pots")
    photos.rename("loans", "vases")
    true
  })
}

test "a folder that's swapped in at any point in a restore keeps its owner and its mode"
    with scenarios {
  (mode, owner) = each((0o775, 1002), (0o577, 0))
  with_photos(() => {
    staff.give("vases", mode: mode, user: 1001, group: 50)
    staff.create("loans/urn.tif", "urn")
    staff.give("loans", mode: 0o700, user: owner, group: 60)
    scan_photos()
    staff.remove("vases")
    scan_photos()
    operation = each(1..=200)
    (_, was_swapped) = sim.pause_at_file_operation(
      operation,
      1m,
      () => run_command("restore photos 1"),
      _ => put_loans_in_place_of_vases(),
    )
    if operation == 200 { expect was_swapped is none }  // So no operation was left out.
    expect access_to_vases()
      == if was_swapped == true { (0o700, owner, 60) } else { (mode, 1001, 50) }
  })
}

test "Ctrl-C at any point in a restore doesn't leave a folder private" with scenarios {
  with_shared_vases_deleted(() => {
    interrupt_restore(:int)
    _ = run_command("restore photos 1")
    expect access_to_vases() == (0o775, 1001, 50)
  })
}

fn interrupt_restore(signal: unix.SignalKind) {
  operation = each(1..=200)
  process = start_command("restore photos 1")
  (_, was_sent) = sim.pause_at_file_operation(
    operation,
    1m,
    () => process.wait_for_exit(2m),
    _ => process.signal(signal),
  )
  if operation == 200 { expect was_sent is none }  // So no operation was left out.
}

test "whichever signal asks a restore to stop, a second leaves all as it was" with scenarios {
  signal = each(unix.SignalKind.int, :term, :hup)
  with_photos(() => {
    staff.link("vases/back.tif", "vases/best.tif")
    staff.give("vases", mode: 0o550, user: 1001, group: 50)
    scan_photos()
    before = staff.contents_by_path()
    staff.remove("vases")
    scan_photos()
    interrupt_restore(signal)
    _ = run_command("restore photos 1")
    expect staff.contents_by_path() == before and access_to_vases() == (0o550, 1001, 50)
  })
}

fn warning_about(folder: Str) -> Text {
  "safetynet: {folder} is private to you, so other users can't reach their files in it\n"
}

test "a restore names the private folder that it puts another user's files in" with scenarios {
  mode = each(0o700, 0o755)
  with_photos(() => {
    for path in ["vases/back.tif", "vases/front.tif"] {
      staff.give(path, mode: 0o644, user: 1234, group: 50)
    }

    staff.give("vases", mode: 0o755, user: 1234, group: 50)
    watch_changes(:promptly, () => staff.remove("vases"))
    staff.in_photos(photos => photos.make_folders("vases", mode: mode))
    expect run_command("restore photos 1") == CommandResult {
      stdout: "restored vases/back.tif\nrestored vases/front.tif\n",
      stderr: if mode == 0o700 { warning_about("vases") } else { "" },
    }

    expect access_to_vases() == (mode, 0, 0)
  })
}

// Root, who runs the restores, is user 0.
table Access | mode: Int | user: Int {
  gone       | 0         | 0
  roots      | 0o2700    | 0
  groups     | 0o750     | 0
  someones   | 0o700     | 1002
}

test "a restore names just the folders that hide others' files, and that it didn't make"
    with scenarios {
  (outer, inner) = (each(Access.all), each(Access.all))
  owner = each(0, 1234)
  if outer is :gone and inner is not :gone { return }
  with_photos(() => {
    for path in ["vases/raw/old/lid.tif", "vases/raw/rim.tif"] {
      staff.create(path, "raw")
      staff.give(path, mode: 0o644, user: owner, group: 50)
    }

    // Neither the watched folder nor one that the restore makes is named.
    for folder in ["", "vases", "vases/raw", "vases/raw/old"] { staff.set_mode(folder, 0o700) }
    scan_photos()
    staff.remove("vases")
    scan_photos()
    var warnings = ""
    for (folder, access) in [("vases", outer), ("vases/raw", inner)] {
      if access is :gone { continue }
      staff.make_folders_for("{folder}/a.tif")
      staff.give(folder, mode: access.mode, user: access.user, group: 50)
      if access is :roots and owner != 0 { warnings.add(warning_about(folder)) }
    }

    outcome = run_command("restore photos 1")
    expect (outcome.exit_code, outcome.stderr) == (0, warnings)
    expect outcome.stdout.lines().size == 4
  })
}

test "recovering a leftover names a private folder too" with scenarios {
  with_photos(() => {
    staff.give("vases/back.tif", mode: 0o644, user: 1234, group: 50)
    watch_changes(:promptly, () => staff.save("vases/back.tif", "retouched"))
    staff.set_mode("vases", 0o700)
    outcome = run_command("recover photos 2")
    expect (outcome.exit_code, outcome.stderr) == (0, warning_about("vases"))
  })
}

test "wherever a restore is killed, the next says if it leaves a folder private" with scenarios {
  with_shared_vases_deleted(() => {
    staff.give(staff.in_store("spares/2"), mode: 0o644, user: 1001, group: 50)
    interrupt_restore(:kill)
    outcome = run_command("restore photos 1")
    expect outcome.stderr.contains(warning_about("vases")) == (staff.mode_of("vases") == 0o700)
  })
}
