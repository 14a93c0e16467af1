// What people may do to the store itself.
import file_details
import io
import sim
import server/scenarios { CommandResult, run_command, wait }
import ./scenes {
  are_vases_back, leftover_paths, printed, scan_photos, start_watcher, stop, with_photos,
  with_vases_deleted,
}
import ./staff

test "the store is private, and one that another user planted is refused" with scenarios {
  with_photos(() => {
    scan_photos()
    expect staff.in_photos(photos => file_details.metadata_in(photos, ".safetynet")?.mode) == 0o700
    staff.in_photos(photos => file_details.set_metadata(photos, ".safetynet", user: 1234))
    expect run_command("scan photos") == CommandResult {
      exit_code: 1,
      stderr: "safetynet: \"photos/.safetynet\" belongs to another user\n",
    }
  })
}

test "a damaged ledger is refused, and the files outlast it" with scenarios {
  with_photos(() => {
    scan_photos()
    staff.remove("mask.tif")
    saved = staff.in_photos(photos => photos.read(staff.in_store("ledger")))
    damaged = each(saved.replace("mask", "task"), concat(["nonsense"]), concat([""]))
    staff.in_photos(photos => photos.save(staff.in_store("ledger"), damaged))
    refusal = run_command("scan photos")
    expect refusal.exit_code == 1 and refusal.stderr.contains("ledger is damaged")

    staff.remove(staff.in_store("ledger"))
    expect run_command("scan photos") == CommandResult { stderr: "incident 1: 1 gone\n" }
    expect staff.spare_count() == 3
  })
}

test "a store that's kept outside outlasts the deletion of the whole folder" with scenarios {
  with_photos(() => {
    process = start_watcher("--store-in .")
    staff.in_photos(_ => io.remove_tree("photos"))
    expect process.wait_for_exit(2m) == 1

    staff.in_photos(_ => io.make_folders("photos"))
    expect printed("restore photos 1 --store-in .").size == 3
    expect are_vases_back()
  })
}

test "the watcher says so and exits if its store is removed" with scenarios {
  with_photos(() => {
    process = start_watcher()
    staff.remove(".safetynet")
    expect process.wait_for_exit(2m) == 1
    expect process.stderr().ends_with("safetynet: the folder or its store was moved or removed\n")
  })
}

test "a store that's renamed under the watcher, and put back, keeps its incident" with scenarios {
  with_vases_deleted(() => {
    process = start_watcher()
    staff.move(".safetynet", "safetynet")
    expect process.wait_for_exit(2m) == 1
    staff.move("safetynet", ".safetynet")
    expect printed("list photos") == ["1 2 files deleted from vases (9 B)"]
  })
}

type Part = hidden | home | spares

fn Part.path(self) -> Text {
  match self {
    :hidden => ".safetynet"
    :home => staff.in_store("")
    :spares => staff.in_store("spares")
  }
}

test "wherever the store goes in the folder, and for however long, it holds what it did"
    with scenarios {
  part = each(Part.all)
  place = each("net", "pots/net", "pots/.safetynet")
  with_vases_deleted(() => {
    staff.save("mask.tif", "retouched")
    staff.create("pots/lid.tif", "lid")
    process = start_watcher()
    wait(5s)
    moved = part.path()
    staff.move(moved, place)
    wait(100ms)
    staff.create("urn.tif", "urn")
    wait(100ms)
    staff.remove("urn.tif")
    wait(each(100ms, 2m))
    staff.move(place, moved)
    wait(5s)
    process.signal(:kill)
    scan_photos()
    expect leftover_paths() == ["mask.tif"] and staff.spare_count() == 6
    expect printed("restore photos 1")
      == ["restored urn.tif", "restored vases/back.tif", "restored vases/front.tif"]
  })
}

test "a second folder isn't said to be protected by the first one's store" with scenarios {
  with_photos(() => {
    staff.in_photos(_ => io.make_folders("loans"))
    process = start_watcher("--store-in .")
    expect run_command("status loans --store-in .") == CommandResult {
      exit_code: 1,
      stderr: "safetynet: the store in . is for another folder, ./photos\n",
    }

    stop(process)
  })
}

test "no command uses a store for another folder, and none changes it by trying" with scenarios {
  command = each(
    "watch",
    "scan",
    "list",
    "find",
    "show",
    "restore",
    "dismiss",
    "leftovers",
    "recover",
    "status",
  )
  number = if command is "find" | "show" | "restore" | "dismiss" | "recover" { "1" } else { "" }
  (host, other) = each((".", "loans"), ("photos", "photos/vases"), ("loans", "loans"))
  with_photos(() => {
    staff.in_photos(_ => io.make_folders("loans"))
    process = start_watcher("--store-in {host}")
    staff.save("mask.tif", "retouched")
    staff.remove("vases/back.tif")
    wait(5s)
    if each(true, false) { stop(process) }
    refusal = run_command("{command} {other} {number} --store-in {host}")
    expect refusal.exit_code == 1 and refusal.stderr.contains("is for another folder")
    expect printed("restore photos 1 --store-in {host}") == ["restored vases/back.tif"]
  })
}

test "a store stays with a folder that's renamed, and later made again" with scenarios {
  with_photos(() => {
    staff.in_photos(_ => io.make_folders("nets"))
    expect run_command("scan photos --store-in nets") == CommandResult {}
    staff.in_photos(_ => io.rename("photos", "objects"))
    expect run_command("scan objects --store-in nets") == CommandResult {}
    staff.in_photos(_ => {
      io.remove_tree("objects")
      io.make_folders("objects")
    })

    expect run_command("scan objects --store-in nets").exit_code == 0
    expect printed("restore objects 1 --store-in nets").size == 3
  })
}

test "a store that `chmod -R g+rwX` has opened is made private again" with scenarios {
  with_vases_deleted(() => {
    for part in Part.all { staff.set_mode(part.path(), 0o770) }
    scan_photos()
    expect staff.mode_of(".safetynet") == 0o700
  })
}

test "a store whose spares are in another user's folder is refused" with scenarios {
  (home, planted) = each(
    (".safetynet", ".safetynet/spares"),
    (".safetynet/store-1", ".safetynet/store-1"),
    (".safetynet/store-1", ".safetynet/store-1/spares"),
  )
  with_photos(() => {
    staff.make_folders_for("{home}/spares/1")
    staff.in_photos(photos => file_details.set_metadata(photos, planted, user: 1234))
    expect run_command("scan photos") == CommandResult {
      exit_code: 1,
      stderr: "safetynet: \"photos/{planted}\" belongs to another user\n",
    }

    expect staff.name_count("mask.tif") == 1
  })
}

test "however and whenever the store is opened to others, it's soon closed" with scenarios {
  part = each(Part.all)
  right = 1 << each(0..6)
  is_watched = each(true, false)
  with_vases_deleted(() => {
    path = part.path()
    if not is_watched { staff.set_mode(path, 0o2700 | right) }
    process = start_watcher()
    if is_watched {
      staff.set_mode(path, 0o2700 | right)
      wait(61s)
    }

    expect staff.mode_of(path) == 0o2700
    stop(process)
  })
}

test "two first scans make one store" with scenarios {
  set_time_limit(120s)
  with_photos(() => {
    operation = each(1..=80)
    _ = sim.pause_at_file_operation(
      operation,
      1m,
      () => run_command("scan photos"),
      _ => { run_command("scan photos") },
    )

    expect staff.spare_count() == 3 and staff.name_count("mask.tif") == 2
  })
}
