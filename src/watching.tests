// A watcher from its start to its stop. faults.tests has one whose disk fails.
import server/scenarios { CommandResult, main_host, run_command, wait }
import ./scenes { are_vases_back, printed, start_watcher, stop, while_watching, with_photos }
import ./staff

test "the watcher holds a new file, and groups deletions by the pauses between them"
    with scenarios {
  while_watching(() => {
    staff.create("urns/greek/a.tif", "urn")
    wait(100ms)
    expect staff.name_count("urns/greek/a.tif") == 2
    wait(3s)
    expect printed("status photos")[..2] == ["watcher: running", "protected: 4 files"]
    staff.remove("urns")
    wait(20s)
    staff.remove("vases")
    wait(40s)
    staff.remove("mask.tif")
    wait(5s)
    expect printed("list photos") == ["1 3 files deleted (12 B)", "2 1 file deleted (4 B)"]
    expect printed("restore photos 1").size == 3
    expect are_vases_back() and staff.contents("urns/greek/a.tif") == "urn"
  })
}

test "a deletion just before the watcher stops can be restored without it" with scenarios {
  with_photos(() => {
    process = start_watcher()
    staff.remove("vases")
    stop(process)
    expect printed("restore photos 1").size == 2
  })
}

test "a second watcher is refused" with scenarios {
  while_watching(() => {
    expect run_command("watch photos")
      == CommandResult { exit_code: 1, stderr: "safetynet: \"photos\" is already being watched\n" }
  })
}

test "the watcher outlasts running out of watches" with scenarios {
  while_watching(() => {
    main_host().edit_disk(disk => { disk.max_watches = 2 })
    staff.create("urns/a.tif", "urn")
    wait(30s)
    expect staff.name_count("urns/a.tif") == 2
  })
}
