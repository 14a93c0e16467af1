// A watcher whose disk fails now and then.
import server/scenarios { wait }
import ./scenes { printed, start_watcher, stop, with_photos }
import ./staff

test "the watcher outlasts a failure to check that its store is in place" with scenarios {
  with_photos(() => {
    process = start_watcher()
    simulate(replay: "error(FileInfo.stat_of, 1, failed(other))", () => wait(90s))
    expect process.stderr().contains("can't check that the store is in place")
    staff.create("urn.tif", "urn")
    wait(1s)
    expect staff.name_count("urn.tif") == 2
    stop(process)
  })
}

// The watcher hears of a new file, a new folder, a save and a deletion, and some call fails.
fn after_any_failure(check: fn()) {
  with_photos(() => {
    process = start_watcher()
    process.signal(:stop)
    staff.create("urn.tif", "urn")
    staff.create("pots/lid.tif", "lid")
    staff.save("mask.tif", "retouched")
    staff.remove("vases/back.tif")
    simulate(only: [:error], () => {
      process.signal(:cont)
      wait(5s)
    })

    wait(62m)
    check()
    stop(process)
  })
}

test "whichever call fails, the watcher goes on to hold new files" with scenarios {
  after_any_failure(() => {
    staff.create("pots/jug.tif", "jug")
    wait(1s)
    expect staff.name_count("pots/jug.tif") == 2
  })
}

test "deletions are still recorded after a sync has failed" with scenarios {
  with_photos(() => {
    process = start_watcher()
    staff.create("urn.tif", "urn")
    simulate(only: [:error], replay: "error(Disk.sync_yielding, 1, failed(other))", () => wait(5s))
    staff.remove("vases")
    wait(2m)
    expect printed("list photos") == ["1 2 files deleted from vases (9 B)"]
    stop(process)
  })
}

test "whichever call fails, the watcher goes on to record deletions" with scenarios {
  after_any_failure(() => {
    staff.remove("vases/front.tif")
    wait(5s)
    expect printed("list photos")
      == ["1 1 file deleted from vases (4 B)", "2 1 file deleted from vases (5 B)"]
  })
}

test "a file whose new spare couldn't be read is still restored by its name" with scenarios {
  with_photos(() => {
    process = start_watcher()
    process.signal(:stop)
    staff.create("urn.tif", "urn")
    simulate(replay: "error(FileInfo.stat, 5, failed(other))", () => {
      process.signal(:cont)
      wait(1s)
    })

    expect process.stderr().contains("couldn't check the spare of urn.tif")
    wait(each(62m, 5s))
    staff.remove("urn.tif")
    wait(5s)
    expect printed("list photos") == ["1 1 file deleted (3 B)"]
    expect printed("restore photos 1") == ["restored urn.tif"]
    stop(process)
  })
}

test "whichever call fails, each file ends up with one spare and its right verdict" with scenarios {
  after_any_failure(() => {
    paths = staff.contents_by_path().keys()
    for path in paths { expect staff.name_count(path) == 2 }
    expect staff.spare_count() == paths.size + 2
    expect printed("list photos") == ["1 1 file deleted from vases (4 B)"]
  })
}
