// A watcher whose disk fails now and then.
import server/scenarios { wait }
import ./scenes { start_watcher, stop, with_photos }
import ./staff

test "the watcher outlasts a failure to check that its store is in place" with scenarios {
  with_photos(() => {
    process = start_watcher()
    simulate(replay: "error(FileInfo.stat_of, 1, failed(other))", () => wait(90s))
    staff.create("urn.tif", "urn")
    wait(1s)
    expect staff.name_count("urn.tif") == 2
    stop(process)
  })
}
