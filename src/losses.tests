// True deletions that look like the end of a save.
import server/scenarios { wait }
import ./scenes { in_2020, printed, watch_changes, with_photos }
import ./staff

test "today's photograph is a deletion if a save sets it aside, fails and tidies up"
    with scenarios {
  with_photos(() => {
    watch_changes(:promptly, () => {
      staff.copy_in("urn.tif", "urn", in_2020)
      wait(1h)
      staff.move("urn.tif", "urn.tif~")
      wait(300ms)
      staff.remove("urn.tif~")
    })

    expect printed("list photos") == ["1 1 file deleted (3 B)"]
  })
}
