// True deletions that look like the end of a save.
import server/scenarios { wait }
import ./scenes { Hearing, in_2020, in_2024, printed, scan_photos, watch_changes, with_photos }
import ./staff

test "today's photograph is a deletion if a save sets it aside, fails and tidies up"
    with scenarios {
  with_photos(() => {
    watch_changes(:promptly, () => {
      staff.copy_in("urn.tif", "urn", in_2020)
      wait(1h)
      staff.move("urn.tif", "urn.tif~")
      wait(300ms)
      staff.remove("urn.tif~")
    })

    expect printed("list photos") == ["1 1 file deleted (3 B)"]
  })
}

test "a master that's deleted just after its second name is saved over is a deletion"
    with scenarios {
  with_photos(() => {
    staff.copy_in("masters/urn.tif", "urn", in_2020)
    staff.link("masters/urn.tif", "vases/urn.tif")
    watch_changes(:promptly, () => {
      staff.save("vases/urn.tif", "cropped")
      wait(200ms)
      staff.remove("masters/urn.tif")
    })

    expect printed("list photos") == ["1 1 file deleted from masters (3 B)"]
  })
}
