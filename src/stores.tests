// What people may do to the store itself.
import server/scenarios { wait }
import ./scenes { leftover_paths, printed, scan_photos, start_watcher, with_vases_deleted }
import ./staff

test "a store that's renamed under the watcher, and put back, keeps its incident" with scenarios {
  with_vases_deleted(() => {
    process = start_watcher()
    staff.move(".safetynet", "safetynet")
    expect process.wait_for_exit(2m) == 1
    staff.move("safetynet", ".safetynet")
    expect printed("list photos") == ["1 2 files deleted from vases (9 B)"]
  })
}

test "wherever the store goes in the folder, and for however long, it holds what it did"
    with scenarios {
  moved = each(".safetynet", ".safetynet/spares")
  place = each("net", "pots/net", "pots/.safetynet")
  with_vases_deleted(() => {
    staff.save("mask.tif", "retouched")
    staff.create("pots/lid.tif", "lid")
    process = start_watcher()
    wait(5s)
    staff.move(moved, place)
    wait(100ms)
    staff.create("urn.tif", "urn")
    wait(100ms)
    staff.remove("urn.tif")
    wait(each(100ms, 2m))
    staff.move(place, moved)
    wait(5s)
    process.signal(:kill)
    scan_photos()
    expect leftover_paths() == ["mask.tif"] and staff.spare_count() == 6
    expect printed("restore photos 1")
      == ["restored urn.tif", "restored vases/back.tif", "restored vases/front.tif"]
  })
}
