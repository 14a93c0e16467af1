// What people may do to the store itself.
import server/scenarios { wait }
import ./scenes { leftover_paths, printed, scan_photos, start_watcher, with_vases_deleted }
import ./staff

test "a store that's renamed under the watcher, and put back, keeps its incident" with scenarios {
  with_vases_deleted(() => {
    process = start_watcher()
    staff.move(".safetynet", "safetynet")
    expect process.wait_for_exit(2m) == 1
    staff.move("safetynet", ".safetynet")
    expect printed("list photos") == ["1 2 files deleted from vases (9 B)"]
  })
}
