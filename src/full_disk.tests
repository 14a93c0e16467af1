// Deletions on a disk that has filled up under the watcher.
import server/scenarios { main_host, wait }
import ./scenes { printed, while_watching_shoot }
import ./staff

fn set_free_bytes(bytes: Int) {
  main_host().edit_disk(disk => { disk.free_bytes = bytes })
}

const plenty = 1_000_000_000

test "a deletion on a full disk is listed, and can be restored once there's room" with scenarios {
  while_watching_shoot(() => {
    set_free_bytes(0)
    staff.remove("vases")
    wait(5s)
    expect printed("list photos") == ["1 3 files deleted from vases (15 B)"]
    set_free_bytes(plenty)
    expect printed("restore photos 1").size == 3
  })
}
