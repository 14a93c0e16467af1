// Saves that set the original aside in a folder that they make, and deletions that look like them.
import server/scenarios { wait }
import ./scenes { leftover_paths, printed, while_watching_shoot }
import ./staff

test "a save by way of a temporary folder is a leftover under its old path" with scenarios {
  while_watching_shoot(() => {
    staff.create("vases/.sb-1/t", "new")
    wait(300ms)
    staff.move("vases/IMG_1.tif", "vases/.sb-1/o")
    staff.move("vases/.sb-1/t", "vases/IMG_1.tif")
    wait(300ms)
    staff.remove("vases/.sb-1")
    wait(5s)
    expect printed("list photos") == ["no incidents"] and leftover_paths() == ["vases/IMG_1.tif"]
  })
}
