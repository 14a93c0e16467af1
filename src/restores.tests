// Restores that meet other people's changes, names that clash, and failures.
import server/scenarios { wait }
import ./scenes { printed, while_watching }
import ./staff

test "a second name doesn't take the path of a file that had it later" with scenarios {
  while_watching(() => {
    staff.link("mask.tif", "poster.tif")
    wait(1m)
    staff.move("vases/back.tif", "poster.tif")
    wait(5s)
    for path in ["mask.tif", "poster.tif"] { staff.remove(path) }
    wait(5s)
    expect printed("restore photos 1") == ["restored mask.tif", "restored poster.tif"]
    expect staff.contents("poster.tif") == "back"
  })
}
