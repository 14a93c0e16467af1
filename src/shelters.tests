// Photographs whose only names are ignored ones.
import server/scenarios { HostProcess, wait }
import ./scenes { in_2020, printed, start_watcher, stop, with_shoot }
import ./staff

fn restart(edit process: HostProcess, options: Str) {
  stop(process)
  process = start_watcher(options)
}

test "a folder that's dragged into the previews is listed once they're cleared" with scenarios {
  options = "--ignore *Previews.lrdata"
  with_shoot(() => {
    var process = start_watcher(options)
    staff.move("vases", "Cat Previews.lrdata")
    wait(5s)
    expect printed("list photos") == ["no incidents"]
    if each(true, false) { restart(edit process, options) }
    staff.remove("Cat Previews.lrdata")
    wait(5s)
    expect printed("list photos") == ["1 3 files deleted from vases (15 B)"]
    expect printed("restore photos 1") == [1, 2, 3].map(n => "restored vases/IMG_{n}.tif")
    stop(process)
  })
}

test "a save whose backup is ignored makes a leftover, and saved litter makes nothing"
    with scenarios {
  with_shoot(() => {
    staff.set_date("mask.tif", in_2020)
    process = start_watcher("--ignore *~ --ignore Thumbs.db")
    staff.move("mask.tif", "mask.tif~")
    staff.create("mask.tif", "new")
    wait(5s)
    staff.remove("mask.tif~")
    wait(5s)
    staff.create("Thumbs.db", "a")
    wait(5s)
    staff.save("Thumbs.db", "b")
    wait(5s)
    staff.remove("Thumbs.db")
    wait(5s)
    expect printed("list photos") == ["no incidents"]
    expect printed("leftovers photos") == ["1 mask.tif (4 B)"]
    stop(process)
  })
}

test "a photograph that was linked from an ignored name stays held until that goes too"
    with scenarios {
  options = "--ignore /incoming"
  with_shoot(() => {
    staff.copy_in("incoming/n.tif", "new 1", in_2020)
    var process = start_watcher(options)
    staff.link("incoming/n.tif", "vases/n.tif")
    wait(5s)
    staff.remove("vases/n.tif")
    wait(5s)
    if each(true, false) {
      restart(edit process, options)
    } else {
      staff.set_mode("incoming/n.tif", 0o644)
    }

    wait(5s)
    expect printed("list photos") == ["no incidents"]
    staff.remove("incoming/n.tif")
    wait(5s)
    expect printed("list photos") == ["1 1 file deleted from vases (5 B)"]
    expect printed("restore photos 1") == ["restored vases/n.tif"]
    stop(process)
  })
}
