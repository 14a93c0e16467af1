// Spares that a clean-up job has removed.
import server/scenarios { run_command, wait }
import ./scenes { printed, start_watcher, stop, with_shoot }
import ./staff

test "files whose spares were removed aren't protected, until the watcher makes them again"
    with scenarios {
  with_shoot(() => {
    process = start_watcher()
    process.signal(:stop)
    for id in 1..=4 { staff.remove(".safetynet/spares/{id}") }
    status = run_command("status photos")
    expect status.exit_code == 1 and status.stdout.lines()[1] == "protected: 0 files"
    expect status.stdout.lines()[5..] == [
      "not protected: mask.tif: its spare is missing",
      "not protected: vases/IMG_1.tif: its spare is missing",
      "not protected: vases/IMG_2.tif: its spare is missing",
      "not protected: vases/IMG_3.tif: its spare is missing",
    ]

    process.signal(:cont)
    wait(2m)
    expect printed("status photos")[1] == "protected: 4 files"
    expect process.stderr() == "watching photos\nmade 4 missing spares again\n"
    staff.remove("vases")
    wait(5s)
    expect printed("restore photos 1").size == 3
    stop(process)
  })
}
