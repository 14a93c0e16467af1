// Watched folders that are copied into each other, stores and all.
import server/scenarios { run_command, wait }
import ./scenes { in_2020, printed, scan_photos, start_watcher, stop }
import ./main as program
import ./staff { Copier }

const coins = ["coins/w.tif", "coins/x.tif", "coins/y.tif", "coins/z.tif"]

// Each file's data is its own path.
fn with_loans(scene: fn()) {
  scenarios.run(program.main, autostart: false, () => {
    for path in ["mask.tif", "vases/a.tif", "vases/b.tif", "vases/c.tif"] {
      staff.copy_in(path, path, in_2020)
    }

    staff.beside_photos(top => {
      top.make_folders("loans/coins")
      for path in coins { top.save("loans/{path}", path) }
    })

    scene()
  })
}

fn scan(folder: Str) { expect run_command("scan {folder}").exit_code == 0 }

test "merging another watched folder leaves this one's files, incident and budget" with scenarios {
  (copier, is_watched) = (each(Copier.all), each(true, false))
  with_loans(() => {
    process = start_watcher("--budget 50G")
    if not is_watched { stop(process) }
    staff.remove("vases/c.tif")
    if is_watched { wait(5s) } else { scan_photos() }
    scan("loans")
    staff.copy_contents(copier, "loans", "photos")
    if is_watched { wait(5s) } else { scan_photos() }

    status = run_command("status photos").stdout
    expect status.contains("protected: 7 files") and status.contains("of 50.0 GiB used")
    expect printed("list photos") == ["1 1 file deleted from vases (11 B)"]
    expect printed("restore photos 1") == ["restored vases/c.tif"]
    expect staff.contents_by_path().count((path, contents) => path == contents) == 8
    for path in coins {
      expect staff.beside_photos(top => top.read_text("loans/{path}")) == path
    }
  })
}
