// Which budget applies.
import server/scenarios { run_command }
import ./scenes { printed, scan_photos, with_shoot }
import ./staff

// Incident 1 is the deletion of three files.
fn with_budget(options: Str, scene: fn()) {
  with_shoot(() => {
    scan_photos(options)
    staff.remove("vases")
    scan_photos()
    scene()
  })
}

fn status_lines() -> List<Text> {
  run_command("status photos").stdout.lines().map(line => copy line)
}

test "the budget outlasts a damaged ledger" with scenarios {
  with_budget("--budget 50G", () => {
    ledger = staff.in_store("ledger")
    staff.in_photos(photos => photos.open_to_write(ledger).resize(40))
    advice = run_command("list photos").stderr
    expect advice.contains("Move it away and scan") and advice.contains("photos/{ledger}")
    staff.beside_photos(top => top.rename("photos/{ledger}", "ledger"))
    scan_photos()
    expect status_lines()[3..]
      == ["deletions: 3 files (12.0 KiB)", "budget: 12.0 KiB of 50.0 GiB used"]
  })
}
