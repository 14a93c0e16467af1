// Stores that older releases made. ledger.tests has the older shapes of the ledger.
import codec
import server/scenarios { check_concurrent, run_command, wait }
import ./scenes { leftover_paths, printed, scan_photos, with_shoot, with_vases_deleted }
import ./staff

// The deletion of vases/back.tif is in incident 1, and that of vases/front.tif has been dismissed.
fn with_older_store(scene: fn()) {
  with_vases_deleted(() => {
    _ = printed("dismiss photos 1 --only front.tif")
    staff.make_store_older()
    scene()
  })
}

fn expect_older_holdings() {
  expect printed("list photos") == ["1 1 file deleted from vases (4 B)"]
  expect leftover_paths() == ["vases/front.tif"]
}

test "an older store opens, and is whole wherever the scan that moves it is stopped"
    with scenarios {
  set_time_limit(120s)
  with_older_store(() => {
    expect_older_holdings()
    _ = simulate(() => run_command("scan photos --keep-free 0"))
    expect_older_holdings()
    scan_photos()
    expect_older_holdings()
    expect staff.spare_count() == 3
  })
}

test "a command that meets an older store's move acts as if it ran before or after" with scenarios {
  set_time_limit(120s)
  command = each("leftovers photos", "dismiss photos 1", "restore photos 1")
  with_older_store(() => {
    check_concurrent(command, "scan photos", reads: ["list photos", "leftovers photos"], busy: [
      "try again",
    ])
  })
}

// A release that recorded no looks saved this, after mask.tif was saved and IMG_3.tif was removed.
const older_ledger = """
  0LI5U4pfGLswmVe2kjKZ0bQB0pPXq+2m+wFgAWoBhYg1x0rfwiD9xv/gwdCGgq1CsckeyrGa9IdkBkhtYXNrLnRpZmDg4AKF
  iDXHSt/CIP3G/+DBQ4ABYODgA4WINcdK38Ig/cb/4MFDgAFg4OAEhYg1x0rfwiD9xv/gwg+Rgq1CsckeyrGa9IdkBk92YXNl
  cy9JTUdfMy50aWYBYODgBYWINcdK38Ig/cb/4MFDgAFgHsqxmvSHZAbgHAAAAIACYkhtYXNrLnRpZoKtQthdHsqxmvSHZAYF
  gaL3YAVoSG1hc2sudGlmwan9BUV2YXNlc8GzbIN8DIo+NUEZ7QEAAE92YXNlcy9JTUdfMS50aWbBqf0CT3Zhc2VzL0lNR18y
  LnRpZsGp/QOhBHZrXYgLpcfbAQAeyrGa9IdkBh7KsZr0h2QG
  """

test "an older store keeps its incidents and leftovers, and its last look is when it was saved"
    with scenarios {
  with_shoot(() => {
    scan_photos()
    staff.save("mask.tif", "retouched")
    staff.remove("vases/IMG_3.tif")
    scan_photos()
    saved = codec.from_base64(older_ledger.replace("\n", "")) else panic("it isn't base64")
    staff.in_photos(photos => photos.save(staff.in_store("ledger"), saved))
    staff.make_store_older()

    staff.move_in("vases/IMG_1.tif", "card 1", Clock.now() - 5s)
    staff.save("vases/IMG_2.tif", "retouched")
    wait(1h)
    scan_photos()
    expect printed("show photos 1")[1..] == ["deleted: vases/IMG_3.tif (5 B)"]
    expect printed("show photos 2")[1..] == ["deleted: vases/IMG_1.tif (5 B)"]
    expect leftover_paths().sorted() == ["mask.tif", "vases/IMG_2.tif"]
    expect run_command("status photos").stdout.contains("of 10.0 GiB used")
  })
}
