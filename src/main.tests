// These tests run the real main on a simulated machine.
import file_details
import server/scenarios { CommandResult, run_command }
import ./staff

fn with_photos(scene: fn()) {
  scenarios.run(main, autostart: false, () => {
    staff.create("mask.tif", "mask")
    staff.create("vases/back.tif", "back")
    staff.create("vases/front.tif", "front")
    scene()
  })
}

fn scan_photos() { expect run_command("scan photos").exit_code == 0 }

test "each file gets one spare, however many names it has and however often it's seen"
    with scenarios {
  with_photos(() => {
    staff.link("mask.tif", "vases/mask.tif")
    scan_photos()
    scan_photos()
    expect staff.spare_count() == 3
    expect staff.name_count("mask.tif") == 3 and staff.name_count("vases/back.tif") == 2
  })
}

test "a second spare that a crash left is removed" with scenarios {
  with_photos(() => {
    scan_photos()
    staff.link("mask.tif", ".safetynet/spares/10")
    scan_photos()
    expect staff.name_count("mask.tif") == 2
  })
}

test "the store is private, and one that another user planted is refused" with scenarios {
  with_photos(() => {
    scan_photos()
    expect staff.in_photos(photos => file_details.metadata_in(photos, ".safetynet")?.mode) == 0o700
    staff.in_photos(photos => file_details.set_metadata(photos, ".safetynet", user: 1234))
    expect run_command("scan photos") == CommandResult {
      exit_code: 1,
      stderr: "safetynet: \"photos/.safetynet\" belongs to another user\n",
    }
  })
}
