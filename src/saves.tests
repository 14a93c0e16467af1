// Ordinary saves, which make leftovers and no incidents.
import server/scenarios { CommandResult, run_command, wait }
import ./scenes {
  expect_first_photograph_saved, in_2020, leftover_paths, printed, while_watching,
  while_watching_shoot,
}
import ./staff { Prelude, Prelude }

fn save_mask(prelude: Prelude) {
  prelude.befall("mask.tif")
  wait(300ms)
  staff.save("mask.tif", "retouched")
  wait(300ms)
  staff.remove("aside")
}

test "no style of saving makes an incident, and nor does renaming a folder" with scenarios {
  style = each(staff.preludes("aside"))
  while_watching(() => {
    for _ in 0..8 { save_mask(style) }
    staff.move("vases", "pots")
    wait(5s)
    expect printed("list photos") == ["no incidents"]
  })
}

test "a save makes no incident, even if it's judged in the middle of the next one" with scenarios {
  (style, next_style) = (each(staff.preludes("aside")), each(staff.preludes("aside")))
  pause = 200ms * each(4..=9)
  while_watching(() => {
    save_mask(style)
    wait(pause)
    for _ in 0..5 { save_mask(next_style) }
    wait(5s)
    expect printed("list photos") == ["no incidents"] and leftover_paths().size == 6
  })
}

test "a save that keeps the photograph's date makes no incident" with scenarios {
  while_watching_shoot(() => {
    staff.copy_in("vases/tagged", "tagged", in_2020)
    staff.move("vases/tagged", "vases/IMG_1.tif")
    wait(5s)
    expect_first_photograph_saved()
  })
}

test "saves that keep a backup make no incident, even if the new version is written to later"
    with scenarios {
  while_watching_shoot(() => {
    for number in 1..=3 {
      staff.move("vases/IMG_1.tif", "vases/IMG_1.tif~")
      staff.create("vases/IMG_1.tif", "version {number}")
      wait(10m)
      staff.set_date("vases/IMG_1.tif", Clock.now())
      wait(10m)
    }

    staff.remove("vases/IMG_1.tif~")
    wait(5s)
    expect printed("list photos") == ["no incidents"] and leftover_paths().size == 3
  })
}

test "a leftover can be recovered beside the new version" with scenarios {
  while_watching(() => {
    save_mask(:moved_to("aside"))
    wait(5s)
    expect printed("leftovers photos") == ["1 mask.tif (4 B)"]
    expect run_command("recover photos 2")
      == CommandResult { exit_code: 1, stderr: "safetynet: no leftover 2 is held\n" }
    expect printed("recover photos 1") == ["restored mask.tif as mask (restored).tif"]
    expect staff.contents("mask (restored).tif") == "mask"
      and staff.contents("mask.tif") == "retouched"
    expect printed("leftovers photos") == ["no leftovers"]
  })
}
