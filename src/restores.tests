// Restores, and those that meet other people's changes, names that clash, and failures.
import file_details
import sim
import server/scenarios { CommandResult, check_concurrent, power_loss, run_command, wait }
import ./scenes {
  are_vases_back, leftover_paths, printed, restore_everything, scan_photos, start_watcher, stop,
  watch_changes, while_watching, with_collection, with_photos, with_vases_deleted,
}
import ./staff

test "an incident is restored whole, and its files are protected again" with scenarios {
  with_vases_deleted(() => {
    expect printed("restore photos 1") == ["restored vases/back.tif", "restored vases/front.tif"]
    power_loss()
    expect are_vases_back() and printed("list photos") == ["no incidents"]

    staff.remove("vases/back.tif")
    expect printed("restore photos 1") == ["restored vases/back.tif"]
  })
}

test "a file whose name is taken is restored beside it" with scenarios {
  with_vases_deleted(() => {
    staff.create("vases/back.tif", "new")
    staff.create("vases/back (restored).tif/a", "in a folder")
    expect printed("restore photos 1")[0]
      == "restored vases/back.tif as vases/back (restored 2).tif"
    expect staff.contents("vases/back.tif") == "new"
    expect staff.contents("vases/back (restored 2).tif") == "back"
  })
}

test "a file or a link in the place of a folder is left alone" with scenarios {
  with_vases_deleted(() => {
    staff.create("other/a", "")
    if each(true, false) {
      staff.create("vases", "a file")
    } else {
      staff.in_photos(photos => file_details.make_symlink_below(photos, "vases", "other"))
    }

    expect printed("restore photos 1")[0] == "restored vases/back.tif as vases (restored)/back.tif"
    expect staff.contents("other/back.tif") is none
  })
}

test "a file with two names isn't deleted until both are, and gets both back" with scenarios {
  while_watching(() => {
    staff.link("mask.tif", "vases/mask.tif")
    wait(1m)
    staff.remove("mask.tif")
    wait(10s)
    expect printed("list photos") == ["no incidents"]
    staff.remove("vases/mask.tif")
    wait(5s)
    expect printed("restore photos 1") == ["restored vases/mask.tif", "restored mask.tif"]
  })
}

test "a file that was moved by a link and a removal doesn't get its old name back" with scenarios {
  while_watching(() => {
    staff.link("mask.tif", "vases/mask.tif")
    wait(1s)
    staff.remove("mask.tif")
    wait(1s)
    staff.remove("vases/mask.tif")
    wait(5s)
    expect printed("restore photos 1") == ["restored vases/mask.tif"]
  })
}

test "a file that's saved at any point in a restore isn't overwritten" with scenarios {
  with_vases_deleted(() => {
    operation = each(1..=200)
    (outcome, was_private) = sim.pause_at_file_operation(
      operation,
      1m,
      () => run_command("restore photos 1"),
      _ => {
        staff.save("vases/back.tif", "new")
        staff.mode_of("vases") == 0o700
      },
    )

    if operation == 200 { expect was_private is none }  // So no operation was left out.

    // A new folder that has a file in it before it's opened to others may be someone else's.
    doubt =
      "safetynet: couldn't give vases its old owner and mode: it has changed since it was read\n"
    expect outcome.exit_code == if was_private == true and outcome.stderr == doubt { 1 } else { 0 }
    expect staff.contents("vases/front.tif") == "front"
    expect staff.contents("vases/back.tif") == if was_private is none { "back" } else { "new" }
  })
}

test "a restore goes on past a file that it can't place, and can be finished later" with scenarios {
  with_photos(() => {
    scan_photos()
    for path in ["vases/back.tif", "mask.tif"] { staff.remove(path) }
    scan_photos()
    staff.set_mode("vases", 0o500)
    expect run_command("restore photos 1") == CommandResult {
      exit_code: 1,
      stdout: "restored mask.tif\n",
      stderr: "safetynet: couldn't restore vases/back.tif: access is denied\n",
    }

    staff.set_mode("vases", 0o700)
    expect printed("restore photos 1") == ["restored vases/back.tif"]
  })
}

test "a restore beside another command acts as if one ran after the other" with scenarios {
  set_time_limit(120s)
  other = each("restore photos 1", "list photos", "scan photos")
  with_vases_deleted(() => check_concurrent("restore photos 1", other, reads: ["list photos"]))
}

test "whatever stops a restore, running it again brings each file back once" with scenarios {
  with_vases_deleted(() => {
    _ = simulate(() => run_command("restore photos 1"))
    _ = run_command("restore photos 1")
    expect are_vases_back()
    expect staff.name_count("vases/back.tif") == 2 and staff.name_count("vases/front.tif") == 2
  })
}

table Place | path: Str {
  top       | "mask.tif"
  back      | "vases/back.tif"
  front     | "vases/front.tif"
}

type Step = save(Place) | move(Place, Place) | remove(Place) | remove_vases | power_cut

test "restoring every incident brings back just what was deleted" (steps: [Step; 6])
    with scenarios {
  with_photos(() => {
    var present: Map<Place, Text> =
      Map.of_pairs([(:top, "mask"), (:back, "back"), (:front, "front")])
    var deleted = List<Text>(), process = start_watcher()
    for number, step in steps {
      var destroyed = List<Place>(), arrival: (Place, Text)? = none
      match step {
        :save(place) => {
          staff.save(place.path, "version {number}")
          arrival = (place, "version {number}")
        }
        :move(source, target) => if source != target and present.swap_remove(source) is some(text) {
          staff.in_photos(photos => photos.make_folders("vases"))
          staff.move(source.path, target.path)
          (destroyed, arrival) = ([target], (target, text))
        }
        :remove(place) => if present.has(place) {
          staff.remove(place.path)
          destroyed = [place]
        }
        :remove_vases => {
          staff.remove("vases")
          destroyed = [:back, :front]
        }
        :power_cut => {
          power_loss()
          process = start_watcher()
        }
      }

      for place in destroyed {
        if present.swap_remove(place) is some(text) { deleted.push(text) }
      }

      if arrival is some((place, text)) { present[place] = text }
      wait(2m)
    }

    restore_everything()
    for place, text in present { expect staff.contents(place.path) == text }
    expect staff.all_contents().sorted() == (present.values() + deleted).sorted()
    stop(process)
  })
}

test "a second name doesn't take the path of a file that had it later" with scenarios {
  while_watching(() => {
    staff.link("mask.tif", "poster.tif")
    wait(1m)
    staff.move("vases/back.tif", "poster.tif")
    wait(5s)
    for path in ["mask.tif", "poster.tif"] { staff.remove(path) }
    wait(5s)
    expect printed("restore photos 1") == ["restored mask.tif", "restored poster.tif"]
    expect staff.contents("poster.tif") == "back"
  })
}

test "a second name that has been taken is left out" with scenarios {
  with_photos(() => {
    staff.link("mask.tif", "poster.tif")
    scan_photos()
    for path in ["mask.tif", "poster.tif"] { staff.remove(path) }
    scan_photos()
    staff.create("mask.tif", "new")
    expect printed("restore photos 1") == ["restored poster.tif"]
    expect staff.contents("mask.tif") == "new"
  })
}

test "a recovered leftover outlasts a power cut" with scenarios {
  with_photos(() => {
    scan_photos()
    staff.save("mask.tif", "retouched")
    scan_photos()
    expect printed("recover photos 1").size == 1
    power_loss()
    expect staff.contents("mask (restored).tif") == "mask"
  })
}

test "a name that was moved stays gone, though another was removed long before" with scenarios {
  while_watching(() => {
    staff.link("mask.tif", "poster.tif")
    wait(1h)
    staff.remove("poster.tif")
    wait(1h)
    move_mask_by_a_link_and_delete_it()
    expect printed("restore photos 1") == ["restored vases/mask.tif"]
  })
}

fn move_mask_by_a_link_and_delete_it() {
  staff.link("mask.tif", "vases/mask.tif")
  for path in ["mask.tif", "vases/mask.tif"] {
    wait(1s)
    staff.remove(path)
  }

  wait(5s)
}

test "whenever a second name went, it comes back just if that was in the last minute"
    with scenarios {
  pause = each(15s, 30s, 55s, 65s, 24h)
  while_watching(() => {
    staff.link("mask.tif", "poster.tif")
    wait(1m)
    staff.remove("poster.tif")
    wait(pause)
    move_mask_by_a_link_and_delete_it()
    _ = printed("restore photos 1")
    expect staff.contents("mask.tif") is none
    expect (staff.contents("poster.tif") is not none) == (pause < 1m)
  })
}

test "a recovered leftover gets back a second name that was removed before the save"
    with scenarios {
  with_collection(() => {
    staff.link("mask.tif", "vases/m.tif")
    watch_changes(:promptly, () => {
      staff.remove("mask.tif")
      wait(5s)
      staff.save("vases/m.tif", "nask!")
    })

    expect printed("list photos") == ["no incidents"] and leftover_paths() == ["vases/m.tif"]
    expect printed("recover photos --only m.tif")
      == ["restored vases/m.tif as vases/m (restored).tif", "restored mask.tif"]
  })
}
