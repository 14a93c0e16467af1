// Which budget applies.
import server/scenarios { run_command, start_command }
import ./scenes { printed, scan_photos, with_shoot }
import ./staff

// Incident 1 is the deletion of three files.
fn with_budget(options: Str, scene: fn()) {
  with_shoot(() => {
    scan_photos(options)
    staff.remove("vases")
    scan_photos()
    scene()
  })
}

fn status_lines() -> List<Text> {
  run_command("status photos").stdout.lines().map(line => copy line)
}

test "the budget outlasts a damaged ledger" with scenarios {
  with_budget("--budget 50G", () => {
    ledger = staff.in_store("ledger")
    staff.in_photos(photos => photos.open_to_write(ledger).resize(40))
    advice = run_command("list photos").stderr
    expect advice.contains("Move it away and scan") and advice.contains("photos/{ledger}")
    staff.beside_photos(top => top.rename("photos/{ledger}", "ledger"))
    scan_photos()
    expect status_lines()[3..]
      == ["deletions: 3 files (12.0 KiB)", "budget: 12.0 KiB of 50.0 GiB used"]
  })
}

const warning = "the budget isn't known, so nothing is dropped for it until you give --budget\n"

table Given | option: Str    | shown: Str {
  nothing   | ""             | ""
  small     | "--budget 1G"  | "1.0 GiB"
  large     | "--budget 50G" | "50.0 GiB"
}

// What becomes of the store's files other than the ledger and the spares.
type Mishap = no_mishap | removed | damaged | older_release

data Round { loses_ledger: Bool, mishap: Mishap, given: Given }

fn Mishap.befall(self) {
  for name in staff.names_in(staff.in_store("")) {
    if name is "ledger" | "spares" { continue }
    path = staff.in_store(name)
    if self is :removed { staff.remove(path) }
    if self is :damaged and name != "dismissed" {
      staff.in_photos(photos => photos.save(path, "1"))
    }
  }

  if self is :older_release { staff.make_store_older() }
}

test "whatever the store loses, its budget is the last that was given, or is said to be unknown" (
  rounds: [Round; 5],
) with scenarios {
  with_budget("", () => {
    var budget: Str? = "10.0 GiB"
    for round in rounds {
      if round.loses_ledger { staff.remove(staff.in_store("ledger")) }
      round.mishap.befall()
      if round.loses_ledger and round.mishap is not :no_mishap { budget = none }
      if round.given is not :nothing { budget = round.given.shown }

      scan = run_command("scan photos {round.given.option}")
      expect scan.exit_code == 0 and scan.stderr.contains(warning) == (budget is none)
      expect status_lines()[4] == match budget {
        some(size) => "budget: 12.0 KiB of {size} used"
        none => "budget: 12.0 KiB used, with no limit until one is given"
      }
    }
  })
}

test "a budget that's been replaced doesn't come back, whatever failed as it was" with scenarios {
  set_time_limit(120s)
  is_full = each(true, false)
  with_budget("--budget 12K", () => {
    if is_full { staff.fill_disk() }

    outcome = simulate(() => run_command("scan photos --budget 50G"))
    staff.clear_disk()
    if each(true, false) { staff.remove(staff.in_store("ledger")) }
    scan_photos()
    if outcome.exit_code == 0 { expect not status_lines()[4].contains("of 12.0 KiB") }
    expect status_lines()[3] == "deletions: 3 files (12.0 KiB)"
  })
}

test "a budget without a unit is refused, and changes nothing" with scenarios {
  with_budget("", () => {
    for command in ["scan", "watch"] {
      refusal = start_command("{command} photos --budget 50")
      expect refusal.wait_for_exit(5s) == 2 and refusal.stderr().contains("needs a unit")
    }

    expect printed("list photos") == ["1 3 files deleted from vases (15 B)"]
    expect status_lines()[4] == "budget: 12.0 KiB of 10.0 GiB used"
    scan_photos("--budget 50B")
    expect printed("list photos") == ["no incidents"]
  })
}

test "however its number is written, a budget is taken just if it has a unit or is 0"
    with scenarios {
  number = each("0", "00", "0.0", "1", "50", "50.0", "5e1", "53687091200")
  unit = each("", "B", "k", "M", "MiB")
  with_shoot(() => {
    is_taken = number.starts_with("0") or not unit.is_empty()
    expect run_command("scan photos --budget {number}{unit}").exit_code
      == if is_taken { 0 } else { 2 }
    expect (staff.name_count(".safetynet") is not none) == is_taken

    // This one never costs a deletion.
    scan_photos("--keep-free {number}{unit}")
  })
}

test "a store that has lost its ledger and its budget drops nothing until it's given one"
    with scenarios {
  with_budget("", () => {
    for name in ["ledger", "budget"] { staff.remove(staff.in_store(name)) }
    scan = run_command("scan photos")
    expect scan.exit_code == 0 and scan.stderr.contains(warning)
    expect status_lines()[4] == "budget: 12.0 KiB used, with no limit until one is given"
    scan_photos("--budget 8K")
    expect printed("list photos")
      == ["1 2 files deleted from unnamed files (10 B), and 1 more no longer held"]
  })
}
