// Deletions that come while the ledger is hard to write.
import server/scenarios { CommandResult, main_host, run_command, wait }
import ./scenes { printed, while_watching_shoot }
import ./staff

const warning = "recent changes aren't recorded yet\n"

fn expect_all_well() {
  for command in ["list", "status"] {
    outcome = run_command("{command} photos")
    expect (outcome.exit_code, outcome.stderr) == (0, "")
  }
}

test "while no write works, list and status say that changes aren't recorded" with scenarios {
  while_watching_shoot(() => {
    usual_status = run_command("status photos").stdout
    main_host().edit_disk(disk => { disk.fullness = :full })
    staff.remove("vases")
    wait(5s)
    expect run_command("list photos") == CommandResult { exit_code: 1, stderr: warning }
    expect run_command("status photos")
      == CommandResult { exit_code: 1, stdout: usual_status, stderr: warning }

    main_host().edit_disk(disk => { disk.fullness = :not_full })
    wait(2m)
    expect printed("list photos") == ["1 3 files deleted from vases (15 B)"]
    expect_all_well()
  })
}
