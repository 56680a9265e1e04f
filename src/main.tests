// The command line. The other tests that run the real main are in end_to_end/.
import server/scenarios { CommandResult, read_file_bytes, run_command }
import ./end_to_end/runs { ask, with_floor, with_no_plan }

test "a wrong command line exits with 2, and a missing or existing plan with 3" with scenarios {
  with_floor(() => {
    for command in ["add-floor g 0 1", "add-floor g 1 2147483648", "add-floor 'a b' 1 1", "x"] {
      expect run_command("plan {command}").exit_code == 2
    }

    expect run_command("other floors").exit_code == 3
    expect run_command("other add-floor g 1 1").exit_code == 3
    expect run_command("plan create").exit_code == 3
    expect ask("floors") == "f 20 10\n"
  })
}

test "a plan is the same however its folder is spelled" with scenarios {
  folder = each("plan/", "./plan", "plan/.", "plan/./", "./plan/./.", "plan//.")
  with_no_plan(() => {
    expect run_command("{folder} create") == CommandResult {}
    expect run_command("{folder} add-floor f 20 10") == CommandResult {}
    expect run_command("{folder} floors") == CommandResult { stdout: "f 20 10\n" }
    expect ask("floors") == "f 20 10\n"
  })
}

test "--keep-going is only for a batch" with scenarios {
  with_floor(() => {
    for command in ["other create", "plan floors", "plan remove-floor f"] {
      expect run_command("{command} --keep-going").exit_code == 2
    }

    expect ask("floors") == "f 20 10\n" and read_file_bytes("other/pages") is none
  })
}
