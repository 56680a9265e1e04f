// The command line. The other tests that run the real main are in end_to_end/.
import server/scenarios { CommandResult, read_file_bytes, run_command }
import ./end_to_end/runs { ask, tell, with_floor, with_no_plan, with_plan }

test "a wrong command line exits with 2, and a missing or existing plan with 3" with scenarios {
  with_floor(() => {
    for command in ["add-floor g 0 1", "add-floor g 1 2147483648", "add-floor 'a b' 1 1", "x"] {
      expect run_command("plan {command}").exit_code == 2
    }

    expect run_command("other floors") == CommandResult {
      exit_code: 3,
      stderr: "floorspace: there's no plan in that folder; make one with create\n",
    }

    expect run_command("other add-floor g 1 1").exit_code == 3
    again = run_command("plan create")
    expect again.exit_code == 3 and again.stderr.contains("exists")
    expect ask("floors") == "f 20 10\n"
  })
}

test "a plan is the same however its folder is spelled" with scenarios {
  folder = each("plan/", "./plan", "plan/.", "plan/./", "./plan/./.", "plan//.")
  with_no_plan(() => {
    expect run_command("{folder} create") == CommandResult {}
    expect run_command("{folder} add-floor f 20 10") == CommandResult {}
    expect run_command("{folder} floors") == CommandResult { stdout: "f 20 10\n" }
    expect ask("floors") == "f 20 10\n"
  })
}

test "--keep-going is only for a batch" with scenarios {
  with_floor(() => {
    for command in ["other create", "plan floors", "plan remove-floor f"] {
      expect run_command("{command} --keep-going").exit_code == 2
    }

    expect ask("floors") == "f 20 10\n" and read_file_bytes("other/pages") is none
  })
}

test "a name that begins with a dash has to follow --, unless it can't be an option"
    with scenarios {
  with_plan(() => {
    for name in ["-1", "-1a", "-.5", "-"] { tell("add-floor {name} 20 12") }
    expect run_command("plan add-floor -a 20 12").exit_code == 2
    tell("add-floor -- -a 20 12")
    expect ask("floors") == "- 20 12\n-.5 20 12\n-1 20 12\n-1a 20 12\n-a 20 12\n"
  })
}
