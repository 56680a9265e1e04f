// Kills, power cuts, failing disks and commands that run at the same time.
import server/scenarios {
  CommandResult, check_all_or_nothing, check_concurrent, read_file_bytes, run_command,
  set_disk_fault, write_file,
}
import ../page
import ./runs { keep_going, plan_file, skipping, with_busy_floor, with_no_plan }

const whole_state: List<Text> = ["plan floors", "plan tiles f", "plan check"]

table Edit  | arguments: Str {
  add       | "plan add f hall 1 0 1 10"
  rival     | "plan add f rival 0 5 20 1"
  corridor  | "plan add-corridor f hall 1 0 1 10"
  remove    | "plan remove f s22"
  redraw    | "plan redraw f s0 19 0 1 10"
  add_floor | "plan add-floor g 5 5"
}

const some_bad_lines = "remove f s22\nredraw f s0 0 0 3 3\nbatch\nadd f hall 1 0 1 10\n"

const their_reasons: List<Text> = [
  "line 2: that would overlap suite s1 2 0 1 1",
  "line 3: that can't be in a batch",
]

test "whatever fails, an edit is all there or not there at all" with scenarios {
  set_time_limit(120s)
  with_busy_floor(() => check_all_or_nothing(each(Edit.all).arguments, reads: whole_state))
}

test "whatever fails, a batch that grows the file is all there or not there at all" with scenarios {
  adds = List.filled_by(40, n => "add f t{n} {n % 10 * 2 + 1} {n / 10 * 2 + 1} 1 1\n").join("")
  with_busy_floor(() => check_all_or_nothing("plan batch", input: adds, reads: whole_state))
}

test "whatever fails, a new plan is whole or isn't there" with scenarios {
  with_no_plan(() => check_all_or_nothing("plan create", reads: ["plan check"]))
}

test "whatever fails, a batch's good lines are all there or not there at all" with scenarios {
  set_time_limit(120s)
  with_busy_floor(() => {
    check_all_or_nothing("plan batch --keep-going", input: some_bad_lines, reads: whole_state)
  })
}

test "an edit and another command at once act as if one ran after the other" with scenarios {
  one = each(Edit.add, Edit.remove).arguments
  other = each(Edit.rival.arguments, Edit.remove.arguments, "plan tiles f", "plan summary")
  (first, second) = each((one, other), (other, one))
  with_busy_floor(() => check_concurrent(first, second, reads: whole_state))
}

test "a batch that keeps going and another command at once act as if one ran after the other"
    with scenarios {
  other = each(Edit.rival.arguments, Edit.remove.arguments, "plan tiles f")
  with_busy_floor(() => {
    check_concurrent(
      "plan batch --keep-going",
      other,
      reads: whole_state,
      first_input: some_bad_lines,
    )
  })
}

test "a missing plan, a failed disk and damage exit with 3, and aren't skipped" with scenarios {
  with_busy_floor(() => {
    expect run_command("other batch --keep-going", input: "batch\n") == CommandResult {
      exit_code: 3,
      stderr: "floorspace: there's no plan in that folder; make one with create\n",
    }

    var saved = plan_file("pages")
    set_disk_fault(:full, checks_next_run: false)
    failed = keep_going(some_bad_lines)
    set_disk_fault(:ok)
    expect failed.exit_code == 3 and failed.stderr.starts_with(skipping(their_reasons).stderr)
    expect plan_file("pages") == saved

    saved[page.page_size] ^= 1
    write_file("plan/pages", saved)
    messages: List<Text> = [
      "line 1: there's no floor g",
      "the plan is damaged: page 1 isn't intact",
    ]

    expect keep_going("tiles g\nadd-floor g 1 1\nfloors\ntiles f\nbatch\n")
      == CommandResult { ..skipping(messages), exit_code: 3 }
    expect plan_file("pages") == saved and read_file_bytes("plan/journal") is none
  })
}
