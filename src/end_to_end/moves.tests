// A PLAN that moves while a command runs, and files that are links.
import file_details
import io
import sim
import server/scenarios { CommandResult, main_host, read_file_bytes, run_command, set_disk_fault }
import ./runs { with_no_plan }

// The ways in which PLAN can stop leading to a/plan and lead to b/plan, and where a/plan is then.
table Move   | path: Str   | first_plan: Str | second_plan: Str {
  link       | "current"   | "a/plan"        | "b/plan"
  link_above | "site/plan" | "a/plan"        | "b/plan"
  swap       | "a/plan"    | "b/plan"        | "a/plan"
}

fn point(link: Path, target: Path) {
  io.remove(link)
  file_details.make_symlink(target, link)
}

fn Move.make(self) {
  main_host().run_function(() => match self {
    :link => point("current", "b/plan")
    :link_above => point("site", "b")
    :swap => expect io.swap("a/plan", "b/plan")
  })
}

// A plan's two files.
data Files { pages: List<u8>?, journal: List<u8>? }

fn files_in(folder: Str) -> Files {
  Files { pages: read_file_bytes("{folder}/pages"), journal: read_file_bytes("{folder}/journal") }
}

// Makes a plan whose one floor has this name, and leaves that change in its journal if asked to.
fn make_plan(folder: Str, floor: Str, has_journal: Bool) {
  expect run_command("{folder} create") == CommandResult {}
  if has_journal { set_disk_fault(:error_after(2), checks_next_run: false) }
  expect run_command("{folder} add-floor {floor} 5 5").exit_code == 0
  set_disk_fault(:ok)
  expect (files_in(folder).journal is not none) == has_journal
}

// More file operations than any of these commands makes.
const most_operations = 45

test "whenever PLAN moves, a command answers from one plan, and leaves the other's files alone"
    with scenarios {
  set_time_limit(120s)
  (move, has_journals, is_change) = (each(Move.all), each(false, true), each(false, true))
  operation = each(1..=most_operations)
  with_no_plan(() => {
    make_plan("a/plan", "first", has_journals)
    make_plan("b/plan", "second", has_journals)
    main_host().run_function(() => {
      point("current", "a/plan")
      point("site", "a")
    })

    (first, second) = (files_in("a/plan"), files_in("b/plan"))
    input = if is_change { "floors\nadd-floor third 5 5\n" } else { "floors\n" }
    (result, moved) = sim.pause_at_file_operation(
      operation,
      1m,
      () => run_command("{move.path} batch", input: input),
      _ => move.make(),
    )

    if operation == most_operations { expect moved is none }
    if moved is none { move.make() }

    // The command opens the second plan only if the move comes before all that it does.
    (name, opened, other, untouched) = if operation == 1 {
      ("second", move.second_plan, move.first_plan, first)
    } else {
      ("first", move.first_plan, move.second_plan, second)
    }

    expect result == CommandResult { stdout: "{name} 5 5\n" }
    expect files_in(other) == untouched
    expect run_command("{opened} floors") == CommandResult {
      stdout: if is_change { "{name} 5 5\nthird 5 5\n" } else { "{name} 5 5\n" },
    }
  })
}

test "a plan's pages or journal is refused if it's a link" with scenarios {
  name = each("pages", "journal")
  with_no_plan(() => {
    make_plan("plan", "f", has_journal: true)
    make_plan("other", "g", has_journal: true)
    main_host().run_function(() => if name == "pages" {
      point("plan/pages", "../other/pages")
    } else {
      point("plan/journal", "../other/journal")
    })

    before = files_in("other")
    for command in ["floors", "add-floor h 1 1"] {
      expect run_command("plan {command}") == CommandResult {
        exit_code: 3,
        stderr: "floorspace: \"plan/{name}\": it's a symbolic link, which isn't followed\n",
      }
    }

    expect files_in("other") == before
  })
}
