// Pages that are damaged, or older than the rest.
import server/scenarios { CommandResult, run_command, write_file }
import ../page
import ./runs { ask, plan_file, tell, with_busy_floor, with_floor }

test "a damaged page is reported by every command, and isn't written over" (
  position: u16,
  flipped: u8,
) with scenarios {
  with_floor(() => {
    tell("add f a 5 2 4 3")
    expect ask("check") == "ok: floors 1, suites 1, strips 4\n"

    var saved = plan_file("pages")
    saved[Int(position) % saved.size] ^= max(flipped, 1)
    write_file("plan/pages", saved)
    for command in ["check", "tiles f", "remove f a"] {
      expect run_command("plan {command}") == CommandResult {
        exit_code: 3,
        stderr: "floorspace: the plan is damaged: page 0 isn't intact\n",
      }
    }

    expect plan_file("pages") == saved
  })
}

test "damage to any page is reported, or makes no difference to the answer" (
  position: u16,
  flipped: u8,
) with scenarios {
  with_busy_floor(() => {
    queries = [
      "tiles f", "at f 0 0", "at f 19 9", "neighbors f s22", "vacancies f", "fit f 1 10", "summary",
    ]
    answers = queries.map(query => ask(query))

    var saved = plan_file("pages")
    number = each(1, 2)
    saved[number * page.page_size + Int(position) % page.page_size] ^= max(flipped, 1)
    write_file("plan/pages", saved)

    reported = CommandResult {
      exit_code: 3,
      stderr: "floorspace: the plan is damaged: page {number} isn't intact\n",
    }

    expect run_command("plan check") == reported
    for index, query in queries {
      result = run_command("plan {query}")
      expect result == reported or result == CommandResult { stdout: answers[index] }
    }
  })
}

test "check notices a page that's been put back to an older version" with scenarios {
  with_busy_floor(() => {
    older = plan_file("pages")
    tell("add f hall 1 0 1 10")

    var saved = plan_file("pages")
    start = each(0..3) * page.page_size
    end = start + page.page_size
    expect saved[start..end] != older[start..end]
    saved[start..end].copy_from(older[start..end])
    write_file("plan/pages", saved)
    expect run_command("plan check").exit_code == 3
  })
}

test "fit reports damage if an older page leads it to a place that isn't vacant" with scenarios {
  with_busy_floor(() => {
    older = plan_file("pages")
    tell("add f hall 3 4 1 2")

    var saved = plan_file("pages")
    (start, end) = (page.page_size, 2 * page.page_size)
    saved[start..end].copy_from(older[start..end])
    write_file("plan/pages", saved)

    result = run_command("plan fit f 2 2")
    expect result.exit_code == 3 and result.stderr.starts_with("floorspace: the plan is damaged: ")
  })
}
