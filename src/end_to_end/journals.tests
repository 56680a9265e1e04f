// Which journals are finished, and which are strays.
import random
import server/scenarios {
  CommandResult, read_file_bytes, remove_file, run_command, set_disk_fault, write_file,
}
import ../page
import ./runs { ask, expect_refusal, plan_file, tell, with_busy_floor, with_no_plan }

// Makes a change on a disk that fails once the journal is saved, and returns that journal.
pub fn leave_journal(command: Str) -> List<u8> {
  set_disk_fault(:error_after(2), checks_next_run: false)
  result = run_command("plan {command}")
  set_disk_fault(:ok)
  expect result.exit_code == 0 and result.stderr.contains("stays in the journal")
  plan_file("journal")
}

// Expects queries and changes to refuse the plan's journal, and to leave its files as they are.
pub fn expect_stray() {
  files = (plan_file("pages"), plan_file("journal"))
  refused = CommandResult {
    exit_code: 3,
    stderr: "floorspace: the journal doesn't belong to these pages; "
      + "if they're a backup, move the journal away\n",
  }

  for command in ["tiles f", "check", "add-floor new 1 1", "batch"] {
    expect run_command("plan {command}") == refused
  }

  expect (plan_file("pages"), plan_file("journal")) == files
}

// A journal is finished as the plan is opened for a change, even one that's then refused.
pub fn finish_journal() {
  expect_refusal("remove f nobody", "the floor has no suite nobody")
  expect read_file_bytes("plan/journal") is none
}

// Returns what a crash may leave of a change. Each page that it writes is old, new, part of each,
// or spoiled, and the file may end anywhere in what it adds.
pub fn partly_written(before: [u8], after: [u8], edit rng: random.Rng) -> List<u8> {
  var bytes = copy before
  bytes.grow_to(after.size, 0)
  for start in 0..after.size by page.page_size {
    end = start + page.page_size
    if bytes[start..end] == after[start..end] { continue }

    written = start + [0, page.page_size, 512 * rng.below(8)][rng.below(3)]
    bytes[start..written].copy_from(after[start..written])
    if rng.below(4) == 0 { bytes[start + rng.below(page.page_size)] ^= 0xff }
  }

  bytes.truncate(before.size + rng.below(after.size - before.size + 1))
  bytes
}

// A plan's file at some time, with what it lists, and the change that made it from an earlier one.
data Version { pages: List<u8>, listing: Text, parent: Int? = none, journal: List<u8> = [] }

fn listing() -> Text {
  result = run_command("plan batch", input: "floors\ntiles f\ntiles g\ncheck\n")
  expect result.exit_code == 0
  result.stdout
}

// Starts a plan with two floors, whose tiles are mostly on different pages.
fn first_version() -> Version {
  tell("create")
  for floor in ["f", "g"] {
    adds = List.filled_by(40, n => "add {floor} s{n} {n % 10 * 2} {n / 10 * 2} 1 1\n").join("")
    expect run_command("plan batch", input: "add-floor {floor} 20 10\n{adds}") == CommandResult {}
  }

  Version { pages: plan_file("pages"), listing: listing() }
}

// Makes a random change to a copy of an earlier version. A floor's long name makes the file grow.
fn next_version(versions: [Version], edit rng: random.Rng) -> Version {
  parent = rng.below(versions.size)
  write_file("plan/pages", versions[parent].pages)

  (floor, n) = (["f", "g"][rng.below(2)], rng.below(40))
  journal = leave_journal(
    if rng.below(4) == 0 {
      "add-floor {"x".repeat(4000)}{versions.size} 1 1"
    } else {
      "redraw {floor} s{n} {n % 10 * 2} {n / 10 * 2} {1 + rng.below(2)} {1 + rng.below(2)}"
    }
  )

  finish_journal()
  Version { pages: plan_file("pages"), listing: listing(), parent, journal }
}

test "a backup that's restored beside a journal is refused, until that's moved away"
    with scenarios {
  with_busy_floor(() => {
    (backup, listed) = (plan_file("pages"), ask("tiles f"))
    tell("redraw f s0 19 0 1 10")
    _ = leave_journal("redraw f s49 1 9 2 1")

    write_file("plan/pages", backup)
    expect_stray()

    remove_file("plan/journal")
    expect ask("tiles f") == listed
    tell("remove f s0")
    expect ask("check").starts_with("ok: floors 1, suites 49, ")
  })
}

test "a journal is finished beside its own pages, however torn, and refused beside any others" (
  seed: u64,
) with scenarios {
  set_time_limit(120s)
  with_no_plan(() => {
    var rng = random.new(seed), versions: List<Version> = [first_version()]
    remove_file("plan/pages")
    versions.push(first_version())
    for _ in 0..5 { versions.push(next_version(versions, edit rng)) }

    chosen = 2 + rng.below(5)
    changed = versions[chosen]
    parent = changed.parent else panic("only the first two have none")
    write_file("plan/journal", changed.journal)
    for index, other in versions {
      if index == chosen or index == parent { continue }
      write_file("plan/pages", other.pages)
      expect_stray()
    }

    before = versions[parent].pages
    torn = List.filled_by(3, _ => partly_written(before, changed.pages, edit rng))
    for pages in torn + [before, changed.pages] {
      write_file("plan/pages", pages)
      write_file("plan/journal", changed.journal)
      expect listing() == changed.listing
      finish_journal()
      expect plan_file("pages") == changed.pages
    }
  })
}
