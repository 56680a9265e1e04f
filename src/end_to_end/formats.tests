// Plans and journals that earlier builds saved.
import random
import server/scenarios { write_file }
import ./journals { expect_stray, finish_journal, leave_journal, partly_written }
import ./runs { ask, plan_file, tell, with_files }

// The file was saved when format 1 was new. It mustn't be made again to get this to pass.
const format_1: [u8] = embed "../../test/format-1.pages"

// A build that wrote format 1 left these, with none of `redraw f s0 0 0 2 2` written. The plan is
// the one that journals.tests starts from. They mustn't be made again either.
const unfinished_pages: [u8] = embed "../../test/unfinished-1.pages"
const unfinished_journal: [u8] = embed "../../test/unfinished-1.journal"

// A build that wrote format 2 left these, with none of `redraw h s39 18 6 2 2` written. The floors
// f, g and h have 40 suites each. They mustn't be made again either.
const format_2_pages: [u8] = embed "../../test/unfinished-2.pages"
const format_2_journal: [u8] = embed "../../test/unfinished-2.journal"

// Runs a test on the format 1 plan, with its change finished.
fn with_old_plan(scene: fn()) {
  files = [("plan/pages", unfinished_pages), ("plan/journal", unfinished_journal)]
  with_files(files, () => {
    finish_journal()
    scene()
  })
}

test "a plan that was saved in format 1 can still be read and changed" with scenarios {
  with_files([("plan/pages", format_1)], () => {
    expect ask("floors") == "f 20 10\ng 3 3\n"
    expect ask("at f 19 9") == "suite a-name-that-takes-more-than-one-record 12 4 8 6\n"
    tell("remove f a")
    expect ask("check") == "ok: floors 2, suites 1, strips 3\n"
  })
}

test "a journal that was saved in format 1 is still finished, however its pages were torn" (
  seed: u64,
) with scenarios {
  with_old_plan(() => {
    var rng = random.new(seed)
    after = plan_file("pages")
    write_file("plan/pages", partly_written(unfinished_pages, after, edit rng))
    write_file("plan/journal", unfinished_journal)

    expect ask("at f 1 1") == "suite s0 0 0 2 2\n"
    finish_journal()
    expect plan_file("pages") == after
    expect ask("check") == "ok: floors 2, suites 80, strips 87\n"
  })
}

test "a journal in format 1 is a stray beside pages that have been changed since" with scenarios {
  with_old_plan(() => {
    tell("remove g s39")
    write_file("plan/journal", unfinished_journal)
    expect_stray()
  })
}

test "the first change to a plan in format 1 is finished beside just its own pages" (seed: u64)
    with scenarios {
  with_old_plan(() => {
    var rng = random.new(seed)
    before = plan_file("pages")
    journal = leave_journal("remove f s1")
    finish_journal()
    after = plan_file("pages")

    write_file("plan/journal", journal)
    for other in [unfinished_pages, format_1] {
      write_file("plan/pages", other)
      expect_stray()
    }

    write_file("plan/pages", partly_written(before, after, edit rng))
    finish_journal()
    expect plan_file("pages") == after
  })
}

test "a plan and a journal that were saved in format 2 still open, however they were torn" (
  seed: u64,
) with scenarios {
  files = [("plan/pages", format_2_pages), ("plan/journal", format_2_journal)]
  with_files(files, () => {
    var rng = random.new(seed)
    finish_journal()
    after = plan_file("pages")
    write_file("plan/pages", partly_written(format_2_pages, after, edit rng))
    write_file("plan/journal", format_2_journal)

    expect ask("at h 19 7") == "suite s39 18 6 2 2\n"
    finish_journal()
    expect plan_file("pages") == after
    tell("remove h s39")
    expect ask("check") == "ok: floors 3, suites 119, strips 131\n"
  })
}

// Earlier builds refuse a format that's later than theirs, before they read any tile.
test "any change moves a plan to format 3, and a query doesn't" with scenarios {
  verb = each("add", "add-corridor", "add-core")
  with_files([("plan/pages", format_2_pages)], () => {
    expect ask("at f 0 0") == "suite s0 0 0 1 1\n" and plan_file("pages").le32(4) == 2
    tell("{verb} f new 1 0 1 1")
    expect ask("at f 0 0") == "suite s0 0 0 1 1\n" and plan_file("pages").le32(4) == 3
  })
}
