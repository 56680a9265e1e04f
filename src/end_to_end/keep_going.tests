// Batches that skip their bad lines.
import server/scenarios { CommandResult, run_command }
import ./runs {
  ask, cut_short, keep_going, mark, no_offer, plan_file, run_batch, skipping, tell, with_floor,
  with_plan, with_tower,
}

// Runs a test on a floor that has a corridor and a suite, drawn by a batch that had nothing to
// skip.
fn with_level_12(scene: fn()) {
  with_plan(() => {
    expect keep_going("""
      # level 12

      add-floor 12 100 60
      add-corridor 12 hall 0 25 100 5
      add 12 acme 0 0 40 25
      floors

      """)
      == CommandResult { stdout: "12 100 60\n" }
    scene()
  })
}

test "refused edits are listed, and later lines see the edits that went through" with scenarios {
  with_level_12(() => {
    expect keep_going("""
      add 12 birch 70 30 30 30
      at 12 45 10
      add 12 cobalt 30 10 20 10
      add 12 cobalt 40 0 20 25
      add 12 birch 0 30 10 10
      add 14 dune 0 0 5 5
      at 12 45 10

      """)
      == skipping(
        [
          "line 3: that would overlap suite acme 0 0 40 25",
          "line 5: the floor already has a suite birch",
          "line 6: there's no floor 14",
        ],
        stdout: "vacant 40 0 60 25\nsuite cobalt 40 0 20 25\n",
      )

    expect ask("at 12 70 30") + ask("at 12 45 10")
      == "suite birch 70 30 30 30\nsuite cobalt 40 0 20 25\n"
  })
}

test "wrong lines and refused queries are skipped too, and the rest is saved" with scenarios {
  with_level_12(() => {
    expect run_batch(["add 12 birch 70 30 30 30", "add 12 cobalt 40 0 20 25"]) == CommandResult {}
    expect keep_going("""
      add 12 dune 0 30 2O 30
      ad 12 dune 0 30 20 30
      create
      add 12 elm 20 30 20 30
      fit 12 90 50
      redraw 12 cobalt 40 0 30 25
      remove 12 dune
      fit 12 30 30

      """)
      == skipping(
        [
          "line 1: WIDTH has to be an integer",
          "line 2: unknown command ad. Did you mean add?",
          "line 3: that can't be in a batch",
          "line 5: the floor has no place of that size",
          "line 7: the floor has no suite dune",
        ],
        stdout: "40 30 30 30\n",
      )

    expect run_batch(["tiles 12", "summary", "check"]) == CommandResult {
      stdout: """
        suite acme 0 0 40 25
        suite cobalt 40 0 30 25
        vacant 70 0 30 25
        corridor hall 0 25 100 5
        vacant 0 30 20 30
        suite elm 20 30 20 30
        vacant 40 30 30 30
        suite birch 70 30 30 30
        floor 12 leased 3250 common 500 vacant 2250 stranded 0
        total leased 3250 common 500 vacant 2250 stranded 0
        ok: floors 1, suites 4, strips 3

        """,
    }
  })
}

test "a batch may skip every line, but only if it's told to keep going" with scenarios {
  with_level_12(() => {
    before = ask("tiles 12")
    expect keep_going("remove-floor 12\nadd-core 12 lifts 95 0 10 10\noffer 5000 10 4\n")
      == skipping([
        "line 1: floor 12 still has suites",
        "line 2: that goes past the edge of the floor",
        "line 3: {no_offer}",
      ])

    expect run_batch(["add 12 fir 70 0 30 25", "add 12 gum 0 0 5 5"]) == CommandResult {
      exit_code: 1,
      stderr: "floorspace: line 2: that would overlap suite acme 0 0 40 25\n",
    }

    expect run_command("plan remove 12 acme --keep-going").exit_code == 2
    expect ask("tiles 12") == before
  })
}

test "each overlap along a row is listed with its own obstacle" with scenarios {
  with_plan(() => {
    tell("add-floor 12 30 40")
    expect keep_going("""
      add-corridor 12 hall 0 20 10 20
      add 12 b 10 20 10 20
      add 12 s0 0 0 10 21
      add 12 s1 10 0 10 21
      add 12 s2 20 0 10 21
      tiles 12

      """)
      == skipping(
        [
          "line 3: that would overlap corridor hall 0 20 10 20",
          "line 4: that would overlap suite b 10 20 10 20",
        ],
        stdout: """
          vacant 0 0 20 20
          suite s2 20 0 10 21
          corridor hall 0 20 10 20
          suite b 10 20 10 20
          vacant 20 21 10 19

          """,
      )
  })
}

test "a core's redraw goes through after it has stopped a suite's" with scenarios {
  with_plan(() => {
    tell("add-floor f 20 12")
    expect keep_going("""
      add f low 10 0 3 12
      add-core f high 2 6 3 6
      add f c 0 0 2 2
      redraw f c 0 8 20 2
      redraw f high 3 5 4 7

      """)
      == skipping(["line 4: that would overlap core high 2 6 3 6"])
    expect ask("at f 1 1") + ask("at f 3 5") == "suite c 0 0 2 2\ncore high 3 5 4 7\n"
  })
}

test "a redraw that's skipped leaves its occupant where it was, for later lines and runs"
    with scenarios {
  (outline, reason) = each(
    ("45 0 5 26", "that would overlap corridor west 0 25 50 5"),
    ("90 50 11 5", "that goes past the edge of the floor"),
    ("2147483647 0 1 1", "that goes past the edge of the floor"),
  )

  with_tower(() => {
    before = ask("tiles 12")
    expect keep_going("redraw 12 lifts {outline}\ntiles 12\nadd-floor 14 5 5\n")
      == skipping(["line 1: {reason}"], stdout: before)
    expect ask("tiles 12") == before
    expect ask("check") == "ok: floors 2, suites 1, strips 5\n"
  })
}

test "a batch changes no file if none of its edits goes through" with scenarios {
  with_tower(() => {
    before = plan_file("pages")
    expect run_command(
      "plan batch --keep-going --stats",
      input: "redraw 12 acme 0 0 999 1\nfloors\n",
    )
      == skipping(
        ["pages read 1, changed 0", "line 1: that goes past the edge of the floor"],
        stdout: "12 100 60\n",
      )

    expect keep_going("") == CommandResult {}
    expect plan_file("pages") == before
  })
}

test "a batch that keeps going reads its input as any other does" with scenarios {
  with_floor(() => {
    expect keep_going("add f a 0 0 5 10\nbogus\nadd f b 5 0 4 1") == cut_short(3)
    expect keep_going(concat([mark, "# a\r\n\r\nadd f ", [u8(0xe9)], " 0 0 1 1\r\ntiles f\r\n"]))
      == skipping(["line 3: it isn't UTF-8"], stdout: "vacant 0 0 20 10\n")
    expect keep_going(concat(["# caf", [u8(0xe9)], "\n"])) == skipping(["line 1: it isn't UTF-8"])
  })
}

test "a wrong line gets the message that a plain batch gives, and isn't carried out"
    with scenarios {
  line = each("batch", "batch --keep-going", "add f a 0 0 1 1 --keep-going", "add f", "--help")
  with_floor(() => {
    plain = run_command("plan batch", input: "\n{line}\n")
    expect plain.exit_code == 2
    expect keep_going("\n{line}\ntiles f\n")
      == CommandResult { exit_code: 5, stdout: "vacant 0 0 20 10\n", stderr: plain.stderr }
  })
}
