// Drawing floors and their occupants, and why that may be refused.
import server/scenarios { CommandResult }
import ./runs {
  ask, expect_refusal, keep_going, run_batch, skipping, tell, with_floor, with_plan, with_tower,
}

test "a new floor is one vacant strip" with scenarios {
  with_floor(() => {
    tell("add-floor attic 5 2147483647")
    expect ask("floors") == "attic 5 2147483647\nf 20 10\n"
    expect ask("tiles f") == "vacant 0 0 20 10\n"
    expect_refusal("add-floor f 1 1", "there's already a floor f")
    expect_refusal("tiles g", "there's no floor g")
  })
}

test "a suite splits the strip that it's put in" with scenarios {
  with_floor(() => {
    tell("add f a 5 2 4 3")
    expect ask("tiles f") == """
      vacant 0 0 20 2
      vacant 0 2 5 3
      suite a 5 2 4 3
      vacant 9 2 11 3
      vacant 0 5 20 5

      """
  })
}

test "a suite that doesn't fit is refused, and nothing changes" with scenarios {
  with_floor(() => {
    tell("add f a 5 2 4 3")
    tell("add f b 1 4 2 2")

    before = ask("tiles f")
    expect_refusal("add f c 8 4 1 1", "that would overlap suite a 5 2 4 3")
    expect_refusal("add f c 0 0 20 10", "that would overlap suite a 5 2 4 3")
    expect_refusal("add f c 0 4 20 1", "that would overlap suite b 1 4 2 2")
    expect_refusal("add f a 0 0 1 1", "the floor already has a suite a")
    expect_refusal("add f c 19 0 2 1", "that goes past the edge of the floor")
    expect_refusal("add f c 2147483647 0 2147483647 1", "that goes past the edge of the floor")
    expect ask("tiles f") == before
  })
}

test "the obstacle is the suite at the lowest and then leftmost spot of the overlap"
    with scenarios {
  with_floor(() => {
    tell("add-floor g 20 12")
    for suite in each(["low 10 0 3 12", "high 2 6 3 6"], ["high 2 6 3 6", "low 10 0 3 12"]) {
      tell("add g {suite}")
    }

    expect_refusal("add g new 0 8 20 2", "that would overlap suite high 2 6 3 6")
    expect_refusal("add g new 0 6 20 2", "that would overlap suite high 2 6 3 6")
    expect_refusal("add g new 0 5 20 2", "that would overlap suite low 10 0 3 12")
  })
}

test "a suite can be redrawn over its old self, and stays put if that's refused" with scenarios {
  with_floor(() => {
    tell("add f a 0 0 4 10")
    tell("add f b 10 0 10 10")
    tell("redraw f a 2 0 8 10")
    expect_refusal("redraw f a 3 0 8 10", "that would overlap suite b 10 0 10 10")
    expect_refusal("redraw f c 0 0 1 1", "the floor has no suite c")
    expect ask("tiles f") == "vacant 0 0 2 10\nsuite a 2 0 8 10\nsuite b 10 0 10 10\n"
  })
}

test "a floor can be removed only after its suites" with scenarios {
  with_floor(() => {
    tell("add f a 5 2 4 3")
    expect_refusal("remove-floor f", "floor f still has suites")
    tell("remove f a")
    expect_refusal("remove f a", "the floor has no suite a")
    tell("remove-floor f")
    expect ask("floors") == ""
  })
}

test "corridors and cores share the suites' names, and are called by their kind" with scenarios {
  kind = each("corridor", "core")
  with_floor(() => {
    tell("add-{kind} f a 0 0 4 10")
    tell("redraw f a 2 0 8 10")
    expect ask("at f 2 0") == "{kind} a 2 0 8 10\n"
    for verb in ["add", "add-corridor", "add-core"] {
      expect_refusal("{verb} f a 20 0 1 1", "the floor already has a {kind} a")
      expect_refusal("{verb} f b 9 0 12 1", "that goes past the edge of the floor")
      expect_refusal("{verb} f b 9 0 2 1", "that would overlap {kind} a 2 0 8 10")
    }

    expect_refusal("vacancy f 2 0", "that spot is in {kind} a 2 0 8 10")
    expect_refusal("remove-floor f", "floor f still has suites")
    tell("remove f a")
    tell("add f a 0 0 20 10")
    expect ask("tiles f") == "suite a 0 0 20 10\n"
  })
}

test "an aisle grows as suites are drawn along a north-south row" with scenarios {
  with_plan(() => {
    expect run_batch([
      "add-floor tall 40 30",
      "add tall e0 20 0 20 10",
      "add tall e1 20 10 20 10",
      "add tall e2 20 20 20 10",
      "add tall w0 0 0 15 10",
      "add tall w1 0 10 15 10",
      "tiles tall",
      "neighbors tall e1",
      "add tall w2 0 20 15 10",
      "neighbors tall e1",
    ])
      == CommandResult {
        stdout: """
          suite w0 0 0 15 10
          vacant 15 0 5 20
          suite e0 20 0 20 10
          suite w1 0 10 15 10
          suite e1 20 10 20 10
          vacant 0 20 20 10
          suite e2 20 20 20 10
          left vacant 15 0 5 20
          below suite e0 20 0 20 10
          above suite e2 20 20 20 10
          left vacant 15 0 5 30
          below suite e0 20 0 20 10
          above suite e2 20 20 20 10

          """,
      }

    expect ask("check") == "ok: floors 1, suites 6, strips 1\n"
  })
}

test "suites are redrawn and drawn back to back along an east-west row" with scenarios {
  with_plan(() => {
    expect run_batch([
      "add-floor wide 30 40",
      "add wide s0 0 0 10 20",
      "add wide s1 10 0 10 20",
      "add wide s2 20 0 10 20",
      "redraw wide s0 0 0 10 19",
      "redraw wide s1 10 0 10 19",
      "add wide n0 0 20 10 20",
      "add wide n1 10 20 10 20",
      "tiles wide",
      "neighbors wide s2",
    ])
      == CommandResult {
        stdout: """
          suite s0 0 0 10 19
          suite s1 10 0 10 19
          suite s2 20 0 10 20
          vacant 0 19 20 1
          suite n0 0 20 10 20
          suite n1 10 20 10 20
          vacant 20 20 10 20
          left suite s1 10 0 10 19
          left vacant 0 19 20 1
          above vacant 20 20 10 20

          """,
      }

    expect ask("check") == "ok: floors 1, suites 5, strips 2\n"
  })
}

test "a name in use is refused first, even if the outline passes the largest coordinate"
    with scenarios {
  with_floor(() => {
    tell("add-corridor f hall 0 5 10 5")
    tell("add f b 10 5 10 5")
    expect_refusal("add f b 2147483647 0 5 5", "the floor already has a suite b")
    expect keep_going("add-core f hall 0 2 5 2147483647\nat f 0 2\n")
      == skipping(["line 1: the floor already has a corridor hall"], stdout: "vacant 0 0 20 5\n")
    expect_refusal(
      "add-corridor f spur 2147483647 2147483647 5 5",
      "that goes past the edge of the floor",
    )
  })
}

test "corridors and cores are tiles and obstacles, and aren't counted as suites" with scenarios {
  with_tower(() => {
    expect run_batch(["tiles 12", "neighbors 12 lifts", "at 12 50 25", "fit 12 45 20", "check"])
      == CommandResult {
        stdout: """
          suite acme 0 0 30 25
          vacant 30 0 70 25
          corridor west 0 25 50 5
          corridor east 50 25 50 5
          vacant 0 30 40 15
          core lifts 40 30 20 15
          vacant 60 30 40 15
          vacant 0 45 100 15
          left vacant 0 30 40 15
          right vacant 60 30 40 15
          below corridor west 0 25 50 5
          below corridor east 50 25 50 5
          above vacant 0 45 100 15
          corridor east 50 25 50 5
          30 0 45 20
          ok: floors 1, suites 1, strips 4

          """,
      }

    expect_refusal("add 12 birch 35 35 10 10", "that would overlap core lifts 40 30 20 15")
    expect_refusal("add-core 12 east 90 50 5 5", "the floor already has a corridor east")
  })
}
