// These tests run the real main on a simulated machine. The rest of those are in end_to_end/.
import server/scenarios { CommandResult, read_file_bytes, run_command }
import ./end_to_end/runs {
  ask, expect_refusal, keep_going, no_offer, plan_file, run_batch, skipping, tell, with_floor,
  with_no_plan, with_plan, with_tower,
}

test "a new floor is one vacant strip" with scenarios {
  with_floor(() => {
    tell("add-floor attic 5 2147483647")
    expect ask("floors") == "attic 5 2147483647\nf 20 10\n"
    expect ask("tiles f") == "vacant 0 0 20 10\n"
    expect_refusal("add-floor f 1 1", "there's already a floor f")
    expect_refusal("tiles g", "there's no floor g")
  })
}

test "a wrong command line exits with 2, and a missing or existing plan with 3" with scenarios {
  with_floor(() => {
    for command in ["add-floor g 0 1", "add-floor g 1 2147483648", "add-floor 'a b' 1 1", "x"] {
      expect run_command("plan {command}").exit_code == 2
    }

    expect run_command("other floors").exit_code == 3
    expect run_command("other add-floor g 1 1").exit_code == 3
    expect run_command("plan create").exit_code == 3
    expect ask("floors") == "f 20 10\n"
  })
}

test "a plan is the same however its folder is spelled" with scenarios {
  folder = each("plan/", "./plan", "plan/.", "plan/./", "./plan/./.", "plan//.")
  with_no_plan(() => {
    expect run_command("{folder} create") == CommandResult {}
    expect run_command("{folder} add-floor f 20 10") == CommandResult {}
    expect run_command("{folder} floors") == CommandResult { stdout: "f 20 10\n" }
    expect ask("floors") == "f 20 10\n"
  })
}

test "a suite splits the strip that it's put in" with scenarios {
  with_floor(() => {
    tell("add f a 5 2 4 3")
    expect ask("tiles f") == """
      vacant 0 0 20 2
      vacant 0 2 5 3
      suite a 5 2 4 3
      vacant 9 2 11 3
      vacant 0 5 20 5

      """
  })
}

test "a suite that doesn't fit is refused, and nothing changes" with scenarios {
  with_floor(() => {
    tell("add f a 5 2 4 3")
    tell("add f b 1 4 2 2")

    before = ask("tiles f")
    expect_refusal("add f c 8 4 1 1", "that would overlap suite a 5 2 4 3")
    expect_refusal("add f c 0 0 20 10", "that would overlap suite a 5 2 4 3")
    expect_refusal("add f c 0 4 20 1", "that would overlap suite b 1 4 2 2")
    expect_refusal("add f a 0 0 1 1", "the floor already has a suite a")
    expect_refusal("add f c 19 0 2 1", "that goes past the edge of the floor")
    expect_refusal("add f c 2147483647 0 2147483647 1", "that goes past the edge of the floor")
    expect ask("tiles f") == before
  })
}

test "the obstacle is the suite at the lowest and then leftmost spot of the overlap"
    with scenarios {
  with_floor(() => {
    tell("add-floor g 20 12")
    for suite in each(["low 10 0 3 12", "high 2 6 3 6"], ["high 2 6 3 6", "low 10 0 3 12"]) {
      tell("add g {suite}")
    }

    expect_refusal("add g new 0 8 20 2", "that would overlap suite high 2 6 3 6")
    expect_refusal("add g new 0 6 20 2", "that would overlap suite high 2 6 3 6")
    expect_refusal("add g new 0 5 20 2", "that would overlap suite low 10 0 3 12")
  })
}

test "a suite can be redrawn over its old self, and stays put if that's refused" with scenarios {
  with_floor(() => {
    tell("add f a 0 0 4 10")
    tell("add f b 10 0 10 10")
    tell("redraw f a 2 0 8 10")
    expect_refusal("redraw f a 3 0 8 10", "that would overlap suite b 10 0 10 10")
    expect_refusal("redraw f c 0 0 1 1", "the floor has no suite c")
    expect ask("tiles f") == "vacant 0 0 2 10\nsuite a 2 0 8 10\nsuite b 10 0 10 10\n"
  })
}

test "a floor can be removed only after its suites" with scenarios {
  with_floor(() => {
    tell("add f a 5 2 4 3")
    expect_refusal("remove-floor f", "floor f still has suites")
    tell("remove f a")
    expect_refusal("remove f a", "the floor has no suite a")
    tell("remove-floor f")
    expect ask("floors") == ""
  })
}

test "corridors and cores share the suites' names, and are called by their kind" with scenarios {
  kind = each("corridor", "core")
  with_floor(() => {
    tell("add-{kind} f a 0 0 4 10")
    tell("redraw f a 2 0 8 10")
    expect ask("at f 2 0") == "{kind} a 2 0 8 10\n"
    for verb in ["add", "add-corridor", "add-core"] {
      expect_refusal("{verb} f a 20 0 1 1", "the floor already has a {kind} a")
      expect_refusal("{verb} f b 9 0 12 1", "that goes past the edge of the floor")
      expect_refusal("{verb} f b 9 0 2 1", "that would overlap {kind} a 2 0 8 10")
    }

    expect_refusal("vacancy f 2 0", "that spot is in {kind} a 2 0 8 10")
    expect_refusal("remove-floor f", "floor f still has suites")
    tell("remove f a")
    tell("add f a 0 0 20 10")
    expect ask("tiles f") == "suite a 0 0 20 10\n"
  })
}

test "rows that face each other are drawn and redrawn, north-south and east-west" with scenarios {
  with_plan(() => {
    expect run_batch([
      "add-floor tall 40 30",
      "add tall e0 20 0 20 10",
      "add tall e1 20 10 20 10",
      "add tall e2 20 20 20 10",
      "add tall w0 0 0 15 10",
      "add tall w1 0 10 15 10",
      "tiles tall",
      "neighbors tall e1",
      "add tall w2 0 20 15 10",
      "neighbors tall e1",
    ])
      == CommandResult {
        stdout: """
          suite w0 0 0 15 10
          vacant 15 0 5 20
          suite e0 20 0 20 10
          suite w1 0 10 15 10
          suite e1 20 10 20 10
          vacant 0 20 20 10
          suite e2 20 20 20 10
          left vacant 15 0 5 20
          below suite e0 20 0 20 10
          above suite e2 20 20 20 10
          left vacant 15 0 5 30
          below suite e0 20 0 20 10
          above suite e2 20 20 20 10

          """,
      }

    expect run_batch([
      "add-floor wide 30 40",
      "add wide s0 0 0 10 20",
      "add wide s1 10 0 10 20",
      "add wide s2 20 0 10 20",
      "redraw wide s0 0 0 10 19",
      "redraw wide s1 10 0 10 19",
      "add wide n0 0 20 10 20",
      "add wide n1 10 20 10 20",
      "tiles wide",
      "neighbors wide s2",
    ])
      == CommandResult {
        stdout: """
          suite s0 0 0 10 19
          suite s1 10 0 10 19
          suite s2 20 0 10 20
          vacant 0 19 20 1
          suite n0 0 20 10 20
          suite n1 10 20 10 20
          vacant 20 20 10 20
          left suite s1 10 0 10 19
          left vacant 0 19 20 1
          above vacant 20 20 10 20

          """,
      }

    expect ask("check") == "ok: floors 2, suites 11, strips 3\n"
  })
}

test "a name in use is refused first, even if the outline passes the largest coordinate"
    with scenarios {
  with_plan(() => {
    tell("add-floor 12 30 40")
    expect keep_going("""
      add-corridor 12 hall 0 20 10 20
      add 12 b 10 20 10 20
      add 12 s0 0 0 10 21
      add 12 s1 10 0 10 21
      add 12 s2 20 0 10 21
      tiles 12

      """)
      == skipping(
        [
          "line 3: that would overlap corridor hall 0 20 10 20",
          "line 4: that would overlap suite b 10 20 10 20",
        ],
        stdout: """
          vacant 0 0 20 20
          suite s2 20 0 10 21
          corridor hall 0 20 10 20
          suite b 10 20 10 20
          vacant 20 21 10 19

          """,
      )

    expect_refusal("add 12 b 2147483647 0 5 5", "the floor already has a suite b")
    expect keep_going("add-core 12 hall 0 5 5 2147483647\nat 12 0 5\n")
      == skipping(["line 1: the floor already has a corridor hall"], stdout: "vacant 0 0 20 20\n")
    expect_refusal(
      "add-corridor 12 spur 2147483647 2147483647 5 5",
      "that goes past the edge of the floor",
    )
  })
}

test "corridors and cores are tiles and obstacles, and aren't counted as suites" with scenarios {
  with_tower(() => {
    expect run_batch(["tiles 12", "neighbors 12 lifts", "at 12 50 25", "fit 12 45 20", "check"])
      == CommandResult {
        stdout: """
          suite acme 0 0 30 25
          vacant 30 0 70 25
          corridor west 0 25 50 5
          corridor east 50 25 50 5
          vacant 0 30 40 15
          core lifts 40 30 20 15
          vacant 60 30 40 15
          vacant 0 45 100 15
          left vacant 0 30 40 15
          right vacant 60 30 40 15
          below corridor west 0 25 50 5
          below corridor east 50 25 50 5
          above vacant 0 45 100 15
          corridor east 50 25 50 5
          30 0 45 20
          ok: floors 1, suites 1, strips 4

          """,
      }

    expect_refusal("add 12 birch 35 35 10 10", "that would overlap core lifts 40 30 20 15")
    expect_refusal("add-core 12 east 90 50 5 5", "the floor already has a corridor east")
  })
}

const more_floors: List<Text> = [
  "add-floor 14 50 40",
  "add-corridor 14 hall 22 10 6 20",
  "add-floor 2 30 30",
  "add-core 2 stair 0 0 5 5",
]

const more_suites: List<Text> = [
  "add 12 birch 0 30 40 15",
  "add 12 cobalt 60 30 10 30",
  "add 12 dune 0 45 10 15",
  "redraw 12 east 50 25 20 5",
]

const largest_floors: List<Text> = [
  "add-floor x 2147483647 2147483647",
  "add-floor y 2147483647 2147483647",
  "add-floor z 2147483647 2147483647",
  "add-corridor z hall 0 0 2147483647 7",
]

test "the summary shows what no corridor leads to, and its totals are exact" with scenarios {
  with_tower(() => {
    expect run_batch(
      more_floors + more_suites + ["add 12 elm 70 25 30 5", "add 2 fir 5 0 10 10", "summary"]
    ).stdout == """
      floor 12 leased 1950 common 650 vacant 3400 stranded 1650
        landlocked suite dune 0 45 10 15
      floor 14 leased 0 common 120 vacant 1880 stranded 0
      floor 2 leased 100 common 25 vacant 775 stranded 775
        landlocked suite fir 5 0 10 10
      total leased 2050 common 795 vacant 6055 stranded 2425

      """

    expect run_batch(["remove 12 elm", "remove 2 fir"] + largest_floors) == CommandResult {}
    expect ask("summary") == """
      floor 12 leased 1800 common 650 vacant 3550 stranded 750
        landlocked suite dune 0 45 10 15
      floor 14 leased 0 common 120 vacant 1880 stranded 0
      floor 2 leased 0 common 25 vacant 875 stranded 875
      floor x leased 0 common 0 vacant 4611686014132420609 stranded 4611686014132420609
      floor y leased 0 common 0 vacant 4611686014132420609 stranded 4611686014132420609
      floor z leased 0 common 15032385529 vacant 4611685999100035080 stranded 0
      total leased 1800 common 15032386324 vacant 13835058027364882603 stranded 9223372028264842843

      """
  })
}

test "with no floors, a summary is just its total, and there's no offer" with scenarios {
  with_floor(() => {
    tell("remove-floor f")
    expect ask("summary") == "total leased 0 common 0 vacant 0 stranded 0\n"
    expect_refusal("offer 1 1 1", no_offer)
  })
}

test "an offer lists the best place on each floor that has one" with scenarios {
  with_tower(() => {
    offers: List<Text> = ["offer 600 10 4", "offer 610 10 4", "offer 100 23 4", "offer 1700 10 60"]
    expect run_batch(more_floors + offers).stdout == """
      12 30 0 24 25 area 600
      14 0 0 22 28 area 616
      12 30 0 25 25 area 625
      14 0 0 22 28 area 616
      12 30 0 23 25 area 575
      12 30 0 68 25 area 1700

      """

    expect_refusal("offer 1800 10 4", no_offer)
    expect run_batch(more_suites + largest_floors + ["offer 4000000000000000000 1 1"])
      == CommandResult { stdout: "z 0 7 1862645157 2147483640 area 4000000001782731480\n" }
  })
}

test "cores and corners give no door, and a gap breaks one" with scenarios {
  with_floor(() => {
    tell("add-corridor f west 0 0 3 2")
    tell("add-core f lift 3 0 1 2")
    tell("add-corridor f east 4 0 3 2")
    expect ask("offer 1 1 3") == "f 0 2 3 8 area 24\n"
    expect_refusal("offer 1 1 4", no_offer)

    tell("add f above 0 2 7 8")
    tell("add f beside 7 0 13 2")
    expect_refusal("offer 1 1 1", no_offer)
  })
}

test "of two places at one spot with the same area, the narrower is offered" with scenarios {
  with_floor(() => {
    tell("add-floor g 4 4")
    tell("add-corridor g north 0 3 3 1")
    tell("add-corridor g east 3 0 1 3")
    expect ask("offer 6 2 1") == "g 0 0 2 3 area 6\n"
  })
}

test "an offer's numbers have to be in range" with scenarios {
  with_floor(() => {
    expect_refusal("offer 4611686014132420609 2147483647 2147483647", no_offer)
    for numbers in [
      "0 1 1",
      "-1 1 1",
      "4611686014132420610 1 1",
      "18446744073709551617 1 1",
      "1.5 1 1",
      "1 0 1",
      "1 2147483648 1",
      "1 1 0",
      "1 1 2147483648",
      "1 1",
      "1 1 1 1",
    ] {
      expect run_command("plan offer {numbers}").exit_code == 2
      expect run_batch(["offer {numbers}"]).exit_code == 2
    }
  })
}

test "an offer with no place undoes its batch, and offers and summaries change no file"
    with scenarios {
  with_tower(() => {
    before = plan_file("pages")
    expect run_batch(["add-core 12 stair 0 50 5 5", "summary", "offer 1800 10 4"])
      == CommandResult { exit_code: 1, stderr: "floorspace: line 3: {no_offer}\n" }
    expect run_batch(["offer 600 10 4", "summary"]).exit_code == 0
    expect plan_file("pages") == before
  })
}

test "meeting at a corner doesn't make neighbors, or join vacancies" with scenarios {
  with_floor(() => {
    tell("add f a 0 0 8 5")
    tell("add f b 8 5 12 5")
    expect ask("neighbors f a") == "right vacant 8 0 12 5\nabove vacant 0 5 8 5\n"
    expect ask("vacancies f") == "area 60\n  vacant 8 0 12 5\narea 40\n  vacant 0 5 8 5\n"
    expect_refusal("vacancy f 7 4", "that spot is in suite a 0 0 8 5")
    expect_refusal("at f 20 0", "that goes past the edge of the floor")
    expect_refusal("neighbors f c", "the floor has no suite c")
  })
}

test "a place can lie across several strips" with scenarios {
  with_floor(() => {
    tell("add f a 0 0 6 4")
    tell("add f b 15 6 5 4")
    expect ask("fit f 9 10") == "6 0 9 10\n"
    expect ask("fit f 15 6") == "0 4 15 6\n"
    expect_refusal("fit f 10 10", "the floor has no place of that size")
  })
}

test "the largest floor has room in its far corner" with scenarios {
  with_floor(() => {
    tell("add-floor g 2147483647 2147483647")
    expect ask("vacancies g").starts_with("area 4611686014132420609\n")
    tell("add g a 0 0 2147483647 2147483646")
    tell("add g b 0 2147483646 2147483646 1")
    expect ask("fit g 1 1") == "2147483646 2147483646 1 1\n"
    expect_refusal("fit g 2147483647 2147483647", "the floor has no place of that size")
  })
}

test "--keep-going is only for a batch" with scenarios {
  with_floor(() => {
    for command in ["other create", "plan floors", "plan remove-floor f"] {
      expect run_command("{command} --keep-going").exit_code == 2
    }

    expect ask("floors") == "f 20 10\n" and read_file_bytes("other/pages") is none
  })
}
