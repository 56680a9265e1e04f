// Offers and summaries.
import server/scenarios { CommandResult, run_command }
import ./runs { ask, expect_refusal, no_offer, plan_file, run_batch, tell, with_floor, with_tower }

const more_floors: List<Text> = [
  "add-floor 14 50 40",
  "add-corridor 14 hall 22 10 6 20",
  "add-floor 2 30 30",
  "add-core 2 stair 0 0 5 5",
]

const more_suites: List<Text> = [
  "add 12 birch 0 30 40 15",
  "add 12 cobalt 60 30 10 30",
  "add 12 dune 0 45 10 15",
  "redraw 12 east 50 25 20 5",
]

const largest_floors: List<Text> = [
  "add-floor x 2147483647 2147483647",
  "add-floor y 2147483647 2147483647",
  "add-floor z 2147483647 2147483647",
  "add-corridor z hall 0 0 2147483647 7",
]

test "the summary shows what no corridor leads to, and its totals are exact" with scenarios {
  with_tower(() => {
    expect run_batch(
      more_floors + more_suites + ["add 12 elm 70 25 30 5", "add 2 fir 5 0 10 10", "summary"]
    ).stdout == """
      floor 12 leased 1950 common 650 vacant 3400 stranded 1650
        landlocked suite dune 0 45 10 15
      floor 14 leased 0 common 120 vacant 1880 stranded 0
      floor 2 leased 100 common 25 vacant 775 stranded 775
        landlocked suite fir 5 0 10 10
      total leased 2050 common 795 vacant 6055 stranded 2425

      """

    expect run_batch(["remove 12 elm", "remove 2 fir"] + largest_floors) == CommandResult {}
    expect ask("summary") == """
      floor 12 leased 1800 common 650 vacant 3550 stranded 750
        landlocked suite dune 0 45 10 15
      floor 14 leased 0 common 120 vacant 1880 stranded 0
      floor 2 leased 0 common 25 vacant 875 stranded 875
      floor x leased 0 common 0 vacant 4611686014132420609 stranded 4611686014132420609
      floor y leased 0 common 0 vacant 4611686014132420609 stranded 4611686014132420609
      floor z leased 0 common 15032385529 vacant 4611685999100035080 stranded 0
      total leased 1800 common 15032386324 vacant 13835058027364882603 stranded 9223372028264842843

      """
  })
}

test "with no floors, a summary is just its total, and there's no offer" with scenarios {
  with_floor(() => {
    tell("remove-floor f")
    expect ask("summary") == "total leased 0 common 0 vacant 0 stranded 0\n"
    expect_refusal("offer 1 1 1", no_offer)
  })
}

test "an offer lists the best place on each floor that has one" with scenarios {
  with_tower(() => {
    offers: List<Text> = ["offer 600 10 4", "offer 610 10 4", "offer 100 23 4", "offer 1700 10 60"]
    expect run_batch(more_floors + offers).stdout == """
      12 30 0 24 25 area 600
      14 0 0 22 28 area 616
      12 30 0 25 25 area 625
      14 0 0 22 28 area 616
      12 30 0 23 25 area 575
      12 30 0 68 25 area 1700

      """

    expect_refusal("offer 1800 10 4", no_offer)
    expect run_batch(more_suites + largest_floors + ["offer 4000000000000000000 1 1"])
      == CommandResult { stdout: "z 0 7 1862645157 2147483640 area 4000000001782731480\n" }
  })
}

test "cores and corners give no door, and a gap breaks one" with scenarios {
  with_floor(() => {
    tell("add-corridor f west 0 0 3 2")
    tell("add-core f lift 3 0 1 2")
    tell("add-corridor f east 4 0 3 2")
    expect ask("offer 1 1 3") == "f 0 2 3 8 area 24\n"
    expect_refusal("offer 1 1 4", no_offer)

    tell("add f above 0 2 7 8")
    tell("add f beside 7 0 13 2")
    expect_refusal("offer 1 1 1", no_offer)
  })
}

test "of two places at one spot with the same area, the narrower is offered" with scenarios {
  with_floor(() => {
    tell("add-floor g 4 4")
    tell("add-corridor g north 0 3 3 1")
    tell("add-corridor g east 3 0 1 3")
    expect ask("offer 6 2 1") == "g 0 0 2 3 area 6\n"
  })
}

test "an offer's numbers have to be in range" with scenarios {
  with_floor(() => {
    expect_refusal("offer 4611686014132420609 2147483647 2147483647", no_offer)
    for numbers in [
      "0 1 1",
      "-1 1 1",
      "4611686014132420610 1 1",
      "18446744073709551617 1 1",
      "1.5 1 1",
      "1 0 1",
      "1 2147483648 1",
      "1 1 0",
      "1 1 2147483648",
      "1 1",
      "1 1 1 1",
    ] {
      expect run_command("plan offer {numbers}").exit_code == 2
      expect run_batch(["offer {numbers}"]).exit_code == 2
    }
  })
}

test "an offer with no place undoes its batch, and offers and summaries change no file"
    with scenarios {
  with_tower(() => {
    before = plan_file("pages")
    expect run_batch(["add-core 12 stair 0 50 5 5", "summary", "offer 1800 10 4"])
      == CommandResult { exit_code: 1, stderr: "floorspace: line 3: {no_offer}\n" }
    expect run_batch(["offer 600 10 4", "summary"]).exit_code == 0
    expect plan_file("pages") == before
  })
}
