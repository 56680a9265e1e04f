// Neighbors, vacancies and places that fit.
import server/scenarios
import ./runs { ask, expect_refusal, tell, with_floor }

test "meeting at a corner doesn't make neighbors, or join vacancies" with scenarios {
  with_floor(() => {
    tell("add f a 0 0 8 5")
    tell("add f b 8 5 12 5")
    expect ask("neighbors f a") == "right vacant 8 0 12 5\nabove vacant 0 5 8 5\n"
    expect ask("vacancies f") == "area 60\n  vacant 8 0 12 5\narea 40\n  vacant 0 5 8 5\n"
    expect_refusal("vacancy f 7 4", "that spot is in suite a 0 0 8 5")
    expect_refusal("at f 20 0", "that goes past the edge of the floor")
    expect_refusal("neighbors f c", "the floor has no suite c")
  })
}

test "a place can lie across several strips" with scenarios {
  with_floor(() => {
    tell("add f a 0 0 6 4")
    tell("add f b 15 6 5 4")
    expect ask("fit f 9 10") == "6 0 9 10\n"
    expect ask("fit f 15 6") == "0 4 15 6\n"
    expect_refusal("fit f 10 10", "the floor has no place of that size")
  })
}

test "the largest floor has room in its far corner" with scenarios {
  with_floor(() => {
    tell("add-floor g 2147483647 2147483647")
    expect ask("vacancies g").starts_with("area 4611686014132420609\n")
    tell("add g a 0 0 2147483647 2147483646")
    tell("add g b 0 2147483646 2147483646 1")
    expect ask("fit g 1 1") == "2147483646 2147483646 1 1\n"
    expect_refusal("fit g 2147483647 2147483647", "the floor has no place of that size")
  })
}
