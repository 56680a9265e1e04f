// These tests compare the engine with the model, on floors that are drawn at random.
import random
import system { FakeDisk }
import ./model { Block, Model }
import ./records

with Fs, Disk, FileInfo, FileControl = FakeDisk.new()

type Pair { store: Store, model: Model, rng: random.Rng, longest_side: Int }

fn Pair.new(seed: u64) -> Pair {
  var rng = random.new(seed)
  model = Model { width: 1 + rng.below(14), height: 1 + rng.below(14) }
  longest_side = 1 + rng.below(7)
  records.create("plan")

  var pair = Pair { store: records.open("plan", :change), model, rng, longest_side }
  expect pair.ask("add-floor f {model.width} {model.height}") == ""
  pair
}

// Returns what the command prints, or why it's refused.
fn Pair.ask(edit self, line: Str) -> Text {
  var out = ""
  command = cli.parse<Command>("test", line.words().list())
  command.run(edit @store, edit out) catch Refusal(refusal) { return refusal.message() }
  out
}

fn Pair.random_length(edit self) -> Int { 1 + @rng.below(@longest_side) }

fn Pair.remove(edit self, name: Str) {
  expect @ask("remove f {name}") == (@model.remove(name) else "")
}

fn Pair.edit_at_random(edit self) {
  name = "s{@rng.below(60)}"
  if @rng.below(4) == 0 { return @remove(name) }

  (x, y) = (@rng.below(@model.width), @rng.below(@model.height))
  suite = Block { x, y, width: @random_length(), height: @random_length(), suite: name }
  expect @ask("add f {name} {suite.place()}") == (@model.add(suite) else "")
}

fn Pair.drawn(seed: u64) -> Pair {
  var pair = Pair(seed)
  for _ in 0..pair.rng.below(120) { pair.edit_at_random() }
  pair
}

fn Pair.expect_right_links(edit self) {
  all = plan.floor_named(edit @store, "f").all_tiles(edit @store)
  for tile in all {
    Rect { left, bottom, right, top } = tile.rect
    corners = [
      (left - 1, Int(bottom)),
      (Int(right), top - 1),
      (Int(left), bottom - 1),
      (right - 1, Int(top)),
    ]
    for index, (x, y) in corners {
      expect tile.links[index] == all.first_where(other => other.rect.holds(x, y))?.id
    }
  }
}

fn lines(blocks: [Block]) -> Text { blocks.map(block => block.line()).join("") }

test "after each edit, the tiles are the model's and every link is right" (seed: u64) {
  var pair = Pair(seed)
  for _ in 0..120 {
    pair.edit_at_random()
    expect pair.ask("tiles f") == lines(pair.model.blocks())
    pair.expect_right_links()
    expect pair.ask("check").starts_with("ok: floors 1, suites {pair.model.suites.size},")
  }
}

test "removing every suite leaves one strip, and removing the floor frees every record" (
  seed: u64,
) {
  var pair = Pair(seed)
  for _ in 0..120 { pair.edit_at_random() }
  while pair.rng.choice(pair.model.suites)?.suite is some(name) {
    pair.remove(copy name)
    expect pair.ask("tiles f") == lines(pair.model.blocks())
    pair.expect_right_links()
  }

  expect pair.ask("tiles f") == "vacant 0 0 {pair.model.width} {pair.model.height}\n"
  expect pair.ask("remove-floor f") == ""
  expect pair.store.free_records().size == pair.store.count() - 1
}

test "every spot, and every suite's neighbors, are the model's" (seed: u64) {
  var pair = Pair.drawn(seed)
  model = copy pair.model
  for block in model.blocks() {
    for (x, y) in block.cells() { expect pair.ask("at f {x} {y}") == block.line() }
    name = block.suite else continue

    var expected = ""
    for (side, dx, dy) in [("left", -1, 0), ("right", 1, 0), ("below", 0, -1), ("above", 0, 1)] {
      for other in model.neighbors(block, dx, dy) { expected.add("{side} {other.line()}") }
    }

    expect pair.ask("neighbors f {name}") == expected
  }
}

test "the vacancies are the model's" (seed: u64) {
  var pair = Pair.drawn(seed), distinct = List<Text>()
  strips = pair.model.strips()
  for strip in strips {
    cells = pair.model.reachable(strip.x, strip.y)
    parts = strips.filter(part => cells.has((part.x, part.y))).map(part => "  {part.line()}")
    expected = "area {cells.size}\n{parts.join("")}"
    expect pair.ask("vacancy f {strip.x} {strip.y}") == expected
    distinct.push_unique(expected)
  }

  expect pair.ask("vacancies f") == distinct.join("")
}

test "the place for each size is the model's" (seed: u64) {
  var pair = Pair.drawn(seed)
  for width in 1..=pair.model.width + 1 {
    for height in 1..=pair.model.height + 1 {
      expected = pair.model.fit(width, height).map(place => "{place.place()}\n")
      expect pair.ask("fit f {width} {height}")
        == (expected else "the floor has no place of that size")
    }
  }
}
