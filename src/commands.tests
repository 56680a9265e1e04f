// These tests compare the engine with the model, on floors that are drawn at random.
import random
import system { FakeDisk }
import ./helpers { Engine, command_of, new_store, saved_floor }
import ./model { Axis, Block, Model, Sort, summary_lines }
import ./offer_model { Wish, could_be_housed, offer_lines }
import ./page { Damaged }
import ./rect { max_coordinate }
import ./records { Fields, Kind }
import ./session { Session }
import ./snapshot { Snapshot }

with Fs, Disk, FileInfo, FileControl = FakeDisk.new()

type Pair { engine: Engine, model: Model, rng: random.Rng, longest_side: Int }

fn Pair.new(seed: u64, may_stretch: Bool = true) -> Pair {
  var rng = random.new(seed)
  (width, height) = (1 + rng.below(14), 1 + rng.below(14))
  model = if may_stretch and each(false, true) {
    Model { columns: Axis.stretched(width, edit rng), rows: Axis.stretched(height, edit rng) }
  } else {
    Model { columns: Axis.plain(width), rows: Axis.plain(height) }
  }

  longest_side = 1 + rng.below(7)
  var pair = Pair { engine: Engine(new_store()), model, rng, longest_side }
  expect pair.ask("add-floor f {model.size()}") == ""
  pair
}

fn Pair.ask(edit self, line: Str) -> Text { @engine.answer(command_of(line)) }

fn Pair.random_length(edit self) -> Int { 1 + @rng.below(@longest_side) }

fn Pair.remove(edit self, name: Str) {
  expect @ask("remove f {name}") == (@model.remove(name) else "")
}

fn Pair.edit_at_random(edit self) {
  name = "s{@rng.below(60)}"
  if @rng.below(4) == 0 { return @remove(name) }

  (x, y) = (@rng.below(@model.width()), @rng.below(@model.height()))
  sort = [Sort.suite, :suite, :corridor, :corridor, :core][@rng.below(5)]
  block = Block { x, y, width: @random_length(), height: @random_length(), name, sort }
  expect @ask("{sort.verb} f {name} {@model.place(block)}") == (@model.add(block) else "")
}

fn Pair.drawn(seed: u64, may_stretch: Bool = true) -> Pair {
  var pair = Pair(seed, may_stretch)
  for _ in 0..pair.rng.below(120) { pair.edit_at_random() }
  pair
}

fn Pair.expect_right_links(edit self) {
  all = saved_floor(edit @engine.store, "f").all_tiles(edit @engine.store)
  for tile in all {
    Rect { left, bottom, right, top } = tile.rect
    corners = [
      (left - 1, Int(bottom)),
      (Int(right), top - 1),
      (Int(left), bottom - 1),
      (right - 1, Int(top)),
    ]
    for index, (x, y) in corners {
      expect tile.links[index] == all.first_where(other => other.rect.holds(x, y))?.id
    }
  }
}

// The proofs about walks suppose that this is true of real floors.
fn take_snapshot(edit store: Store) -> Snapshot {
  tested claim if succeeds { snapshot.is_reading(result) }

  var floor = saved_floor(edit store, "f")
  Snapshot { bounds: floor.bounds, tiles: floor.all_tiles(edit store) }
}

test "a real floor is one that the proofs apply to" (seed: u64) {
  // The claim looks at every cell, and a stretched floor has too many.
  var pair = Pair.drawn(seed, may_stretch: false)
  expect take_snapshot(edit pair.engine.store).tiles.size == pair.model.blocks().size
}

test "after each edit, the tiles are the model's and every link is right" (seed: u64) {
  var pair = Pair(seed)
  for _ in 0..120 {
    pair.edit_at_random()
    expect pair.ask("tiles f") == pair.model.tile_lines()
    pair.expect_right_links()
    (suites, strips) = (pair.model.all_of(:suite).size, pair.model.strips().size)
    expect pair.ask("check") == "ok: floors 1, suites {suites}, strips {strips}\n"
  }
}

test "a redraw that's refused leaves the tiles as they were, and every link right" (seed: u64) {
  var pair = Pair.drawn(seed)
  for occupant in copy pair.model.occupants {
    (x, y) = (pair.rng.below(pair.model.width()), pair.rng.below(pair.model.height()))
    block = Block { ..occupant, x, y, width: pair.random_length(), height: pair.random_length() }
    expect pair.ask("redraw f {block.name else ""} {pair.model.place(block)}")
      == (pair.model.redraw(block) else "")
    expect pair.ask("tiles f") == pair.model.tile_lines()
    pair.expect_right_links()
    expect pair.ask("check").starts_with("ok: ")
  }
}

test "however far an outline goes past the edge, it gets the model's refusal" (seed: u64) {
  var pair = Pair.drawn(seed)
  (width, height) =
    (pair.model.columns.edge(pair.model.width()), pair.model.rows.edge(pair.model.height()))
  for _ in 0..40 {
    [x, y, across, up] = [width, height, width, height].map(side => {
      [1, side, side + 1, 1 + pair.rng.below(max_coordinate), max_coordinate][pair.rng.below(5)]
    }) else panic("there are four")

    if x + across <= width and y + up <= height { continue }

    // The model goes cell by cell, so it's given an outline that's only just past the edge.
    (name, sort) = ("s{pair.rng.below(60)}", Sort.all[pair.rng.below(3)])
    block = Block { x: pair.model.width(), y: 0, width: 1, height: 1, name, sort }
    expect pair.ask("{sort.verb} f {name} {x} {y} {across} {up}") == pair.model.add(block)
    expect pair.ask("redraw f {name} {x} {y} {across} {up}") == pair.model.redraw(block)
  }
}

test "removing every occupant leaves one strip, and removing the floor frees every record" (
  seed: u64,
) {
  var pair = Pair(seed)
  for _ in 0..120 { pair.edit_at_random() }
  while pair.rng.choice(pair.model.occupants)?.name is some(name) {
    pair.remove(copy name)
    expect pair.ask("tiles f") == pair.model.tile_lines()
    pair.expect_right_links()
  }

  expect pair.ask("tiles f") == "vacant 0 0 {pair.model.size()}\n"
  expect pair.ask("remove-floor f") == ""
  expect pair.engine.store.free_records().size == pair.engine.store.count() - 1
}

test "every spot, and every occupant's neighbors, are the model's" (seed: u64) {
  var pair = Pair.drawn(seed)
  model = copy pair.model
  for block in model.blocks() {
    for (x, y) in block.cells() {
      expect pair.ask("at f {model.spot(x, y)}") == model.line(block)
    }

    name = block.name else continue
    expect pair.ask("neighbors f {name}") == model.neighbor_lines(block)
  }
}

test "the vacancies are the model's" (seed: u64) {
  var pair = Pair.drawn(seed), distinct = List<Text>()
  model = copy pair.model
  for strip in model.strips() {
    expected = model.vacancy_lines(strip.x, strip.y)
    expect pair.ask("vacancy f {model.spot(strip.x, strip.y)}") == expected
    distinct.push_unique(expected)
  }

  expect pair.ask("vacancies f") == distinct.join("")
}

test "the summary is the model's" (seed: u64) {
  var pair = Pair.drawn(seed)
  expect pair.ask("summary") == summary_lines([("f", pair.model)])
}

// For each count of cells, a length that just fills that many somewhere, and one that's a unit
// more. On a plain axis, that's every length up to one more than the floor's.
fn telling_lengths(axis: Axis, edit rng: random.Rng) -> List<Int> {
  var lengths = List<Int>()
  for cells in 1..=axis.cells() {
    length = axis.length(rng.below(axis.cells() - cells + 1), cells)
    lengths.push_unique(length)
    lengths.push_unique(length + 1)
  }

  lengths
}

test "the place for each size is the model's" (seed: u64) {
  var pair = Pair.drawn(seed)
  heights = telling_lengths(pair.model.rows, edit pair.rng)
  for width in telling_lengths(pair.model.columns, edit pair.rng) {
    for height in heights {
      expect pair.ask("fit f {width} {height}")
        == (pair.model.fit(width, height) else "the floor has no place of that size")
    }
  }
}

const no_offer = "no floor has a place for that"

// A floor that's drawn to the end is nearly full, so this asks as it fills.
fn Pair.for_each_wish(edit self, ask: fn(Model, Wish, Text)) {
  for _ in 0..8 {
    for _ in 0..@rng.below(12) { @edit_at_random() }
    for _ in 0..3 {
      wish = Wish.drawn(@model, edit @rng)
      answer = @ask(wish.command())
      ask(@model, wish, answer)
    }
  }
}

test "the offer for each wish is the model's" (seed: u64) {
  set_time_limit(120s)

  var pair = Pair(seed)
  pair.for_each_wish((floor, wish, answer) => {
    expect answer == (offer_lines([("f", floor)], wish) else no_offer)
  })
}

// This doesn't use the rules on a place's back and length, which mustn't cost a tenant a floor.
test "a floor is left out only if no vacant rectangle at all would do" (seed: u64) {
  set_time_limit(120s)

  var pair = Pair(seed)
  pair.for_each_wish((floor, wish, answer) => {
    expect (answer != no_offer) == could_be_housed(floor, wish)
  })
}

// Runs a session's next commands, apart from those that would be refused.
fn run_accepted(edit engine: Engine, edit session: Session, count: Int) {
  for _ in 0..count {
    turn = session.next()
    if turn.answer is :prints(_) { _ = engine.run(command_of(turn.line)) }
  }
}

fn every_record(edit store: Store) -> List<(Kind, Fields)> {
  var found = List<(Kind, Fields)>()
  for id in 0..u32(store.count()) {
    for kind in Kind.all {
      fields = store.read(id, kind) catch Damaged(_) { continue }
      found.push((kind, fields))
    }
  }

  found
}

// A page that's an older version of itself has a good checksum. In a large plan any record may be
// the only one on its page that has changed, so this puts back records, and not pages.
fn run_on_older_records(seed: u64) {
  var engine = Engine(new_store()), session = Session { rng: random.new(seed) }
  run_accepted(edit engine, edit session, 10 + session.rng.below(100))
  older = every_record(edit engine.store)
  for line in session.clear_floor() { _ = engine.run(command_of(line)) }
  run_accepted(edit engine, edit session, 1 + session.rng.below(30))
  newer = every_record(edit engine.store)
  _ = (take engine.store).commit()

  changed = List.filled_by(older.size, id => id).filter(id => id > 0 and older[id] != newer[id])
  for _ in 0..100 {
    var damaged = Engine(records.open("plan", :change)), asked = copy session
    for _ in 0..=asked.rng.below(4) {
      id = asked.rng.choice(changed) else continue
      damaged.store.write(u32(id), older[id].0, older[id].1)
    }

    for line in [asked.next().line, "vacancies 1", "fit 2 1 1", "offer 2 1 1", "summary", "check"] {
      _ = damaged.run(command_of(line)) catch e { expect e is Refusal(_) | Damaged(_) }
    }

    session.rng = asked.rng
  }
}

test "no command panics on a plan in which some records are older than the rest" (seed: u64) {
  set_time_limit(120s)
  run_on_older_records(seed)
}

// With the first, `add` meets strips that overlap. With the second, `fit` is led off the floor.
// Both depend on the order in which a Session draws its numbers.
test "older records that break an edit's area, or a place's bounds, cause no panic" {
  run_on_older_records(each(1966088, 4294967327))
}

test "the summary reports a floor whose areas don't add up" {
  var engine = Engine(new_store())
  for line in ["add-floor f 4 4", "add f a 0 0 4 4"] { _ = engine.run(command_of(line)) }

  var suite = tile_at(edit engine.store, edit engine.plan, "f", 0, 0)
  suite.rect = Rect { ..suite.rect, top: each(3, 5) }
  suite.write(edit engine.store)
  expect engine.run(:summary) fails Damaged { .. }
}
