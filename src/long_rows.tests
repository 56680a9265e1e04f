// These tests run commands along long rows of suites, however those lie, and count the tiles read.
import random
import system { FakeDisk }
import ./commands { Command }
import ./helpers { Engine, new_store, saved_floor }
import ./names { Name }
import ./plan
import ./rect { Coordinate, Length, Rect }
import ./tiles

with Fs, Disk, FileInfo, FileControl = FakeDisk.new()

const row_size = 600

// Shuffled edits read up to about 100 tiles each, and lines that went along the row would read 300.
const most_reads = 150

// A floor that's 40 deep, and has room for two rows that face each other. Each suite has a slot
// of 10. The floor may be stretched across, so that a suite's own walls are longer than its row.
data Site { engine: Engine, rng: random.Rng, is_tall: Bool, is_flipped: Bool, stretch: Int }

// Where something lies in its slot. `from` and `to` are measured across the floor.
data Outline { from: Int, to: Int, length: Int = 10 }

const far_row = Outline { from: 20, to: 40 }

fn Site.new(seed: u64) -> Site {
  var rng = random.new(seed), engine = Engine(new_store())
  (is_tall, is_flipped) = (rng.below(2) == 0, rng.below(2) == 0)
  stretch = [1, 50_000_000][rng.below(2)]
  (width, height) = if is_tall {
    (40 * stretch, 10 * row_size)
  } else {
    (10 * row_size, 40 * stretch)
  }

  _ = engine.run(:add_floor("f", Length(width), Length(height)))
  Site { engine, rng, is_tall, is_flipped, stretch }
}

fn Site.rect(self, slot: Int, outline: Outline) -> Rect {
  Outline { from, to, length } = outline
  (low, high) = if @is_flipped { (40 - to, 40 - from) } else { (from, to) }
  (near, far) = (low * @stretch, high * @stretch)
  (begin, end) = (10 * slot, 10 * slot + length)
  (left, bottom, right, top) = if @is_tall {
    (near, begin, far, end)
  } else {
    (begin, near, end, far)
  }

  Rect {
    left: Coordinate(left),
    bottom: Coordinate(bottom),
    right: Coordinate(right),
    top: Coordinate(top),
  }
}

// Returns a command for each slot: from either end, or shuffled.
fn Site.for_each_slot(
  edit self,
  outline: Outline,
  command: fn(Int, Rect) -> Command,
) -> List<Command> {
  var lines = List.filled_by(row_size, slot => command(slot, @rect(slot, outline)))
  match @rng.below(3) {
    0 => {}
    1 => lines.reverse()
    else => @rng.shuffle(edit lines)
  }

  lines
}

fn Site.adds(edit self, row: Str, outline: Outline) -> List<Command> {
  @for_each_slot(
    outline,
    (slot, rect) => :add("f", "{row}{slot}", rect.left, rect.bottom, rect.width(), rect.height()),
  )
}

fn Site.run(edit self, lines: [Command]) -> List<Text> { lines.map(line => @engine.answer(line)) }

fn Site.run_locally(edit self, lines: [Command]) -> List<Text> {
  tested claim tiles.read.calls.size <= most_reads * lines.size

  @run(lines)
}

test "lines that only look at a long row read just their surroundings" (seed: u64) {
  set_time_limit(120s)

  var site = Site(seed)
  _ = site.run(site.adds("far", far_row))

  from = site.rng.below(25)
  overlaps =
    site.adds("near", Outline { from, to: 25 + site.rng.below(15), length: 1 + site.rng.below(10) })
  for at, answer in site.run_locally(overlaps) {
    :add(_, name, ..) = overlaps[at] else panic("it's an add")
    expect answer.starts_with("that would overlap suite far{name.trim_prefix("near")} ")
  }

  spots = site.for_each_slot(far_row, (_, rect) => :at("f", rect.left, rect.bottom))
  for at, answer in site.run_locally(spots) {
    :at(_, x, y) = spots[at] else panic("it's an at")
    expect answer.starts_with("suite far{(if site.is_tall { y } else { x }) / 10} ")
  }
}

fn redraw(name: Name, rect: Rect) -> Command {
  :redraw("f", name, rect.left, rect.bottom, rect.width(), rect.height())
}

fn Site.redraws(edit self, row: Str, outline: Outline) -> List<Command> {
  @for_each_slot(outline, (slot, rect) => redraw("{row}{slot}", rect))
}

fn Site.removals(edit self, row: Str) -> List<Command> {
  @for_each_slot(far_row, (slot, _) => :remove("f", "{row}{slot}"))
}

// Expects each edit to go through, and to leave the plan sound.
fn Site.edit_locally(edit self, lines: [Command]) {
  expect @run_locally(lines).all(answer => answer == "")
  expect @run([:check])[0].starts_with("ok: ")
}

// It may touch the floor's edge, the far row and its own row's next suite, or leave a gap.
fn Site.near_outline(edit self) -> Outline {
  Outline {
    from: [0, 0, 3][@rng.below(3)],
    to: [15, 19, 20][@rng.below(3)],
    length: [8, 10, 10][@rng.below(3)],
  }
}

test "edits along long rows read just their surroundings" (seed: u64) {
  set_time_limit(120s)

  var site = Site(seed)
  site.edit_locally(site.adds("far", far_row))
  if site.rng.below(2) == 0 {
    site.edit_locally(site.redraws("far", Outline { from: 21, to: 40 }))
  }

  site.edit_locally(site.adds("near", site.near_outline()))

  var rows = ["near", "far"]
  site.rng.shuffle(edit rows)
  for row in rows { site.edit_locally(site.removals(row)) }
}

test "redraws along long rows read just their surroundings, even if they're refused" (seed: u64) {
  set_time_limit(120s)

  var site = Site(seed)
  _ = site.run(site.adds("far", far_row))

  // One suite moves along the floor, and then a whole row is drawn there.
  outline = site.near_outline()
  moves = List.filled_by(row_size, slot => redraw("rover", site.rect(slot, outline)))
  start = site.rect(0, outline)
  _ = site.run([:add("f", "rover", start.left, start.bottom, 1, 1)])
  site.edit_locally(moves)
  _ = site.run([:remove("f", "rover")])
  _ = site.run(site.adds("near", outline))

  for other in [outline, Outline { ..outline, from: 1 }, site.near_outline()] {
    refused = site.run_locally(site.redraws("near", Outline { ..other, to: 22 }))
    expect refused.all(answer => answer.starts_with("that would overlap suite far"))
    site.edit_locally(site.redraws("near", other))
  }
}

test "a long walk skips ahead only to tiles that are still on its own floor" (seed: u64) {
  set_time_limit(120s)

  // The floors' rows are in the same place, and each reuses the records that the other frees.
  var site = Site(seed), drawn = Set<Text>()
  floor = saved_floor(edit site.engine.store, "f")
  plan.add_floor(edit site.engine.store, "g", floor.bounds.width(), floor.bounds.height())
  for _ in 0..1500 {
    (on, slot) = (["f", "g"][site.rng.below(2)], site.rng.below(100))
    (name, rect) = ("{on}{slot}", site.rect(slot, far_row))
    found = site.run([:at(on, rect.left, rect.bottom)])[0]
    if drawn.swap_remove(name) {
      expect found == "suite {name} {rect}\n"
      expect site.run([:remove(on, name)]) == [""]
    } else {
      expect found.starts_with("vacant ")
      expect site.run([:add(on, name, rect.left, rect.bottom, rect.width(), rect.height())]) == [""]
      drawn.add(name)
    }
  }

  expect site.run([:check])[0].starts_with("ok: floors 2, suites {drawn.size}, ")
}
