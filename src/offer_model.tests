// The slow and obvious `offer`, written from the rules for a place in README.md. It tries
// rectangles one by one against each rule, in the engine's units, and shares no code with the
// engine.
import random
import ./model { Axis, Block, Model }

pub data Wish { area: Int, least: Int, door: Int }

pub fn Wish.command(self) -> Text { "offer {@area} {@least} {@door}" }

// A front faces the way of this step.
const steps: List<(Int, Int)> = [(-1, 0), (1, 0), (0, -1), (0, 1)]

// A floor and its occupants, in units and not in cells.
data Ground { whole: Block, occupants: List<Block>, corridors: List<Block> }

fn in_units(floor: Model, block: Block) -> Block {
  Block {
    x: floor.columns.edge(block.x),
    y: floor.rows.edge(block.y),
    width: floor.columns.length(block.x, block.width),
    height: floor.rows.length(block.y, block.height),
  }
}

fn Ground.of(floor: Model) -> Ground {
  Ground {
    whole: in_units(floor, Block { x: 0, y: 0, width: floor.width(), height: floor.height() }),
    occupants: floor.occupants.map(block => in_units(floor, block)),
    corridors: floor.all_of(:corridor).map(block => in_units(floor, block)),
  }
}

fn shared_area(a: Block, b: Block) -> Int {
  max(min(a.x + a.width, b.x + b.width) - max(a.x, b.x), 0)
    * max(min(a.y + a.height, b.y + b.height) - max(a.y, b.y), 0)
}

fn Ground.is_vacant(self, block: Block) -> Bool {
  shared_area(block, @whole) == block.width * block.height
    and @occupants.all(other => shared_area(block, other) == 0)
}

// The block that's one unit thick, and lies along the outside of one side of this one.
fn outside(block: Block, dx: Int, dy: Int) -> Block {
  if dx != 0 {
    Block { ..block, x: if dx < 0 { block.x - 1 } else { block.x + block.width }, width: 1 }
  } else {
    Block { ..block, y: if dy < 0 { block.y - 1 } else { block.y + block.height }, height: 1 }
  }
}

// A door can slide back until it begins where the front does, or where a corridor does.
fn Ground.has_door(self, block: Block, dx: Int, dy: Int, length: Int) -> Bool {
  front = outside(block, dx, dy)
  (@corridors + [front]).any(start => {
    door = if dx != 0 {
      Block { ..front, y: start.y, height: length }
    } else {
      Block { ..front, x: start.x, width: length }
    }

    shared_area(door, front) == length and @corridors.sum(hall => shared_area(door, hall)) == length
  })
}

// Where a front of this length may begin. On a plain axis that's every unit. On a stretched one, a
// place that began anywhere else could slide back, with the same door and the same back wall.
fn starts(axis: Axis, length: Int, door: Int) -> List<Int> {
  Set.of(axis.edges.flat_map(edge => [edge, edge + door - length, edge + 1 - length]))
    .keys()
    .filter(start => 0 <= start and start + length <= axis.edge(axis.cells()))
}

fn places_facing(floor: Model, ground: Ground, dx: Int, dy: Int, wish: Wish) -> List<Block> {
  (along, away) = if dx != 0 { (floor.rows, floor.columns) } else { (floor.columns, floor.rows) }
  var found = List<Block>()
  for near in away.edges {
    for far in away.edges {
      depth = far - near
      if depth < wish.least { continue }

      length = max(max(wish.least, wish.door), (wish.area + depth - 1) / depth)
      for start in starts(along, length, wish.door) {
        block = if dx != 0 {
          Block { x: near, y: start, width: depth, height: length }
        } else {
          Block { x: start, y: near, width: length, height: depth }
        }

        if ground.is_vacant(block)
            and not ground.is_vacant(outside(block, -dx, -dy))
            and ground.has_door(block, dx, dy, wish.door) {
          found.push(block)
        }
      }
    }
  }

  found
}

// The floors are in order of name. Returns none if no floor has a place.
pub fn offer_lines(floors: [(Text, Model)], wish: Wish) -> Text? {
  var lines = ""
  for (name, floor) in floors {
    ground = Ground.of(floor)
    found = steps.flat_map(((dx, dy)) => places_facing(floor, ground, dx, dy, wish))
    best = found.min_by(it => (it.width * it.height, it.y, it.x, it.width)) else continue
    lines.add("{name} {best.x} {best.y} {best.width} {best.height} ")
    lines.add("area {best.width * best.height}\n")
  }

  if lines.is_empty() { none } else { lines }
}

// Whether any vacant rectangle at all would do for the tenant, whatever its depth and length.
pub fn could_be_housed(floor: Model, wish: Wish) -> Bool {
  ground = Ground.of(floor)
  for (x, y) in Block { x: 0, y: 0, width: floor.width(), height: floor.height() }.cells() {
    for (dx, dy) in Block {
      x: 1,
      y: 1,
      width: floor.width() - x,
      height: floor.height() - y,
    }.cells() {
      block = in_units(floor, Block { x, y, width: dx, height: dy })
      if block.width * block.height >= wish.area
          and min(block.width, block.height) >= wish.least
          and ground.is_vacant(block)
          and steps.any(((across, up)) => ground.has_door(block, across, up, wish.door)) {
        return true
      }
    }
  }

  false
}

// Mostly asks for about as much as a few cells hold, so that the answer is often a close call.
pub fn Wish.drawn(floor: Model, edit rng: random.Rng) -> Wish {
  area = some_length(floor.columns, 5, edit rng) * some_length(floor.rows, 5, edit rng)
  var lengths = List<Int>()
  for _ in 0..2 {
    axis = if rng.below(2) == 0 { floor.columns } else { floor.rows }
    lengths.push(if rng.below(3) == 0 { 1 } else { some_length(axis, 3, edit rng) })
  }

  Wish { area: max(area + rng.below(3) - 1, 1), least: lengths[0], door: lengths[1] }
}

fn some_length(axis: Axis, most_cells: Int, edit rng: random.Rng) -> Int {
  max(axis.length(rng.below(axis.cells()), 1 + rng.below(most_cells)) - rng.below(2), 1)
}
