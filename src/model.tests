// A slow and obvious floor, written from the spec. It works cell by cell, and shares no code with
// the engine.
import random

pub table Sort | verb: Str {
  suite        | "add"
  corridor     | "add-corridor"
  core         | "add-core"
}

// A block with no name is vacant, whatever its sort.
pub data Block { x: Int, y: Int, width: Int, height: Int, name: Text? = none, sort: Sort = :suite }

pub fn Block.holds(self, x: Int, y: Int) -> Bool {
  @x <= x < @x + @width and @y <= y < @y + @height
}

// From the bottom row up, and from left to right.
pub fn Block.cells(self) -> List<(Int, Int)> {
  List.filled_by(@width * @height, index => (@x + index % @width, @y + index / @width))
}

// Where the cells' edges are along one side of a floor, in the engine's units. Cells that are
// stretched unevenly let a small model stand for a floor of any size.
pub data Axis { edges: List<Int> }

pub fn Axis.plain(cells: Int) -> Axis { Axis { edges: List.filled_by(cells + 1, edge => edge) } }

// Mixes thin cells with huge ones. The whole side is still a little under 2^31.
pub fn Axis.stretched(cells: Int, edit rng: random.Rng) -> Axis {
  var edges: List<Int> = [0]
  for cell in 0..cells {
    longest = if rng.below(2) == 0 { 3 } else { ((1 << 31) - 100 - edges[cell]) / (cells - cell) }
    edges.push(edges[cell] + longest - rng.below(min(longest, 1 << rng.below(31))))
  }

  Axis { edges }
}

pub fn Axis.cells(self) -> Int { @edges.size - 1 }

// Past the end of the floor, each cell is one unit long.
pub fn Axis.edge(self, cell: Int) -> Int { @edges[min(cell, @cells())] + max(cell - @cells(), 0) }

pub fn Axis.length(self, first: Int, cells: Int) -> Int { @edge(first + cells) - @edge(first) }

// Returns how many cells it takes to hold a length, or none if the floor ends first.
fn Axis.cells_for(self, first: Int, length: Int) -> Int? {
  (try @edges.find_where(edge => edge >= @edges[first] + length)) - first
}

pub data Model { columns: Axis, rows: Axis, occupants: List<Block> = [] }

pub fn Model.width(self) -> Int { @columns.cells() }
pub fn Model.height(self) -> Int { @rows.cells() }

// The functions that return text give it in the engine's units, as a command takes or prints it.
pub fn Model.size(self) -> Text { "{@columns.edge(@width())} {@rows.edge(@height())}" }

pub fn Model.spot(self, x: Int, y: Int) -> Text { "{@columns.edge(x)} {@rows.edge(y)}" }

pub fn Model.place(self, block: Block) -> Text {
  (width, height) = (@columns.length(block.x, block.width), @rows.length(block.y, block.height))
  "{@spot(block.x, block.y)} {width} {height}"
}

pub fn Model.line(self, block: Block) -> Text {
  if block.name is some(name) {
    "{block.sort.name} {name} {@place(block)}\n"
  } else {
    "vacant {@place(block)}\n"
  }
}

pub fn Model.has_cell(self, x: Int, y: Int) -> Bool { 0 <= x < @width() and 0 <= y < @height() }

pub fn Model.is_vacant(self, x: Int, y: Int) -> Bool {
  @has_cell(x, y) and not @occupants.any(block => block.holds(x, y))
}

pub fn Model.all_of(self, sort: Sort) -> List<Block> {
  @occupants.filter(block => block.sort == sort)
}

// Returns the reason if the block is refused.
pub fn Model.add(edit self, block: Block) -> Text? {
  if @occupants.first_where(other => other.name == block.name) is some(namesake) {
    return "the floor already has a {namesake.sort.name} {block.name else ""}"
  }

  if not block.cells().all(((x, y)) => @has_cell(x, y)) {
    return "that goes past the edge of the floor"
  }

  for (x, y) in block.cells() {
    if @occupants.first_where(other => other.holds(x, y)) is some(obstacle) {
      return "that would overlap {@line(obstacle).trim()}"
    }
  }

  @occupants.push(block)
  none
}

pub fn Model.remove(edit self, name: Str) -> Text? {
  at = @occupants.find_where(block => block.name == name)
    else return "the floor has no suite {name}"
  _ = @occupants.remove(at)
  none
}

// An occupant isn't in its own way, keeps its sort, and stays as it was if it's refused.
pub fn Model.redraw(edit self, block: Block) -> Text? {
  var after = copy self, moved = copy block
  if @occupants.first_where(other => other.name == block.name) is some(before) {
    moved.sort = before.sort
  }

  refusal = after.remove(block.name else "") else after.add(moved)
  if refusal is none { self = after }
  refusal
}

// Takes each row's longest vacant runs, and then stacks the runs that match.
pub fn Model.strips(self) -> List<Block> {
  var strips = List<Block>()
  for y in 0..@height() {
    for x in 0..@width() {
      if not @is_vacant(x, y) or @is_vacant(x - 1, y) { continue }

      var width = 1
      while @is_vacant(x + width, y) { width += 1 }
      if strips.find_where(s => s.x == x and s.width == width and s.y + s.height == y) is some(at) {
        strips[at].height += 1
      } else {
        strips.push(Block { x, y, width, height: 1 })
      }
    }
  }

  strips
}

pub fn Model.blocks(self) -> List<Block> {
  (@occupants + @strips()).sorted_by(block => (block.y, block.x))
}

// Lists the other blocks that have a cell one step, in this direction, from a cell of `block`.
pub fn Model.neighbors(self, block: Block, dx: Int, dy: Int) -> List<Block> {
  @blocks()
    .filter(other => other != block and block.cells().any(((x, y)) => other.holds(x + dx, y + dy)))
}

// Returns the vacant cells that can be reached from this one by steps across, up and down.
pub fn Model.reachable(self, from_x: Int, from_y: Int) -> Set<(Int, Int)> {
  var reached = Set<(Int, Int)>(), pending: List<(Int, Int)> = [(from_x, from_y)]
  while pending.pop() is some((x, y)) {
    if @is_vacant(x, y) and reached.add((x, y)) {
      pending.extend([(x - 1, y), (x + 1, y), (x, y - 1), (x, y + 1)])
    }
  }

  reached
}

pub fn Model.tile_lines(self) -> Text { @blocks().map(block => @line(block)).join("") }

pub fn Model.neighbor_lines(self, block: Block) -> Text {
  var lines = ""
  for (side, dx, dy) in [("left", -1, 0), ("right", 1, 0), ("below", 0, -1), ("above", 0, 1)] {
    for other in @neighbors(block, dx, dy) { lines.add("{side} {@line(other)}") }
  }

  lines
}

pub fn Model.vacancy_lines(self, from_x: Int, from_y: Int) -> Text {
  cells = @reachable(from_x, from_y)
  parts = @strips().filter(part => cells.has((part.x, part.y))).map(part => "  {@line(part)}")
  "area {@area(cells.keys())}\n{parts.join("")}"
}

// Tries the corner of every cell, from the bottom row up and from left to right. A place that began
// inside a cell could slide to its corner. The width and height are in the engine's units.
pub fn Model.fit(self, width: Int, height: Int) -> Text? {
  for y in 0..@height() {
    for x in 0..@width() {
      (some(across), some(up)) =
        (@columns.cells_for(x, width), @rows.cells_for(y, height)) else continue
      if Block { x, y, width: across, height: up }.cells()
          .all(((cell_x, cell_y)) => @is_vacant(cell_x, cell_y)) {
        return "{@spot(x, y)} {width} {height}\n"
      }
    }
  }

  none
}

// Returns true if a corridor is one step across, up or down from one of these cells.
fn Model.meets_corridor(self, cells: [(Int, Int)]) -> Bool {
  corridors = @all_of(:corridor)
  cells.any(
    ((x, y)) => corridors.any(
      hall => hall.holds(x - 1, y)
        or hall.holds(x + 1, y)
        or hall.holds(x, y - 1)
        or hall.holds(x, y + 1)
    )
  )
}

fn Model.area(self, cells: [(Int, Int)]) -> i128 {
  cells.sum(((x, y)) => i128(@columns.length(x, 1) * @rows.length(y, 1)))
}

// Returns the leased, common, vacant and stranded areas.
fn Model.areas(self) -> [i128; 4] {
  var vacant = Set<(Int, Int)>(), stranded = List<(Int, Int)>()
  for strip in @strips() {
    if vacant.has((strip.x, strip.y)) { continue }
    cells = @reachable(strip.x, strip.y).keys()
    vacant.extend(cells)
    if not @meets_corridor(cells) { stranded.extend(cells) }
  }

  leased = @all_of(:suite).flat_map(block => block.cells())
  common = (@all_of(:corridor) + @all_of(:core)).flat_map(block => block.cells())
  [@area(leased), @area(common), @area(vacant.keys()), @area(stranded)]
}

fn area_words(areas: [i128; 4]) -> Text {
  "leased {areas[0]} common {areas[1]} vacant {areas[2]} stranded {areas[3]}"
}

// The floors are in order of name.
pub fn summary_lines(floors: [(Text, Model)]) -> Text {
  var lines = "", total = [i128(0); 4]
  for (name, floor) in floors {
    areas = floor.areas()
    for index in 0..4 { total[index] += areas[index] }
    lines.add("floor {name} {area_words(areas)}\n")
    for suite in floor.all_of(:suite).sorted_by(block => (block.y, block.x)) {
      if not floor.meets_corridor(suite.cells()) { lines.add("  landlocked {floor.line(suite)}") }
    }
  }

  "{lines}total {area_words(total)}\n"
}
