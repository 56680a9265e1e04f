// A slow and obvious floor, written from the spec. It works cell by cell, and shares no code with
// the engine.
pub data Block { x: Int, y: Int, width: Int, height: Int, suite: Text? = none }

pub fn Block.holds(self, x: Int, y: Int) -> Bool {
  @x <= x < @x + @width and @y <= y < @y + @height
}

// From the bottom row up, and from left to right.
pub fn Block.cells(self) -> List<(Int, Int)> {
  List.filled_by(@width * @height, index => (@x + index % @width, @y + index / @width))
}

pub fn Block.place(self) -> Text { "{@x} {@y} {@width} {@height}" }

pub fn Block.line(self) -> Text {
  if @suite is some(name) { "suite {name} {@place()}\n" } else { "vacant {@place()}\n" }
}

pub data Model { width: Int, height: Int, suites: List<Block> = [] }

pub fn Model.has_cell(self, x: Int, y: Int) -> Bool { 0 <= x < @width and 0 <= y < @height }

pub fn Model.is_vacant(self, x: Int, y: Int) -> Bool {
  @has_cell(x, y) and not @suites.any(suite => suite.holds(x, y))
}

// Returns the reason if the suite is refused.
pub fn Model.add(edit self, suite: Block) -> Text? {
  if @suites.any(other => other.suite == suite.suite) {
    return "the floor already has a suite {suite.suite else ""}"
  }

  if not suite.cells().all(((x, y)) => @has_cell(x, y)) {
    return "that goes past the edge of the floor"
  }

  for (x, y) in suite.cells() {
    if @suites.first_where(other => other.holds(x, y)) is some(obstacle) {
      return "that would overlap {obstacle.line().trim()}"
    }
  }

  @suites.push(suite)
  none
}

pub fn Model.remove(edit self, name: Str) -> Text? {
  at = @suites.find_where(block => block.suite == name) else return "the floor has no suite {name}"
  _ = @suites.remove(at)
  none
}

// Takes each row's longest vacant runs, and then stacks the runs that match.
pub fn Model.strips(self) -> List<Block> {
  var strips = List<Block>()
  for y in 0..@height {
    for x in 0..@width {
      if not @is_vacant(x, y) or @is_vacant(x - 1, y) { continue }

      var width = 1
      while @is_vacant(x + width, y) { width += 1 }
      if strips.find_where(s => s.x == x and s.width == width and s.y + s.height == y) is some(at) {
        strips[at].height += 1
      } else {
        strips.push(Block { x, y, width, height: 1 })
      }
    }
  }

  strips
}

pub fn Model.blocks(self) -> List<Block> {
  (@suites + @strips()).sorted_by(block => (block.y, block.x))
}

// Lists the other blocks that have a cell one step, in this direction, from a cell of `block`.
pub fn Model.neighbors(self, block: Block, dx: Int, dy: Int) -> List<Block> {
  @blocks()
    .filter(other => other != block and block.cells().any(((x, y)) => other.holds(x + dx, y + dy)))
}

// Returns the vacant cells that can be reached from this one by steps across, up and down.
pub fn Model.reachable(self, from_x: Int, from_y: Int) -> Set<(Int, Int)> {
  var reached = Set<(Int, Int)>(), pending: List<(Int, Int)> = [(from_x, from_y)]
  while pending.pop() is some((x, y)) {
    if @is_vacant(x, y) and reached.add((x, y)) {
      pending.extend([(x - 1, y), (x + 1, y), (x, y - 1), (x, y + 1)])
    }
  }

  reached
}

// Tries every position, from the bottom row up and from left to right.
pub fn Model.fit(self, width: Int, height: Int) -> Block? {
  for y in 0..=@height - height {
    for x in 0..=@width - width {
      place = Block { x, y, width, height }
      if place.cells().all(((cell_x, cell_y)) => @is_vacant(cell_x, cell_y)) { return place }
    }
  }

  none
}
