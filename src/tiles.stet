// A tile is one rectangle of a floor, an occupant or a vacant strip, with four links to its
// neighbors. They leave from its top right and bottom left corners, as in Ousterhout's corner
// stitching:
//
//                        above
//                          ^
//              +-----------|+
//              |            -> right
//      left <-              |
//              +|-----------+
//               v
//             below
import ./layout { has_cell }
import ./occupants { Occupant, Purpose }
import ./rect { Coordinate, Rect }
import ./records { Fields, Id, Kind, Store, damaged, link }
import ./snapshot { Snapshot, adjoins, are_neighbors, is_part_of, is_reading, is_sound, position }

// A tile's links are saved in this order.
pub type Side = left | right | below | above

// From a tile's link on one side, the `onward` links lead through its other neighbors on that side.
pub table Side.onward(self) -> Side {
  :left  => :above
  :right => :below
  :below => :right
  :above => :left
}

pub table Side.opposite(self) -> Side {
  :left  => :right
  :right => :left
  :below => :above
  :above => :below
}

// Returns the cell that a rectangle's link on this side has to lead to.
pub fn Side.corner(self, rect: Rect) -> (Int, Int) {
  match self {
    :left => (rect.left - 1, rect.bottom)
    :right => (rect.right, rect.top - 1)
    :below => (rect.left, rect.bottom - 1)
    :above => (rect.right - 1, rect.top)
  }
}

// Returns true if two rectangles have this side on the same line.
pub fn Side.is_flush(self, a: Rect, b: Rect) -> Bool {
  match self {
    :left => a.left == b.left
    :right => a.right == b.right
    :below => a.bottom == b.bottom
    :above => a.top == b.top
  }
}

// Returns true if a cell is somewhere beyond this side.
pub fn Side.faces(self, rect: Rect, x: Int, y: Int) -> Bool {
  match self {
    :left => x < rect.left
    :right => x >= rect.right
    :below => y < rect.bottom
    :above => y >= rect.top
  }
}

// Returns true if `neighbor` reaches the end of this side that's farther from the link.
pub fn Side.ends_at(self, rect: Rect, neighbor: Rect) -> Bool {
  match self {
    :left => neighbor.top >= rect.top
    :right => neighbor.bottom <= rect.bottom
    :below => neighbor.right >= rect.right
    :above => neighbor.left <= rect.left
  }
}

pub data Tile {
  id: Id,
  rect: Rect,
  // None for a vacant strip.
  occupant: Occupant? = none,
  // One for each Side, which is none at the edge of the floor.
  links: [Id?; 4] = [none, none, none, none],
}

pub fn Tile.is_vacant(self) -> Bool { @occupant is none }

pub fn Tile.purpose(self) -> Purpose? { @occupant?.purpose }

// A tile's fields are all in use, so its purpose is saved as the kind of its record.
fn record_kind(purpose: Purpose?) -> Kind {
  match purpose {
    none | some(:suite) => :tile
    some(:corridor) => :corridor
    some(:core) => :core
  }
}

pub fn read(edit store: Store, id: Id) -> Tile {
  for purpose in Purpose.all {
    if store.read_if(id, record_kind(purpose)) is some(fields) { return parse(id, purpose, fields) }
  }

  fail damaged(id, "isn't the tile record that a link expects")
}

// A suite's record is a vacant strip if it has no name.
fn parse(id: Id, purpose: Purpose, fields: Fields) -> Tile {
  occupant = Id.of(fields[4]).map(name => Occupant { purpose, name })
  if occupant is none and purpose != :suite { fail damaged(id, "is a {purpose.name} with no name") }

  rect =
    rect_of(fields[0], fields[1], fields[2], fields[3]) else fail damaged(id, "isn't a rectangle")
  links = [Id.of(fields[5]), Id.of(fields[6]), Id.of(fields[7]), Id.of(fields[8])]
  Tile { id, rect, occupant, links }
}

fn rect_of(left: u32, bottom: u32, right: u32, top: u32) -> Rect? {
  if left >= right or bottom >= top { return none }
  Rect { left, bottom, right: try Coordinate.of(right), top: try Coordinate.of(top) }
}

pub fn Tile.write(self, edit store: Store) {
  store.write(@id, record_kind(@purpose()), [
    u32(@rect.left),
    u32(@rect.bottom),
    u32(@rect.right),
    u32(@rect.top),
    link(@occupant?.name),
    link(@links[0]),
    link(@links[1]),
    link(@links[2]),
    link(@links[3]),
  ])
}

// Every step of every walk comes through here, so none follows a link that leads to the wrong
// place.
pub fn Tile.follow(self, edit store: Store, side: Side) -> Tile? {
  neighbor = read(edit store, try @links[Int(side)])
  (x, y) = side.corner(@rect)
  if not neighbor.rect.holds(x, y) { fail damaged(@id, "has a wrong {side.name} link") }
  neighbor
}

// Like `follow`, where the floor is known to go on.
pub fn Tile.step(self, edit store: Store, side: Side) -> Tile {
  claim if succeeds {
    has_cell(result.rect, side.corner(@rect).0, side.corner(@rect).1)
  }

  claim every floor: Snapshot {
    if succeeds and is_reading(floor) { floor.tiles.has(result) }
  }

  @follow(edit store, side) else fail damaged(@id, "has no {side.name} link")
}

// Lists the tiles that share some of this side, starting at the link.
pub fn Tile.neighbors(self, edit store: Store, side: Side) -> List<Tile> {
  claim every floor: Snapshot {
    if succeeds and is_reading(floor) and floor.tiles.has(self) {
      are_neighbors(floor, self, side, result)
    }
  }

  var neighbor = @follow(edit store, side) else return []
  var found: List<Tile> = [neighbor]
  while not side.ends_at(@rect, neighbor.rect) {
    invariant found.last() == neighbor
    invariant every floor: Snapshot {
      if is_reading(floor) and floor.tiles.has(self) {
        snapshot.are_in_order(found, side)
          and (every tile in found { floor.tiles.has(tile) and adjoins(@rect, side, tile.rect) })
          and every tile in floor.tiles {
            if adjoins(@rect, side, tile.rect)
                and snapshot.span(tile.rect, side).0 < snapshot.span(neighbor.rect, side).1 {
              found.has(tile)
            }
          }
      }
    }

    neighbor = neighbor.step(edit store, side.onward())
    found.push(neighbor)
  }

  found
}

// Leaves out the repeats.
pub fn distinct(group: [Tile]) -> List<Tile> {
  claim every tile in result { group.has(tile) }
  claim every floor: Snapshot {
    if is_sound(floor) and every tile in group { floor.tiles.has(tile) } {
      is_part_of(floor, result) and every tile in group { result.has(tile) }
    }
  }

  if group.size <= 1 { return copy group }
  Map.of(group, tile => (tile.id, tile)).values()
}

// Visits all of a floor's tiles, the lowest first and then the leftmost. It holds only the tiles
// just above those it has visited, so a search that stops early doesn't read the rest of the floor.
pub type Scan {
  frontier: Heap<Tile>,
  // The position of the latest tile that's been visited.
  pub readonly reached: ProofOnly<(Int, Int)> = proof_only((-1, -1)),
}

// The frontier has every tile that's yet to be visited, and that a visited one leads to.
pub spec fn Scan.is_on(self, floor: Snapshot) -> Bool {
  waiting = @frontier.items()
  is_heap(waiting, comes_before)
    and (every tile in waiting { floor.tiles.has(tile) and position(tile) > @reached })
    and every tile in floor.tiles {
      if position(tile) > @reached and not waiting.has(tile) {
        position(tile) != (0, 0) and every parent in floor.tiles {
          if leads_to(parent, tile) { position(parent) > @reached }
        }
      }
    }
}

spec fn leads_to(parent: Tile, tile: Tile) -> Bool {
  if tile.rect.bottom > 0 {
    has_cell(parent.rect, tile.rect.left, tile.rect.bottom - 1)
  } else {
    has_cell(parent.rect, tile.rect.left - 1, 0)
  }
}

// A tile that's yet to be visited is in the frontier, or comes after one that is.
proof fn Scan.will_reach(self, floor: Snapshot, tile: Tile) {
  claim if is_sound(floor)
      and @is_on(floor)
      and floor.tiles.has(tile)
      and position(tile) > @reached {
    any waiting in @frontier.items() { position(waiting) <= position(tile) }
  }

  decreases (tile.rect.bottom, tile.rect.left)

  (x, y) = if tile.rect.bottom > 0 {
    (Int(tile.rect.left), tile.rect.bottom - 1)
  } else {
    (tile.rect.left - 1, 0)
  }

  // The floor has no gaps, so some earlier tile leads to this one.
  snapshot.cell_has_a_tile(floor, x, y)
  if snapshot.tile_at(floor, x, y) is some(parent) { @will_reach(floor, parent) }
}

fn comes_before(a: Tile, b: Tile) -> Bool { a.rect.order() < b.rect.order() }

pub fn Scan.from(bottom_left: Tile) -> Scan {
  claim result.reached == (-1, -1)
  claim every floor: Snapshot {
    if is_sound(floor) and floor.tiles.has(bottom_left) and has_cell(bottom_left.rect, 0, 0) {
      result.is_on(floor)
    }
  }

  Scan { frontier: Heap.of([bottom_left], comes_before) }
}

pub fn Scan.next(edit self, edit store: Store) -> Tile? {
  // It skips no tile, and ends only after the last.
  claim every floor: Snapshot {
    if succeeds and is_reading(floor) and (old self).is_on(floor) {
      @is_on(floor) and match result {
        some(tile) => snapshot.is_next(floor, old @reached, tile) and @reached == position(tile)
        none => every tile in floor.tiles { position(tile) <= old @reached }
      }
    }
  }

  spec before = self
  prove every floor: Snapshot {
    every other in floor.tiles {
      if is_sound(floor) and before.is_on(floor) and position(other) > before.reached {
        any waiting in before.frontier.items() { position(waiting) <= position(other) }
      }
    }
  } by {
    before.will_reach(floor, other)
  }

  tile = try @frontier.pop(comes_before)
  @reached = proof_only(position(tile))
  prove every floor: Snapshot {
    if is_sound(floor) and before.is_on(floor) { snapshot.is_next(floor, before.reached, tile) }
  }

  spec rest = @frontier.items()

  // A tile is added just once: by the one that its `below` link leads to, or else, along the bottom
  // of the floor, by the one to its left.
  above = tile.neighbors(edit store, :above)
  prove every floor: Snapshot {
    every upper in floor.tiles {
      if is_sound(floor)
          and floor.tiles.has(tile)
          and upper.rect.bottom > 0
          and leads_to(tile, upper) {
        upper.links[2] == tile.id
      }
    }
  } by {
    snapshot.links_are_right(floor, upper)
  }

  for at, upper in above {
    invariant if is_heap(rest, comes_before) { is_heap(@frontier.items(), comes_before) }
    invariant every waiting in rest { @frontier.items().has(waiting) }
    invariant every waiting in @frontier.items() { rest.has(waiting) or above.has(waiting) }
    invariant every done in above[..at] {
      if done.links[2] == tile.id { @frontier.items().has(done) }
    }

    if upper.links[Int(Side.below)] == tile.id { @frontier.push(upper, comes_before) }
  }

  if tile.rect.bottom == 0 and tile.neighbors(edit store, :right).last() is some(next) {
    @frontier.push(next, comes_before)
  }

  // On a damaged floor, this is what makes the scan end.
  if @frontier.peek() is some(next) and not comes_before(tile, next) {
    fail damaged(next.id, "overlaps another tile")
  }

  tile
}
