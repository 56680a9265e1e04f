// Finds the tile that holds a cell, by following links from another tile of the same floor.
//
// Each floor has one walker, which has all that's known of the way around it. What it knows makes
// walks shorter, and never changes where they end.
import ./layout { has_cell }
import ./rect { Rect }
import ./records { Id, Store, damaged }
import ./signposts { Signposts }
import ./snapshot { Snapshot, is_reading }
import ./tiles { Side, Tile }

pub type Walker {
  // Where a walk begins if no nearer tile is at hand. It's by the latest edit that went through or
  // met an obstacle, since the next one is likely to be near that.
  pub readonly start: Id,
  signposts: Signposts = Signposts.new(),
}

pub fn Walker.new(start: Id) -> Walker { Walker { start } }

// Some tiles have been replaced, so their records may be free or hold other tiles.
pub fn Walker.note_swap(edit self, gone: [Tile], new_start: Id) {
  for tile in gone { @signposts.forget(tile.id) }
  @start = new_start
}

// Walks to the tile that holds a cell, and leaves the start where it was.
pub fn Walker.find(edit self, edit store: Store, from: Tile, x: Int, y: Int) -> Tile {
  start = @start
  found = @move_to(edit store, from, x, y)
  @start = start
  found
}

// Walks to the tile that holds a cell, and brings the start along, one step behind. The tile itself
// would be a poor start, since it may be a long corridor, and a walk leaves that from one end.
pub fn Walker.move_to(edit self, edit store: Store, from: Tile, x: Int, y: Int) -> Tile {
  claim if succeeds { has_cell(result.rect, x, y) }
  claim every floor: Snapshot {
    if succeeds and is_reading(floor) and floor.tiles.has(from) { floor.tiles.has(result) }
  }

  var tile = from
  @start = tile.id

  // Moving sideways can leave the cell's row, so it may take several rounds.
  for _ in 0..store.count() {
    for side in [Side.below, :above, :left, :right] {
      var steps = 0
      while side.faces(tile.rect, x, y) {
        steps += 1
        if steps % signposts.spacing == 0 and @signposts.pass(tile, side, x, y) is some(ahead) {
          tile = tiles.read(edit store, ahead)
        }

        @start = tile.id
        tile = tile.step(edit store, side)
      }
    }

    if tile.rect.holds(x, y) { return tile }
  }

  fail damaged(tile.id, "is in a circle of links")
}

// Returns the neighbor that a link on this side would lead to from `part` of a tile. The two are
// flush on that side.
pub fn Walker.neighbor_of_part(
  edit self,
  edit store: Store,
  tile: Tile,
  side: Side,
  part: Rect,
) -> Tile? {
  claim every floor: Snapshot {
    if succeeds and is_reading(floor) and floor.tiles.has(tile) and side.is_flush(tile.rect, part) {
      (if result is some(neighbor) { floor.tiles.has(neighbor) }) and every other in floor.tiles {
        if has_cell(other.rect, side.corner(part).0, side.corner(part).1) { result == other }
      }
    }
  }

  first = try tile.follow(edit store, side)
  (x, y) = side.corner(part)
  if first.rect.holds(x, y) { first } else { @find(edit store, first, x, y) }
}
