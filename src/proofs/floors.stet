// Why the tiles that are found under a rectangle show whether it's clear, and cover it once.
part of floors

spec fn is_reading_with(floor: Snapshot, corner: Tile, moving: Tile?) -> Bool {
  is_reading(floor)
    and floor.tiles.has(corner)
    and if moving is some(tile) { floor.tiles.has(tile) }
}

// Each cell of the rectangle that comes before this row and column is in a strip or the moving
// occupant. So no other occupant holds one.
proof fn no_obstacle_comes_before(
  rect: Rect,
  moving: Tile?,
  crossed: [Tile],
  row: Int,
  column: Int,
) {
  require every done in crossed { done.occupant is none or done == moving }
  require every x: Int, y: Int {
    if has_cell(rect, x, y) and (y, x) < (row, column) {
      any done in crossed { has_cell(done.rect, x, y) }
    }
  }

  claim every floor: Snapshot {
    every other in floor.tiles {
      if is_sound(floor)
          and (every done in crossed { floor.tiles.has(done) })
          and other.occupant is not none
          and other != moving
          and overlap(other.rect, rect) {
        snapshot.first_shared_cell(other.rect, rect) >= (row, column)
      }
    }
  } by {
    (y, x) = snapshot.first_shared_cell(other.rect, rect)
    prove if overlap(other.rect, rect) and (y, x) < (row, column) {
      any done in crossed { has_cell(done.rect, x, y) }
    }
  }
}

// If some of a floor's tiles hold all of a rectangle, just one holds each of its cells.
proof fn lies_on_once(floor: Snapshot, group: [Tile], rect: Rect) {
  claim every x: Int, y: Int {
    if is_part_of(floor, group)
        and has_cell(rect, x, y)
        and (any tile in group { has_cell(tile.rect, x, y) }) {
      cover(outlines(group), x, y) == 1
    }
  }
}
