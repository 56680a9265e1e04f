// A proof can't know what a file holds. So a claim about a walk is made for every Snapshot that
// keeps the rules, and that agrees with each tile that the walk has read. None of this runs.
//
// That condition would be false, and the claim empty, if a tile were read both before and after it
// was changed. So such a claim is only about calls that haven't yet written a tile.
import ./layout { cover, has_cell, is_beside, is_disjoint, is_stacked, overlap, share_a_row }
import ./names { Name }
import ./occupants { Occupant, Purpose }
import ./rect { Rect }
import ./stitching { Shape }
import ./tiles { Side, Tile }

// One floor, as it is between edits.
pub data Snapshot { bounds: Rect, tiles: List<Tile> }

// The floor keeps the rules, and every tile that's been read so far is one of its tiles.
pub spec fn is_reading(floor: Snapshot) -> Bool {
  is_sound(floor) and every tiles.read(_, _) returned tile { floor.tiles.has(tile) }
}

// Rules 1, 3 and 4 of NOTES.md.
pub spec fn is_sound(floor: Snapshot) -> Bool {
  floor.bounds.left == 0
    and floor.bounds.bottom == 0
    and is_covered(floor)
    and is_linked(floor)
    and every a in floor.tiles {
      is_inside(a.rect, floor.bounds) and every b in floor.tiles { a == b or can_coexist(a, b) }
    }
}

pub spec fn is_inside(inner: Rect, outer: Rect) -> Bool {
  outer.left <= inner.left
    and inner.right <= outer.right
    and outer.bottom <= inner.bottom
    and inner.top <= outer.top
}

spec fn can_coexist(a: Tile, b: Tile) -> Bool {
  a.id != b.id
    and not overlap(a.rect, b.rect)
    and if a.occupant is none and b.occupant is none { not could_merge(a.rect, b.rect) }
}

pub spec fn could_merge(a: Rect, b: Rect) -> Bool { is_beside(a, b) or is_stacked(a, b) }

pub spec fn tile_at(floor: Snapshot, x: Int, y: Int) -> Tile? {
  floor.tiles.first_where(tile => has_cell(tile.rect, x, y))
}

spec fn is_covered(floor: Snapshot) -> Bool {
  opaque
  every x in floor.bounds.left..floor.bounds.right {
    every y in floor.bounds.bottom..floor.bounds.top { tile_at(floor, x, y) is not none }
  }
}

spec fn is_linked(floor: Snapshot) -> Bool {
  opaque
  every tile in floor.tiles { has_right_links(floor, tile) }
}

pub spec fn has_right_links(floor: Snapshot, tile: Tile) -> Bool {
  Rect { left, bottom, right, top } = tile.rect
  tile.links[0] == tile_at(floor, left - 1, bottom)?.id
    and tile.links[1] == tile_at(floor, right, top - 1)?.id
    and tile.links[2] == tile_at(floor, left, bottom - 1)?.id
    and tile.links[3] == tile_at(floor, right - 1, top)?.id
}

// The rectangle is on the floor, and overlaps no occupant but the one that's moving.
pub spec fn is_clear(floor: Snapshot, rect: Rect, moving: Tile?) -> Bool {
  is_inside(rect, floor.bounds) and every tile in floor.tiles {
    tile.occupant is none or tile == moving or not overlap(tile.rect, rect)
  }
}

pub spec fn is_vacant(floor: Snapshot, rect: Rect) -> Bool { is_clear(floor, rect, none) }

// The floor has an occupant with this purpose and outline, and reading its name gave this one.
pub spec fn is_occupant(floor: Snapshot, purpose: Purpose, name: Name, outline: Rect) -> Bool {
  any names.load(_, saved) returned loaded {
    loaded == name and any tile in floor.tiles {
      tile.rect == outline and tile.occupant == Occupant { purpose, name: saved }
    }
  }
}

// `obstacle` holds the lowest, and then leftmost, cell of `rect` that's in any occupant but the one
// that's moving.
pub spec fn is_first_obstacle(floor: Snapshot, obstacle: Rect, rect: Rect, moving: Tile?) -> Bool {
  overlap(obstacle, rect) and every other in floor.tiles {
    if other.occupant is not none and other != moving and overlap(other.rect, rect) {
      first_shared_cell(obstacle, rect) <= first_shared_cell(other.rect, rect)
    }
  }
}

// Its row, and then its column.
pub spec fn first_shared_cell(a: Rect, b: Rect) -> (Int, Int) {
  (max(a.bottom, b.bottom), max(a.left, b.left))
}

// `other` shares some of this side of `rect`.
pub spec fn adjoins(rect: Rect, side: Side, other: Rect) -> Bool {
  share_a_column = rect.left < other.right and other.left < rect.right
  match side {
    :left => other.right == rect.left and share_a_row(rect, other)
    :right => other.left == rect.right and share_a_row(rect, other)
    :below => other.top == rect.bottom and share_a_column
    :above => other.bottom == rect.top and share_a_column
  }
}

// Where a rectangle begins and ends, for a walk along this side of a tile that starts at its link.
pub spec fn span(rect: Rect, side: Side) -> (Int, Int) {
  match side {
    :left => (rect.bottom, rect.top)
    :right => (-rect.top, -rect.bottom)
    :below => (rect.left, rect.right)
    :above => (-rect.right, -rect.left)
  }
}

pub spec fn are_in_order(found: [Tile], side: Side) -> Bool {
  every j in 0..found.size {
    every i in 0..j { span(found[i].rect, side).1 <= span(found[j].rect, side).0 }
  }
}

// `found` has just the tiles that share some of this side of `tile`, in order.
pub spec fn are_neighbors(floor: Snapshot, tile: Tile, side: Side, found: [Tile]) -> Bool {
  are_in_order(found, side)
    and (every other in found {
      floor.tiles.has(other) and adjoins(tile.rect, side, other.rect)
    })
    and every other in floor.tiles {
      if adjoins(tile.rect, side, other.rect) { found.has(other) }
    }
}

pub proof fn links_are_right(floor: Snapshot, tile: Tile) {
  claim if is_sound(floor) and floor.tiles.has(tile) { has_right_links(floor, tile) }
}

pub proof fn cell_has_a_tile(floor: Snapshot, x: Int, y: Int) {
  claim if is_sound(floor) and has_cell(floor.bounds, x, y) { tile_at(floor, x, y) is not none }
}

// Tiles are listed in this order: the lowest first, and then the leftmost.
pub spec fn position(tile: Tile) -> (Int, Int) { (tile.rect.bottom, tile.rect.left) }

// `tile` is the first of the floor's tiles that comes after this position.
pub spec fn is_next(floor: Snapshot, reached: (Int, Int), tile: Tile) -> Bool {
  floor.tiles.has(tile) and position(tile) > reached and every other in floor.tiles {
    position(other) <= reached or other == tile or position(other) > position(tile)
  }
}

// `listed` has just the floor's tiles up to this position, each once and in order.
pub spec fn is_listed_up_to(floor: Snapshot, listed: [Tile], reached: (Int, Int)) -> Bool {
  (every tile in listed { floor.tiles.has(tile) and position(tile) <= reached })
    and (every tile in floor.tiles { position(tile) > reached or listed.has(tile) })
    and every j in 0..listed.size {
      every i in 0..j { position(listed[i]) < position(listed[j]) }
    }
}

pub spec fn outlines(group: [Tile]) -> [Rect] { group.map(tile => tile.rect) }

// These are tiles of the floor, and none is listed twice.
pub spec fn is_part_of(floor: Snapshot, group: [Tile]) -> Bool {
  is_disjoint(outlines(group)) and every tile in group { floor.tiles.has(tile) }
}

// Swapping these tiles for these shapes keeps rules 1 and 3. The shapes cover just the cells that
// the tiles did, and no new strip could merge with another new one, or with one that stays.
pub spec fn keeps_the_rules(floor: Snapshot, leaving: [Tile], shapes: [Shape]) -> Bool {
  is_part_of(floor, leaving)
    and (every x: Int, y: Int {
      cover(shapes.map(shape => shape.rect), x, y) == cover(outlines(leaving), x, y)
    })
    and every strip in shapes {
      if strip.occupant is none {
        (every other in shapes {
          if other.occupant is none { not could_merge(strip.rect, other.rect) }
        })
          and every other in floor.tiles {
            if other.occupant is none and not leaving.has(other) {
              not could_merge(strip.rect, other.rect)
            }
          }
      }
    }
}
