// Why a swap of a few tiles keeps the rules for the whole floor.
part of swaps

// Each strip that's beside one of these tiles is among them too.
pub spec fn is_closed(floor: Snapshot, group: [Tile]) -> Bool {
  every tile in group {
    every other in floor.tiles {
      if other.occupant is none and is_beside(tile.rect, other.rect) { group.has(other) }
    }
  }
}

spec fn newcomer_cover(newcomer: Shape?, x: Int, y: Int) -> Int {
  if newcomer is some(shape) { covers(shape.rect, x, y) } else { 0 }
}

// What an edit has to have done before the strips above and below it are looked at.
pub spec fn is_fair_start(
  floor: Snapshot,
  affected: [Tile],
  vacant: [Rect],
  newcomer: Shape?,
) -> Bool {
  is_part_of(floor, affected)
    and is_closed(floor, affected)
    and is_wide(vacant)
    and (if newcomer is some(shape) { shape.occupant is not none })
    and every x: Int, y: Int {
      cover(vacant, x, y) + newcomer_cover(newcomer, x, y) == cover(outlines(affected), x, y)
    }
}

// `other` stacks with a new strip, just beyond the top or the bottom of an old tile that it's cut
// from.
spec fn is_stacked_beyond(tile: Tile, strip: Rect, other: Tile) -> Bool {
  overlap(tile.rect, strip)
    and is_stacked(strip, other.rect)
    and if other.rect.top == strip.bottom {
      tile.rect.bottom == strip.bottom
    } else {
      tile.rect.top == strip.top
    }
}

// `absorbed` has each strip around `affected` that stacks with one of the new ones.
spec fn are_absorbed(floor: Snapshot, affected: [Tile], vacant: [Rect], absorbed: [Tile]) -> Bool {
  is_part_of(floor, absorbed)
    and (every tile in absorbed { tile.occupant is none and not affected.has(tile) })
    and every other in floor.tiles {
      every rect in vacant {
        if other.occupant is none
            and not affected.has(other)
            and (any tile in affected { is_stacked_beyond(tile, rect, other) }) {
          absorbed.has(other)
        }
      }
    }
}

spec fn lie_within(rects: [Rect], group: [Tile]) -> Bool {
  every x: Int, y: Int { cover(rects, x, y) <= cover(outlines(group), x, y) }
}

proof fn cell_is_in_group(group: [Tile], rects: [Rect], rect: Rect, x: Int, y: Int) {
  require lie_within(rects, group)
  claim if rects.has(rect) and has_cell(rect, x, y) {
    any tile in group { has_cell(tile.rect, x, y) }
  }

  layout.cover_counts(rects, x, y)
}

proof fn has_no_strip_beside(floor: Snapshot, group: [Tile], rects: [Rect]) {
  require is_sound(floor),
    is_part_of(floor, group),
    is_closed(floor, group),
    lie_within(rects, group)
  claim every rect in rects {
    every other in floor.tiles {
      if other.occupant is none and not group.has(other) { not is_beside(rect, other.rect) }
    }
  } by {
    x = if other.rect.right == rect.left { Int(rect.left) } else { rect.right - 1 }
    cell_is_in_group(group, rects, rect, x, max(rect.bottom, other.rect.bottom))
  }
}

proof fn stacked_strip_adjoins(floor: Snapshot, group: [Tile], rects: [Rect], other: Tile) {
  require is_sound(floor), is_part_of(floor, group), lie_within(rects, group)
  require floor.tiles.has(other), not group.has(other)
  claim every rect in rects {
    if is_stacked(rect, other.rect) {
      any tile in group { is_stacked_beyond(tile, rect, other) }
    }
  } by {
    y = if other.rect.top == rect.bottom { Int(rect.bottom) } else { rect.top - 1 }
    cell_is_in_group(group, rects, rect, rect.left, y)
  }
}

// With the absorbed strips, the new ones are ready to merge, and none stacks with one that stays.
proof fn absorbed_strips_fit_in(
  floor: Snapshot,
  affected: [Tile],
  vacant: [Rect],
  absorbed: [Tile],
) {
  require is_sound(floor), is_part_of(floor, affected), is_closed(floor, affected)
  require is_wide(vacant),
    lie_within(vacant, affected),
    are_absorbed(floor, affected, vacant, absorbed)

  spec leaving = affected + absorbed
  spec pieces = vacant + outlines(absorbed)
  claim is_part_of(floor, leaving) and is_closed(floor, leaving)
  claim every x: Int, y: Int {
    cover(pieces, x, y) - cover(vacant, x, y)
      == cover(outlines(leaving), x, y) - cover(outlines(affected), x, y)
  }

  claim is_disjoint(pieces) and is_wide(pieces)
  claim every other in floor.tiles {
    if other.occupant is none and not leaving.has(other) {
      every piece in pieces { not is_stacked(piece, other.rect) }
    }
  } by {
    stacked_strip_adjoins(floor, affected, vacant, other)
  }

  layout.stays_disjoint(outlines(leaving), pieces)
  has_no_strip_beside(floor, affected, vacant)
}
