// Why the sweep's answer is the first place, and why there's no place if it has no answer.
part of fit

spec fn OpenRuns.has(self, run: Run) -> Bool { @by_end.get(run.end) == run }

spec fn OpenRuns.is_open(self, x: Int, since: Int) -> Bool {
  any run: Run {
    @has(run) and run.start <= x < run.end and run.since == since
  }
}

// The two indexes agree, and no two runs overlap.
spec fn OpenRuns.is_consistent(self) -> Bool {
  @by_end.is_valid()
    and @by_age.is_valid()
    and (every end: Int {
      if @by_end.get(end) is some(run) {
        run.start < run.end and run.end == end and @by_age.get((run.since, run.start)) == run
      }
    })
    and (every key: (Int, Int) {
      if @by_age.get(key) is some(run) { key == (run.since, run.start) and @has(run) }
    })
    and every a: Run, b: Run {
      if @has(a) and @has(b) { a == b or a.end <= b.start or b.end <= a.start }
    }
}

spec fn OpenRuns.has_room_for(self, run: Run) -> Bool {
  every x: Int, since: Int { not (run.start <= x < run.end and @is_open(x, since)) }
}

// The columns from x to x + width are all within the tile's.
spec fn spans(tile: Tile, x: Int, width: Int) -> Bool {
  tile.rect.left <= x and x + width <= tile.rect.right
}

spec fn blocks(tile: Tile, x: Int, width: Int) -> Bool {
  tile.occupant is not none and tile.rect.left < x + width and x < tile.rect.right
}

// The strip has room for the width at x, and none just under it has.
spec fn opens(floor: Snapshot, strip: Tile, x: Int, width: Int) -> Bool {
  strip.occupant is none and spans(strip, x, width) and every lower in floor.tiles {
    not (lower.occupant is none and lower.rect.top == strip.rect.bottom and spans(lower, x, width))
  }
}

// No occupant that's been visited begins in these columns, at this row or above it.
spec fn is_unblocked(floor: Snapshot, reached: (Int, Int), x: Int, width: Int, row: Int) -> Bool {
  every tile in floor.tiles {
    not (position(tile) <= reached and tile.rect.bottom >= row and blocks(tile, x, width))
  }
}

spec fn should_be_open(
  floor: Snapshot,
  reached: (Int, Int),
  x: Int,
  width: Int,
  since: Int,
) -> Bool {
  is_unblocked(floor, reached, x, width, since) and any strip in floor.tiles {
    position(strip) <= reached and strip.rect.bottom == since and opens(floor, strip, x, width)
  }
}

// The runs are just those that the tiles up to this position call for.
spec fn OpenRuns.is_up_to(self, floor: Snapshot, reached: (Int, Int), width: Int) -> Bool {
  @is_consistent() and every x: Int, since: Int {
    @is_open(x, since) == should_be_open(floor, reached, x, width, since)
  }
}

spec fn is_swept_below(floor: Snapshot, reached: (Int, Int), row: Int) -> Bool {
  every tile in floor.tiles {
    if tile.rect.bottom < row { position(tile) <= reached }
  }
}

// Strips are as wide as possible, so where part of a row is vacant, one strip holds all of it.
proof fn vacant_row_is_in_one_strip(floor: Snapshot, x: Int, width: Int, row: Int) {
  require is_sound(floor), width > 0
  require 0 <= x, x + width <= floor.bounds.right, 0 <= row < floor.bounds.top
  require every tile in floor.tiles {
    not (blocks(tile, x, width) and tile.rect.bottom <= row < tile.rect.top)
  }

  claim any strip in floor.tiles {
    strip.occupant is none and spans(strip, x, width) and strip.rect.bottom <= row < strip.rect.top
  }

  if snapshot.tile_at(floor, x, row) is some(strip) {
    snapshot.cell_has_a_tile(floor, strip.rect.right, row)
  }
}

// So the runs that a strip opens never overlap those that are open already.
proof fn opens_only_what_is_closed(
  floor: Snapshot,
  reached: (Int, Int),
  strip: Tile,
  x: Int,
  width: Int,
  since: Int,
) {
  claim if is_sound(floor)
      and width > 0
      and is_next(floor, reached, strip)
      and opens(floor, strip, x, width) {
    not should_be_open(floor, reached, x, width, since)
  } by {
    if should_be_open(floor, reached, x, width, since) {
      vacant_row_is_in_one_strip(floor, x, width, strip.rect.bottom - 1)
    }
  }
}

// Going down from a strip, through those that have room at x, leads to the one that opened it.
proof fn was_opened(floor: Snapshot, reached: (Int, Int), strip: Tile, x: Int, width: Int) {
  require is_sound(floor), width > 0, floor.tiles.has(strip), position(strip) <= reached
  require strip.occupant is none, spans(strip, x, width)
  require is_unblocked(floor, reached, x, width, strip.rect.bottom)
  claim any since: Int {
    since <= strip.rect.bottom and should_be_open(floor, reached, x, width, since)
  }

  decreases strip.rect.bottom

  if floor.tiles.first_where(
    tile => tile.occupant is none and tile.rect.top == strip.rect.bottom and spans(tile, x, width)
  ) is some(lower) {
    was_opened(floor, reached, lower, x, width)
  }
}

// A vacant place is open from when the sweep has passed its bottom until it has reached its top.
proof fn place_is_open(floor: Snapshot, reached: (Int, Int), place: Rect) {
  require is_sound(floor), is_vacant(floor, place)
  require is_swept_below(floor, reached, place.bottom + 1), reached.0 < place.top
  claim any since: Int {
    since <= place.bottom
      and should_be_open(floor, reached, place.left, place.right - place.left, since)
  }

  (x, width) = (place.left, place.right - place.left)
  vacant_row_is_in_one_strip(floor, x, width, place.bottom)
  if floor.tiles.first_where(
    tile => tile.occupant is none
      and spans(tile, x, width)
      and tile.rect.bottom <= place.bottom < tile.rect.top
  ) is some(strip) {
    was_opened(floor, reached, strip, x, width)
  }
}

spec fn has_no_place_below(floor: Snapshot, row: Int, width: Int, height: Int) -> Bool {
  every rect: Rect {
    if is_place(floor, rect, width, height) { rect.top > row }
  }
}

// The same as `opens`, given the tiles that are just under the strip.
spec fn is_new(strip: Tile, below: [Tile], x: Int, width: Int) -> Bool {
  spans(strip, x, width)
    and every lower in below { not (lower.occupant is none and spans(lower, x, width)) }
}
