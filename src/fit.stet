// Finds the lowest, and then leftmost, place for a rectangle. A place may lie across many strips.
//
// The search sweeps up the floor. Call an x "open" at a row if the rectangle's width, starting at
// x, is vacant in that row. Strips open ranges of x and occupants close them, and the first x to
// stay open for the rectangle's whole height is the answer. That takes O(n log n) for n tiles,
// where trying each strip in turn would take O(n²) on a floor with many thin ones.
part proofs/fit

import sorted { SortedMap }
import ./floors { Floor }
import ./rect { Length, Rect }
import ./records { Store }
import ./snapshot { Snapshot, is_next, is_reading, is_sound, is_vacant, position }
import ./tiles { Tile }

// Each x in start..end has been open in every row from `since` on.
data Run { start: Int, end: Int, since: Int }

// Two indexes of the same runs, which never overlap.
type OpenRuns {
  by_end: SortedMap<Int, Run> = SortedMap.new(),
  by_age: SortedMap<(Int, Int), Run> = SortedMap.new(),
}

// An empty run is ignored.
fn OpenRuns.open(edit self, run: Run) {
  claim if (old self).is_consistent() and (old self).has_room_for(run) {
    @is_consistent() and every x: Int, since: Int {
      @is_open(x, since)
        == ((old self).is_open(x, since) or (run.start <= x < run.end and since == run.since))
    }
  }

  prove every other: Run {
    if @is_consistent() and @has(other) {
      @is_open(max(other.start, run.start), other.since) or other.end <= run.start
    }
  }

  if run.start >= run.end { return }
  _ = @by_end.put(run.end, run)
  _ = @by_age.put((run.since, run.start), run)
}

fn OpenRuns.forget(edit self, run: Run) {
  claim if (old self).is_consistent() and (old self).has(run) {
    @is_consistent() and @has_room_for(run) and every x: Int, since: Int {
      (old self).is_open(x, since)
        == (@is_open(x, since) or (run.start <= x < run.end and since == run.since))
    }
  }

  _ = @by_end.remove(run.end)
  _ = @by_age.remove((run.since, run.start))
}

fn OpenRuns.close(edit self, start: Int, end: Int) {
  claim if (old self).is_consistent() and start < end {
    @is_consistent() and every x: Int, since: Int {
      @is_open(x, since) == ((old self).is_open(x, since) and not start <= x < end)
    }
  }

  while @first_ending_after(start) is some(run) and run.start < end {
    invariant if (old self).is_consistent() and start < end {
      @is_consistent() and every x: Int, since: Int {
        start <= x < end or @is_open(x, since) == (old self).is_open(x, since)
      }
    }

    @forget(run)
    @open(Run { ..run, end: start })
    @open(Run { ..run, start: end })
  }
}

fn OpenRuns.first_ending_after(self, x: Int) -> Run? {
  claim if @is_consistent() {
    (if result is some(run) { @has(run) and run.end > x }) and every other: Run {
      if @has(other) and other.end > x { result is some(run) and run.end <= other.end }
    }
  }

  later = @by_end.iter().greater_than(x)
  spec entries = later.entries()
  prove if @by_end.is_valid() {
    every entry in entries { @by_end.get(entry.key) == entry.value and entry.key > x }
  }

  later.first()?.value
}

// Opens the part of a strip's range that the strips under it hadn't opened already.
fn OpenRuns.enter_strip(edit self, edit store: Store, strip: Tile, width: Length) {
  claim every floor: Snapshot, reached: (Int, Int) {
    if succeeds
        and is_reading(floor)
        and (old self).is_up_to(floor, reached, width)
        and is_next(floor, reached, strip)
        and strip.occupant is none {
      @is_up_to(floor, position(strip), width)
    }
  }

  below = strip.neighbors(edit store, :below)
  spec before = self
  @open_above(below, strip, width)
  prove every floor: Snapshot, reached: (Int, Int) {
    if is_sound(floor)
        and before.is_up_to(floor, reached, width)
        and is_next(floor, reached, strip)
        and strip.occupant is none
        and snapshot.are_neighbors(floor, strip, :below, below) {
      @is_up_to(floor, position(strip), width)
    }
  } by {
    prove every x: Int {
      is_new(strip, below, x, width) == opens(floor, strip, x, width)
    }

    prove every x: Int, since: Int {
      if is_new(strip, below, x, width) { not before.is_open(x, since) }
    } by {
      opens_only_what_is_closed(floor, reached, strip, x, width, since)
    }

    prove every x: Int, since: Int {
      should_be_open(floor, position(strip), x, width, since)
        == (should_be_open(floor, reached, x, width, since)
          or (since == strip.rect.bottom and opens(floor, strip, x, width)))
    }
  }
}

// `below` has the tiles just under the strip, from left to right.
fn OpenRuns.open_above(edit self, below: [Tile], strip: Tile, width: Length) {
  spec is_ready = (old self).is_consistent()
    and snapshot.are_in_order(below, :below)
    and every x: Int, since: Int {
      if is_new(strip, below, x, width) { not (old self).is_open(x, since) }
    }

  claim if is_ready {
    @is_consistent() and every x: Int, since: Int {
      @is_open(x, since)
        == ((old self).is_open(x, since)
          or (since == strip.rect.bottom and is_new(strip, below, x, width)))
    }
  }

  var rest = Run {
    start: strip.rect.left,
    end: strip.rect.right - width + 1,
    since: strip.rect.bottom,
  }

  for at, lower in below {
    invariant rest.end == strip.rect.right - width + 1
      and rest.since == strip.rect.bottom
      and rest.start >= strip.rect.left
    invariant every i in 0..at {
      if below[i].occupant is none and below[i].rect.right - below[i].rect.left >= width {
        below[i].rect.right - width < rest.start
      }
    }

    invariant if is_ready { @is_consistent() }
    invariant if is_ready {
      every x: Int, since: Int {
        @is_open(x, since)
          == ((old self).is_open(x, since)
            or (x < rest.start and since == rest.since and is_new(strip, below, x, width)))
      }
    }

    if not lower.is_vacant() or lower.rect.width() < width { continue }
    prove if is_ready {
      every x in rest.start..min(rest.end, lower.rect.left) { is_new(strip, below, x, width) }
    }

    @open(Run { ..rest, end: min(rest.end, lower.rect.left) })
    rest.start = max(rest.start, lower.rect.right - width + 1)
  }

  @open(rest)
}

// Returns the best place that lies wholly below `row`, once the sweep has come that far.
fn OpenRuns.place_below(self, row: Int, width: Length, height: Length) -> Rect? {
  claim every floor: Snapshot, reached: (Int, Int) {
    if is_sound(floor)
        and @is_up_to(floor, reached, width)
        and is_swept_below(floor, reached, row)
        and row <= floor.bounds.top
        and has_no_place_below(floor, reached.0, width, height) {
      match result {
        some(place) => is_first_place(floor, place, width, height)
        none => has_no_place_below(floor, row, width, height)
      }
    }
  }

  prove every floor: Snapshot, reached: (Int, Int), place: Rect {
    if is_sound(floor)
        and is_place(floor, place, width, height)
        and is_swept_below(floor, reached, row)
        and place.bottom < row
        and reached.0 < place.top {
      any since: Int {
        since <= place.bottom and should_be_open(floor, reached, place.left, width, since)
      }
    }
  } by {
    place_is_open(floor, reached, place)
  }

  prove every x: Int, since: Int {
    if @is_consistent() and @is_open(x, since) {
      @by_age.first() is some(entry) and (entry.value.since, entry.value.start) <= (since, x)
    }
  }

  prove if @is_consistent() and @by_age.first() is some(entry) {
    @is_open(entry.value.start, entry.value.since)
  }

  oldest = (try @by_age.first()).value
  if oldest.since + height > row { return none }
  Rect.sized(oldest.start, oldest.since, width, height)
}

fn sweep(edit store: Store, edit floor: Floor, width: Length, height: Length) -> Rect? {
  claim every seen: Snapshot {
    if succeeds and is_reading(seen) and seen.bounds == old floor.bounds {
      match result {
        some(place) => is_first_place(seen, place, width, height)
        none => every rect: Rect { not is_place(seen, rect, width, height) }
      }
    }
  }

  var runs = OpenRuns {}, scan = floor.scan(edit store)
  while scan.next(edit store) is some(tile) {
    invariant every seen: Snapshot {
      if is_reading(seen) {
        scan.is_on(seen)
          and runs.is_up_to(seen, scan.reached, width)
          and has_no_place_below(seen, scan.reached.0, width, height)
      }
    }

    if runs.place_below(tile.rect.bottom, width, height) is some(place) { return place }
    if not tile.is_vacant() {
      runs.close(tile.rect.left - width + 1, tile.rect.right)
    } else if tile.rect.width() >= width {
      runs.enter_strip(edit store, tile, width)
    }
  }

  runs.place_below(floor.bounds.top, width, height)
}

pub fn find_place(edit store: Store, edit floor: Floor, width: Length, height: Length) -> Rect? {
  // The place is vacant and none comes before it, and "no place" means that there is none.
  claim every seen: Snapshot {
    if succeeds and is_reading(seen) and seen.bounds == old floor.bounds {
      match result {
        some(place) => is_first_place(seen, place, width, height)
        none => every rect: Rect { not is_place(seen, rect, width, height) }
      }
    }
  }

  place = try sweep(edit store, edit floor, width, height)
  floor.confirm_vacant(edit store, place)
  place
}

spec fn is_place(floor: Snapshot, rect: Rect, width: Int, height: Int) -> Bool {
  rect.right - rect.left == width and rect.top - rect.bottom == height and is_vacant(floor, rect)
}

spec fn is_first_place(floor: Snapshot, place: Rect, width: Int, height: Int) -> Bool {
  is_place(floor, place, width, height) and every other: Rect {
    if is_place(floor, other, width, height) {
      (place.bottom, place.left) <= (other.bottom, other.left)
    }
  }
}
