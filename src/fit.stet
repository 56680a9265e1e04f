// Finds the lowest, and then leftmost, place for a rectangle. A place may lie across many strips.
//
// The search sweeps up the floor. Call an x "open" at a row if the rectangle's width, starting at
// x, is vacant in that row. Strips open ranges of x and suites close them, and the first x to stay
// open for the rectangle's whole height is the answer. That takes O(n log n) for n tiles, where
// trying each strip in turn would take O(n²) on a floor with many thin ones.
import sorted { SortedMap }
import ./floors { Floor }
import ./rect { Length, Rect }
import ./records { Store }
import ./refusal { Refusal }
import ./tiles { Tile }

// Each x in start..end has been open in every row from `since` on.
data Run { start: Int, end: Int, since: Int }

// Two indexes of the same runs, which never overlap.
type OpenRuns {
  by_end: SortedMap<Int, Run> = SortedMap.new(),
  by_age: SortedMap<(Int, Int), Run> = SortedMap.new(),
}

// An empty run is ignored.
fn OpenRuns.open(edit self, run: Run) {
  if run.start >= run.end { return }
  _ = @by_end.put(run.end, run)
  _ = @by_age.put((run.since, run.start), run)
}

fn OpenRuns.close(edit self, start: Int, end: Int) {
  while @first_ending_after(start) is some(run) and run.start < end {
    _ = @by_end.remove(run.end)
    _ = @by_age.remove((run.since, run.start))
    @open(Run { ..run, end: start })
    @open(Run { ..run, start: end })
  }
}

fn OpenRuns.first_ending_after(self, x: Int) -> Run? {
  @by_end.iter().greater_than(x).first()?.value
}

// Opens the part of a strip's range that the strips under it hadn't opened already.
fn OpenRuns.enter_strip(edit self, edit store: Store, strip: Tile, width: Length) {
  var rest = Run {
    start: strip.rect.left,
    end: strip.rect.right - width + 1,
    since: strip.rect.bottom,
  }

  for lower in strip.neighbors(edit store, :below) {
    if not lower.is_vacant() or lower.rect.width() < width { continue }
    @open(Run { ..rest, end: min(rest.end, lower.rect.left) })
    rest.start = max(rest.start, lower.rect.right - width + 1)
  }

  @open(rest)
}

// Returns the best place that lies wholly below `row`, once the sweep has come that far.
fn OpenRuns.place_below(self, row: Int, width: Length, height: Length) -> Rect? {
  oldest = (try @by_age.first()).value
  if oldest.since + height > row { return none }
  Rect.sized(oldest.start, oldest.since, width, height)
}

fn sweep(edit store: Store, floor: Floor, width: Length, height: Length) -> Rect? {
  var runs = OpenRuns {}, scan = floor.scan(edit store)
  while scan.next(edit store) is some(tile) {
    if runs.place_below(tile.rect.bottom, width, height) is some(place) { return place }
    if not tile.is_vacant() {
      runs.close(tile.rect.left - width + 1, tile.rect.right)
    } else if tile.rect.width() >= width {
      runs.enter_strip(edit store, tile, width)
    }
  }

  runs.place_below(floor.bounds.top, width, height)
}

pub fn find_place(edit store: Store, floor: Floor, width: Length, height: Length) -> Rect? {
  place = try sweep(edit store, floor, width, height)

  // The sweep only proposes. This is the test that adding a suite there would have to pass.
  _ = floor.strips_under(edit store, place) catch Refusal(_) { panic("the place isn't vacant") }
  place
}
