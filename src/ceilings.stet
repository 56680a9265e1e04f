// A ceiling is what would be seen by looking straight up from below some obstacles: in each column,
// the bottom of the lowest one, or else the top of the floor. This is only geometry.
import sorted { SortedMap }
import ./rect { Coordinate, Rect }

// The ceiling is at this height in each column from `left` up to, but not including, `right`.
pub data Span { left: Coordinate, right: Coordinate, height: Coordinate }

// The columns of a span, and all those on either side of it before the ceiling gets lower.
pub data Bay { left: Coordinate, right: Coordinate, span: Span }

// The spans cover the floor's columns once each.
pub type Ceiling { by_right: SortedMap<Int, Span> }

pub fn Ceiling.flat(bounds: Rect) -> Ceiling {
  var ceiling = Ceiling { by_right: SortedMap.new() }
  ceiling.put(Span { left: bounds.left, right: bounds.right, height: bounds.top })
  ceiling
}

// Adds an obstacle that's lower than any other in its columns.
pub fn Ceiling.hang(edit self, obstacle: Rect) {
  while @first_ending_after(obstacle.left) is some(span) and span.left < obstacle.right {
    _ = @by_right.remove(span.right)
    @put(Span { ..span, right: obstacle.left })
    @put(Span { ..span, left: obstacle.right })
  }

  @put(Span { left: obstacle.left, right: obstacle.right, height: obstacle.bottom })
}

// An empty span is ignored.
fn Ceiling.put(edit self, span: Span) {
  if span.left < span.right { _ = @by_right.put(span.right, span) }
}

fn Ceiling.first_ending_after(self, x: Int) -> Span? {
  @by_right.iter().greater_than(x).first()?.value
}

// Lists the spans that have any of these columns, from left to right.
fn Ceiling.spans_over(self, left: Int, right: Int) -> List<Span> {
  var spans = List<Span>()
  for entry in @by_right.iter().greater_than(left) {
    if entry.value.left >= right { break }
    spans.push(entry.value)
  }

  spans
}

// Lists the bays of the spans that have any of these columns. No bay goes beyond those spans.
pub fn Ceiling.bays(self, left: Int, right: Int) -> List<Bay> {
  spans = @spans_over(left, right)
  (firsts, lasts) = (first_in_bay(spans), last_in_bay(spans))
  List.filled_by(spans.size, at => Bay {
    left: spans[firsts[at]].left,
    right: spans[lasts[at]].right,
    span: spans[at],
  })
}

// For each span, the index of the first one in its bay. A neighbor that's no lower brings its own
// bay with it, which makes this linear.
fn first_in_bay(spans: [Span]) -> List<Int> {
  var firsts = List.filled(spans.size, 0)
  for at, span in spans {
    var first = at
    while first > 0 and spans[first - 1].height >= span.height { first = firsts[first - 1] }
    firsts[at] = first
  }

  firsts
}

fn last_in_bay(spans: [Span]) -> List<Int> {
  var lasts = List.filled(spans.size, 0)
  for at, span in reverse spans {
    var last = at
    while last + 1 < spans.size and spans[last + 1].height >= span.height { last = lasts[last + 1] }
    lasts[at] = last
  }

  lasts
}
