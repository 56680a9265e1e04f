// A ceiling is what would be seen by looking straight up from below some obstacles: in each column,
// the bottom of the lowest one, or else the top of the floor. This is only geometry.
part proofs/ceilings

import sorted { SortedMap }
import ./rect { Coordinate, Rect }

// The ceiling is at this height in each column from `left` up to, but not including, `right`.
pub data Span { left: Coordinate, right: Coordinate, height: Coordinate }

pub spec fn Span.holds(self, x: Int) -> Bool { @left <= x < @right }

// The columns of a span, and all those on either side of it before the ceiling gets lower.
pub data Bay { left: Coordinate, right: Coordinate, span: Span }

// The spans cover the floor's columns once each.
pub type Ceiling { by_right: SortedMap<Int, Span> }

// For a column that's off the floor.
pub const no_height = -1

pub spec fn Ceiling.height(self, x: Int) -> Int {
  opaque

  claim result >= no_height

  if @span_at(x) is some(span) { span.height } else { no_height }
}

// No span is empty, and no two overlap.
pub spec fn Ceiling.is_consistent(self) -> Bool {
  @by_right.is_valid()
    and (every right: Int {
      if @by_right.get(right) is some(span) { span.left < span.right and span.right == right }
    })
    and every a: Span, b: Span {
      if @has(a) and @has(b) { a == b or a.right <= b.left or b.right <= a.left }
    }
}

pub spec fn Ceiling.has_no_gap(self) -> Bool {
  every a: Int, x: Int, b: Int {
    if a <= x <= b and @height(a) >= 0 and @height(b) >= 0 { @height(x) >= 0 }
  }
}

// The bay ends where the ceiling gets lower, or else it reaches `left` or `right`.
pub spec fn Ceiling.is_bay(self, bay: Bay, left: Int, right: Int) -> Bool {
  bay.left <= bay.span.left < bay.span.right <= bay.right
    and (every x in bay.span.left..bay.span.right { @height(x) == bay.span.height })
    and (every x in bay.left..bay.right { @height(x) >= bay.span.height })
    and (bay.left <= left or @height(bay.left - 1) < bay.span.height)
    and (bay.right >= right or @height(bay.right) < bay.span.height)
}

pub fn Ceiling.flat(bounds: Rect) -> Ceiling {
  claim result.is_consistent() and every x: Int {
    result.height(x) == if bounds.left <= x < bounds.right { bounds.top } else { no_height }
  }

  var ceiling = Ceiling { by_right: SortedMap.new() }
  ceiling.put(Span { left: bounds.left, right: bounds.right, height: bounds.top })
  ceiling
}

// Adds an obstacle that's lower than any other in its columns.
pub fn Ceiling.hang(edit self, obstacle: Rect) {
  claim if (old self).is_consistent() {
    @is_consistent() and every x: Int {
      @height(x)
        == if obstacle.left <= x < obstacle.right { obstacle.bottom } else { (old self).height(x) }
    }
  }

  while @first_ending_after(obstacle.left) is some(span) and span.left < obstacle.right {
    invariant if (old self).is_consistent() {
      @is_consistent() and every x: Int {
        obstacle.left <= x < obstacle.right or @height(x) == (old self).height(x)
      }
    }

    @forget(span)
    @put(Span { ..span, right: obstacle.left })
    @put(Span { ..span, left: obstacle.right })
  }

  proof @spans_give_heights()
  @put(Span { left: obstacle.left, right: obstacle.right, height: obstacle.bottom })
}

// An empty span is ignored.
fn Ceiling.put(edit self, span: Span) {
  claim if (old self).is_consistent()
      and every x in span.left..span.right { (old self).height(x) == no_height } {
    @is_consistent() and every x: Int {
      @height(x) == if span.holds(x) { span.height } else { (old self).height(x) }
    }
  }

  proof @spans_give_heights()
  prove every other: Span {
    if @is_consistent() and @has(other) {
      @height(max(other.left, span.left)) >= 0 or other.right <= span.left
    }
  }

  if span.left < span.right { _ = @by_right.put(span.right, span) }
  proof @spans_give_heights()
}

fn Ceiling.forget(edit self, span: Span) {
  claim if (old self).is_consistent() and (old self).has(span) {
    @is_consistent() and every x: Int {
      if span.holds(x) {
        (old self).height(x) == span.height and @height(x) == no_height
      } else {
        @height(x) == (old self).height(x)
      }
    }
  }

  proof @spans_give_heights()
  _ = @by_right.remove(span.right)
  proof @spans_give_heights()
}

fn Ceiling.first_ending_after(self, x: Int) -> Span? {
  claim if @is_consistent() {
    (if result is some(span) { @has(span) and span.right > x }) and every other: Span {
      if @has(other) and other.right > x { result is some(span) and span.right <= other.right }
    }
  }

  later = @by_right.iter().greater_than(x)
  spec entries = later.entries()
  prove if @by_right.is_valid() {
    every entry in entries { @by_right.get(entry.key) == entry.value and entry.key > x }
  }

  later.first()?.value
}

// Lists the spans that have any of these columns, from left to right.
fn Ceiling.spans_over(self, left: Int, right: Int) -> List<Span> {
  claim if @is_consistent() { @is_listed(result, left, right) }

  later = @by_right.iter().greater_than(left)
  spec entries = later.entries()
  spec all = entries.map(entry => entry.value)
  prove if @by_right.is_valid() {
    every entry in entries { @by_right.get(entry.key) == entry.value and entry.key > left }
  }

  prove if @is_consistent() {
    every span in all { @has(span) and span.right > left }
  }

  prove if @is_consistent() { are_in_order(all) }
  prove every span: Span {
    if @is_consistent() and @has(span) and span.right > left { all.has(span) }
  }

  var spans = List<Span>()
  for entry in later {
    invariant if @is_consistent() {
      spans.size <= entries.size
        and _rest.entries() == entries[spans.size..]
        and spans == all[..spans.size]
    }

    invariant every span in spans { span.left < right }

    if entry.value.left >= right { break }
    spans.push(entry.value)
  }

  spans
}

// Lists the bays of the spans that have any of these columns. No bay goes beyond those spans.
pub fn Ceiling.bays(self, left: Int, right: Int) -> List<Bay> {
  claim if @is_consistent() and @has_no_gap() {
    (every bay in result { @is_bay(bay, left, right) }) and every x in left..right {
      @height(x) == no_height or any bay in result { bay.span.holds(x) }
    }
  }

  spans = @spans_over(left, right)
  (firsts, lasts) = (first_in_bay(spans), last_in_bay(spans))
  found = List.filled_by(spans.size, at => Bay {
    left: spans[firsts[at]].left,
    right: spans[lasts[at]].right,
    span: spans[at],
  })

  prove every at in 0..spans.size {
    if @is_consistent() and @has_no_gap() { @is_bay(found[at], left, right) }
  } by {
    @bay_is_right(spans, left, right, at, firsts[at], lasts[at])
  }

  prove every x in left..right {
    if @is_consistent() and @height(x) >= 0 {
      any bay in found { bay.span.holds(x) }
    }
  } by {
    @is_in_list(spans, left, right, x)
  }

  found
}

// For each span, the index of the first one in its bay. A neighbor that's no lower brings its own
// bay with it, which makes this linear.
fn first_in_bay(spans: [Span]) -> List<Int> {
  claim result.size == spans.size
    and every at in 0..spans.size { begins_bay(spans, at, result[at]) }

  var firsts = List.filled(spans.size, 0)
  for at, span in spans {
    var first = at
    while first > 0 and spans[first - 1].height >= span.height {
      // What's jumped over is no lower than that neighbor, and so no lower than this span.
      invariant stays_as_high(spans, at, first, at)

      first = firsts[first - 1]
    }

    firsts[at] = first
  }

  firsts
}

fn last_in_bay(spans: [Span]) -> List<Int> {
  claim result.size == spans.size and every at in 0..spans.size { ends_bay(spans, at, result[at]) }

  var lasts = List.filled(spans.size, 0)
  for at, span in reverse spans {
    var last = at
    while last + 1 < spans.size and spans[last + 1].height >= span.height {
      invariant stays_as_high(spans, at, at, last)

      last = lasts[last + 1]
    }

    lasts[at] = last
  }

  lasts
}
