// Why a ceiling's spans give each column one height, and why its bays are right.
part of ceilings

spec fn Ceiling.has(self, span: Span) -> Bool { @by_right.get(span.right) == span }

// The spans are in order from left to right, and none is empty.
spec fn are_in_order(spans: [Span]) -> Bool {
  every j in 0..spans.size {
    spans[j].left < spans[j].right and every i in 0..j { spans[i].right <= spans[j].left }
  }
}

// `spans` has just the ceiling's spans that have any of these columns.
spec fn Ceiling.is_listed(self, spans: [Span], left: Int, right: Int) -> Bool {
  are_in_order(spans) and every span: Span {
    spans.has(span) == (@has(span) and left < span.right and span.left < right)
  }
}

// No span from `first` to `last` is lower than the one at `at`.
spec fn stays_as_high(spans: [Span], at: Int, first: Int, last: Int) -> Bool {
  0 <= first <= at <= last < spans.size
    and every i in first..=last { spans[i].height >= spans[at].height }
}

spec fn begins_bay(spans: [Span], at: Int, first: Int) -> Bool {
  stays_as_high(spans, at, first, at) and (first == 0 or spans[first - 1].height < spans[at].height)
}

spec fn ends_bay(spans: [Span], at: Int, last: Int) -> Bool {
  stays_as_high(spans, at, at, last)
    and (last == spans.size - 1 or spans[last + 1].height < spans[at].height)
}

spec fn Ceiling.span_at(self, x: Int) -> Span? {
  @by_right.entries().first_where(entry => entry.value.holds(x))?.value
}

proof fn Ceiling.spans_give_heights(self) {
  claim if @is_consistent() {
    (every span: Span, x: Int {
      if @has(span) and span.holds(x) { @height(x) == span.height }
    })
      and every x: Int {
        @height(x) == no_height or any span: Span { @has(span) and span.holds(x) }
      }
  }

  prove if @by_right.is_valid() {
    every entry in @by_right.entries() { @by_right.get(entry.key) == entry.value }
  }
}

proof fn Ceiling.bay_is_right(
  self,
  spans: [Span],
  left: Int,
  right: Int,
  at: Int,
  first: Int,
  last: Int,
) {
  require @is_consistent(), @has_no_gap(), @is_listed(spans, left, right)
  require begins_bay(spans, at, first), ends_bay(spans, at, last)
  claim @is_bay(
    Bay { left: spans[first].left, right: spans[last].right, span: spans[at] },
    left,
    right,
  )

  prove @height(spans[first].left) >= 0 and @height(spans[last].right - 1) >= 0
  prove every x in spans[first].left..spans[last].right { @height(x) >= spans[at].height }

  @is_in_list(spans, left, right, spans[last].right)
}

proof fn Ceiling.is_in_list(self, spans: [Span], left: Int, right: Int, x: Int) {
  require @is_consistent(), @is_listed(spans, left, right)
  claim if @height(x) >= 0
      and (left <= x or any span in spans { span.left <= x })
      and (x < right or any span in spans { x < span.right }) {
    any span in spans { span.holds(x) and span.height == @height(x) }
  }

  @spans_give_heights()
}
