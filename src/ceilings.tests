import random

test "the bays are those that each column's height gives" (seed: u64) {
  var rng = random.new(seed), heights = List.filled(1 + rng.below(20), 30)
  var ceiling = Ceiling.flat(Rect { left: 0, bottom: 0, right: heights.size, top: 30 })
  for _ in 0..10 {
    left = rng.below(heights.size)
    right = left + 1 + rng.below(min(heights.size - left, 6))
    top = heights[left..right].min() else panic("it has a column")
    bottom = top - 1 - rng.below(2)
    ceiling.hang(Rect { left, bottom, right, top })
    heights[left..right].fill(bottom)

    bays = ceiling.bays(0, heights.size)
    expect bays.flat_map(bay => List.filled(bay.span.right - bay.span.left, Int(bay.span.height)))
      == heights
    for bay in bays {
      lower_before = heights[..bay.span.left].find_last_where(height => height < bay.span.height)
      lower_after = heights[bay.span.right..].find_where(height => height < bay.span.height)
      expect bay.left == (lower_before else -1) + 1
      expect bay.right == (lower_after.map(at => bay.span.right + at) else heights.size)
    }
  }
}

test "only the spans over the given columns are looked at" {
  var ceiling = Ceiling.flat(Rect { left: 0, bottom: 0, right: 9, top: 9 })
  ceiling.hang(Rect { left: 3, bottom: 5, right: 6, top: 7 })

  middle = Span { left: 3, right: 6, height: 5 }
  expect ceiling.bays(3, 6) == [Bay { left: 3, right: 6, span: middle }]
  expect ceiling.bays(2, 7)[1] == Bay { left: 0, right: 9, span: middle }
}
