// The spec's rules on how rectangles lie together, for claims to use. None of this runs, and it
// shares no code with the engine.
import ./rect { Rect }

pub spec fn has_cell(rect: Rect, x: Int, y: Int) -> Bool {
  rect.left <= x < rect.right and rect.bottom <= y < rect.top
}

pub spec fn covers(rect: Rect, x: Int, y: Int) -> Int {
  if has_cell(rect, x, y) { 1 } else { 0 }
}

// How many of these rectangles hold the cell at (x, y). A split or a merge mustn't change that.
pub spec fn cover(rects: [Rect], x: Int, y: Int) -> Int { rects.sum(rect => covers(rect, x, y)) }

pub spec fn share_a_row(a: Rect, b: Rect) -> Bool { a.bottom < b.top and b.bottom < a.top }

pub spec fn overlap(a: Rect, b: Rect) -> Bool {
  share_a_row(a, b) and a.left < b.right and b.left < a.right
}

// If two strips lie like this, one of them could be wider.
pub spec fn is_beside(a: Rect, b: Rect) -> Bool {
  share_a_row(a, b) and (a.right == b.left or b.right == a.left)
}

// If two strips lie like this, they could be one taller strip.
pub spec fn is_stacked(a: Rect, b: Rect) -> Bool {
  a.left == b.left and a.right == b.right and (a.top == b.bottom or b.top == a.bottom)
}

pub spec fn is_disjoint(rects: [Rect]) -> Bool {
  every i in 0..rects.size {
    every j in 0..i { not overlap(rects[i], rects[j]) }
  }
}

pub spec fn is_wide(strips: [Rect]) -> Bool {
  every a in strips {
    every b in strips { not is_beside(a, b) }
  }
}

pub spec fn is_tall(strips: [Rect]) -> Bool {
  every a in strips {
    every b in strips { not is_stacked(a, b) }
  }
}

// The strips don't overlap, and are as wide as possible and then as tall as possible.
pub spec fn is_well_shaped(strips: [Rect]) -> Bool {
  is_disjoint(strips) and is_wide(strips) and is_tall(strips)
}

pub proof fn cover_counts(rects: [Rect], x: Int, y: Int) {
  claim cover(rects, x, y) >= 0
  claim (cover(rects, x, y) > 0) == any rect in rects { has_cell(rect, x, y) }
}

pub proof fn disjoint_covers_once(rects: [Rect], x: Int, y: Int) {
  require is_disjoint(rects)
  claim cover(rects, x, y) <= 1

  if rects.size > 0 {
    rest = rects[..rects.size - 1]
    disjoint_covers_once(rest, x, y)
  }
}

pub proof fn covered_once_is_disjoint(rects: [Rect]) {
  require every x: Int, y: Int { cover(rects, x, y) <= 1 }
  claim is_disjoint(rects)

  prove every i in 0..rects.size {
    every j in 0..i { not overlap(rects[i], rects[j]) }
  } by {
    (x, y) = (max(rects[i].left, rects[j].left), max(rects[i].bottom, rects[j].bottom))

    // Two that overlapped would both hold this cell, and one is in each half of the list.
    cover_counts(rects[..i], x, y)
    cover_counts(rects[i..], x, y)
  }
}

// Any rectangles that cover no cell more often than some disjoint ones are disjoint too.
pub proof fn stays_disjoint(before: [Rect], after: [Rect]) {
  claim if is_disjoint(before)
      and every x: Int, y: Int { cover(after, x, y) <= cover(before, x, y) } {
    is_disjoint(after)
  } by {
    // No cell was covered twice, so none is now.
    prove every x: Int, y: Int { cover(before, x, y) <= 1 } by {
      disjoint_covers_once(before, x, y)
    }

    covered_once_is_disjoint(after)
  }
}

spec fn have_same_cells(these: [Rect], those: [Rect]) -> Bool {
  every x: Int, y: Int { cover(these, x, y) == cover(those, x, y) }
}

// The same occupants leave the same cells vacant, so they give the same strips: there's only one
// way to cut those cells into strips that are well shaped.
pub proof fn the_cells_decide_the_strips(these: [Rect], those: [Rect]) {
  require is_well_shaped(these), is_well_shaped(those), have_same_cells(these, those)
  claim every strip: Rect { these.has(strip) == those.has(strip) }

  // The same argument runs both ways.
  prove every strip in these { those.has(strip) } by { is_in_both(these, those, strip) }
  prove every strip in those { these.has(strip) } by { is_in_both(those, these, strip) }
}

proof fn is_in_both(these: [Rect], those: [Rect], strip: Rect) {
  require is_well_shaped(these), is_well_shaped(those), have_same_cells(these, those)
  require these.has(strip)
  claim those.has(strip)

  cover_counts(those, strip.left, strip.bottom)
  if those.first_where(other => has_cell(other, strip.left, strip.bottom)) is some(twin) {
    is_no_wider(these, those, strip, twin)
    is_no_wider(those, these, twin, strip)
    is_no_taller(these, those, strip, twin)
    is_no_taller(those, these, twin, strip)
  }
}

// If `strip` stuck out of `twin`'s side, whatever holds that cell in `those` would be beside
// `twin`.
proof fn is_no_wider(these: [Rect], those: [Rect], strip: Rect, twin: Rect) {
  require is_well_shaped(those), have_same_cells(these, those)
  require these.has(strip), those.has(twin), overlap(strip, twin)
  claim twin.left <= strip.left and strip.right <= twin.right

  y = max(strip.bottom, twin.bottom)
  x = if strip.left < twin.left { twin.left - 1 } else { Int(twin.right) }
  cover_counts(those, x, y)
}

// If it stuck out of the top or the bottom, whatever holds that cell would be stacked with `twin`.
proof fn is_no_taller(these: [Rect], those: [Rect], strip: Rect, twin: Rect) {
  require is_well_shaped(these), is_well_shaped(those), have_same_cells(these, those)
  require these.has(strip), those.has(twin), overlap(strip, twin)
  require strip.left == twin.left, strip.right == twin.right
  claim twin.bottom <= strip.bottom and strip.top <= twin.top

  y = if strip.bottom < twin.bottom { twin.bottom - 1 } else { Int(twin.top) }
  cover_counts(these, strip.left, y)
  if has_cell(strip, strip.left, y)
      and those.first_where(other => has_cell(other, strip.left, y)) is some(next) {
    is_no_wider(these, those, strip, next)
    is_no_wider(those, these, next, strip)
  }
}
