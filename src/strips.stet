// Works out how vacant strips split and merge when an occupant comes, goes or moves. This is only
// geometry, and knows nothing of links or pages.
import ./layout {
  cover, covers, is_beside, is_disjoint, is_stacked, is_well_shaped, is_wide, share_a_row,
}
import ./rect { Rect }

// Returns what's left of some strips once an occupant has been cut out of them. It needn't lie on
// all of them.
pub fn carve(vacant: [Rect], occupant: Rect) -> List<Rect> {
  claim every x: Int, y: Int {
    cover(result, x, y) == if covers(occupant, x, y) == 1 { 0 } else { cover(vacant, x, y) }
  }

  claim if is_disjoint(vacant) and is_wide(vacant) { is_well_shaped(result) }

  var pieces = List<Rect>()
  for strip in vacant {
    // Each piece ends where its strip did, or at the occupant's wall.
    invariant every piece in pieces {
      any whole in vacant { is_cut_from(piece, whole, occupant) }
    }

    pieces.append(cut_out(strip, occupant))
  }

  proof layout.stays_disjoint(vacant, pieces)
  merge_stacked(pieces)
}

spec fn is_cut_from(piece: Rect, strip: Rect, occupant: Rect) -> Bool {
  is_level = occupant.bottom <= piece.bottom and piece.top <= occupant.top
  strip.bottom <= piece.bottom
    and piece.top <= strip.top
    and not layout.overlap(piece, occupant)
    and (piece.left == strip.left or (is_level and piece.left == occupant.right))
    and (piece.right == strip.right or (is_level and piece.right == occupant.left))
}

// The parts above and below the occupant keep the strip's whole width, so they stay as wide as
// possible.
fn cut_out(strip: Rect, occupant: Rect) -> List<Rect> {
  claim every x: Int, y: Int {
    cover(result, x, y) == if covers(occupant, x, y) == 1 { 0 } else { covers(strip, x, y) }
  }

  if strip.common_part(occupant) is none { return [strip] }

  level = Rect {
    ..strip,
    bottom: max(strip.bottom, occupant.bottom),
    top: min(strip.top, occupant.top),
  }

  var pieces = List<Rect>()
  if strip.bottom < occupant.bottom { pieces.push(Rect { ..strip, top: occupant.bottom }) }
  if strip.left < occupant.left { pieces.push(Rect { ..level, right: occupant.left }) }
  if occupant.right < strip.right { pieces.push(Rect { ..level, left: occupant.right }) }
  if occupant.top < strip.top { pieces.push(Rect { ..strip, bottom: occupant.top }) }
  pieces
}

// Returns the strips that cover the same cells as `freed`, which may be any rectangles that don't
// overlap.
pub fn heal(freed: [Rect]) -> List<Rect> {
  claim every x: Int, y: Int { cover(result, x, y) == cover(freed, x, y) }
  claim if is_disjoint(freed) { is_well_shaped(result) }

  // Once they're all cut at the same heights, the pieces that are side by side can merge.
  var heights = List<Int>()
  for at, rect in freed {
    invariant every done in freed[..at] { heights.has(done.bottom) and heights.has(done.top) }

    heights.extend([Int(rect.bottom), Int(rect.top)])
  }

  heights.sort()

  var pieces = List<Rect>()
  for at, rect in freed {
    invariant every x: Int, y: Int { cover(pieces, x, y) == cover(freed[..at], x, y) }
    invariant every piece in pieces { is_one_band(piece, heights) }

    pieces.append(slice(rect, heights))
  }

  proof layout.stays_disjoint(freed, pieces)
  merge_stacked(merge_side_by_side(pieces))
}

// The piece reaches from one of the heights to the next.
spec fn is_one_band(piece: Rect, heights: [Int]) -> Bool {
  heights.has(piece.bottom)
    and heights.has(piece.top)
    and every height in heights { height <= piece.bottom or piece.top <= height }
}

// Any two of the pieces have just the same rows, or share none.
spec fn is_in_bands(pieces: [Rect]) -> Bool {
  every a in pieces {
    every b in pieces {
      if share_a_row(a, b) { a.bottom == b.bottom and a.top == b.top }
    }
  }
}

// Cuts a rectangle across at each of these heights that it spans. They're in ascending order.
fn slice(rect: Rect, heights: [Int]) -> List<Rect> {
  proved require heights.is_sorted(), heights.has(rect.bottom), heights.has(rect.top)
  claim every x: Int, y: Int { cover(result, x, y) == covers(rect, x, y) }
  claim every piece in result { is_one_band(piece, heights) }

  var pieces = List<Rect>(), rest = rect
  first = heights.partition_point(y => y <= rect.bottom)
  for at, height in heights[first..] {
    invariant every piece in pieces { is_one_band(piece, heights) }
    invariant heights.has(rest.bottom) and rest.top == rect.top
    invariant every i in 0..first + at { heights[i] <= rest.bottom }

    if height >= rest.top { break }
    if height > rest.bottom {
      pieces.push(Rect { ..rest, top: height })
      rest = Rect { ..rest, bottom: height }
    }
  }

  pieces.push(rest)
  pieces
}

fn merge_side_by_side(pieces: [Rect]) -> List<Rect> {
  claim every x: Int, y: Int { cover(result, x, y) == cover(pieces, x, y) }
  claim if is_disjoint(pieces) and is_in_bands(pieces) { is_disjoint(result) and is_wide(result) }

  merge_runs(pieces.sorted_by(piece => (piece.bottom, piece.top, piece.left)), :side_by_side)
}

// Merges each pile of pieces that have the same left and right into one strip.
pub fn merge_stacked(pieces: [Rect]) -> List<Rect> {
  claim every x: Int, y: Int { cover(result, x, y) == cover(pieces, x, y) }
  claim if is_disjoint(pieces) and is_wide(pieces) { is_well_shaped(result) }
  claim every other: Rect {
    if every piece in pieces { not is_stacked(piece, other) } {
      every strip in result { not is_stacked(strip, other) }
    }
  }

  merged = merge_runs(pieces.sorted_by(piece => (piece.left, piece.right, piece.bottom)), :stacked)
  proof layout.stays_disjoint(pieces, merged)
  merged
}

type Joint = side_by_side | stacked

// Pieces can only join if they're in one lane: the same rows, or the same columns. This says that
// `a` is in an earlier lane than `b`, or ends at least `gap` before it in the same one.
spec fn precedes(a: Rect, b: Rect, joint: Joint, gap: Int) -> Bool {
  match joint {
    :side_by_side => (a.bottom, a.top, a.right + gap) <= (b.bottom, b.top, b.left)
    :stacked => (a.left, a.right, a.top + gap) <= (b.left, b.right, b.bottom)
  }
}

spec fn is_in_order(pieces: [Rect], joint: Joint, gap: Int) -> Bool {
  every j in 0..pieces.size {
    every i in 0..j { precedes(pieces[i], pieces[j], joint, gap) }
  }
}

// Merges each piece with the one before it in the list, if the two make a rectangle in that way.
fn merge_runs(pieces: [Rect], joint: Joint) -> List<Rect> {
  claim every x: Int, y: Int { cover(result, x, y) == cover(pieces, x, y) }
  claim if is_in_order(pieces, joint, 0) { is_in_order(result, joint, 1) }
  claim if joint is :side_by_side and is_in_bands(pieces) { is_in_bands(result) }
  claim if joint is :stacked and is_wide(pieces) { is_wide(result) }
  claim every other: Rect {
    if joint is :stacked and every piece in pieces { not is_stacked(piece, other) } {
      every strip in result { not is_stacked(strip, other) }
    }
  }

  var merged = List<Rect>()
  for at, piece in pieces {
    invariant if is_in_order(pieces, joint, 0) {
      is_in_order(merged, joint, 1) and every done in merged {
        every j in at..pieces.size { precedes(done, pieces[j], joint, 0) }
      }
    }

    invariant if joint is :side_by_side {
      every done in merged {
        any other in pieces { done.bottom == other.bottom and done.top == other.top }
      }
    }

    invariant if joint is :stacked and is_wide(pieces) {
      is_wide(merged) and every done in merged {
        every other in pieces { not is_beside(done, other) }
      }
    }

    if merged.last() is some(last) and can_join(last, piece, joint) {
      merged[merged.size - 1] = Rect { ..last, right: piece.right, top: piece.top }
    } else {
      merged.push(piece)
    }
  }

  merged
}

fn can_join(first: Rect, second: Rect, joint: Joint) -> Bool {
  match joint {
    :side_by_side =>
      first.right == second.left and first.bottom == second.bottom and first.top == second.top
    :stacked => first.stacks_under(second)
  }
}
