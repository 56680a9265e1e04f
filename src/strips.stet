// Works out how vacant strips split and merge when a suite comes or goes. This is only geometry,
// and knows nothing of links or pages.
import ./rect { Rect }

// How many of these rectangles hold the cell at (x, y). A split or a merge mustn't change that.
spec fn cover(rects: [Rect], x: Int, y: Int) -> Int { rects.sum(rect => covers(rect, x, y)) }

spec fn covers(rect: Rect, x: Int, y: Int) -> Int {
  if rect.left <= x < rect.right and rect.bottom <= y < rect.top { 1 } else { 0 }
}

// Returns what's left of `crossed`, the strips that a new suite overlaps, once it has been cut out.
pub fn carve(crossed: [Rect], suite: Rect) -> List<Rect> {
  claim every x: Int, y: Int {
    cover(result, x, y) == if covers(suite, x, y) == 1 { 0 } else { cover(crossed, x, y) }
  }

  var pieces = List<Rect>()
  for strip in crossed { pieces.append(cut_out(strip, suite)) }

  merge_stacked(pieces)
}

// The parts above and below the suite keep the strip's whole width, so they stay as wide as
// possible.
fn cut_out(strip: Rect, suite: Rect) -> List<Rect> {
  require strip.left <= suite.left, suite.right <= strip.right
  require strip.bottom < suite.top, suite.bottom < strip.top
  claim every x: Int, y: Int {
    cover(result, x, y) == if covers(suite, x, y) == 1 { 0 } else { covers(strip, x, y) }
  }

  level = Rect { ..strip, bottom: max(strip.bottom, suite.bottom), top: min(strip.top, suite.top) }
  var pieces = List<Rect>()
  if strip.bottom < suite.bottom { pieces.push(Rect { ..strip, top: suite.bottom }) }
  if strip.left < suite.left { pieces.push(Rect { ..level, right: suite.left }) }
  if suite.right < strip.right { pieces.push(Rect { ..level, left: suite.right }) }
  if suite.top < strip.top { pieces.push(Rect { ..strip, bottom: suite.top }) }
  pieces
}

// Returns the strips that cover `freed`: a suite that's leaving, and the strips to its left and
// right.
pub fn heal(freed: [Rect]) -> List<Rect> {
  claim every x: Int, y: Int { cover(result, x, y) == cover(freed, x, y) }

  // Once they're all cut at the same heights, the pieces that are side by side can merge.
  var heights = List<Int>()
  for rect in freed { heights.extend([Int(rect.bottom), Int(rect.top)]) }
  heights.sort()

  var pieces = List<Rect>()
  for at, rect in freed {
    invariant every x: Int, y: Int { cover(pieces, x, y) == cover(freed[..at], x, y) }

    pieces.append(slice(rect, heights))
  }

  merge_stacked(merge_side_by_side(pieces))
}

// Cuts a rectangle across at each of these heights that it spans. They're in ascending order.
fn slice(rect: Rect, heights: [Int]) -> List<Rect> {
  claim every x: Int, y: Int { cover(result, x, y) == covers(rect, x, y) }

  var pieces = List<Rect>(), rest = rect
  for height in heights[heights.partition_point(y => y <= rect.bottom)..] {
    if height >= rest.top { break }
    if height > rest.bottom {
      pieces.push(Rect { ..rest, top: height })
      rest = Rect { ..rest, bottom: height }
    }
  }

  pieces.push(rest)
  pieces
}

fn merge_side_by_side(pieces: [Rect]) -> List<Rect> {
  claim every x: Int, y: Int { cover(result, x, y) == cover(pieces, x, y) }

  merge_runs(pieces.sorted_by(piece => (piece.bottom, piece.top, piece.left)), :side_by_side)
}

// Merges each pile of pieces that have the same left and right into one strip.
pub fn merge_stacked(pieces: [Rect]) -> List<Rect> {
  claim every x: Int, y: Int { cover(result, x, y) == cover(pieces, x, y) }

  merge_runs(pieces.sorted_by(piece => (piece.left, piece.right, piece.bottom)), :stacked)
}

type Joint = side_by_side | stacked

// Merges each piece with the one before it in the list, if the two make a rectangle in that way.
fn merge_runs(pieces: [Rect], joint: Joint) -> List<Rect> {
  claim every x: Int, y: Int { cover(result, x, y) == cover(pieces, x, y) }

  var merged = List<Rect>()
  for piece in pieces {
    if merged.last() is some(last) and can_join(last, piece, joint) {
      merged[merged.size - 1] = Rect { ..last, right: piece.right, top: piece.top }
    } else {
      merged.push(piece)
    }
  }

  merged
}

fn can_join(first: Rect, second: Rect, joint: Joint) -> Bool {
  match joint {
    :side_by_side =>
      first.right == second.left and first.bottom == second.bottom and first.top == second.top
    :stacked => first.stacks_under(second)
  }
}
