// Rectangles on a grid of unit cells. x grows to the right, and y grows upward.

// A record has 32 bits for a coordinate. Using only 31 of them lets any area fit in an Int.
pub const max_coordinate = (1 << 31) - 1

pub type Coordinate = Int where 0 <= it <= max_coordinate
pub type Length = Int where 1 <= it <= max_coordinate

// A rectangle holds the cells from its left and bottom up to, but not including, its right and top.
pub data Rect { left: Coordinate, bottom: Coordinate, right: Coordinate, top: Coordinate }
  where left < right, bottom < top

// A rectangle is written as X Y WIDTH HEIGHT, which is how the commands take it.
pub Rect is Shown {
  fn text(self) -> Text { "{@left} {@bottom} {@width()} {@height()}" }
}

// Returns none if the rectangle would reach past the largest coordinate.
pub fn Rect.sized(x: Coordinate, y: Coordinate, width: Length, height: Length) -> Rect? {
  right = try Coordinate.of(x + width)
  top = try Coordinate.of(y + height)
  Rect { left: x, bottom: y, right, top }
}

pub fn Rect.width(self) -> Length { @right - @left }
pub fn Rect.height(self) -> Length { @top - @bottom }
pub fn Rect.area(self) -> Int { @width() * @height() }

pub fn Rect.holds(self, x: Int, y: Int) -> Bool { @left <= x < @right and @bottom <= y < @top }

pub fn Rect.encloses(self, other: Rect) -> Bool {
  @holds(other.left, other.bottom) and @holds(other.right - 1, other.top - 1)
}

// Returns the cells that are in both rectangles, if there are any.
pub fn Rect.common_part(self, other: Rect) -> Rect? {
  (left, right) = (max(@left, other.left), min(@right, other.right))
  (bottom, top) = (max(@bottom, other.bottom), min(@top, other.top))
  if left < right and bottom < top { Rect { left, bottom, right, top } } else { none }
}

// Returns true if `upper` sits right on top of this rectangle, and has the same left and right.
pub fn Rect.stacks_under(self, upper: Rect) -> Bool {
  @top == upper.bottom and @left == upper.left and @right == upper.right
}

// The order in which rectangles are listed: the lowest first, and then the leftmost.
pub fn Rect.order(self) -> (Int, Int) { (@bottom, @left) }
