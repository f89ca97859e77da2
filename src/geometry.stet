// Positions, sizes and movements. x grows to the right, and y grows downward.

part terms/geometry

must only panic explicitly

// A position or an offset. Pixels are whole, so that they add up exactly. The limit takes in every
// whole number that a layout engine's floats can hold, and leaves room to add several together.
pub type Pixels = Int where -(1 << 53) <= it <= 1 << 53
pub type Length = Int where 0 <= it <= 1 << 53

pub data Point { x: Pixels = 0, y: Pixels = 0 }
pub data Rect { x: Pixels = 0, y: Pixels = 0, width: Length, height: Length }

// The room to leave on both sides of a revealed rectangle, along each axis.
pub data Margin { x: Length = 0, y: Length = 0 }

// An amount to add to offsets. A positive y brings lower content into view.
pub data Movement { x: Int = 0, y: Int = 0 }

// The movement that keeps the content under a finger, as the finger goes from one point to another.
pub fn Movement.of_finger(from: Point, to: Point) -> Movement {
  Movement { x: from.x - to.x, y: from.y - to.y }
}

pub type Axis = x | y

// The offsets that a member may have along one axis, including both ends.
pub data Range { min: Pixels = 0, max: Pixels = 0 } where min <= max

pub fn Range.has(self, offset: Int) -> Bool { @min <= offset <= @max }

internal fn Range.nearest(self, offset: Int) -> Pixels { offset.clamp(@min, @max) }

// Has room for the sum of a few Pixels.
pub type Coordinate = Int where -(1 << 56) <= it <= 1 << 56

// A stretch of one axis. If it ends before it starts, it's the overlap of two that don't meet.
pub data Span { start: Coordinate, end: Coordinate }

// Whether both ends are near enough to zero to be those of a Rect.
pub fn Span.is_bounded(self) -> Bool {
  -(1 << 54) <= @start <= 1 << 54 and -(1 << 54) <= @end <= 1 << 54
}

internal fn Rect.span(self, axis: Axis) -> Span {
  match axis {
    :x => Span { start: @x, end: @x + @width }
    :y => Span { start: @y, end: @y + @height }
  }
}

pub fn Span.length(self) -> Int { @end - @start }

pub fn Span.shifted(self, by: Int) -> Span {
  require @is_bounded(), -(1 << 54) <= by <= 1 << 54

  Span { start: @start + by, end: @end + by }
}

pub fn Span.overlap(self, other: Span) -> Span {
  Span { start: max(@start, other.start), end: min(@end, other.end) }
}
