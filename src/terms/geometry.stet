// Stretches of one axis, as the claims see them.

part of geometry

// Like a Span, but of any size.
pub spec data Stretch { start: Int, end: Int }

pub spec fn stretch_of(span: Span) -> Stretch { Stretch { start: span.start, end: span.end } }

pub spec fn stretch_along(rect: Rect, axis: Axis) -> Stretch {
  match axis {
    :x => Stretch { start: rect.x, end: rect.x + rect.width }
    :y => Stretch { start: rect.y, end: rect.y + rect.height }
  }
}
