// One member, seen along one axis. The two axes never affect each other, so the rules work on
// tracks.

part terms/track

must only panic explicitly

import ./geometry { Axis, Pixels, Point, Range, Span }
import ./member { Member, Turn }
import ./stops { Stops, is_rising }

// What's at position p in the content appears at `origin + p - offset` in the parent's content.
pub data Track {
  range: Range,
  offset: Pixels,
  forward: Turn,
  backward: Turn,
  origin: Pixels,
  // Nothing shows outside this span of the parent's content, whatever the offset.
  window: Span,
  // Nothing shows before this position in the content. It's how a sheet's moving edge cuts things
  // off.
  content_start: Pixels,
  listed_stops: [Pixels],
  // Whether the member is paged and has stops on this axis.
  is_paged: Bool,
} where range.has(offset) and window.is_bounded() and not (is_paged and listed_stops.is_empty())

pub fn Track.of(member: Member, offset: Point, axis: Axis) -> Track {
  require member.allows(offset)

  (range, along) = match axis {
    :x => (member.range_x, offset.x)
    :y => (member.range_y, offset.y)
  }

  stops = member.stops(axis)
  frame = member.frame.span(axis)
  (window_start, content_start) = match member.kind {
    :pane => (frame.start, range.min)
    :header(bar) => (if axis is :y { frame.start + bar } else { frame.start }, range.min)
    :sheet => (frame.start - range.max, 0)
  }

  Track {
    range,
    offset: along,
    forward: member.forward,
    backward: member.backward,
    origin: frame.start,
    window: Span { start: window_start, end: frame.end },
    content_start,
    listed_stops: stops.listed,
    is_paged: member.is_paged and not stops.is_empty(),
  }
}

pub fn Track.stops(self) -> Stops { Stops { listed: @listed_stops, range: @range } }

pub fn Track.turn(self, amount: Int) -> Turn {
  if amount > 0 { @forward } else { @backward }
}

// Returns the span of the content that some offset brings into a part of the window.
pub fn Track.reach(self, opening: Span) -> Span {
  require opening.is_bounded()

  Span {
    start: max(opening.start - @origin + @range.min, @content_start),
    end: opening.end - @origin + @range.max,
  }
}
