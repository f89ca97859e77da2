// How a caller describes one member of the tree.
//
// Every kind of member has content, which holds its children. The content's origin is at the top
// left of the member's frame when the offset is zero, and a growing offset moves it up or left.

part terms/member

must only panic explicitly

import ./geometry { Axis, Length, Pixels, Point, Range, Rect }
import ./stops { Stops, is_rising }

// Decides which part of the content can be seen.
// - A pane shows what's in its frame.
// - A header shows what's in its frame, below a pinned bar of this height.
// - A sheet's top and left edges move with its content, while its other edges stay put.
pub type Kind = pane | header(Length) | sheet

// Whether a member takes movement before or after the members inside it.
pub type Turn = before | after

pub data Member {
  // No two members of a tree have the same name.
  name: Text,
  parent: Text? = none,
  kind: Kind = :pane,
  // Where it lies in its parent's content, or on the screen if it has no parent.
  frame: Rect,
  range_x: Range = Range {},
  range_y: Range = Range {},
  // Its turn for movement that makes offsets grow, and for movement that makes them shrink.
  forward: Turn = :after,
  backward: Turn = :after,
  // The offsets where it rests, in strictly rising order. If it lists any on an axis, both ends of
  // its range are stops too. One that's beyond the range counts as the nearer end.
  stops_x: List<Pixels> = [],
  stops_y: List<Pixels> = [],
  // Whether a throw takes it no farther than the next stop. It matters only on an axis with stops.
  is_paged: Bool = false,
}

// A pane whose content has the given size. It takes what its children leave.
pub fn Member.pane(
  name: Str,
  frame: Rect,
  content_width: Length = 0,
  content_height: Length = 0,
  parent: Str? = none,
) -> Member {
  Member {
    name,
    parent,
    frame,
    range_x: Range { max: max(content_width - frame.width, 0) },
    range_y: Range { max: max(content_height - frame.height, 0) },
  }
}

// A collapsing header. Its frame takes in both the header and the body beneath it, which starts at
// y = bar + shrinks_by in its content. It collapses before its children scroll, and expands only
// once they're back at the top.
pub fn Member.header(
  name: Str,
  frame: Rect,
  bar: Length,
  shrinks_by: Length,
  parent: Str? = none,
) -> Member {
  Member {
    name,
    parent,
    kind: :header(bar),
    frame,
    range_y: Range { max: shrinks_by },
    forward: :before,
  }
}

// A pull-up sheet. Its frame is what shows when it's all the way down. It rises before its children
// scroll, and sinks only once they're back at the top.
pub fn Member.sheet(name: Str, frame: Rect, rises_by: Length, parent: Str? = none) -> Member {
  Member { name, parent, kind: :sheet, frame, range_y: Range { max: rises_by }, forward: :before }
}

internal fn Member.allows(self, offset: Point) -> Bool {
  claim result
    == (@range_x.min <= offset.x <= @range_x.max and @range_y.min <= offset.y <= @range_y.max)

  @range_x.has(offset.x) and @range_y.has(offset.y)
}

internal fn Member.nearest_allowed(self, offset: Point) -> Point {
  Point { x: @range_x.nearest(offset.x), y: @range_y.nearest(offset.y) }
}

internal fn Member.stops(self, axis: Axis) -> Stops {
  match axis {
    :x => Stops { listed: @stops_x, range: @range_x }
    :y => Stops { listed: @stops_y, range: @range_y }
  }
}

internal fn Member.has_rising_stops(self) -> Bool {
  claim result == (is_rising(@stops_x) and is_rising(@stops_y))

  rises(@stops_x) and rises(@stops_y)
}

fn rises(stops: [Pixels]) -> Bool {
  claim result == is_rising(stops)

  for at in 1..stops.size {
    if stops[at - 1] >= stops[at] { return false }
  }

  true
}

// Whether the member lies under a point in its parent's content. The right and bottom edges are
// left out, so that members that meet don't share a pixel.
internal fn Member.lies_under(self, offset: Point, x: Int, y: Int) -> Bool {
  rise = if @kind is :sheet { offset } else { Point {} }
  @frame.x - rise.x <= x < @frame.x + @frame.width
    and @frame.y - rise.y <= y < @frame.y + @frame.height
}

// Whether a header's bar hides its content at this height in its parent's content.
internal fn Member.bar_lies_under(self, y: Int) -> Bool {
  @kind is :header(bar) and y < @frame.y + bar
}

// Whether this sheet is wide enough and low enough to cover a member beside it.
internal fn Member.can_cover(self, member: Member) -> Bool {
  claim if @kind is :sheet { result == spans(self, member) }

  slide = if member.kind is :sheet { member.range_x.max } else { 0 }
  @frame.x - @range_x.min <= member.frame.x - slide
    and @frame.x + @frame.width >= member.frame.x + member.frame.width
    and @frame.y + @frame.height >= member.frame.y + member.frame.height
}
