// Where a member rests along one axis. A member may list very many stops, so they're borrowed and
// never copied, and are found by binary search.

part terms/stops

must only panic explicitly

import ./geometry { Pixels, Range }

// If any stops are listed, both ends of the range are stops too. One that's listed beyond the range
// counts as the nearer end.
pub data Stops { listed: [Pixels], range: Range }

pub fn Stops.is_empty(self) -> Bool { @listed.is_empty() }

// Returns the highest stop that's no higher than the offset.
pub fn Stops.at_or_below(self, offset: Pixels) -> Pixels {
  proved require is_rising(@listed), not @is_empty(), @range.has(offset)
  claim is_stop(self, result) and result <= offset
  claim has_none_between(self, result, offset + 1)

  if offset == @range.max { return offset }
  count = @listed.partition_point(stop => stop <= offset)
  if count == 0 { @range.min } else { @range.nearest(@listed[count - 1]) }
}

// Returns the lowest stop that's no lower than the offset.
pub fn Stops.at_or_above(self, offset: Pixels) -> Pixels {
  proved require is_rising(@listed), not @is_empty(), @range.has(offset)
  claim is_stop(self, result) and result >= offset
  claim has_none_between(self, offset - 1, result)

  if offset == @range.min { return offset }
  count = @listed.partition_point(stop => stop < offset)
  if count == @listed.size { @range.max } else { @range.nearest(@listed[count]) }
}

// Returns the offsets from the stop strictly below this one to the stop strictly above it. Where
// there's none, the offset is an end of the range, and so of the result.
pub fn Stops.around(self, offset: Pixels) -> Range {
  proved require is_rising(@listed), not @is_empty(), @range.has(offset)
  claim is_stop(self, result.min) and is_stop(self, result.max)
  claim result.min < offset or result.min == offset == @range.min
  claim result.max > offset or result.max == offset == @range.max
  claim has_none_between(self, result.min, offset) and has_none_between(self, offset, result.max)

  Range {
    min: if offset == @range.min { offset } else { @at_or_below(offset - 1) },
    max: if offset == @range.max { offset } else { @at_or_above(offset + 1) },
  }
}

// Returns the stop nearest to the offset, or the lower in a tie.
fn Stops.nearest(self, offset: Pixels) -> Pixels {
  proved require is_rising(@listed), not @is_empty()
  claim is_nearest_stop(self, offset, result)

  within = @range.nearest(offset)
  (below, above) = (@at_or_below(within), @at_or_above(within))
  if within - below <= above - within { below } else { above }
}

fn Stops.has(self, offset: Pixels) -> Bool {
  proved require is_rising(@listed)
  claim result == is_stop(self, offset)

  not @is_empty() and @range.has(offset) and @at_or_below(offset) == offset
}

// Returns what becomes of an offset when these stops and their range replace the `earlier` ones.
// With `keeps_top`, one that was raised to the top of its range goes to the new top.
pub fn Stops.carry_over(self, earlier: Stops, offset: Pixels, keeps_top: Bool = false) -> Pixels {
  proved require is_rising(@listed), is_rising(earlier.listed), earlier.range.has(offset)
  claim @range.has(result) and is_carried_over(earlier, offset, self, keeps_top, result)

  if @is_empty() or not earlier.has(offset) { return @range.nearest(offset) }
  if offset == 0 and @has(0) { return 0 }
  if keeps_top and offset == earlier.range.max and offset > 0 { return @range.max }

  stop = @counterpart(earlier, offset) else return @nearest(offset)
  @range.nearest(stop)
}

// Returns the stop that's listed at the place that the offset has among the `earlier` ones. Where
// neither range has anything above zero, as in a right-to-left pager, places count from the end.
fn Stops.counterpart(self, earlier: Stops, offset: Pixels) -> Pixels? {
  proved require is_rising(earlier.listed)
  claim result == at_same_place(earlier, offset, self)

  (at, shift) = if earlier.range.max <= 0 and @range.max <= 0 {
    count = earlier.listed.partition_point(stop => earlier.range.nearest(stop) <= offset)
    (count - 1, @listed.size - earlier.listed.size)
  } else {
    (earlier.listed.partition_point(stop => earlier.range.nearest(stop) < offset), 0)
  }

  if earlier.range.nearest(try earlier.listed.get(at)) != offset { return none }
  try @listed.get(at + shift)
}
