// Where a member rests along one axis. A member may list very many stops, so they're borrowed and
// never copied, and are found by binary search.

must only panic explicitly

import ./geometry { Pixels, Range }

// If any stops are listed, both ends of the range are stops too. One that's listed beyond the range
// counts as the nearer end.
pub data Stops { listed: [Pixels], range: Range }

pub fn Stops.is_empty(self) -> Bool { @listed.is_empty() }

// Returns the highest stop that's no higher than the offset.
pub fn Stops.at_or_below(self, offset: Pixels) -> Pixels {
  if offset == @range.max { return offset }
  count = @listed.partition_point(stop => stop <= offset)
  if count == 0 { @range.min } else { @range.nearest(@listed[count - 1]) }
}

// Returns the lowest stop that's no lower than the offset.
pub fn Stops.at_or_above(self, offset: Pixels) -> Pixels {
  if offset == @range.min { return offset }
  count = @listed.partition_point(stop => stop < offset)
  if count == @listed.size { @range.max } else { @range.nearest(@listed[count]) }
}

// Returns the offsets from the stop strictly below this one to the stop strictly above it. Where
// there's none, the offset is an end of the range, and so of the result.
pub fn Stops.around(self, offset: Pixels) -> Range {
  Range {
    min: if offset == @range.min { offset } else { @at_or_below(offset - 1) },
    max: if offset == @range.max { offset } else { @at_or_above(offset + 1) },
  }
}

// Returns the stop nearest to the offset, or the lower in a tie.
pub fn Stops.nearest(self, offset: Pixels) -> Pixels {
  within = @range.nearest(offset)
  (below, above) = (@at_or_below(within), @at_or_above(within))
  if within - below <= above - within { below } else { above }
}

// Returns what becomes of an offset when these stops and their range replace the `earlier` ones.
pub fn Stops.carry_over(self, earlier: Stops, offset: Pixels) -> Pixels {
  if @is_empty() or earlier.is_empty() or earlier.at_or_below(offset) != offset {
    return @range.nearest(offset)
  }

  if earlier.place_of(offset) is some(place) and @listed.get(place) is some(stop) {
    @range.nearest(stop)
  } else {
    @nearest(offset)
  }
}

// Returns the position of the first listed stop that counts as this offset.
fn Stops.place_of(self, offset: Pixels) -> Size? {
  place = @listed.partition_point(stop => @range.nearest(stop) < offset)
  if @range.nearest(try @listed.get(place)) == offset { place } else { none }
}
