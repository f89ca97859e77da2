// What a stop is, and which one an update or a reveal takes.

part of stops

pub spec fn is_rising(listed: [Pixels]) -> Bool {
  every later in 0..listed.size {
    every earlier in 0..later { listed[earlier] < listed[later] }
  }
}

spec fn counted_as(range: Range, offset: Int) -> Int { min(max(offset, range.min), range.max) }

pub spec fn is_stop(stops: Stops, offset: Int) -> Bool {
  opaque

  claim if result {
    stops.listed.size > 0 and stops.range.min <= offset <= stops.range.max
  }

  stops.listed.size > 0
    and (offset == stops.range.min
      or offset == stops.range.max
      or any stop in stops.listed { counted_as(stops.range, stop) == offset })
}

// Whether the offset is a stop, or there are none.
pub spec fn can_rest(stops: Stops, offset: Int) -> Bool {
  stops.listed.size == 0 or is_stop(stops, offset)
}

// Whether no stop lies strictly between the two.
pub spec fn has_none_between(stops: Stops, low: Int, high: Int) -> Bool {
  every other: Int {
    if is_stop(stops, other) { other <= low or other >= high }
  }
}

// Whether `to` is the stop nearest to the offset, or the lower in a tie.
pub spec fn is_nearest_stop(stops: Stops, offset: Int, to: Int) -> Bool {
  is_stop(stops, to) and every other: Int {
    if is_stop(stops, other) {
      (to - offset).abs() < (other - offset).abs()
        or ((to - offset).abs() == (other - offset).abs() and to <= other)
    }
  }
}

// Whether `to` is what a new layout makes of the offset `from`.
pub spec fn is_carried_over(
  earlier: Stops,
  from: Int,
  later: Stops,
  keeps_top: Bool,
  to: Int,
) -> Bool {
  if not is_stop(earlier, from) or later.listed.size == 0 {
    return to == counted_as(later.range, from)
  }

  is_stop(later, to)
    and if from == 0 and is_stop(later, 0) {
      to == 0
    } else if keeps_top and from == earlier.range.max and from > 0 {
      to == later.range.max
    } else if at_same_place(earlier, from, later) is some(stop) {
      to == counted_as(later.range, stop)
    } else {
      is_nearest_stop(later, from, to)
    }
}

// The later stop at the place of the first earlier one that counts as `from`. Both lists are read
// backwards if neither range has anything above zero.
spec fn at_same_place(earlier: Stops, from: Int, later: Stops) -> Pixels? {
  if earlier.range.max > 0 or later.range.max > 0 {
    place = try earlier.listed.find_where(stop => counted_as(earlier.range, stop) == from)
    return try later.listed.get(place)
  }

  last = try earlier.listed.find_last_where(stop => counted_as(earlier.range, stop) == from)
  try later.listed.get(later.listed.size - (earlier.listed.size - last))
}

// Whether a reveal would rather take a member from `from` to `to` than to `rival`, or as soon. Best
// is to stay, and then comes the nearest stop, and then the nearest offset.
pub spec fn is_preferred(stops: Stops, from: Int, to: Int, rival: Int) -> Bool {
  to == from
    or (rival != from
      and if is_stop(stops, to) == is_stop(stops, rival) {
        (to - from).abs() <= (rival - from).abs()
      } else {
        is_stop(stops, to)
      })
}

// Whether `to` is where a sheet goes from `from`, if it may be no higher than `limit`. Zero
// will do as a stop, and those below it won't.
pub spec fn is_lowered_to(stops: Stops, from: Int, limit: Int, to: Int) -> Bool {
  if from <= limit { return to == from }
  if stops.listed.size == 0 { return to == limit }
  (to == 0 or is_stop(stops, to)) and 0 <= to <= limit and has_none_between(stops, to, limit + 1)
}
