// Divides a movement along one axis.

must only panic explicitly

import ./geometry { Pixels }
import ./stops { has_none_between, is_rising, is_stop }
import ./track { Track, have_rising_stops, stops_of }

// `offsets` has the new offset of each track.
pub data Shares { offsets: List<Pixels>, leftover: Int }

// The tracks are a member and its ancestors, innermost first. The movement travels inward, past the
// tracks that go before their children, and then back out, past those that go after. Each takes all
// that it has room for. But if the amount is a throw, a paged track goes no farther than its next
// stop, and once it has taken any, the rest is left over.
pub fn share(tracks: [Track], amount: Int, is_throw: Bool = false) -> Shares {
  proved require have_rising_stops(tracks)
  claim result.offsets.size == tracks.size
  claim result.offsets.sum() + result.leftover == tracks.sum(track => track.offset) + amount
  claim is_part_of(result.leftover, amount)
  claim if not is_throw { is_shared(tracks, amount, result) }
  claim if is_throw { is_thrown(tracks, amount, result) }

  var offsets: List<Pixels> = tracks.map(track => track.offset), leftover = amount
  for level, track in reverse tracks {
    invariant offsets.size == tracks.size and is_part_of(leftover, amount)

    // Each pixel is in an offset, or still left over.
    invariant offsets.sum() + leftover == tracks.sum(each => each.offset) + amount

    // A track that has had its turn is full, unless the movement ran out. The rest haven't moved.
    invariant every at, each in tracks {
      if at >= level and goes_before(each, amount) {
        leftover == 0 or is_full(each, offsets[at], amount)
      } else {
        offsets[at] == each.offset
      }
    }

    // A throw gets this far only if no paged track has taken any.
    invariant every at, each in tracks {
      if is_throw and each.is_paged { offsets[at] == each.offset }
    }

    if track.turn(amount) is :before {
      is_paging = is_throw and track.is_paged
      taken = intake(track, leftover, is_paging)
      offsets[level] = track.offset + taken
      leftover -= taken
      if is_paging and taken != 0 { return Shares { offsets, leftover } }
    }
  }

  for level, track in tracks {
    invariant offsets.size == tracks.size and is_part_of(leftover, amount)

    // Each pixel is in an offset, or still left over.
    invariant offsets.sum() + leftover == tracks.sum(each => each.offset) + amount
    invariant every at, each in tracks {
      if at < level or goes_before(each, amount) {
        leftover == 0 or is_full(each, offsets[at], amount)
      } else {
        offsets[at] == each.offset
      }
    }

    // A throw gets this far only if no paged track has taken any.
    invariant every at, each in tracks {
      if is_throw and each.is_paged { offsets[at] == each.offset }
    }

    if track.turn(amount) is :after {
      is_paging = is_throw and track.is_paged
      taken = intake(track, leftover, is_paging)
      offsets[level] = track.offset + taken
      leftover -= taken
      if is_paging and taken != 0 { return Shares { offsets, leftover } }
    }
  }

  Shares { offsets, leftover }
}

// Returns as much of the amount as the track has room for.
fn intake(track: Track, amount: Int, is_paging: Bool) -> Int {
  proved require is_rising(track.listed_stops), track.is_paged or not is_paging
  claim is_part_of(result, amount) and track.range.min <= track.offset + result <= track.range.max
  claim if is_paging {
    to = track.offset + result
    has_none_between(stops_of(track), min(track.offset, to), max(track.offset, to))
      and (result == amount or is_stop(stops_of(track), to))
      and (result != 0 or amount == 0 or is_full(track, to, amount))
  }

  room = if is_paging { track.stops().around(track.offset) } else { track.range }
  amount.clamp(room.min - track.offset, room.max - track.offset)
}

// The terms that the claims use.

// Whether `part` goes the same way as `whole`, and no farther.
pub spec fn is_part_of(part: Int, whole: Int) -> Bool { 0 <= part <= whole or whole <= part <= 0 }

// The tracks stay in bounds and keep their turns, and something is left over only if all are full.
pub spec fn is_shared(tracks: [Track], amount: Int, shares: Shares) -> Bool {
  stays_in_bounds(tracks, shares.offsets, amount)
    and keeps_turns(tracks, shares.offsets, amount)
    and if shares.leftover != 0 {
      every level, track in tracks { is_full(track, shares.offsets[level], amount) }
    }
}

// The same for a throw, except that it may also be left over once a paged track has moved to a
// stop.
pub spec fn is_thrown(tracks: [Track], throw: Int, shares: Shares) -> Bool {
  offsets = shares.offsets
  stays_in_bounds(tracks, offsets, throw)
    and keeps_turns(tracks, offsets, throw)
    and keeps_to_pages(tracks, offsets, throw)
    and if shares.leftover != 0 {
      (every level, track in tracks { is_full(track, offsets[level], throw) })
        or any level, track in tracks {
          track.is_paged
            and offsets[level] != track.offset
            and is_stop(stops_of(track), offsets[level])
        }
    }
}

// A paged track passes no stop, and if it moves at all, none whose turn is later does.
spec fn keeps_to_pages(tracks: [Track], offsets: [Pixels], throw: Int) -> Bool {
  offsets.size == tracks.size and every level, track in tracks {
    if track.is_paged and offsets[level] != track.offset {
      has_none_between(
        stops_of(track),
        min(track.offset, offsets[level]),
        max(track.offset, offsets[level]),
      )
        and every at, other in tracks {
          is_later = if at < level {
            goes_before(track, throw)
          } else {
            at > level and not goes_before(other, throw)
          }

          not is_later or offsets[at] == other.offset
        }
    }
  }
}

spec fn goes_before(track: Track, amount: Int) -> Bool {
  if amount > 0 { track.forward is :before } else { track.backward is :before }
}

// Whether the track, at this offset, can go no farther in the amount's direction.
spec fn is_full(track: Track, offset: Int, amount: Int) -> Bool {
  offset == if amount > 0 { track.range.max } else { track.range.min }
}

// No track leaves its range, or moves against the movement.
spec fn stays_in_bounds(tracks: [Track], offsets: [Pixels], amount: Int) -> Bool {
  offsets.size == tracks.size and every level, track in tracks {
    track.range.min <= offsets[level] <= track.range.max
      and is_part_of(offsets[level] - track.offset, amount)
  }
}

// Of any two tracks, the outer says which goes first, and the other moves only once that one is
// full.
spec fn keeps_turns(tracks: [Track], offsets: [Pixels], amount: Int) -> Bool {
  offsets.size == tracks.size and every outer in 0..tracks.size {
    every inner in 0..outer {
      if goes_before(tracks[outer], amount) {
        offsets[inner] == tracks[inner].offset or is_full(tracks[outer], offsets[outer], amount)
      } else {
        offsets[outer] == tracks[outer].offset or is_full(tracks[inner], offsets[inner], amount)
      }
    }
  }
}
