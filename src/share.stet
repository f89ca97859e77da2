// Divides a movement along one axis.

part terms/share

must only panic explicitly

import ./geometry { Pixels }
import ./stops { has_none_between, is_rising, is_stop }
import ./track { Track, have_rising_stops, stops_of }

// `offsets` has the new offset of each track.
pub data Shares { offsets: List<Pixels>, leftover: Int }

// The tracks are a member and its ancestors, innermost first. The movement travels inward, past the
// tracks that go before their children, and then back out, past those that go after. Each takes all
// that it has room for. But if the amount is a throw, a paged track goes no farther than its next
// stop, and once it has taken any, the rest is left over.
pub fn share(tracks: [Track], amount: Int, is_throw: Bool = false) -> Shares {
  proved require have_rising_stops(tracks)
  claim result.offsets.size == tracks.size
  claim result.offsets.sum() + result.leftover == tracks.sum(track => track.offset) + amount
  claim is_part_of(result.leftover, amount)
  claim if not is_throw { is_shared(tracks, amount, result) }
  claim if is_throw { is_thrown(tracks, amount, result) }

  var offsets: List<Pixels> = tracks.map(track => track.offset), leftover = amount
  for level, track in reverse tracks {
    invariant offsets.size == tracks.size and is_part_of(leftover, amount)

    // Each pixel is in an offset, or still left over.
    invariant offsets.sum() + leftover == tracks.sum(each => each.offset) + amount

    // A track that has had its turn is full, unless the movement ran out. The rest haven't moved.
    invariant every at, each in tracks {
      if at >= level and goes_before(each, amount) {
        leftover == 0 or is_full(each, offsets[at], amount)
      } else {
        offsets[at] == each.offset
      }
    }

    // A throw gets this far only if no paged track has taken any.
    invariant every at, each in tracks {
      if is_throw and each.is_paged { offsets[at] == each.offset }
    }

    if track.turn(amount) is :before {
      is_paging = is_throw and track.is_paged
      taken = intake(track, leftover, is_paging)
      offsets[level] = track.offset + taken
      leftover -= taken
      if is_paging and taken != 0 { return Shares { offsets, leftover } }
    }
  }

  for level, track in tracks {
    invariant offsets.size == tracks.size and is_part_of(leftover, amount)

    // Each pixel is in an offset, or still left over.
    invariant offsets.sum() + leftover == tracks.sum(each => each.offset) + amount
    invariant every at, each in tracks {
      if at < level or goes_before(each, amount) {
        leftover == 0 or is_full(each, offsets[at], amount)
      } else {
        offsets[at] == each.offset
      }
    }

    // A throw gets this far only if no paged track has taken any.
    invariant every at, each in tracks {
      if is_throw and each.is_paged { offsets[at] == each.offset }
    }

    if track.turn(amount) is :after {
      is_paging = is_throw and track.is_paged
      taken = intake(track, leftover, is_paging)
      offsets[level] = track.offset + taken
      leftover -= taken
      if is_paging and taken != 0 { return Shares { offsets, leftover } }
    }
  }

  Shares { offsets, leftover }
}

// Returns as much of the amount as the track has room for.
fn intake(track: Track, amount: Int, is_paging: Bool) -> Int {
  proved require is_rising(track.listed_stops), track.is_paged or not is_paging
  claim is_part_of(result, amount) and track.range.min <= track.offset + result <= track.range.max
  claim if is_paging {
    to = track.offset + result
    has_none_between(stops_of(track), min(track.offset, to), max(track.offset, to))
      and (result == amount or is_stop(stops_of(track), to))
      and (result != 0 or amount == 0 or is_full(track, to, amount))
  }

  room = if is_paging { track.stops().around(track.offset) } else { track.range }
  amount.clamp(room.min - track.offset, room.max - track.offset)
}
