// Works out where a throw leaves the tracks along one axis.

must only panic explicitly

import ./geometry { Pixels }
import ./share { Shares, is_part_of, is_thrown, share }
import ./stops { has_none_between, is_nearest_stop, is_rising, is_stop }
import ./track { Track, have_rising_stops, stops_of }

// `offsets` has the new offset of each track. `leftover` is what they didn't take of the throw, and
// `settling` is how far they then moved, in all, to reach their stops.
pub data Rest { offsets: List<Pixels>, leftover: Int, settling: i128 }

// The tracks are a member and its ancestors, innermost first. They share the throw, and then each
// that has stops settles on one.
pub fn come_to_rest(tracks: [Track], throw: Int) -> Rest {
  proved require have_rising_stops(tracks)
  claim result.offsets.size == tracks.size and is_part_of(result.leftover, throw)
  claim result.offsets.sum() + result.leftover
    == tracks.sum(track => track.offset) + throw + result.settling
  claim every level, track in tracks { is_fair_rest(track, throw, result.offsets[level]) }
  claim is_rest(tracks, throw, result.offsets, result.leftover)

  shares = share(tracks, throw, is_throw: true)
  spec carried = shares
  Shares { offsets: shared, leftover } = take shares
  var offsets = shared, settling: i128 = 0
  for level, track in tracks {
    invariant offsets.size == tracks.size and offsets.sum() == carried.offsets.sum() + settling
    invariant -level * (1 << 54) <= settling <= level * (1 << 54)
    invariant every at, each in tracks {
      if at < level {
        is_settled(each, carried.offsets[at], offsets[at])
          and heeds_only_its_share(each, carried.offsets[at], throw, offsets[at])
          and is_fair_rest(each, throw, offsets[at])
      } else {
        offsets[at] == carried.offsets[at]
      }
    }

    if track.stops().is_empty() { continue }
    stop = settle(track, offsets[level])
    settling += stop - offsets[level]
    offsets[level] = stop
  }

  prove is_rest_after(tracks, throw, carried, offsets)
  Rest { offsets, leftover, settling }
}

// Returns the stop nearest to where the throw carried a track. If the track took any of the throw,
// stops behind where it started don't count, and a tie goes that way. If not, it goes to the lower.
fn settle(track: Track, carried: Pixels) -> Pixels {
  proved require is_rising(track.listed_stops), not track.listed_stops.is_empty()
  proved require track.range.has(carried)
  claim is_settled(track, carried, result)
  claim has_none_between(stops_of(track), min(carried, result), max(carried, result))
  claim if is_stop(stops_of(track), carried) { result == carried }

  (below, above) = (track.stops().at_or_below(carried), track.stops().at_or_above(carried))
  taken = carried - track.offset
  goes_up = if taken > 0 {
    below < track.offset or above - carried <= carried - below
  } else {
    (taken == 0 or above <= track.offset) and above - carried < carried - below
  }

  if goes_up { above } else { below }
}

// The terms that the claims use.

// Whether the throw is shared, leaving this much over, and each track then settles at its offset.
pub spec fn is_rest(tracks: [Track], throw: Int, offsets: [Pixels], leftover: Int) -> Bool {
  opaque

  any carried: Shares {
    carried.leftover == leftover and is_rest_after(tracks, throw, carried, offsets)
  }
}

spec fn is_rest_after(tracks: [Track], throw: Int, carried: Shares, offsets: [Pixels]) -> Bool {
  offsets.size == tracks.size
    and is_thrown(tracks, throw, carried)
    and carried.offsets.sum() + carried.leftover == tracks.sum(track => track.offset) + throw
    and every level, track in tracks {
      is_settled(track, carried.offsets[level], offsets[level])
        and heeds_only_its_share(track, carried.offsets[level], throw, offsets[level])
    }
}

// A track that took some of the throw doesn't end up against it. One that took none isn't pushed
// by it, and so passes up no nearer stop.
spec fn heeds_only_its_share(track: Track, carried: Int, throw: Int, to: Int) -> Bool {
  if carried != track.offset { return not is_behind(to, track.offset, throw) }
  to == track.offset or is_nearest_stop(stops_of(track), track.offset, to)
}

// Whether `to` is the nearest to `carried` of the stops that count, with ties broken by what the
// track took of the throw.
spec fn is_settled(track: Track, carried: Int, to: Int) -> Bool {
  if track.listed_stops.size == 0 { return to == carried }
  taken = carried - track.offset
  is_stop(stops_of(track), to) and not is_behind(to, track.offset, taken) and every other: Int {
    if is_stop(stops_of(track), other) and not is_behind(other, track.offset, taken) {
      (to - carried).abs() < (other - carried).abs()
        or ((to - carried).abs() == (other - carried).abs()
          and if taken > 0 { to >= other } else { to <= other })
    }
  }
}

pub spec fn is_behind(offset: Int, from: Int, throw: Int) -> Bool {
  (throw > 0 and offset < from) or (throw < 0 and offset > from)
}

// What a user relies on, however the stop is chosen. The track ends in its range, and on a stop if
// it has any. It goes against the throw only to its nearest stop, and doesn't skip a page, or leave
// its rest with no throw.
pub spec fn is_fair_rest(track: Track, throw: Int, to: Int) -> Bool {
  (stops, from) = (stops_of(track), track.offset)
  track.range.min <= to <= track.range.max
    and (stops.listed.size == 0 or is_stop(stops, to))
    and (not is_behind(to, from, throw) or is_nearest_stop(stops, from, to))
    and (not track.is_paged or has_none_between(stops, min(from, to), max(from, to)))
    and if throw == 0 and (stops.listed.size == 0 or is_stop(stops, from)) { to == from }
}
