// Works out where a throw leaves the tracks along one axis.

part terms/settle

must only panic explicitly

import ./geometry { Pixels }
import ./share { Shares, is_part_of, is_thrown, share }
import ./stops { can_rest, has_none_between, is_nearest_stop, is_rising, is_stop }
import ./track { Track, have_rising_stops, stops_of }

// `offsets` has the new offset of each track. `leftover` is what they didn't take of the throw, and
// `settling` is how far they then moved, in all, to reach their stops.
pub data Rest { offsets: List<Pixels>, leftover: Int, settling: i128 }

// The tracks are a member and its ancestors, innermost first. They share the throw, and then each
// that has stops settles on one.
pub fn come_to_rest(tracks: [Track], throw: Int) -> Rest {
  proved require have_rising_stops(tracks)
  claim result.offsets.size == tracks.size and is_part_of(result.leftover, throw)
  claim result.offsets.sum() + result.leftover
    == tracks.sum(track => track.offset) + throw + result.settling
  claim is_rest(tracks, throw, result.offsets, result.leftover)

  shares = share(tracks, throw, is_throw: true)
  spec thrown = shares
  Shares { offsets: shared, leftover } = take shares
  var offsets = shared, settling: i128 = 0
  for level, track in tracks {
    // The settling is just what the offsets have gained, and no track adds more than its range.
    invariant offsets.size == tracks.size and offsets.sum() == thrown.offsets.sum() + settling
    invariant -level * (1 << 54) <= settling <= level * (1 << 54)
    invariant every at, each in tracks {
      if at < level {
        is_fair_rest(each, throw, thrown.offsets[at], offsets[at])
          and is_settled(each, thrown.offsets[at], offsets[at])
      } else {
        offsets[at] == thrown.offsets[at]
      }
    }

    if track.stops().is_empty() { continue }
    stop = settle(track, offsets[level])
    settling += stop - offsets[level]
    offsets[level] = stop
  }

  // These are the shares that `is_rest` says there are.
  prove is_rest_after(tracks, throw, thrown, offsets)
  Rest { offsets, leftover, settling }
}

// Returns the stop nearest to where the throw left a track. If the track took any of the throw,
// stops behind where it started don't count, and a tie goes that way. If not, it goes to the lower.
fn settle(track: Track, thrown: Pixels) -> Pixels {
  proved require is_rising(track.listed_stops), not track.listed_stops.is_empty()
  proved require track.range.has(thrown)
  claim is_settled(track, thrown, result)
  claim has_none_between(stops_of(track), min(thrown, result), max(thrown, result))
  claim if is_stop(stops_of(track), thrown) { result == thrown }

  (below, above) = (track.stops().at_or_below(thrown), track.stops().at_or_above(thrown))
  taken = thrown - track.offset
  goes_up = if taken > 0 {
    below < track.offset or above - thrown <= thrown - below
  } else {
    (taken == 0 or above <= track.offset) and above - thrown < thrown - below
  }

  if goes_up { above } else { below }
}
