// Works out where a throw leaves the tracks along one axis.

must only panic explicitly

import ./geometry { Pixels }
import ./share { Shares, share }
import ./track { Track, have_rising_stops }

// `offsets` has the new offset of each track. `leftover` is what they didn't take of the throw, and
// `settling` is how far they then moved, in all, to reach their stops.
pub data Rest { offsets: List<Pixels>, leftover: Int, settling: i128 }

// The tracks are a member and its ancestors, innermost first. They share the throw, and then each
// that has stops settles on one.
pub fn come_to_rest(tracks: [Track], throw: Int) -> Rest {
  proved require have_rising_stops(tracks)

  Shares { offsets: carried, leftover } = share(tracks, throw, is_throw: true)
  var offsets = carried, settling: i128 = 0
  for level, track in tracks {
    if track.stops().is_empty() { continue }
    stop = settle(track, offsets[level], throw)
    settling += stop - offsets[level]
    offsets[level] = stop
  }

  Rest { offsets, leftover, settling }
}

// Returns the stop nearest to where the throw carried a track, of those that aren't behind where it
// started. A tie goes the throw's way, or with no throw to the lower.
fn settle(track: Track, carried: Pixels, throw: Int) -> Pixels {
  (below, above) = (track.stops().at_or_below(carried), track.stops().at_or_above(carried))
  goes_up = if throw > 0 {
    below < track.offset or above - carried <= carried - below
  } else {
    (throw == 0 or above <= track.offset) and above - carried < carried - below
  }

  if goes_up { above } else { below }
}
