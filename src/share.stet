// Divides a movement along one axis.

must only panic explicitly

import ./geometry { Pixels }
import ./track { Track }

// `offsets` has the new offset of each track.
pub data Shares { offsets: List<Pixels>, leftover: Int }

// The tracks are a member and its ancestors, innermost first. The movement travels inward, past the
// tracks that go before their children, and then back out, past those that go after. Each takes all
// that it has room for.
pub fn share(tracks: [Track], amount: Int) -> Shares {
  var offsets: List<Pixels> = tracks.map(track => track.offset), leftover = amount
  for level, track in reverse tracks {
    if track.turn(amount) is :before {
      taken = intake(track, leftover)
      offsets[level] = track.offset + taken
      leftover -= taken
    }
  }

  for level, track in tracks {
    if track.turn(amount) is :after {
      taken = intake(track, leftover)
      offsets[level] = track.offset + taken
      leftover -= taken
    }
  }

  Shares { offsets, leftover }
}

// Returns as much of the amount as the track has room for.
fn intake(track: Track, amount: Int) -> Int {
  amount.clamp(track.range.min - track.offset, track.range.max - track.offset)
}
