// Plans the offsets that bring a target into view along one axis.
//
// Scrolling each track in turn, just far enough for its own window, isn't enough: the part of that
// window where the target lands may be one that the outer tracks can never show. So a first pass
// works inward to find what each track can bring on screen, and a second works outward and keeps
// the target within that.

must only panic explicitly

import ./geometry { Pixels, Span }
import ./track { Track }

// `offsets` has the new offset of each track, and `shown` is how much of the target they show.
pub data Approach { offsets: List<Pixels>, shown: Int }

// The tracks are a member and its ancestors, innermost first, and the target is in the content of
// the first. Shows as much of the target as any offsets could. Each track moves as little as it
// can, given where the tracks inside it have moved to. Returns none if the target is out of reach.
pub fn approach(tracks: [Track], target: Span) -> Approach? {
  require not tracks.is_empty()

  // It takes a pixel to be seen, unless the target has no length, as a caret may not.
  least = min(target.length(), 1)

  // `openings[level]` is the part of that track's window that the tracks outside it can show.
  var openings = tracks.map(track => track.window)
  var reach = tracks[tracks.size - 1].window, shown = target.length()
  for level, track in reverse tracks {
    opening = track.window.overlap(reach)
    shown = min(shown, opening.length())
    if shown < least { return none }
    openings[level] = opening
    reach = track.reach(opening)
  }

  var part = target.overlap(reach)
  shown = min(shown, part.length())
  if shown < least { return none }

  var offsets = List<Pixels>()
  for level, track in tracks {
    opening = openings[level]
    offset = nearest_offset(track, part, opening, shown)
    offsets.push(offset)
    part = part.shifted(track.origin - offset).overlap(opening)
  }

  Approach { offsets, shown }
}

// Returns the offset nearest to the track's own that puts `shown` pixels of `part` in `opening`.
fn nearest_offset(track: Track, part: Span, opening: Span, shown: Int) -> Pixels {
  placed = part.shifted(track.origin)
  track.offset.clamp(placed.start + shown - opening.end, placed.end - shown - opening.start)
}
