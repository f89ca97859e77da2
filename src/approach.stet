// Plans the offsets that bring a target into view along one axis.
//
// Scrolling each track in turn, just far enough for its own window, isn't enough: the part of that
// window where the target lands may be one that the outer tracks can never show. So a first pass
// works inward to find what each track can bring on screen, and a second works outward and keeps
// the target within that.

part terms/approach, lemmas/approach

must only panic explicitly

import ./geometry { Coordinate, Length, Pixels, Span, Stretch, stretch_of }
import ./margin { goal_for, with_margin }
import ./stops { is_preferred }
import ./track { Track, have_rising_stops, stops_of }

// `offsets` has the new offset of each track, and `shown` is how much of the target they show.
// `goal` is what they were chosen to show: the target, with as much of its margin as fits.
pub data Approach { offsets: List<Pixels>, shown: Int, goal: Span }

// The tracks are a member and its ancestors, innermost first, and the target is in the content of
// the first. Shows as much of the target as any offsets could, and as much of its margin as fits.
// Given where the tracks inside it have moved to, each track stays if it can, or else takes the
// nearest stop that will do, or else moves as little as it can. Returns none if the target is out
// of reach.
pub fn approach(tracks: [Track], target: Span, margin: Length) -> Approach? {
  require not tracks.is_empty(), target.is_bounded() and target.start <= target.end
  proved require have_rising_stops(tracks)

  // No frame is longer than this, so whatever is in reach is bounded.
  proved require tracks[0].window.end - tracks[0].origin <= 1 << 53

  spec best = most_shown(tracks, 0, stretch_of(target))
  spec current = tracks.map(track => track.offset)

  claim (result is none) == (best < min(target.end - target.start, 1))
  claim if result is some(found) { is_approach(tracks, target, margin, found) }

  Survey { openings, reach, room, shown } = try survey(tracks, target)
  goal = with_margin(target, margin, reach, room)
  var offsets = List<Pixels>(), part = goal.overlap(reach)
  offsets.reserve(tracks.size + 1)  // A reveal may add a lowered sheet's offset.
  length = min(part.length(), room)
  spec is_already_shown = shown_by(tracks, current, goal) >= length
  for level, track in tracks {
    invariant part.start == max(seen(tracks, offsets, goal).start, reach_of(tracks, level).start)
    invariant part.end == min(seen(tracks, offsets, goal).end, reach_of(tracks, level).end)
    invariant part.is_bounded() and part.end - part.start >= length
    invariant if is_already_shown { offsets == current[..level] }

    // No track so far had a better choice.
    invariant chooses_best(tracks, offsets, goal, length)

    opening = openings[level]
    offset = choose_offset(track, part, opening, length)

    // Any offsets that show as much put this track between the two limits of `choose_offset`.
    prove every other: List<Pixels> {
      if are_allowed(tracks, other) {
        shown_by(tracks, other, goal)
          <= most_shown(tracks, level + 1, seen(tracks, other[..level + 1], goal))
      }
    } by {
      // The outer tracks can show no more than is left once it has passed through this one.
      no_offsets_show_more(tracks, other, goal, level + 1)
    }

    prove is_best_choice(tracks, offsets, offset, goal, length)

    offsets.push(offset)
    part = part.shifted(track.origin - offset).overlap(opening)
  }

  proof no_offsets_show_more(tracks, offsets, goal, 0)
  proof no_offsets_show_more(tracks, offsets, target, 0)
  proof overlap_is_seen(tracks, offsets, goal, target)
  Approach { offsets, shown, goal }
}

// Whether all of the target shows at the tracks' present offsets.
pub fn shows_all(tracks: [Track], target: Span) -> Bool {
  require target.is_bounded() and target.start <= target.end

  spec current = tracks.map(track => track.offset)
  claim result == (shown_by(tracks, current, target) == target.end - target.start)

  var part = target
  for level, track in tracks {
    invariant stretch_of(part) == seen(tracks, current[..level], target)
    invariant part.is_bounded() and part.end - part.start == target.end - target.start

    // What this track cuts off, the outer ones can't bring back.
    proof no_offsets_show_more(tracks, current, target, level + 1)
    if part.start < track.content_start { return false }
    part = part.shifted(track.origin - track.offset)
    if part.overlap(track.window) != part { return false }
  }

  true
}

// `openings[level]` is the part of that track's window that the tracks outside it can show.
// `reach` is the part of the first track's content that can be brought on screen. `room` is how
// much of that can be there at once, and `shown` is how much of the target can.
data Survey { openings: List<Span>, reach: Span, room: Int, shown: Int }

// The pass that works inward. Returns none if the target is out of reach.
fn survey(tracks: [Track], target: Span) -> Survey? {
  require not tracks.is_empty(), target.is_bounded() and target.start <= target.end

  spec best = most_shown(tracks, 0, stretch_of(target))

  claim (result is none) == (best < min(target.end - target.start, 1))
  claim if result is some(found) {
    found.shown == best
      and found.reach.start == reach_of(tracks, 0).start
      and found.reach.end == reach_of(tracks, 0).end
      and found.room == narrowest(tracks, 0)
      and found.openings.size == tracks.size
      and every level, opening in found.openings {
        is_opening(tracks, level, opening) and opening.end - opening.start >= found.room
      }
  }

  // It takes a pixel to be seen, unless the target has no length, as a caret may not.
  least = min(target.length(), 1)

  var openings = tracks.map(track => track.window)
  var reach = tracks[tracks.size - 1].window, room = reach.length()
  for level, track in reverse tracks {
    invariant reach.start == reach_of(tracks, level).start
      and reach.end == reach_of(tracks, level).end
    invariant room == narrowest(tracks, min(level, tracks.size - 1))
    invariant every at in level..tracks.size {
      is_opening(tracks, at, openings[at]) and openings[at].end - openings[at].start >= room
    }

    opening = track.window.overlap(reach)
    room = min(room, opening.length())
    if room < least { return none }
    openings[level] = opening
    reach = track.reach(opening)
  }

  shown = min(room, target.overlap(reach).length())
  if shown < least { return none }
  Survey { openings, reach, room, shown }
}

// Returns how soon each track's window could end, if as much of the target is still to be shown, or
// none if the target is out of reach. The same offsets bring the target as early as it can be in
// every window, so cutting one short never makes another need more room.
pub fn least_ends(tracks: [Track], target: Span) -> List<Coordinate>? {
  require not tracks.is_empty(), target.is_bounded() and target.start <= target.end

  spec whole = stretch_of(target)
  spec best = most_shown(tracks, 0, whole)

  claim (result is none) == (best < min(target.end - target.start, 1))
  claim if result is some(ends) { are_least_ends(tracks, whole, ends) }

  Survey { openings, reach, shown, .. } = try survey(tracks, target)
  proof room_decides(tracks, whole, shown, 0)
  var ends = List<Coordinate>(), start = max(target.start, reach.start)
  for level, track in tracks {
    invariant start == earliest(tracks, whole, level) and -(1 << 54) <= start <= 1 << 54
    invariant ends.size == level
    invariant every at, end in ends { end == earliest(tracks, whole, at + 1) + shown }

    start = max(start + track.origin - track.range.max, openings[level].start)
    ends.push(start + shown)
  }

  prove every other: List<Track> {
    if differ_only_in_ends(tracks, other) {
      (most_shown(other, 0, whole) >= best)
        == every level, end in ends { other[level].window.end >= end }
    }
  } by {
    starts_ignore_ends(tracks, other, whole, tracks.size)
    room_decides(other, whole, best, 0)
  }

  ends
}

// Returns an offset that puts `shown` pixels of `part` in `opening`. It's the track's own if that
// does, or else the nearest stop that does, or else the nearest offset.
inline fn choose_offset(track: Track, part: Span, opening: Span, shown: Int) -> Pixels {
  placed = part.shifted(track.origin)
  (low, high) = (placed.start + shown - opening.end, placed.end - shown - opening.start)
  nearest = track.offset.clamp(low, high)
  stops = track.stops()
  if nearest == track.offset or stops.is_empty() { return nearest }

  stop = if nearest > track.offset {
    stops.at_or_above(nearest)
  } else {
    stops.at_or_below(nearest)
  }

  if low <= stop <= high { stop } else { nearest }
}
