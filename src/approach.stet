// Plans the offsets that bring a target into view along one axis.
//
// Scrolling each track in turn, just far enough for its own window, isn't enough: the part of that
// window where the target lands may be one that the outer tracks can never show. So a first pass
// works inward to find what each track can bring on screen, and a second works outward and keeps
// the target within that.

must only panic explicitly

import ./geometry { Coordinate, Length, Pixels, Span, Stretch, stretch_of }
import ./margin { goal_for, with_margin }
import ./stops { is_preferred }
import ./track { Track, have_rising_stops, stops_of }

// `offsets` has the new offset of each track, and `shown` is how much of the target they show.
// `goal` is what they were chosen to show: the target, with as much of its margin as fits.
pub data Approach { offsets: List<Pixels>, shown: Int, goal: Span }

// The tracks are a member and its ancestors, innermost first, and the target is in the content of
// the first. Shows as much of the target as any offsets could, and as much of its margin as fits.
// Given where the tracks inside it have moved to, each track stays if it can, or else takes the
// nearest stop that will do, or else moves as little as it can. Returns none if the target is out
// of reach.
pub fn approach(tracks: [Track], target: Span, margin: Length) -> Approach? {
  require not tracks.is_empty(), target.is_bounded() and target.start <= target.end
  proved require have_rising_stops(tracks)

  // No frame is longer than this, so whatever is in reach is bounded.
  proved require tracks[0].window.end - tracks[0].origin <= 1 << 53

  spec best = most_shown(tracks, 0, stretch_of(target))
  spec current = tracks.map(track => track.offset)

  claim (result is none) == (best < min(target.end - target.start, 1))
  claim if result is some(found) { are_allowed(tracks, found.offsets) and found.shown == best }
  claim if result is some(found) { shown_by(tracks, found.offsets, target) == best }
  claim if result is some(found) and margin == 0 and shown_by(tracks, current, target) >= best {
    found.offsets == current
  }

  claim if result is some(found) {
    meets_goal(tracks, target, margin, found.goal, found.offsets)
  }

  Survey { openings, reach, room, shown } = try survey(tracks, target)
  goal = with_margin(target, margin, reach, room)
  var offsets = List<Pixels>(), part = goal.overlap(reach)
  length = min(part.length(), room)
  spec is_already_shown = shown_by(tracks, current, goal) >= length
  for level, track in tracks {
    invariant part.start == max(seen(tracks, offsets, goal).start, reach_of(tracks, level).start)
    invariant part.end == min(seen(tracks, offsets, goal).end, reach_of(tracks, level).end)
    invariant part.is_bounded() and part.end - part.start >= length
    invariant if is_already_shown { offsets == current[..level] }

    // No track so far had a better choice.
    invariant chooses_best(tracks, offsets, goal, length)

    opening = openings[level]
    offset = choose_offset(track, part, opening, length)

    // Any offsets that show as much put this track between the two limits of `choose_offset`.
    prove every other: List<Pixels> {
      if are_allowed(tracks, other) {
        shown_by(tracks, other, goal)
          <= most_shown(tracks, level + 1, seen(tracks, other[..level + 1], goal))
      }
    } by {
      // The outer tracks can show no more than is left once it has passed through this one.
      no_offsets_show_more(tracks, other, goal, level + 1)
    }

    prove is_best_choice(tracks, offsets, offset, goal, length)

    offsets.push(offset)
    part = part.shifted(track.origin - offset).overlap(opening)
  }

  proof no_offsets_show_more(tracks, offsets, goal, 0)
  proof no_offsets_show_more(tracks, offsets, target, 0)
  proof overlap_is_seen(tracks, offsets, goal, target)
  Approach { offsets, shown, goal }
}

// Whether all of the target shows at the tracks' present offsets.
pub fn shows_all(tracks: [Track], target: Span) -> Bool {
  require target.is_bounded() and target.start <= target.end

  spec current = tracks.map(track => track.offset)
  claim result == (shown_by(tracks, current, target) == target.end - target.start)

  var part = target
  for level, track in tracks {
    invariant stretch_of(part) == seen(tracks, current[..level], target)
    invariant part.is_bounded() and part.end - part.start == target.end - target.start

    // What this track cuts off, the outer ones can't bring back.
    proof no_offsets_show_more(tracks, current, target, level + 1)
    if part.start < track.content_start { return false }
    part = part.shifted(track.origin - track.offset)
    if part.overlap(track.window) != part { return false }
  }

  true
}

// `openings[level]` is the part of that track's window that the tracks outside it can show.
// `reach` is the part of the first track's content that can be brought on screen. `room` is how
// much of that can be there at once, and `shown` is how much of the target can.
data Survey { openings: List<Span>, reach: Span, room: Int, shown: Int }

// The pass that works inward. Returns none if the target is out of reach.
fn survey(tracks: [Track], target: Span) -> Survey? {
  require not tracks.is_empty(), target.is_bounded() and target.start <= target.end

  spec best = most_shown(tracks, 0, stretch_of(target))

  claim (result is none) == (best < min(target.end - target.start, 1))
  claim if result is some(found) {
    found.shown == best
      and found.reach.start == reach_of(tracks, 0).start
      and found.reach.end == reach_of(tracks, 0).end
      and found.room == narrowest(tracks, 0)
      and found.openings.size == tracks.size
      and every level, opening in found.openings {
        is_opening(tracks, level, opening) and opening.end - opening.start >= found.room
      }
  }

  // It takes a pixel to be seen, unless the target has no length, as a caret may not.
  least = min(target.length(), 1)

  var openings = tracks.map(track => track.window)
  var reach = tracks[tracks.size - 1].window, room = reach.length()
  for level, track in reverse tracks {
    invariant reach.start == reach_of(tracks, level).start
      and reach.end == reach_of(tracks, level).end
    invariant room == narrowest(tracks, min(level, tracks.size - 1))
    invariant every at in level..tracks.size {
      is_opening(tracks, at, openings[at]) and openings[at].end - openings[at].start >= room
    }

    opening = track.window.overlap(reach)
    room = min(room, opening.length())
    if room < least { return none }
    openings[level] = opening
    reach = track.reach(opening)
  }

  shown = min(room, target.overlap(reach).length())
  if shown < least { return none }
  Survey { openings, reach, room, shown }
}

// Returns how soon each track's window could end, if as much of the target is still to be shown, or
// none if the target is out of reach. The same offsets bring the target as early as it can be in
// every window, so cutting one short never makes another need more room.
pub fn least_ends(tracks: [Track], target: Span) -> List<Coordinate>? {
  require not tracks.is_empty(), target.is_bounded() and target.start <= target.end

  spec whole = stretch_of(target)
  spec best = most_shown(tracks, 0, whole)

  claim (result is none) == (best < min(target.end - target.start, 1))
  claim if result is some(ends) { are_least_ends(tracks, whole, ends) }

  Survey { openings, reach, shown, .. } = try survey(tracks, target)
  proof room_decides(tracks, whole, shown, 0)
  var ends = List<Coordinate>(), start = max(target.start, reach.start)
  for level, track in tracks {
    invariant start == earliest(tracks, whole, level) and -(1 << 54) <= start <= 1 << 54
    invariant ends.size == level
    invariant every at, end in ends { end == earliest(tracks, whole, at + 1) + shown }

    start = max(start + track.origin - track.range.max, openings[level].start)
    ends.push(start + shown)
  }

  prove every other: List<Track> {
    if differ_only_in_ends(tracks, other) {
      (most_shown(other, 0, whole) >= best)
        == every level, end in ends { other[level].window.end >= end }
    }
  } by {
    starts_ignore_ends(tracks, other, whole, tracks.size)
    room_decides(other, whole, best, 0)
  }

  ends
}

// Returns an offset that puts `shown` pixels of `part` in `opening`. It's the track's own if that
// does, or else the nearest stop that does, or else the nearest offset.
inline fn choose_offset(track: Track, part: Span, opening: Span, shown: Int) -> Pixels {
  placed = part.shifted(track.origin)
  (low, high) = (placed.start + shown - opening.end, placed.end - shown - opening.start)
  nearest = track.offset.clamp(low, high)
  stops = track.stops()
  if nearest == track.offset or stops.is_empty() { return nearest }

  stop = if nearest > track.offset {
    stops.at_or_above(nearest)
  } else {
    stops.at_or_below(nearest)
  }

  if low <= stop <= high { stop } else { nearest }
}

// The terms that the claims use.

pub spec fn are_allowed(tracks: [Track], offsets: [Pixels]) -> Bool {
  offsets.size == tracks.size
    and every level, track in tracks { track.range.min <= offsets[level] <= track.range.max }
}

// What's left of the target once it has passed through as many tracks as there are offsets.
pub spec fn seen(tracks: [Track], offsets: [Pixels], target: Span) -> Stretch {
  level = offsets.size - 1
  if not 0 <= level < tracks.size { return stretch_of(target) }

  track = tracks[level]
  inner = seen(tracks, offsets[..level], target)
  Stretch {
    start: max(
      max(inner.start, track.content_start) + track.origin - offsets[level],
      track.window.start,
    ),
    end: min(inner.end + track.origin - offsets[level], track.window.end),
  }
}

// How much of the target is on screen at these offsets.
pub spec fn shown_by(tracks: [Track], offsets: [Pixels], target: Span) -> Int {
  seen(tracks, offsets, target).end - seen(tracks, offsets, target).start
}

// Whether `goal` is what the margin makes of the target, and the offsets are the best way to show
// the most of it.
pub spec fn meets_goal(
  tracks: [Track],
  target: Span,
  margin: Int,
  goal: Span,
  offsets: [Pixels],
) -> Bool {
  most = most_shown(tracks, 0, stretch_of(goal))
  stretch_of(goal)
      == goal_for(stretch_of(target), margin, reach_of(tracks, 0), narrowest(tracks, 0))
    and shown_by(tracks, offsets, goal) == most
    and chooses_best(tracks, offsets, goal, most)
}

// Whether each offset is the best that its track could choose, given those inside it.
pub spec fn chooses_best(tracks: [Track], offsets: [Pixels], target: Span, shown: Int) -> Bool {
  every level, offset in offsets {
    is_best_choice(tracks, offsets[..level], offset, target, shown)
  }
}

// Whether no way to show this much, with these offsets for the inner tracks, suits the next track
// better than `offset` does.
spec fn is_best_choice(
  tracks: [Track],
  inner: [Pixels],
  offset: Int,
  target: Span,
  shown: Int,
) -> Bool {
  level = inner.size
  level < tracks.size and every other: List<Pixels> {
    if are_allowed(tracks, other)
        and other[..level] == inner
        and shown_by(tracks, other, target) >= shown {
      is_preferred(stops_of(tracks[level]), tracks[level].offset, offset, other[level])
    }
  }
}

// The part of a track's content that can be brought on screen.
pub spec fn reach_of(tracks: [Track], level: Int) -> Stretch {
  decreases max(tracks.size - level, 0)

  last = tracks.last() else return Stretch { start: 0, end: 0 }
  if not 0 <= level < tracks.size { return stretch_of(last.window) }

  track = tracks[level]
  outer = reach_of(tracks, level + 1)
  Stretch {
    start: max(
      max(track.window.start, outer.start) - track.origin + track.range.min,
      track.content_start,
    ),
    end: min(track.window.end, outer.end) - track.origin + track.range.max,
  }
}

spec fn is_opening(tracks: [Track], level: Int, opening: Span) -> Bool {
  0 <= level < tracks.size
    and opening.start == max(tracks[level].window.start, reach_of(tracks, level + 1).start)
    and opening.end == min(tracks[level].window.end, reach_of(tracks, level + 1).end)
}

// The length of the narrowest opening from this level outward.
pub spec fn narrowest(tracks: [Track], level: Int) -> Int {
  decreases max(tracks.size - level, 0)
  claim result <= 1 << 60

  if not 0 <= level < tracks.size { return 1 << 60 }
  (window, outer) = (tracks[level].window, reach_of(tracks, level + 1))
  min(min(window.end, outer.end) - max(window.start, outer.start), narrowest(tracks, level + 1))
}

// The most that can be shown of a stretch of the content at this level.
pub spec fn most_shown(tracks: [Track], level: Int, part: Stretch) -> Int {
  reach = reach_of(tracks, level)
  min(min(part.end, reach.end) - max(part.start, reach.start), narrowest(tracks, level))
}

// At level 0, this says that `most_shown` deserves its name, and so that `approach` can't be
// bettered.
pub proof fn no_offsets_show_more(tracks: [Track], offsets: [Pixels], target: Span, level: Int) {
  require not tracks.is_empty(), are_allowed(tracks, offsets), 0 <= level <= tracks.size
  decreases tracks.size - level
  claim shown_by(tracks, offsets, target)
    <= most_shown(tracks, level, seen(tracks, offsets[..level], target))

  if level < tracks.size { no_offsets_show_more(tracks, offsets, target, level + 1) }
}

// Whatever shows of one span, the part that it shares with another shows of that one too.
pub proof fn overlap_is_seen(tracks: [Track], offsets: [Pixels], one: Span, other: Span) {
  decreases offsets.size
  claim seen(tracks, offsets, other).start - seen(tracks, offsets, one).start
    <= max(other.start - one.start, 0)
  claim seen(tracks, offsets, one).end - seen(tracks, offsets, other).end
    <= max(one.end - other.end, 0)

  if offsets.size > 0 {
    overlap_is_seen(tracks, offsets[..offsets.size - 1], one, other)
  }
}

pub spec fn differ_only_in_ends(a: [Track], b: [Track]) -> Bool {
  a.size == b.size and every level in 0..a.size {
    a[level].range == b[level].range
      and a[level].origin == b[level].origin
      and a[level].window.start == b[level].window.start
      and a[level].content_start == b[level].content_start
  }
}

// Whether other windows can show as much of the target just if none ends sooner than these.
pub spec fn are_least_ends(tracks: [Track], target: Stretch, ends: [Coordinate]) -> Bool {
  ends.size == tracks.size and every other: List<Track> {
    if differ_only_in_ends(tracks, other) {
      (most_shown(other, 0, target) >= most_shown(tracks, 0, target))
        == every level, end in ends { other[level].window.end >= end }
    }
  }
}

// The earliest that what's shown of the target can start, once it has passed through `count`
// tracks.
spec fn earliest(tracks: [Track], target: Stretch, count: Int) -> Int {
  decreases max(count, 0)

  if not 0 < count <= tracks.size { return max(target.start, reach_of(tracks, 0).start) }
  track = tracks[count - 1]
  max(
    earliest(tracks, target, count - 1) + track.origin - track.range.max,
    max(track.window.start, reach_of(tracks, count).start),
  )
}

// A length can be shown just if each window has room for it after its earliest start.
proof fn room_decides(tracks: [Track], target: Stretch, length: Int, level: Int) {
  require 0 <= level < tracks.size, length <= 1 << 60
  decreases tracks.size - level
  claim (reach_of(tracks, level).end - earliest(tracks, target, level) >= length
      and narrowest(tracks, level) >= length)
    == every at in level..tracks.size {
      tracks[at].window.end - earliest(tracks, target, at + 1) >= length
    }

  if level + 1 < tracks.size { room_decides(tracks, target, length, level + 1) }
}

proof fn reach_ignores_ends(a: [Track], b: [Track], level: Int) {
  require differ_only_in_ends(a, b), 0 <= level <= a.size
  decreases a.size - level
  claim reach_of(a, level).start == reach_of(b, level).start

  if level < a.size { reach_ignores_ends(a, b, level + 1) }
}

proof fn starts_ignore_ends(a: [Track], b: [Track], target: Stretch, count: Int) {
  require differ_only_in_ends(a, b), 0 <= count <= a.size
  decreases count
  claim every at in 0..=count { earliest(a, target, at) == earliest(b, target, at) }

  reach_ignores_ends(a, b, count)
  if count > 0 { starts_ignore_ends(a, b, target, count - 1) }
}

pub proof fn shorter_windows_show_no_more(tracks: [Track], cut: [Track], target: Stretch) {
  require not tracks.is_empty(), differ_only_in_ends(tracks, cut)
  require every level, track in cut { track.window.end <= tracks[level].window.end }
  claim most_shown(cut, 0, target) <= most_shown(tracks, 0, target)

  starts_ignore_ends(tracks, cut, target, tracks.size)
  room_decides(cut, target, most_shown(cut, 0, target), 0)
  room_decides(tracks, target, most_shown(cut, 0, target), 0)
}
