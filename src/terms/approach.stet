// What the tracks show of a target, the most that they could, and their best way to show it.

part of approach

// Whether the offsets show the most of the target that any could, and meet the goal that the margin
// makes of it. With no margin, the tracks stay if they already show as much.
pub spec fn is_approach(tracks: [Track], target: Span, margin: Int, found: Approach) -> Bool {
  (best, current) = (most_shown(tracks, 0, stretch_of(target)), tracks.map(track => track.offset))
  are_allowed(tracks, found.offsets)
    and found.shown == best
    and shown_by(tracks, found.offsets, target) == best
    and meets_goal(tracks, target, margin, found.goal, found.offsets)
    and if margin == 0 and shown_by(tracks, current, target) >= best { found.offsets == current }
}

pub spec fn are_allowed(tracks: [Track], offsets: [Pixels]) -> Bool {
  offsets.size == tracks.size
    and every level, track in tracks { track.range.min <= offsets[level] <= track.range.max }
}

// What's left of the target once it has passed through as many tracks as there are offsets.
pub spec fn seen(tracks: [Track], offsets: [Pixels], target: Span) -> Stretch {
  level = offsets.size - 1
  if not 0 <= level < tracks.size { return stretch_of(target) }

  track = tracks[level]
  inner = seen(tracks, offsets[..level], target)
  Stretch {
    start: max(
      max(inner.start, track.content_start) + track.origin - offsets[level],
      track.window.start,
    ),
    end: min(inner.end + track.origin - offsets[level], track.window.end),
  }
}

// How much of the target is on screen at these offsets.
pub spec fn shown_by(tracks: [Track], offsets: [Pixels], target: Span) -> Int {
  seen(tracks, offsets, target).end - seen(tracks, offsets, target).start
}

// Whether `goal` is what the margin makes of the target, and the offsets are the best way to show
// the most of it.
pub spec fn meets_goal(
  tracks: [Track],
  target: Span,
  margin: Int,
  goal: Span,
  offsets: [Pixels],
) -> Bool {
  most = most_shown(tracks, 0, stretch_of(goal))
  stretch_of(goal)
      == goal_for(stretch_of(target), margin, reach_of(tracks, 0), narrowest(tracks, 0))
    and shown_by(tracks, offsets, goal) == most
    and chooses_best(tracks, offsets, goal, most)
}

// Whether each offset is the best that its track could choose, given those inside it.
pub spec fn chooses_best(tracks: [Track], offsets: [Pixels], target: Span, shown: Int) -> Bool {
  every level, offset in offsets {
    is_best_choice(tracks, offsets[..level], offset, target, shown)
  }
}

// Whether no way to show this much, with these offsets for the inner tracks, suits the next track
// better than `offset` does.
spec fn is_best_choice(
  tracks: [Track],
  inner: [Pixels],
  offset: Int,
  target: Span,
  shown: Int,
) -> Bool {
  level = inner.size
  level < tracks.size and every other: List<Pixels> {
    if are_allowed(tracks, other)
        and other[..level] == inner
        and shown_by(tracks, other, target) >= shown {
      is_preferred(stops_of(tracks[level]), tracks[level].offset, offset, other[level])
    }
  }
}

// The part of a track's content that can be brought on screen.
pub spec fn reach_of(tracks: [Track], level: Int) -> Stretch {
  decreases max(tracks.size - level, 0)

  last = tracks.last() else return Stretch { start: 0, end: 0 }
  if not 0 <= level < tracks.size { return stretch_of(last.window) }

  track = tracks[level]
  outer = reach_of(tracks, level + 1)
  Stretch {
    start: max(
      max(track.window.start, outer.start) - track.origin + track.range.min,
      track.content_start,
    ),
    end: min(track.window.end, outer.end) - track.origin + track.range.max,
  }
}

spec fn is_opening(tracks: [Track], level: Int, opening: Span) -> Bool {
  0 <= level < tracks.size
    and opening.start == max(tracks[level].window.start, reach_of(tracks, level + 1).start)
    and opening.end == min(tracks[level].window.end, reach_of(tracks, level + 1).end)
}

// The length of the narrowest opening from this level outward.
pub spec fn narrowest(tracks: [Track], level: Int) -> Int {
  decreases max(tracks.size - level, 0)
  claim result <= 1 << 60

  if not 0 <= level < tracks.size { return 1 << 60 }
  (window, outer) = (tracks[level].window, reach_of(tracks, level + 1))
  min(min(window.end, outer.end) - max(window.start, outer.start), narrowest(tracks, level + 1))
}

// The most that can be shown of a stretch of the content at this level.
pub spec fn most_shown(tracks: [Track], level: Int, part: Stretch) -> Int {
  reach = reach_of(tracks, level)
  min(min(part.end, reach.end) - max(part.start, reach.start), narrowest(tracks, level))
}

pub spec fn differ_only_in_ends(a: [Track], b: [Track]) -> Bool {
  a.size == b.size and every level in 0..a.size {
    a[level].range == b[level].range
      and a[level].origin == b[level].origin
      and a[level].window.start == b[level].window.start
      and a[level].content_start == b[level].content_start
  }
}

// Whether other windows can show as much of the target just if none ends sooner than these.
pub spec fn are_least_ends(tracks: [Track], target: Stretch, ends: [Coordinate]) -> Bool {
  ends.size == tracks.size and every other: List<Track> {
    if differ_only_in_ends(tracks, other) {
      (most_shown(other, 0, target) >= most_shown(tracks, 0, target))
        == every level, end in ends { other[level].window.end >= end }
    }
  }
}

// The earliest that what's shown of the target can start, once it has passed through `count`
// tracks.
spec fn earliest(tracks: [Track], target: Stretch, count: Int) -> Int {
  decreases max(count, 0)

  if not 0 < count <= tracks.size { return max(target.start, reach_of(tracks, 0).start) }
  track = tracks[count - 1]
  max(
    earliest(tracks, target, count - 1) + track.origin - track.range.max,
    max(track.window.start, reach_of(tracks, count).start),
  )
}
