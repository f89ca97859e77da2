// Works out how much of its margin a target gets along one axis.

must only panic explicitly

import ./geometry { Length, Span, Stretch, stretch_of }

// `reach` is all that some offsets could show, and `room` is how much of it can show at once.
// Returns what's in reach of the target and the largest margin that fits, up to the one that's
// asked for. If none fits, it returns the target.
pub fn with_margin(target: Span, margin: Length, reach: Span, room: Int) -> Span {
  require target.is_bounded(), max(target.start, reach.start) <= min(target.end, reach.end)
  claim stretch_of(result) == goal_for(stretch_of(target), margin, stretch_of(reach), room)

  reachable = target.overlap(reach)
  if margin == 0 or reachable.length() > room { return target }

  spare = room - reachable.length()
  before = min(margin, reachable.start - reach.start)
  after = min(margin, reach.end - reachable.end)

  // If both sides don't fit, each gets half of what's spare, or all that the other doesn't need.
  fitted = if before + after <= spare { margin } else { max(spare / 2, spare - min(before, after)) }
  proof largest_margin_wins(stretch_of(target), margin, stretch_of(reach), room, fitted)
  if fitted == 0 { return target }
  Span { start: target.start - fitted, end: target.end + fitted }.overlap(reach)
}

// The terms that the claims use.

// The target and its margin, less what's out of reach.
spec fn enlarged(target: Stretch, margin: Int, reach: Stretch) -> Stretch {
  Stretch {
    start: max(target.start - margin, reach.start),
    end: min(target.end + margin, reach.end),
  }
}

spec fn margin_fits(target: Stretch, margin: Int, reach: Stretch, room: Int) -> Bool {
  enlarged(target, margin, reach).end - enlarged(target, margin, reach).start <= room
}

// What a reveal sets out to show. It tries each margin, from the largest down.
pub spec fn goal_for(target: Stretch, margin: Int, reach: Stretch, room: Int) -> Stretch {
  decreases max(margin, 0)
  claim result == target
    or (result.end - result.start <= room
      and reach.start <= result.start <= max(target.start, reach.start)
      and min(target.end, reach.end) <= result.end <= reach.end)

  if margin <= 0 { return target }
  if margin_fits(target, margin, reach, room) { return enlarged(target, margin, reach) }
  goal_for(target, margin - 1, reach, room)
}

// If one margin doesn't fit, no larger one does.
proof fn largest_margin_wins(
  target: Stretch,
  margin: Int,
  reach: Stretch,
  room: Int,
  largest: Int,
) {
  require 0 <= largest <= margin,
    largest == margin or not margin_fits(target, largest + 1, reach, room)
  decreases margin
  claim goal_for(target, margin, reach, room) == goal_for(target, largest, reach, room)

  if largest < margin {
    largest_margin_wins(target, margin - 1, reach, room, largest)
  }
}

// The goal takes in any smaller margin that fits.
pub proof fn goal_holds_what_fits(
  target: Stretch,
  margin: Int,
  reach: Stretch,
  room: Int,
  smaller: Int,
) {
  require 0 <= smaller <= margin, margin_fits(target, smaller, reach, room)
  decreases margin
  claim goal_for(target, margin, reach, room).start <= enlarged(target, smaller, reach).start
  claim goal_for(target, margin, reach, room).end >= enlarged(target, smaller, reach).end

  if smaller < margin {
    goal_holds_what_fits(target, margin - 1, reach, room, smaller)
  }
}
