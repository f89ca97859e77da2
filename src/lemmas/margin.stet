// The lemmas that the proofs of margin.stet need.

part of margin

// If one margin doesn't fit, no larger one does.
proof fn largest_margin_wins(
  target: Stretch,
  margin: Int,
  reach: Stretch,
  room: Int,
  largest: Int,
) {
  require 0 <= largest <= margin,
    largest == margin or not margin_fits(target, largest + 1, reach, room)
  decreases margin
  claim goal_for(target, margin, reach, room) == goal_for(target, largest, reach, room)

  if largest < margin {
    largest_margin_wins(target, margin - 1, reach, room, largest)
  }
}

// The goal takes in any smaller margin that fits.
pub proof fn goal_holds_what_fits(
  target: Stretch,
  margin: Int,
  reach: Stretch,
  room: Int,
  smaller: Int,
) {
  require 0 <= smaller <= margin, margin_fits(target, smaller, reach, room)
  decreases margin
  claim goal_for(target, margin, reach, room).start <= enlarged(target, smaller, reach).start
  claim goal_for(target, margin, reach, room).end >= enlarged(target, smaller, reach).end

  if smaller < margin {
    goal_holds_what_fits(target, margin - 1, reach, room, smaller)
  }
}
