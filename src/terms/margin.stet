// How much of its margin a target gets.

part of margin

// The target and its margin, less what's out of reach.
spec fn enlarged(target: Stretch, margin: Int, reach: Stretch) -> Stretch {
  Stretch {
    start: max(target.start - margin, reach.start),
    end: min(target.end + margin, reach.end),
  }
}

spec fn margin_fits(target: Stretch, margin: Int, reach: Stretch, room: Int) -> Bool {
  enlarged(target, margin, reach).end - enlarged(target, margin, reach).start <= room
}

// What a reveal sets out to show. It tries each margin, from the largest down.
pub spec fn goal_for(target: Stretch, margin: Int, reach: Stretch, room: Int) -> Stretch {
  decreases max(margin, 0)
  claim result == target
    or (result.end - result.start <= room
      and reach.start <= result.start <= max(target.start, reach.start)
      and min(target.end, reach.end) <= result.end <= reach.end)

  if margin <= 0 { return target }
  if margin_fits(target, margin, reach, room) { return enlarged(target, margin, reach) }
  goal_for(target, margin - 1, reach, room)
}
