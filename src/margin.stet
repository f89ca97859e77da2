// Works out how much of its margin a target gets along one axis.

part terms/margin, lemmas/margin

must only panic explicitly

import ./geometry { Length, Span, Stretch, stretch_of }

// `reach` is all that some offsets could show, and `room` is how much of it can show at once.
// Returns what's in reach of the target and the largest margin that fits, up to the one that's
// asked for. If none fits, it returns the target.
pub fn with_margin(target: Span, margin: Length, reach: Span, room: Int) -> Span {
  require target.is_bounded(), max(target.start, reach.start) <= min(target.end, reach.end)
  claim stretch_of(result) == goal_for(stretch_of(target), margin, stretch_of(reach), room)

  reachable = target.overlap(reach)
  if margin == 0 or reachable.length() > room { return target }

  spare = room - reachable.length()
  before = min(margin, reachable.start - reach.start)
  after = min(margin, reach.end - reachable.end)

  // If both sides don't fit, each gets half of what's spare, or all that the other doesn't need.
  fitted = if before + after <= spare { margin } else { max(spare / 2, spare - min(before, after)) }
  proof largest_margin_wins(stretch_of(target), margin, stretch_of(reach), room, fitted)
  if fitted == 0 { return target }
  Span { start: target.start - fitted, end: target.end + fitted }.overlap(reach)
}
