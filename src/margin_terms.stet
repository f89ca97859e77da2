// The terms that the claims use for a reveal's margin.

part of tree

// Whether two plans call the target the same, show as much of it, and move all but its holders
// alike.
spec fn differ_only_in_holders(
  nodes: [Node],
  innermost: Int,
  target: Rect,
  a: Plan,
  b: Plan,
) -> Bool {
  (after_a, after_b) = (followed(nodes, a.moves), followed(nodes, b.moves))
  a.visibility == b.visibility
    and width_shown(after_a, innermost, target) == width_shown(after_b, innermost, target)
    and height_shown(after_a, innermost, target) == height_shown(after_b, innermost, target)
    and every at in 0..nodes.size {
      encloses(nodes, at, innermost) or after_a[at].offset == after_b[at].offset
    }
}

// Unless the target was already fully visible, it has its margin on both axes.
spec fn leaves_margin(
  before: [Node],
  after: [Node],
  innermost: Int,
  target: Rect,
  margin: Margin,
) -> Bool {
  is_fully_visible(before, innermost, target)
    or (has_margin(after, innermost, :x, stretch_along(target, :x), margin.x)
      and has_margin(after, innermost, :y, stretch_along(target, :y), margin.y))
}

// No other offsets of the holders show more of the goal. Nor do they leave more room on both sides
// of the target, up to the margin.
spec fn has_margin(nodes: [Node], at: Int, axis: Axis, target: Stretch, margin: Int) -> Bool {
  opaque

  goal = goal_in(nodes, at, axis, target, margin)
  every other: List<Node> {
    if same_layout(nodes, other) and (axis is :x or are_covered_alike(nodes, other, at)) {
      length_shown(other, at, axis, goal) <= length_shown(nodes, at, axis, goal)
        and every room in 0..=margin {
          if has_room(other, at, axis, target, room) { has_room(nodes, at, axis, target, room) }
        }
    }
  }
}

// Whether all of the target shows, and this much on each side of it.
spec fn has_room(nodes: [Node], at: Int, axis: Axis, target: Stretch, room: Int) -> Bool {
  length_shown(nodes, at, axis, Stretch { start: target.start - room, end: target.end + room })
    == target.end - target.start + 2 * room
}

// What the holders are to show of a target and its margin, with the sheets where they are.
spec fn goal_in(nodes: [Node], at: Int, axis: Axis, target: Stretch, margin: Int) -> Stretch {
  scope = scope_of(nodes, at, axis)
  goal_for(target, margin, scope.reach, scope.room)
}

// `reach` is the part of a node's content that some offsets of the holders could show, and `room`
// is how much of it they could show at once.
spec data Scope { reach: Stretch, room: Int }

spec fn scope_of(nodes: [Node], at: Int, axis: Axis) -> Scope {
  decreases max(at, 0)

  node = nodes.get(at) else return Scope { reach: Stretch { start: 0, end: 0 }, room: 0 }
  (origin, range) = (stretch_along(node.member.frame, axis).start, range_along(node.member, axis))
  window = Stretch {
    start: near_edge(node.member, axis, range.max),
    end: far_edge(nodes, at, axis),
  }

  outer = if node.parent is some(parent) and parent < at {
    scope_of(nodes, parent, axis)
  } else {
    Scope { reach: window, room: window.end - window.start }
  }

  (start, end) = (max(window.start, outer.reach.start), min(window.end, outer.reach.end))
  Scope {
    reach: Stretch {
      start: max(start, near_edge(node.member, axis, range.min)) - origin + range.min,
      end: end - origin + range.max,
    },
    room: min(end - start, outer.room),
  }
}
