// What a reveal promises.

part of tree

// All that's promised of a plan to reveal a target in the node at `innermost`. `after` is what its
// moves make of `before`.
spec fn is_revealed(
  before: [Node],
  after: [Node],
  innermost: Int,
  target: Rect,
  margin: Margin,
  plan: Plan,
) -> Bool {
  reports(before, after, plan.moves)
    and has_holders_first(before, innermost, plan.moves)
    and moves_only_holders_and_covers(before, after, innermost)
    and dismisses_no_sheet(before, after, innermost)
    and is_best_view(before, after, innermost, target)
    and is_least_lowering(before, after, innermost, target)
    and is_least_move(before, after, innermost, target, margin)
    and (plan.visibility is :hidden or leaves_margin(before, after, innermost, target, margin))
    and (plan.visibility is :whole) == is_fully_visible(after, innermost, target)
    and (plan.visibility is :hidden) == not is_seen(after, innermost, target)
    and if plan.visibility is :hidden { plan.moves.is_empty() }
}

// Whether the holders' moves come first, from the inside out, and then the rest as they were
// listed.
spec fn has_holders_first(nodes: [Node], innermost: Int, moves: [Move]) -> Bool {
  any count in 0..=moves.size { is_split_at(nodes, innermost, moves, count) }
}

spec fn is_split_at(nodes: [Node], innermost: Int, moves: [Move], count: Int) -> Bool {
  0 <= count <= moves.size
    and is_innermost_first(nodes, moves[..count])
    and is_in_listed_order(nodes, moves[count..])
    and every index, move in moves {
      every at, node in nodes {
        if node.member.name == move.member { encloses(nodes, at, innermost) == (index < count) }
      }
    }
}

// Nothing moves but the target's holders and the sheets that cover them, which only go down, and to
// zero or a higher stop if they have any.
spec fn moves_only_holders_and_covers(before: [Node], after: [Node], innermost: Int) -> Bool {
  before.size == after.size and every at in 0..before.size {
    (from, to) = (before[at].offset, after[at].offset)
    to == from
      or encloses(before, at, innermost)
      or (covers_holder(before, at, innermost)
        and to.x == from.x
        and to.y < from.y
        and can_lower_to(before[at], to.y))
  }
}

// No sheet that covers a holder is lowered to below zero, or at all if it's already below.
spec fn dismisses_no_sheet(before: [Node], after: [Node], innermost: Int) -> Bool {
  before.size == after.size and every sheet in 0..before.size {
    if covers_holder(before, sheet, innermost) {
      after[sheet].offset.y >= min(before[sheet].offset.y, 0)
    }
  }
}

// Whether `other` has offsets that count for a reveal in the node at `innermost`.
spec fn is_option(nodes: [Node], other: [Node], innermost: Int) -> Bool {
  same_layout(nodes, other) and dismisses_no_sheet(nodes, other, innermost)
}

// No other offsets would show more of the target, short of dismissing a sheet.
spec fn is_best_view(before: [Node], after: [Node], at: Int, target: Rect) -> Bool {
  every other: List<Node> {
    if is_option(before, other, at) and is_seen(other, at, target) {
      width_shown(other, at, target) <= width_shown(after, at, target)
        and height_shown(other, at, target) <= height_shown(after, at, target)
    }
  }
}

// Any other offsets that show as much have each sheet that was lowered at least as low, or else
// between its stops and still lower than it was.
spec fn is_least_lowering(before: [Node], after: [Node], innermost: Int, target: Rect) -> Bool {
  before.size == after.size and every other: List<Node> {
    if is_option(before, other, innermost)
        and height_shown(other, innermost, target) >= height_shown(after, innermost, target) {
      every at, node in after {
        if node.offset.y < before[at].offset.y and not encloses(before, at, innermost) {
          is_least_descent(before[at], node.offset.y, other[at].offset.y)
        }
      }
    }
  }
}

// From the inside out, each holder stays if it can, or else goes to the nearest stop that will do,
// or else moves as little as it can, to show the target with as much of its margin as fits.
spec fn is_least_move(
  before: [Node],
  after: [Node],
  innermost: Int,
  target: Rect,
  margin: Margin,
) -> Bool {
  goal_x = goal_in(after, innermost, :x, stretch_along(target, :x), margin.x)
  goal_y = goal_in(after, innermost, :y, stretch_along(target, :y), margin.y)
  is_least_along(before, after, innermost, :x, goal_x)
    and is_least_along(before, after, innermost, :y, goal_y)
}

// Any other offsets that show as much, and that move the covering sheets and the members inside a
// node alike, suit that node no better.
spec fn is_least_along(
  before: [Node],
  after: [Node],
  innermost: Int,
  axis: Axis,
  target: Stretch,
) -> Bool {
  opaque

  before.size == after.size and every other: List<Node> {
    if same_layout(before, other)
        and (axis is :x or are_covered_alike(after, other, innermost))
        and length_shown(other, innermost, axis, target)
          >= length_shown(after, innermost, axis, target) {
      every at, node in before {
        if encloses(before, at, innermost) and are_alike_inside(after, other, at, innermost, axis) {
          prefers(node, after[at], other[at], axis)
        }
      }
    }
  }
}

// Whether the offsets are the same from the node at `innermost` out to, but not including, `outer`.
spec fn are_alike_inside(a: [Node], b: [Node], outer: Int, innermost: Int, axis: Axis) -> Bool {
  a.size == b.size and every at in 0..a.size {
    if at != outer and encloses(a, outer, at) and encloses(a, at, innermost) {
      along(a[at].offset, axis) == along(b[at].offset, axis)
    }
  }
}

spec fn prefers(from: Node, to: Node, rival: Node, axis: Axis) -> Bool {
  is_preferred(
    stops_along(from.member, axis),
    along(from.offset, axis),
    along(to.offset, axis),
    along(rival.offset, axis),
  )
}

// Unless the target was already fully visible, it has its margin on both axes.
spec fn leaves_margin(
  before: [Node],
  after: [Node],
  innermost: Int,
  target: Rect,
  margin: Margin,
) -> Bool {
  is_fully_visible(before, innermost, target)
    or (has_margin(after, innermost, :x, stretch_along(target, :x), margin.x)
      and has_margin(after, innermost, :y, stretch_along(target, :y), margin.y))
}

// No other offsets of the holders show more of the goal. Nor do they leave more room on both sides
// of the target, up to the margin.
spec fn has_margin(nodes: [Node], at: Int, axis: Axis, target: Stretch, margin: Int) -> Bool {
  opaque

  goal = goal_in(nodes, at, axis, target, margin)
  every other: List<Node> {
    if same_layout(nodes, other) and (axis is :x or are_covered_alike(nodes, other, at)) {
      length_shown(other, at, axis, goal) <= length_shown(nodes, at, axis, goal)
        and every room in 0..=margin {
          if has_room(other, at, axis, target, room) { has_room(nodes, at, axis, target, room) }
        }
    }
  }
}

// Whether all of the target shows, and this much on each side of it.
spec fn has_room(nodes: [Node], at: Int, axis: Axis, target: Stretch, room: Int) -> Bool {
  length_shown(nodes, at, axis, Stretch { start: target.start - room, end: target.end + room })
    == target.end - target.start + 2 * room
}

// What the holders are to show of a target and its margin, with the sheets where they are.
spec fn goal_in(nodes: [Node], at: Int, axis: Axis, target: Stretch, margin: Int) -> Stretch {
  scope = scope_of(nodes, at, axis)
  goal_for(target, margin, scope.reach, scope.room)
}

// Whether two plans call the target the same, show as much of it, and move all but its holders
// alike.
spec fn differ_only_in_holders(
  nodes: [Node],
  innermost: Int,
  target: Rect,
  a: Plan,
  b: Plan,
) -> Bool {
  (after_a, after_b) = (followed(nodes, a.moves), followed(nodes, b.moves))
  a.visibility == b.visibility
    and width_shown(after_a, innermost, target) == width_shown(after_b, innermost, target)
    and height_shown(after_a, innermost, target) == height_shown(after_b, innermost, target)
    and every at in 0..nodes.size {
      encloses(nodes, at, innermost) or after_a[at].offset == after_b[at].offset
    }
}

// What `is_revealed` says of the nodes, said of the offsets that they're to have. There's no aim
// only if the target is out of reach.
spec fn is_aim(nodes: [Node], innermost: Int, target: Rect, margin: Margin, found: Aim?) -> Bool {
  Aim { placement, plan } = found else return is_out_of_reach(nodes, innermost, target)
  lists_changes(nodes, placement, placement.positions.size, plan.moves)
    and (not is_fully_visible(nodes, innermost, target) or plan.moves.is_empty())
    and every after: List<Node> {
      if is_placed(nodes, after, placement) {
        is_revealed(nodes, after, innermost, target, margin, plan)
      }
    }
}

spec fn is_out_of_reach(nodes: [Node], innermost: Int, target: Rect) -> Bool {
  every other: List<Node> {
    if is_option(nodes, other, innermost) { not is_seen(other, innermost, target) }
  }
}

// Whether the view has the chain's tracks and its covering sheets, lowered as little as lets the
// most of the target show.
spec fn is_view(nodes: [Node], chain: [Size], target: Rect, view: View) -> Bool {
  View { covers, tracks_x, tracks_y } = view
  whole = stretch_along(target, :y)
  lists_covers(nodes, chain, covers)
    and describes(tracks_x, nodes, chain, :x)
    and has_far_edges(tracks_x, nodes, chain, :x)
    and are_under(tracks_y, nodes, chain, covers)
    and have_rising_stops(tracks_x)
    and have_rising_stops(tracks_y)
    and (every level, at in chain {
      tracks_x[level].offset == nodes[at].offset.x and tracks_y[level].offset == nodes[at].offset.y
    })
    and (every cover in covers { is_descent(nodes[cover.sheet], cover.offset) })
    and is_best_lowering(nodes, chain[0], covers, whole, most_shown(tracks_y, 0, whole))
}
