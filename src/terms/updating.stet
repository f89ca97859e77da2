// What an update promises.

part of tree

// Whether each node has carried over the offset that its name had before, or is as near as it can
// be to zero if it's new, and the moves are just the changes that this took.
spec fn are_carried_over(before: Tree, nodes: [Node], moves: [Move]) -> Bool {
  (every node in nodes {
    if named(before, node.member.name) is some(earlier) {
      carries_over(earlier, node, :x)
        and carries_over(earlier, node, :y)
        and (node.offset == earlier.offset
          or any move in moves { is_change(move, earlier, node.offset) })
    } else {
      is_nearest_allowed(node, Point {})
    }
  })
    and every move in moves {
      any node in nodes {
        named(before, node.member.name) is some(earlier) and is_change(move, earlier, node.offset)
      }
    }
}

spec fn carries_over(earlier: Node, later: Node, axis: Axis) -> Bool {
  is_carried_over(
    stops_along(earlier.member, axis),
    along(earlier.offset, axis),
    stops_along(later.member, axis),
    axis is :y and later.member.kind is :sheet | :header(_),
    along(later.offset, axis),
  )
}

// What a user relies on, however the stops are matched up. A member at zero stays there while
// that's a stop, and a sheet or a header with stops that's raised to its top stays at its top.
spec fn keeps_its_place(earlier: Node, later: Node) -> Bool {
  (was, now) = (earlier.member, later.member)
  is_raised = earlier.offset.y == was.range_y.max and earlier.offset.y > 0
  stays_at_zero(earlier, later, :x)
    and stays_at_zero(earlier, later, :y)
    and if is_raised and now.kind is not :pane and was.stops_y.size > 0 and now.stops_y.size > 0 {
      later.offset.y == now.range_y.max
    }
}

spec fn stays_at_zero(earlier: Node, later: Node, axis: Axis) -> Bool {
  if along(earlier.offset, axis) == 0 and is_stop(stops_along(later.member, axis), 0) {
    along(later.offset, axis) == 0
  }
}
