// The terms that the claims of tree.stet use, and those that its other parts share.

part of tree

spec fn along(point: Point, axis: Axis) -> Int {
  if axis is :x { point.x } else { point.y }
}

spec fn range_along(member: Member, axis: Axis) -> Range {
  if axis is :x { member.range_x } else { member.range_y }
}

spec fn stops_along(member: Member, axis: Axis) -> Stops {
  Stops {
    listed: if axis is :x { member.stops_x[..] } else { member.stops_y[..] },
    range: range_along(member, axis),
  }
}

// Whether the offset is one of the node's stops, or it has none on this axis.
spec fn can_rest(node: Node, axis: Axis, offset: Int) -> Bool {
  stops = stops_along(node.member, axis)
  stops.listed.size == 0 or is_stop(stops, offset)
}

// A parent comes before its children, so there are no cycles.
spec fn is_linked(nodes: [Node], roots: [Size]) -> Bool {
  (every root in roots { root < nodes.size })
    and (every at, node in nodes {
      if node.parent is some(parent) { parent < at }
    })
    and every at, node in nodes {
      every child in node.children { at < child < nodes.size }
    }
}

// Each name finds its own node.
spec fn is_indexed(nodes: [Node], positions: Map<Text, Size>) -> Bool {
  (every name, at in positions { at < nodes.size and nodes[at].member.name == name })
    and every at, node in nodes {
      positions.get(node.member.name) is some(found) and found == at
    }
}

// Each node is linked to the parent that its member names, and to none if it names none.
spec fn has_named_parents(nodes: [Node]) -> Bool {
  every node in nodes {
    if node.parent is some(parent) {
      parent < nodes.size and node.member.parent == nodes[parent].member.name
    } else {
      node.member.parent is none
    }
  }
}

// The links inward are just the links outward, reversed.
spec fn has_all_children(nodes: [Node], roots: [Size]) -> Bool {
  are_children(nodes, roots, none)
    and every at, node in nodes { are_children(nodes, node.children, at) }
}

// Whether these are the nodes with this parent, in the order that they were listed.
spec fn are_children(nodes: [Node], siblings: [Size], parent: Int?) -> Bool {
  (every at in siblings { at < nodes.size and nodes[at].parent == parent })
    and (every at, node in nodes {
      if node.parent == parent { siblings.has(at) }
    })
    and every later in 0..siblings.size {
      every earlier in 0..later { siblings[earlier] < siblings[later] }
    }
}

spec fn has_all_sheets(nodes: [Node], root_sheets: [Size]) -> Bool {
  are_sheets(nodes, root_sheets, none)
    and every at, node in nodes { are_sheets(nodes, node.sheets, at) }
}

// Whether these are the sheets with this parent, in the order that they were listed.
spec fn are_sheets(nodes: [Node], sheets: [Size], parent: Int?) -> Bool {
  (every at in sheets {
    at < nodes.size and nodes[at].parent == parent and nodes[at].member.kind is :sheet
  })
    and (every at, node in nodes {
      if node.parent == parent and node.member.kind is :sheet { sheets.has(at) }
    })
    and every later in 0..sheets.size {
      every earlier in 0..later { sheets[earlier] < sheets[later] }
    }
}

// Whether no name is repeated, each list of stops rises, and each parent is listed before its
// children.
spec fn is_tree(members: [Member]) -> Bool {
  every at, member in members {
    (every earlier in 0..at { members[earlier].name != member.name })
      and is_rising(member.stops_x)
      and is_rising(member.stops_y)
      and if member.parent is some(name) {
        any earlier in 0..at { members[earlier].name == name }
      }
  }
}

spec fn has_members(nodes: [Node], members: [Member]) -> Bool {
  nodes.size == members.size and every at, node in nodes { node.member == members[at] }
}

// Whether the node's offset is as near to `wanted` as its ranges allow.
spec fn is_nearest_allowed(node: Node, wanted: Point) -> Bool {
  (range_x, range_y) = (node.member.range_x, node.member.range_y)
  node.offset.x == min(max(wanted.x, range_x.min), range_x.max)
    and node.offset.y == min(max(wanted.y, range_y.min), range_y.max)
}

// Whether nothing differs but offsets.
spec fn same_layout(a: [Node], b: [Node]) -> Bool {
  a.size == b.size and every at in 0..a.size {
    a[at].member == b[at].member
      and a[at].parent == b[at].parent
      and a[at].children == b[at].children
      and a[at].sheets == b[at].sheets
  }
}

spec fn leads_outward(nodes: [Node], chain: [Size]) -> Bool {
  chain.size > 0
    and (every at in chain { at < nodes.size })
    and (every level in 1..chain.size { nodes[chain[level - 1]].parent == chain[level] })
    and every outer in 0..chain.size {
      every inner in 0..outer { chain[outer] < chain[inner] }
    }
}

spec fn is_chain(nodes: [Node], chain: [Size]) -> Bool {
  leads_outward(nodes, chain) and nodes[chain[chain.size - 1]].parent is none
}

// Whether the track has the member's range, stops, turns and near edge, whatever its offset.
spec fn is_track_of(track: Track, member: Member, axis: Axis) -> Bool {
  (origin, range) =
    (if axis is :x { member.frame.x } else { member.frame.y }, range_along(member, axis))
  track.range == range
    and track.listed_stops == stops_along(member, axis).listed
    and track.is_paged == (member.is_paged and track.listed_stops.size > 0)
    and track.forward == member.forward
    and track.backward == member.backward
    and track.origin == origin
    and match member.kind {
      :pane => track.window.start == origin and track.content_start == range.min
      :header(bar) => track.window.start == origin + (if axis is :y { bar } else { 0 })
        and track.content_start == range.min
      :sheet => track.window.start == origin - range.max and track.content_start == 0
    }
}

spec fn describes(tracks: [Track], nodes: [Node], chain: [Size], axis: Axis) -> Bool {
  is_chain(nodes, chain)
    and tracks.size == chain.size
    and every level, at in chain { is_track_of(tracks[level], nodes[at].member, axis) }
}

spec fn offsets_of(nodes: [Node], chain: [Size], axis: Axis) -> [Pixels] {
  chain.map(at => if at >= nodes.size {
    0
  } else if axis is :x {
    nodes[at].offset.x
  } else {
    nodes[at].offset.y
  })
}

// Whether there's an offset for each node of the chain, within its range.
spec fn are_in_range(nodes: [Node], chain: [Size], xs: [Pixels], ys: [Pixels]) -> Bool {
  is_chain(nodes, chain)
    and xs.size == chain.size
    and ys.size == chain.size
    and every level, at in chain {
      nodes[at].member.allows(Point { x: xs[level], y: ys[level] })
    }
}

// Whether the moves are just the changes to the first `levels` nodes of the chain.
spec fn lists_changes(
  nodes: [Node],
  chain: [Size],
  xs: [Pixels],
  ys: [Pixels],
  levels: Int,
  moves: [Move],
) -> Bool {
  are_in_range(nodes, chain, xs, ys)
    and levels <= chain.size
    and is_innermost_first(nodes, moves)
    and (every move in moves {
      any level in 0..levels {
        is_change(move, nodes[chain[level]], Point { x: xs[level], y: ys[level] })
      }
    })
    and every level in 0..levels {
      nodes[chain[level]].offset == Point { x: xs[level], y: ys[level] } or any move in moves {
        is_change(move, nodes[chain[level]], Point { x: xs[level], y: ys[level] })
      }
    }
}

spec fn is_change(move: Move, node: Node, to: Point) -> Bool {
  move.member == node.member.name
    and move.from == node.offset
    and move.to == to
    and to != node.offset
}

// Whether each move's member was listed before that of the move ahead of it, as an ancestor is. So
// no member comes twice.
spec fn is_innermost_first(nodes: [Node], moves: [Move]) -> Bool {
  every later in 1..moves.size {
    any inner, node in nodes {
      node.member.name == moves[later - 1].member
        and any outer in 0..inner { nodes[outer].member.name == moves[later].member }
    }
  }
}

// Whether only offsets changed, each move is a real change, and each change is among the moves.
spec fn reports(before: [Node], after: [Node], moves: [Move]) -> Bool {
  same_layout(before, after)
    and (every move in moves {
      any at in 0..before.size { is_change(move, before[at], after[at].offset) }
    })
    and every at in 0..before.size {
      before[at].offset == after[at].offset
        or any move in moves { is_change(move, before[at], after[at].offset) }
    }
}

// Whether each node has carried over the offset that its name had before, or is as near as it can
// be to zero if it's new, and the moves are just the changes that this took.
spec fn are_carried_over(before: Tree, nodes: [Node], moves: [Move]) -> Bool {
  (every node in nodes {
    if named(before, node.member.name) is some(earlier) {
      carries_over(earlier, node, :x)
        and carries_over(earlier, node, :y)
        and (node.offset == earlier.offset
          or any move in moves { is_change(move, earlier, node.offset) })
    } else {
      is_nearest_allowed(node, Point {})
    }
  })
    and every move in moves {
      any node in nodes {
        named(before, node.member.name) is some(earlier) and is_change(move, earlier, node.offset)
      }
    }
}

spec fn carries_over(earlier: Node, later: Node, axis: Axis) -> Bool {
  is_carried_over(
    stops_along(earlier.member, axis),
    along(earlier.offset, axis),
    stops_along(later.member, axis),
    axis is :y and later.member.kind is :sheet | :header(_),
    along(later.offset, axis),
  )
}

// What a user relies on, however the stops are matched up. A member at zero stays there while
// that's a stop, and a sheet or a header with stops that's raised to its top stays at its top.
spec fn keeps_its_place(earlier: Node, later: Node) -> Bool {
  (was, now) = (earlier.member, later.member)
  is_raised = earlier.offset.y == was.range_y.max and earlier.offset.y > 0
  stays_at_zero(earlier, later, :x)
    and stays_at_zero(earlier, later, :y)
    and if is_raised and now.kind is not :pane and was.stops_y.size > 0 and now.stops_y.size > 0 {
      later.offset.y == now.range_y.max
    }
}

spec fn stays_at_zero(earlier: Node, later: Node, axis: Axis) -> Bool {
  if along(earlier.offset, axis) == 0 and is_stop(stops_along(later.member, axis), 0) {
    along(later.offset, axis) == 0
  }
}

spec fn named(tree: Tree, name: Text) -> Node? {
  at = try tree.positions.get(name)
  try tree.nodes.get(at)
}

// Whether the chain's nodes have been given these offsets, and nothing else has changed.
spec fn is_moved(before: [Node], after: [Node], chain: [Size], xs: [Pixels], ys: [Pixels]) -> Bool {
  are_in_range(before, chain, xs, ys)
    and same_layout(before, after)
    and (every level, at in chain { after[at].offset == Point { x: xs[level], y: ys[level] } })
    and every at in 0..after.size { chain.has(at) or after[at].offset == before[at].offset }
}

// The nodes as they'd be if a caller set each offset that the moves give.
spec fn followed(nodes: [Node], moves: [Move]) -> [Node] {
  nodes.map(node => with_move(node, moves))
}

spec fn with_move(node: Node, moves: [Move]) -> Node {
  move = moves.first_where(each => each.member == node.member.name) else return node
  if node.member.allows(move.to) { Node { ..node, offset: move.to } } else { node }
}

// Whether `outer` is `inner` or one of its ancestors.
spec fn encloses(nodes: [Node], outer: Int, inner: Int) -> Bool {
  decreases max(inner, 0)

  if not 0 <= inner < nodes.size { return false }
  outer == inner
    or (nodes[inner].parent is some(parent) and parent < inner and encloses(nodes, outer, parent))
}

// Whether every node has kept its offset, but for the one at `innermost` and its ancestors.
spec fn moves_only_around(before: [Node], after: [Node], innermost: Int) -> Bool {
  before.size == after.size and every at in 0..before.size {
    encloses(before, at, innermost) or after[at].offset == before[at].offset
  }
}
