// What shows of a rectangle, once the edges of its holders and the sheets that cover them have cut
// it.

part of tree

spec fn is_fully_visible(nodes: [Node], at: Int, target: Rect) -> Bool {
  width_shown(nodes, at, target) == target.width
    and height_shown(nodes, at, target) == target.height
}

spec fn is_seen(nodes: [Node], at: Int, target: Rect) -> Bool {
  width_shown(nodes, at, target) >= min(target.width, 1)
    and height_shown(nodes, at, target) >= min(target.height, 1)
}

spec fn width_shown(nodes: [Node], at: Int, target: Rect) -> Int {
  length_shown(nodes, at, :x, stretch_along(target, :x))
}

spec fn height_shown(nodes: [Node], at: Int, target: Rect) -> Int {
  length_shown(nodes, at, :y, stretch_along(target, :y))
}

// How much of a stretch of a node's content is on screen. It's negative if none of it is near.
spec fn length_shown(nodes: [Node], at: Int, axis: Axis, part: Stretch) -> Int {
  decreases max(at, 0)
  claim result <= part.end - part.start

  if not 0 <= at < nodes.size { return part.end - part.start }
  outer = through(nodes, at, axis, part)
  if nodes[at].parent is some(parent) and parent < at {
    length_shown(nodes, parent, axis, outer)
  } else {
    outer.end - outer.start
  }
}

// Where a stretch of a node's content appears in its parent's, once the node's edges and the sheets
// that cover it have cut it.
spec fn through(nodes: [Node], at: Int, axis: Axis, part: Stretch) -> Stretch {
  node = nodes.get(at) else return part
  (frame, offset) = (node.member.frame, along(node.offset, axis))
  origin = if axis is :x { frame.x } else { frame.y }
  Stretch {
    start: max(origin + part.start - offset, near_edge(node.member, axis, offset)),
    end: min(origin + part.end - offset, far_edge(nodes, at, axis)),
  }
}

// Where a member starts showing at this offset, in its parent's content.
spec fn near_edge(member: Member, axis: Axis, offset: Int) -> Int {
  origin = if axis is :x { member.frame.x } else { member.frame.y }
  match member.kind {
    :pane => origin
    :header(bar) => if axis is :y { origin + bar } else { origin }
    :sheet => origin - offset
  }
}

// Where a node stops showing, in its parent's content.
spec fn far_edge(nodes: [Node], at: Int, axis: Axis) -> Int {
  node = nodes.get(at) else return 0
  if axis is :x {
    node.member.frame.x + node.member.frame.width
  } else {
    foot_of(nodes, at, nodes.size)
  }
}

// The highest of a node's bottom edge and the top edges of the sheets that cover it, among the
// first `count` nodes.
spec fn foot_of(nodes: [Node], at: Int, count: Int) -> Int {
  decreases max(count, 0)
  claim -(1 << 54) <= result <= 1 << 54
  claim if nodes.get(at) is some(node) {
    result <= bottom_of(node)
      and (every sheet in 0..count {
        if is_cover(nodes, sheet, at) { result <= top_of(nodes[sheet]) }
      })
      and (result == bottom_of(node) or any sheet in 0..count {
        is_cover(nodes, sheet, at) and result == top_of(nodes[sheet])
      })
  }

  if not 0 <= at < nodes.size { return 0 }
  if count <= 0 { return bottom_of(nodes[at]) }

  foot = foot_of(nodes, at, count - 1)
  if is_cover(nodes, count - 1, at) { min(foot, top_of(nodes[count - 1])) } else { foot }
}

// Whether the node at `sheet` is a sheet that covers the node at `at`.
spec fn is_cover(nodes: [Node], sheet: Int, at: Int) -> Bool {
  0 <= at < sheet < nodes.size
    and nodes[sheet].member.kind is :sheet
    and nodes[sheet].parent == nodes[at].parent
    and spans(nodes[sheet].member, nodes[at].member)
}

// The sheet's present top edge, in its parent's content.
spec fn top_of(sheet: Node) -> Int { sheet.member.frame.y - sheet.offset.y }

spec fn bottom_of(node: Node) -> Int { node.member.frame.y + node.member.frame.height }

// `reach` is the part of a node's content that some offsets of the holders could show, and `room`
// is how much of it they could show at once.
spec data Scope { reach: Stretch, room: Int }

spec fn scope_of(nodes: [Node], at: Int, axis: Axis) -> Scope {
  decreases max(at, 0)

  node = nodes.get(at) else return Scope { reach: Stretch { start: 0, end: 0 }, room: 0 }
  (origin, range) = (stretch_along(node.member.frame, axis).start, range_along(node.member, axis))
  window = Stretch {
    start: near_edge(node.member, axis, range.max),
    end: far_edge(nodes, at, axis),
  }

  outer = if node.parent is some(parent) and parent < at {
    scope_of(nodes, parent, axis)
  } else {
    Scope { reach: window, room: window.end - window.start }
  }

  (start, end) = (max(window.start, outer.reach.start), min(window.end, outer.reach.end))
  Scope {
    reach: Stretch {
      start: max(start, near_edge(node.member, axis, range.min)) - origin + range.min,
      end: end - origin + range.max,
    },
    room: min(end - start, outer.room),
  }
}

// Whether each window ends where its node stops showing, with the sheets at these nodes' offsets.
spec fn has_far_edges(tracks: [Track], nodes: [Node], chain: [Size], axis: Axis) -> Bool {
  tracks.size == chain.size
    and every level, at in chain { tracks[level].window.end == far_edge(nodes, at, axis) }
}

// Whether the tracks show what the nodes do, which is no more than their best.
spec fn agrees(tracks: [Track], nodes: [Node], chain: [Size], axis: Axis, target: Span) -> Bool {
  whole = stretch_of(target)
  chain.size > 0
    and length_shown(nodes, chain[0], axis, whole)
      == shown_by(tracks, offsets_of(nodes, chain, axis), target)
    and length_shown(nodes, chain[0], axis, whole) <= most_shown(tracks, 0, whole)
}

// The tracks, with each window ending where these nodes' sheets make it end.
spec fn cut_by(tracks: [Track], nodes: [Node], chain: [Size]) -> [Track] {
  range_list(0, min(tracks.size, chain.size)).map(level => Track {
    ..tracks[level],
    window: Span {
      start: tracks[level].window.start,
      end: foot_of(nodes, chain[level], nodes.size),
    },
  })
}
