// Which member a gesture begins on, and which one it stays with.

part of tree

// Whether the grip names the member at the point and then each one's parent, or is empty if there's
// no member there.
spec fn is_grabbed(tree: Tree, point: Point, grip: Grip) -> Bool {
  first = grip.names.first() else return is_outside(tree.nodes, point)
  tree.positions.get(first) is some(at)
    and is_hit(tree.nodes, at, point)
    and every level, name in grip.names {
      named(tree, name) is some(node) and node.member.parent == grip.names.get(level + 1)
    }
}

// Whether the node shows at the point, and nothing inside it or on top of it does.
spec fn is_hit(nodes: [Node], at: Int, point: Point) -> Bool {
  shows_at(nodes, at, point) and is_on_top(nodes, at, point) and every inner, node in nodes {
    if node.parent == at { not shows_at(nodes, inner, point) }
  }
}

spec fn is_outside(nodes: [Node], point: Point) -> Bool {
  every at in 0..nodes.size { not shows_at(nodes, at, point) }
}

// Whether no later sibling of the node, or of one of its ancestors, shows at the point.
spec fn is_on_top(nodes: [Node], at: Int, point: Point) -> Bool {
  every outer, node in nodes {
    if encloses(nodes, outer, at) {
      every later in outer + 1..nodes.size {
        if nodes[later].parent == node.parent { not shows_at(nodes, later, point) }
      }
    }
  }
}

// Whether the node lies under a point on the screen, where no ancestor's edge or bar cuts it off.
spec fn shows_at(nodes: [Node], at: Int, point: Point) -> Bool {
  decreases max(at, 0)

  node = nodes.get(at) else return false
  is_within_edges(node, :x, in_parent(nodes, at, point, :x))
    and is_within_edges(node, :y, in_parent(nodes, at, point, :y))
    and if node.parent is some(parent) and parent < at {
      shows_at(nodes, parent, point)
        and not is_on_bar(nodes[parent], in_parent(nodes, parent, point, :y))
    }
}

// Where a point on the screen lies in the content that holds the node.
spec fn in_parent(nodes: [Node], at: Int, point: Point, axis: Axis) -> Int {
  decreases max(at, 0)

  if nodes.get(at) is some(node) and node.parent is some(parent) and parent < at {
    holder = nodes[parent]
    origin = if axis is :x { holder.member.frame.x } else { holder.member.frame.y }
    in_parent(nodes, parent, point, axis) - origin + along(holder.offset, axis)
  } else {
    along(point, axis)
  }
}

// Whether a position in the parent's content is within the node's edges.
spec fn is_within_edges(node: Node, axis: Axis, position: Int) -> Bool {
  frame = node.member.frame
  (origin, size) = if axis is :x { (frame.x, frame.width) } else { (frame.y, frame.height) }
  edge = if node.member.kind is :sheet { origin - along(node.offset, axis) } else { origin }
  edge <= position < origin + size
}

spec fn is_on_bar(node: Node, y: Int) -> Bool {
  node.member.kind is :header(bar) and y < node.member.frame.y + bar
}

// Whether the movement went to the first of the grip's members that's still there, or else nowhere.
internal spec fn is_dragged(
  before: Tree,
  after: Tree,
  grip: Grip,
  movement: Movement,
  outcome: Outcome,
) -> Bool {
  if grip.names.first_where(each => before.positions.has(each)) is some(name) {
    before.positions.get(name) is some(at)
      and is_scrolled(before.nodes, after.nodes, at, movement, outcome)
  } else {
    identical(before, after) and outcome.moves.is_empty() and outcome.leftover == movement
  }
}
