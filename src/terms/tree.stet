// How a tree's nodes are linked, and how they're seen along one axis.

part of tree

spec fn along(point: Point, axis: Axis) -> Int {
  if axis is :x { point.x } else { point.y }
}

spec fn range_along(member: Member, axis: Axis) -> Range {
  if axis is :x { member.range_x } else { member.range_y }
}

spec fn stops_along(member: Member, axis: Axis) -> Stops {
  Stops {
    listed: if axis is :x { member.stops_x[..] } else { member.stops_y[..] },
    range: range_along(member, axis),
  }
}

// A parent comes before its children, so there are no cycles.
spec fn is_linked(nodes: [Node], roots: [Size]) -> Bool {
  (every root in roots { root < nodes.size })
    and (every at, node in nodes {
      if node.parent is some(parent) { parent < at }
    })
    and every at, node in nodes {
      every child in node.children { at < child < nodes.size }
    }
}

// Each name finds its own node.
spec fn is_indexed(nodes: [Node], positions: Map<Text, Size>) -> Bool {
  (every name, at in positions { at < nodes.size and nodes[at].member.name == name })
    and every at, node in nodes {
      positions.get(node.member.name) is some(found) and found == at
    }
}

// Each node is linked to the parent that its member names, and to none if it names none.
spec fn has_named_parents(nodes: [Node]) -> Bool {
  every node in nodes {
    if node.parent is some(parent) {
      parent < nodes.size and node.member.parent == nodes[parent].member.name
    } else {
      node.member.parent is none
    }
  }
}

// The links inward are just the links outward, reversed.
spec fn has_all_children(nodes: [Node], roots: [Size]) -> Bool {
  are_children(nodes, roots, none)
    and every at, node in nodes { are_children(nodes, node.children, at) }
}

// Whether these are the nodes with this parent, in the order that they were listed.
spec fn are_children(nodes: [Node], siblings: [Size], parent: Int?) -> Bool {
  (every at in siblings { at < nodes.size and nodes[at].parent == parent })
    and (every at, node in nodes {
      if node.parent == parent { siblings.has(at) }
    })
    and every later in 0..siblings.size {
      every earlier in 0..later { siblings[earlier] < siblings[later] }
    }
}

spec fn has_all_sheets(nodes: [Node], root_sheets: [Size]) -> Bool {
  are_sheets(nodes, root_sheets, none)
    and every at, node in nodes { are_sheets(nodes, node.sheets, at) }
}

// Whether these are the sheets with this parent, in the order that they were listed.
spec fn are_sheets(nodes: [Node], sheets: [Size], parent: Int?) -> Bool {
  (every at in sheets {
    at < nodes.size and nodes[at].parent == parent and nodes[at].member.kind is :sheet
  })
    and (every at, node in nodes {
      if node.parent == parent and node.member.kind is :sheet { sheets.has(at) }
    })
    and every later in 0..sheets.size {
      every earlier in 0..later { sheets[earlier] < sheets[later] }
    }
}

// Whether no name is repeated, each list of stops rises, and each parent is listed before its
// children.
spec fn is_tree(members: [Member]) -> Bool {
  every at, member in members {
    (every earlier in 0..at { members[earlier].name != member.name })
      and is_rising(member.stops_x)
      and is_rising(member.stops_y)
      and if member.parent is some(name) {
        any earlier in 0..at { members[earlier].name == name }
      }
  }
}

spec fn has_members(nodes: [Node], members: [Member]) -> Bool {
  nodes.size == members.size and every at, node in nodes { node.member == members[at] }
}

// Whether the node's offset is as near to `wanted` as its ranges allow.
spec fn is_nearest_allowed(node: Node, wanted: Point) -> Bool {
  (range_x, range_y) = (node.member.range_x, node.member.range_y)
  node.offset.x == min(max(wanted.x, range_x.min), range_x.max)
    and node.offset.y == min(max(wanted.y, range_y.min), range_y.max)
}

// Whether nothing differs but offsets.
spec fn same_layout(a: [Node], b: [Node]) -> Bool {
  a.size == b.size and every at in 0..a.size {
    a[at].member == b[at].member
      and a[at].parent == b[at].parent
      and a[at].children == b[at].children
      and a[at].sheets == b[at].sheets
  }
}

spec fn leads_outward(nodes: [Node], chain: [Size]) -> Bool {
  chain.size > 0
    and (every at in chain { at < nodes.size })
    and (every level in 1..chain.size { nodes[chain[level - 1]].parent == chain[level] })
    and every outer in 0..chain.size {
      every inner in 0..outer { chain[outer] < chain[inner] }
    }
}

spec fn is_chain(nodes: [Node], chain: [Size]) -> Bool {
  leads_outward(nodes, chain) and nodes[chain[chain.size - 1]].parent is none
}

// Whether the track has the member's range, stops, turns and near edge, whatever its offset.
spec fn is_track_of(track: Track, member: Member, axis: Axis) -> Bool {
  (origin, range) =
    (if axis is :x { member.frame.x } else { member.frame.y }, range_along(member, axis))
  track.range == range
    and track.listed_stops == stops_along(member, axis).listed
    and track.is_paged == (member.is_paged and track.listed_stops.size > 0)
    and track.forward == member.forward
    and track.backward == member.backward
    and track.origin == origin
    and match member.kind {
      :pane => track.window.start == origin and track.content_start == range.min
      :header(bar) => track.window.start == origin + (if axis is :y { bar } else { 0 })
        and track.content_start == range.min
      :sheet => track.window.start == origin - range.max and track.content_start == 0
    }
}

spec fn describes(tracks: [Track], nodes: [Node], chain: [Size], axis: Axis) -> Bool {
  is_chain(nodes, chain)
    and tracks.size == chain.size
    and every level, at in chain { is_track_of(tracks[level], nodes[at].member, axis) }
}

spec fn offsets_of(nodes: [Node], chain: [Size], axis: Axis) -> [Pixels] {
  chain.map(at => if at >= nodes.size {
    0
  } else if axis is :x {
    nodes[at].offset.x
  } else {
    nodes[at].offset.y
  })
}

spec fn named(tree: Tree, name: Text) -> Node? {
  at = try tree.positions.get(name)
  try tree.nodes.get(at)
}

// Whether `outer` is `inner` or one of its ancestors.
spec fn encloses(nodes: [Node], outer: Int, inner: Int) -> Bool {
  decreases max(inner, 0)

  if not 0 <= inner < nodes.size { return false }
  outer == inner
    or (nodes[inner].parent is some(parent) and parent < inner and encloses(nodes, outer, parent))
}
