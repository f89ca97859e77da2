// What it takes to give some nodes new offsets, and to report the changes.

part of tree

// Whether only offsets changed, each move is a real change, and each change is among the moves.
spec fn reports(before: [Node], after: [Node], moves: [Move]) -> Bool {
  same_layout(before, after)
    and (every move in moves {
      any at in 0..before.size { is_change(move, before[at], after[at].offset) }
    })
    and every at in 0..before.size {
      before[at].offset == after[at].offset
        or any move in moves { is_change(move, before[at], after[at].offset) }
    }
}

spec fn is_change(move: Move, node: Node, to: Point) -> Bool {
  move.member == node.member.name
    and move.from == node.offset
    and move.to == to
    and to != node.offset
}

// Whether each move's member was listed before that of the move ahead of it, as an ancestor is. So
// no member comes twice.
spec fn is_innermost_first(nodes: [Node], moves: [Move]) -> Bool {
  every later in 1..moves.size {
    any inner, node in nodes {
      node.member.name == moves[later - 1].member
        and any outer in 0..inner { nodes[outer].member.name == moves[later].member }
    }
  }
}

// Whether each move's member was listed after that of the move ahead of it. So none comes twice.
spec fn is_in_listed_order(nodes: [Node], moves: [Move]) -> Bool {
  every later in 1..moves.size {
    any second, node in nodes {
      node.member.name == moves[later].member
        and any first in 0..second { nodes[first].member.name == moves[later - 1].member }
    }
  }
}

// The nodes as they'd be if a caller set each offset that the moves give.
spec fn followed(nodes: [Node], moves: [Move]) -> [Node] {
  nodes.map(node => with_move(node, moves))
}

spec fn with_move(node: Node, moves: [Move]) -> Node {
  move = moves.first_where(each => each.member == node.member.name) else return node
  if node.member.allows(move.to) { Node { ..node, offset: move.to } } else { node }
}

// Whether the placement names no node twice, and gives each an offset within its range.
spec fn can_place(nodes: [Node], placement: Placement) -> Bool {
  Placement { positions, xs, ys } = placement
  xs.size == positions.size
    and ys.size == positions.size
    and (every index, at in positions {
      at < nodes.size and nodes[at].member.allows(Point { x: xs[index], y: ys[index] })
    })
    and every later in 0..positions.size {
      every earlier in 0..later { positions[earlier] != positions[later] }
    }
}

// Whether the moves are just the changes to the placement's first `count` nodes, in its order.
spec fn lists_changes(nodes: [Node], placement: Placement, count: Int, moves: [Move]) -> Bool {
  Placement { positions, xs, ys } = placement
  can_place(nodes, placement)
    and count <= positions.size
    and (every move in moves {
      any index in 0..count {
        is_change(move, nodes[positions[index]], Point { x: xs[index], y: ys[index] })
      }
    })
    and (every index in 0..count {
      (node, to) = (nodes[positions[index]], Point { x: xs[index], y: ys[index] })
      node.offset == to or any move in moves { is_change(move, node, to) }
    })
    and every later in 0..moves.size {
      every earlier in 0..later {
        index_in(nodes, positions, moves[earlier]) < index_in(nodes, positions, moves[later])
      }
    }
}

// Where the move's member comes among the positions, or their count if it isn't there.
spec fn index_in(nodes: [Node], positions: [Size], move: Move) -> Int {
  positions.find_where(at => at < nodes.size and nodes[at].member.name == move.member)
    else positions.size
}

// Whether the placement's nodes have been given its offsets, and nothing else has changed.
spec fn is_placed(before: [Node], after: [Node], placement: Placement) -> Bool {
  Placement { positions, xs, ys } = placement
  can_place(before, placement)
    and same_layout(before, after)
    and (every index, at in positions { after[at].offset == Point { x: xs[index], y: ys[index] } })
    and every at in 0..after.size { positions.has(at) or after[at].offset == before[at].offset }
}

// Whether every node has kept its offset, but for the one at `innermost` and its ancestors.
spec fn moves_only_around(before: [Node], after: [Node], innermost: Int) -> Bool {
  before.size == after.size and every at in 0..before.size {
    encloses(before, at, innermost) or after[at].offset == before[at].offset
  }
}
