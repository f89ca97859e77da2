// What it takes to give some nodes new offsets, and to report the changes.

part of tree

// Whether only offsets changed, each move is a real change, and each change is among the moves.
spec fn reports(before: [Node], after: [Node], moves: [Move]) -> Bool {
  same_layout(before, after)
    and (every move in moves {
      any at in 0..before.size { is_change(move, before[at], after[at].offset) }
    })
    and every at in 0..before.size {
      before[at].offset == after[at].offset
        or any move in moves { is_change(move, before[at], after[at].offset) }
    }
}

spec fn is_change(move: Move, node: Node, to: Point) -> Bool {
  move.member == node.member.name
    and move.from == node.offset
    and move.to == to
    and to != node.offset
}

// Whether each move's member was listed before that of the move ahead of it, as an ancestor is. So
// no member comes twice.
spec fn is_innermost_first(nodes: [Node], moves: [Move]) -> Bool {
  every later in 1..moves.size {
    any inner, node in nodes {
      node.member.name == moves[later - 1].member
        and any outer in 0..inner { nodes[outer].member.name == moves[later].member }
    }
  }
}

// Whether each move's member was listed after that of the move ahead of it. So none comes twice.
spec fn is_in_listed_order(nodes: [Node], moves: [Move]) -> Bool {
  every later in 1..moves.size {
    any second, node in nodes {
      node.member.name == moves[later].member
        and any first in 0..second { nodes[first].member.name == moves[later - 1].member }
    }
  }
}

// The nodes as they'd be if a caller set each offset that the moves give.
spec fn followed(nodes: [Node], moves: [Move]) -> [Node] {
  nodes.map(node => with_move(node, moves))
}

spec fn with_move(node: Node, moves: [Move]) -> Node {
  move = moves.first_where(each => each.member == node.member.name) else return node
  if node.member.allows(move.to) { Node { ..node, offset: move.to } } else { node }
}

// Whether there's an offset for each node of the chain, within its range.
spec fn are_in_range(nodes: [Node], chain: [Size], xs: [Pixels], ys: [Pixels]) -> Bool {
  is_chain(nodes, chain)
    and xs.size == chain.size
    and ys.size == chain.size
    and every level, at in chain {
      nodes[at].member.allows(Point { x: xs[level], y: ys[level] })
    }
}

// Whether the moves are just the changes to the first `levels` nodes of the chain.
spec fn lists_changes(
  nodes: [Node],
  chain: [Size],
  xs: [Pixels],
  ys: [Pixels],
  levels: Int,
  moves: [Move],
) -> Bool {
  are_in_range(nodes, chain, xs, ys)
    and levels <= chain.size
    and is_innermost_first(nodes, moves)
    and (every move in moves {
      any level in 0..levels {
        is_change(move, nodes[chain[level]], Point { x: xs[level], y: ys[level] })
      }
    })
    and every level in 0..levels {
      nodes[chain[level]].offset == Point { x: xs[level], y: ys[level] } or any move in moves {
        is_change(move, nodes[chain[level]], Point { x: xs[level], y: ys[level] })
      }
    }
}

// Whether the chain's nodes have been given these offsets, and nothing else has changed.
spec fn is_moved(before: [Node], after: [Node], chain: [Size], xs: [Pixels], ys: [Pixels]) -> Bool {
  are_in_range(before, chain, xs, ys)
    and same_layout(before, after)
    and (every level, at in chain { after[at].offset == Point { x: xs[level], y: ys[level] } })
    and every at in 0..after.size { chain.has(at) or after[at].offset == before[at].offset }
}

// Whether every node has kept its offset, but for the one at `innermost` and its ancestors.
spec fn moves_only_around(before: [Node], after: [Node], innermost: Int) -> Bool {
  before.size == after.size and every at in 0..before.size {
    encloses(before, at, innermost) or after[at].offset == before[at].offset
  }
}
