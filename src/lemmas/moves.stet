// The lemmas about the moves that a placement makes.

part of tree

proof fn changes_are_reported(before: [Node], after: [Node], placement: Placement, moves: [Move]) {
  require is_placed(before, after, placement)
  require lists_changes(before, placement, placement.positions.size, moves)
  claim reports(before, after, moves)
}

proof fn chain_moves_outward(nodes: [Node], placement: Placement, moves: [Move]) {
  require is_chain(nodes, placement.positions)
  require lists_changes(nodes, placement, placement.positions.size, moves)
  claim is_innermost_first(nodes, moves)
}

proof fn moves_can_be_followed(
  nodes: [Node],
  by_name: Map<Text, Size>,
  placement: Placement,
  moves: [Move],
) {
  require is_indexed(nodes, by_name),
    lists_changes(nodes, placement, placement.positions.size, moves)
  claim is_placed(nodes, followed(nodes, moves), placement)

  Placement { positions, xs, ys } = placement
  prove every index, at in positions {
    every move in moves {
      if move.member == nodes[at].member.name { move.to == Point { x: xs[index], y: ys[index] } }
    }
  }
}
