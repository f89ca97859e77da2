// Gives some nodes new offsets, and reports the changes. Scrolling, letting go and revealing all
// end here.

part of tree

// A change to one member's offset.
pub data Move { member: Text, from: Point, to: Point }

// The node at `positions[index]` is to have the offsets `xs[index]` and `ys[index]`. Each axis is
// worked out as a list of its own, so this takes those lists as they are.
data Placement { positions: List<Size>, xs: List<Pixels>, ys: List<Pixels> }

// Lists what the placement would change, in its order. Unless it's inline, letting go takes about
// 5% longer.
inline fn Tree.moves_to(self, placement: Placement) -> List<Move> {
  proved require can_place(@nodes, placement)
  claim lists_changes(@nodes, placement, placement.positions.size, result)
  claim result.sum(move => move.to.x - move.from.x)
    == placement.xs.sum() - placement.positions.sum(at => @nodes[at].offset.x)
  claim result.sum(move => move.to.y - move.from.y)
    == placement.ys.sum() - placement.positions.sum(at => @nodes[at].offset.y)

  Placement { positions, xs, ys } = placement
  var moves = List<Move>()
  for index, at in positions {
    invariant lists_changes(@nodes, placement, index, moves)
    invariant moves.sum(move => move.to.x - move.from.x)
      == xs[..index].sum() - positions[..index].sum(each => @nodes[each].offset.x)
    invariant moves.sum(move => move.to.y - move.from.y)
      == ys[..index].sum() - positions[..index].sum(each => @nodes[each].offset.y)

    node = @nodes[at]
    to = Point { x: xs[index], y: ys[index] }
    if to != node.offset {
      moves.push(Move { member: node.member.name, from: node.offset, to })
    }
  }

  moves
}

fn Tree.move_to(edit self, placement: Placement) {
  proved require can_place(@nodes, placement)
  claim is_placed(old @nodes, @nodes, placement)

  for index, at in placement.positions {
    invariant same_layout(old @nodes, @nodes)

    @nodes[at].offset = Point { x: placement.xs[index], y: placement.ys[index] }
  }
}
