// What sharing a movement promises.

part of tree

// All that's promised of a movement that's given to the node at `innermost`.
spec fn is_scrolled(
  before: [Node],
  after: [Node],
  innermost: Int,
  movement: Movement,
  outcome: Outcome,
) -> Bool {
  adds_up(movement, outcome)
    and reports(before, after, outcome.moves)
    and is_innermost_first(before, outcome.moves)
    and moves_only_around(before, after, innermost)
    and takes_shares(before, after, innermost, :x, movement.x, outcome.leftover.x)
    and takes_shares(before, after, innermost, :y, movement.y, outcome.leftover.y)
    and takes_turns(before, after, innermost, :x, movement.x)
    and takes_turns(before, after, innermost, :y, movement.y)
}

// What's consumed is what the moves come to, and the rest of the movement is left over.
pub spec fn adds_up(movement: Movement, outcome: Outcome) -> Bool {
  outcome.consumed.x + outcome.leftover.x == movement.x
    and outcome.consumed.y + outcome.leftover.y == movement.y
    and outcome.consumed.x == outcome.moves.sum(move => move.to.x - move.from.x)
    and outcome.consumed.y == outcome.moves.sum(move => move.to.y - move.from.y)
    and is_part_of(outcome.leftover.x, movement.x)
    and is_part_of(outcome.leftover.y, movement.y)
}

// A member goes only the movement's way, and all the way to its end if anything is left over.
spec fn takes_shares(
  before: [Node],
  after: [Node],
  innermost: Int,
  axis: Axis,
  amount: Int,
  leftover: Int,
) -> Bool {
  before.size == after.size and every at, node in after {
    if encloses(before, at, innermost) {
      is_part_of(along(node.offset, axis) - along(before[at].offset, axis), amount)
        and (leftover == 0 or is_at_end(node, axis, amount))
    }
  }
}

// Of any two members that share the movement, the outer says which goes first.
spec fn takes_turns(
  before: [Node],
  after: [Node],
  innermost: Int,
  axis: Axis,
  amount: Int,
) -> Bool {
  before.size == after.size and every inner in 0..before.size {
    every outer in 0..before.size {
      if outer != inner and encloses(before, inner, innermost) and encloses(before, outer, inner) {
        member = before[outer].member
        match if amount > 0 { member.forward } else { member.backward } {
          :before => waits_for(after[outer], before[inner], after[inner], axis, amount)
          :after => waits_for(after[inner], before[outer], after[outer], axis, amount)
        }
      }
    }
  }
}

// Whether a node has stayed where it was, unless the one that goes first can go no farther.
spec fn waits_for(first: Node, before: Node, after: Node, axis: Axis, amount: Int) -> Bool {
  along(after.offset, axis) == along(before.offset, axis) or is_at_end(first, axis, amount)
}

spec fn is_at_end(node: Node, axis: Axis, amount: Int) -> Bool {
  range = range_along(node.member, axis)
  along(node.offset, axis) == if amount > 0 { range.max } else { range.min }
}
