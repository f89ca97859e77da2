// Shares a movement among a member and those around it.

part of tree

// What became of a movement. `moves` has each member whose offset changed, innermost first.
pub data Outcome { moves: List<Move>, consumed: Movement, leftover: Movement }

// Shares a movement among the named member and those around it, as for a key press.
pub fn Tree.scroll(edit self, name: Str, movement: Movement) -> Outcome fails Problem {
  claim fails == not (old @positions).has(name)
  claim if fails {
    identical(self, old self)
  } else {
    is_scrolled(old @nodes, @nodes, (old @positions)[name], movement, result)
  }

  @scroll_from(@position(name), movement)
}

fn Tree.scroll_from(edit self, innermost: Size, movement: Movement) -> Outcome {
  proved require innermost < @nodes.size
  claim is_scrolled(old @nodes, @nodes, innermost, movement, result)

  spec before = @nodes
  chain = @chain(innermost)
  (tracks_x, tracks_y) = (@tracks(chain, :x), @tracks(chain, :y))

  // On each axis, the tracks' offsets add up to the members'.
  prove tracks_x.sum(track => track.offset) == chain.sum(at => before[at].offset.x)
  prove tracks_y.sum(track => track.offset) == chain.sum(at => before[at].offset.y)

  spec (before_x, before_y) = (tracks_x, tracks_y)
  x = share(tracks_x, movement.x)
  y = share(tracks_y, movement.y)
  moves = @moves_to(chain, x.offsets, y.offsets)
  @move_to(chain, x.offsets, y.offsets)
  outcome = Outcome {
    moves,
    consumed: Movement { x: movement.x - x.leftover, y: movement.y - y.leftover },
    leftover: Movement { x: x.leftover, y: y.leftover },
  }

  prove reports(before, @nodes, outcome.moves) by {
    changes_are_reported(before, @nodes, chain, x.offsets, y.offsets, outcome.moves)
  }

  prove every at in 0..before.size { encloses(before, at, innermost) == chain.has(at) } by {
    chain_is_ancestry(before, chain, 0)
  }

  proof nodes_take_shares(before, @nodes, chain, :x, before_x, movement.x, x)
  proof nodes_take_shares(before, @nodes, chain, :y, before_y, movement.y, y)
  outcome
}

// The terms that the claims use.

// All that's promised of a movement that's given to the node at `innermost`.
spec fn is_scrolled(
  before: [Node],
  after: [Node],
  innermost: Int,
  movement: Movement,
  outcome: Outcome,
) -> Bool {
  adds_up(movement, outcome)
    and reports(before, after, outcome.moves)
    and is_innermost_first(before, outcome.moves)
    and moves_only_around(before, after, innermost)
    and takes_shares(before, after, innermost, :x, movement.x, outcome.leftover.x)
    and takes_shares(before, after, innermost, :y, movement.y, outcome.leftover.y)
    and takes_turns(before, after, innermost, :x, movement.x)
    and takes_turns(before, after, innermost, :y, movement.y)
}

// What's consumed is what the moves come to, and the rest of the movement is left over.
pub spec fn adds_up(movement: Movement, outcome: Outcome) -> Bool {
  outcome.consumed.x + outcome.leftover.x == movement.x
    and outcome.consumed.y + outcome.leftover.y == movement.y
    and outcome.consumed.x == outcome.moves.sum(move => move.to.x - move.from.x)
    and outcome.consumed.y == outcome.moves.sum(move => move.to.y - move.from.y)
    and is_part_of(outcome.leftover.x, movement.x)
    and is_part_of(outcome.leftover.y, movement.y)
}

// A member goes only the movement's way, and all the way to its end if anything is left over.
spec fn takes_shares(
  before: [Node],
  after: [Node],
  innermost: Int,
  axis: Axis,
  amount: Int,
  leftover: Int,
) -> Bool {
  before.size == after.size and every at, node in after {
    if encloses(before, at, innermost) {
      is_part_of(along(node.offset, axis) - along(before[at].offset, axis), amount)
        and (leftover == 0 or is_at_end(node, axis, amount))
    }
  }
}

// Of any two members that share the movement, the outer says which goes first.
spec fn takes_turns(
  before: [Node],
  after: [Node],
  innermost: Int,
  axis: Axis,
  amount: Int,
) -> Bool {
  before.size == after.size and every inner in 0..before.size {
    every outer in 0..before.size {
      if outer != inner and encloses(before, inner, innermost) and encloses(before, outer, inner) {
        member = before[outer].member
        match if amount > 0 { member.forward } else { member.backward } {
          :before => waits_for(after[outer], before[inner], after[inner], axis, amount)
          :after => waits_for(after[inner], before[outer], after[outer], axis, amount)
        }
      }
    }
  }
}

// Whether a node has stayed where it was, unless the one that goes first can go no farther.
spec fn waits_for(first: Node, before: Node, after: Node, axis: Axis, amount: Int) -> Bool {
  along(after.offset, axis) == along(before.offset, axis) or is_at_end(first, axis, amount)
}

spec fn is_at_end(node: Node, axis: Axis, amount: Int) -> Bool {
  range = range_along(node.member, axis)
  along(node.offset, axis) == if amount > 0 { range.max } else { range.min }
}
