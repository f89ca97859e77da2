// Shares a movement among a member and those around it.

part of tree

// What became of a movement. `moves` has each member whose offset changed, innermost first.
pub data Outcome { moves: List<Move>, consumed: Movement, leftover: Movement }

// Shares a movement among the named member and those around it, as for a key press.
pub fn Tree.scroll(edit self, name: Str, movement: Movement) -> Outcome fails Problem {
  claim fails == not (old @positions).has(name)
  claim if fails {
    identical(self, old self)
  } else {
    is_scrolled(old @nodes, @nodes, (old @positions)[name], movement, result)
  }

  @scroll_from(@position(name), movement)
}

fn Tree.scroll_from(edit self, innermost: Size, movement: Movement) -> Outcome {
  proved require innermost < @nodes.size
  claim is_scrolled(old @nodes, @nodes, innermost, movement, result)

  spec before = @nodes
  chain = @chain(innermost)
  (tracks_x, tracks_y) = (@tracks(chain, :x), @tracks(chain, :y))

  // On each axis, the tracks' offsets add up to the members'.
  prove tracks_x.sum(track => track.offset) == chain.sum(at => before[at].offset.x)
  prove tracks_y.sum(track => track.offset) == chain.sum(at => before[at].offset.y)

  spec (before_x, before_y) = (tracks_x, tracks_y)
  x = share(tracks_x, movement.x)
  y = share(tracks_y, movement.y)
  spec (shares_x, shares_y) = (x, y)
  placement = Placement { positions: chain, xs: x.offsets, ys: y.offsets }
  outcome = Outcome {
    moves: @moves_to(placement),
    consumed: Movement { x: movement.x - x.leftover, y: movement.y - y.leftover },
    leftover: Movement { x: x.leftover, y: y.leftover },
  }

  @move_to(placement)
  proof changes_are_reported(before, @nodes, placement, outcome.moves)
  proof chain_moves_outward(before, placement, outcome.moves)
  prove every at in 0..before.size {
    encloses(before, at, innermost) == placement.positions.has(at)
  } by {
    chain_is_ancestry(before, placement.positions, 0)
  }

  proof nodes_take_shares(before, @nodes, placement.positions, :x, before_x, movement.x, shares_x)
  proof nodes_take_shares(before, @nodes, placement.positions, :y, before_y, movement.y, shares_y)
  outcome
}
