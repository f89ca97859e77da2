// Shares a movement among a member and those around it.

part of tree

// What became of a movement. `moves` has each member whose offset changed, innermost first.
pub data Outcome { moves: List<Move>, consumed: Movement, leftover: Movement }

// Shares a movement among the named member and those around it, as for a key press.
pub fn Tree.scroll(edit self, name: Str, movement: Movement) -> Outcome fails Problem {
  @scroll_from(@position(name), movement)
}

fn Tree.scroll_from(edit self, innermost: Size, movement: Movement) -> Outcome {
  proved require innermost < @nodes.size

  chain = @chain(innermost)
  x = share(@tracks(chain, :x), movement.x)
  y = share(@tracks(chain, :y), movement.y)
  moves = @moves_to(chain, x.offsets, y.offsets)
  @move_to(chain, x.offsets, y.offsets)
  Outcome {
    moves,
    consumed: Movement { x: movement.x - x.leftover, y: movement.y - y.leftover },
    leftover: Movement { x: x.leftover, y: y.leftover },
  }
}
