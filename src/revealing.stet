// Brings a rectangle into view.

part of tree

// How much of a rectangle can be brought into view.
pub type Visibility = whole | partial | hidden

// The moves that reveal a rectangle, innermost first, and how much of it they show.
pub data Plan { moves: List<Move>, visibility: Visibility }

// Works out how to bring a rectangle in the named member's content into view, and changes nothing.
// If it can't all be shown, the plan shows as much as can be. If none of it can, nothing moves.
pub fn Tree.plan_reveal(self, name: Str, target: Rect) -> Plan fails Problem {
  chain = @chain(@position(name))
  x = approach(@tracks(chain, :x), target.span(:x))
    else return Plan { moves: [], visibility: :hidden }
  y = approach(@tracks(chain, :y), target.span(:y))
    else return Plan { moves: [], visibility: :hidden }
  is_whole = x.shown == target.width and y.shown == target.height
  Plan {
    moves: @moves_to(chain, x.offsets, y.offsets),
    visibility: if is_whole { :whole } else { :partial },
  }
}

// Makes the moves that `plan_reveal` would plan.
pub fn Tree.reveal(edit self, name: Str, target: Rect) -> Plan fails Problem {
  plan = @plan_reveal(name, target)
  for move in plan.moves { @set_offset(move.member, move.to) }
  plan
}
