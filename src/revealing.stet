// Brings a rectangle into view.

part of tree

// How much of a rectangle can be brought into view.
pub type Visibility = whole | partial | hidden

// The moves that reveal a rectangle, and how much of it they show. The members that hold it come
// innermost first, and then the sheets that are lowered, in the order of the description.
pub data Plan { moves: List<Move>, visibility: Visibility }

// Works out how to bring a rectangle in the named member's content into view, and changes nothing.
// If it can't all be shown, the plan shows as much as can be. If none of it can, nothing moves. A
// sheet that covers one of its holders is lowered only if scrolling alone would show less, and
// never to below zero. What has to move goes to a stop, if one shows as much.
//
// The holders leave as much of the margin on both sides as fits, but no sheet is lowered for it. A
// rectangle that's already fully visible moves nothing, whatever its margin.
pub fn Tree.plan_reveal(self, name: Str, target: Rect, margin: Margin = Margin {}) -> Plan
    fails Problem {
  claim fails == not @positions.has(name)
  claim if succeeds {
    is_revealed(@nodes, followed(@nodes, result.moves), @positions[name], target, margin, result)
  }

  claim if succeeds and is_fully_visible(@nodes, @positions[name], target) {
    result.moves.is_empty() and result.visibility is :whole
  }

  aim = @aim(@position(name), target, margin) else return Plan { moves: [], visibility: :hidden }
  proof moves_can_be_followed(@nodes, @positions, aim.placement, aim.plan.moves)
  aim.plan
}

// Makes the moves that `plan_reveal` would plan.
pub fn Tree.reveal(edit self, name: Str, target: Rect, margin: Margin = Margin {}) -> Plan
    fails Problem {
  claim fails == not (old @positions).has(name)
  claim if fails {
    identical(self, old self)
  } else {
    is_revealed(old @nodes, @nodes, @positions[name], target, margin, result)
  }

  claim if succeeds { result == (old self).plan_reveal(name, target, margin) }
  claim if succeeds and is_fully_visible(old @nodes, @positions[name], target) {
    result.moves.is_empty()
  }

  aim = @aim(@position(name), target, margin) else return Plan { moves: [], visibility: :hidden }
  @move_to(aim.placement)
  aim.plan
}

// A margin changes neither what a rectangle is called, nor how much of it shows, nor where anything
// but its holders goes.
pub proof fn margin_does_no_harm(tree: Tree, name: Str, target: Rect, margin: Margin) {
  require tree.positions.has(name)
  claim differ_only_in_holders(
    tree.nodes,
    tree.positions[name],
    target,
    tree.plan_reveal(name, target),
    tree.plan_reveal(name, target, margin),
  )

  reveals_agree(
    tree.nodes,
    tree.positions[name],
    target,
    margin,
    tree.plan_reveal(name, target),
    tree.plan_reveal(name, target, margin),
  )
}

// Where a target's holders and the sheets that cover them go, and the answer that reports it.
data Aim { placement: Placement, plan: Plan }

// Works out a reveal in the node at `innermost`, and changes nothing. Returns none if the target is
// out of reach. Its steps are inline, since handing their records on would take about 8% longer.
fn Tree.aim(self, innermost: Size, target: Rect, margin: Margin) -> Aim? {
  proved require innermost < @nodes.size
  claim is_aim(@nodes, innermost, target, margin, result)

  chain = @chain(innermost)
  view = try @place_sheets(chain, target)
  given = @margin_for(chain, view, target, margin)
  aim = @move_holders(chain, view, target, given)
  proof margin_can_be_dropped(@nodes, innermost, target, margin, given, aim)
  aim
}

// The sheets that cover a chain, each at the offset that it's to have, and the chain's tracks as
// those sheets leave them.
data View { covers: List<Cover>, tracks_x: List<Track>, tracks_y: List<Track> }

// Chooses where the covering sheets go, which no margin has a say in. It may return none if the
// target is out of reach.
inline fn Tree.place_sheets(self, chain: [Size], target: Rect) -> View? {
  from self
  proved require is_chain(@nodes, chain)
  claim if result is some(view) {
    is_view(@nodes, chain, target, view)
  } else {
    is_out_of_reach(@nodes, chain[0], target)
  }

  covers = try @covers_for(chain, target.span(:y))
  tracks_y = @tracks_under(chain, covers)
  View { covers, tracks_x: @tracks(chain, :x), tracks_y }
}

// What's already fully visible mustn't move, so it gets no margin.
inline fn Tree.margin_for(self, chain: [Size], view: View, target: Rect, asked: Margin) -> Margin {
  proved require is_view(@nodes, chain, target, view)
  claim result == if is_fully_visible(@nodes, chain[0], target) { Margin {} } else { asked }

  // With none to withhold, there's no need to look.
  if asked == Margin {} { return asked }

  proof view_tells_what_is_visible(@nodes, chain, target, view)
  is_visible = view.covers.all(cover => @nodes[cover.sheet].offset.y == cover.offset)
    and shows_all(view.tracks_x, target.span(:x))
    and shows_all(view.tracks_y, target.span(:y))
  if is_visible { Margin {} } else { asked }
}

// Chooses where the holders go, to show the target with as much of the margin as fits. Returns none
// if it's out of reach.
inline fn Tree.move_holders(
  self,
  take chain: List<Size>,
  view: View,
  target: Rect,
  margin: Margin,
) -> Aim? {
  proved require is_view(@nodes, chain, target, view)
  proved require margin == Margin {} or not is_fully_visible(@nodes, chain[0], target)
  claim is_aim(@nodes, (old chain)[0], target, margin, result)

  proof nothing_beats_view(@nodes, chain, target, view)
  x = try approach(view.tracks_x, target.span(:x), margin.x)
  y = try approach(view.tracks_y, target.span(:y), margin.y)
  spec (on_x, on_y) = (x, y)

  is_whole = x.shown == target.width and y.shown == target.height
  holders = Placement { positions: chain, xs: x.offsets, ys: y.offsets }
  placement = @with_sheets(holders, view.covers)
  plan = Plan { moves: @moves_to(placement), visibility: if is_whole { :whole } else { :partial } }
  aim = Aim { placement, plan }
  proof approaches_reveal(@nodes, @positions, old chain, target, margin, view, on_x, on_y, aim)
  aim
}
