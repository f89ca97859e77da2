// Brings a rectangle into view.

part of tree

// How much of a rectangle can be brought into view.
pub type Visibility = whole | partial | hidden

// The moves that reveal a rectangle, and how much of it they show. The members that hold it come
// innermost first, and then the sheets that are lowered, in the order of the description.
pub data Plan { moves: List<Move>, visibility: Visibility }

// Works out how to bring a rectangle in the named member's content into view, and changes nothing.
// If it can't all be shown, the plan shows as much as can be. If none of it can, nothing moves. A
// sheet that covers one of its holders is lowered only if scrolling alone would show less, and
// never to below zero. What has to move goes to a stop, if one shows as much.
//
// The holders leave as much of the margin on both sides as fits, but no sheet is lowered for it. A
// rectangle that's already fully visible moves nothing, whatever its margin.
pub fn Tree.plan_reveal(self, name: Str, target: Rect, margin: Margin = Margin {}) -> Plan
    fails Problem {
  claim fails == not @positions.has(name)
  claim if succeeds {
    is_revealed(@nodes, followed(@nodes, result.moves), @positions[name], target, margin, result)
  }

  claim if succeeds and is_fully_visible(@nodes, @positions[name], target) {
    result.moves.is_empty() and result.visibility is :whole
  }

  aim = @aim(@position(name), target, margin) else return Plan { moves: [], visibility: :hidden }
  proof moves_can_be_followed(@nodes, @positions, aim.placement, aim.plan.moves)
  aim.plan
}

// Makes the moves that `plan_reveal` would plan.
pub fn Tree.reveal(edit self, name: Str, target: Rect, margin: Margin = Margin {}) -> Plan
    fails Problem {
  claim fails == not (old @positions).has(name)
  claim if fails {
    identical(self, old self)
  } else {
    is_revealed(old @nodes, @nodes, @positions[name], target, margin, result)
  }

  claim if succeeds { result == (old self).plan_reveal(name, target, margin) }
  claim if succeeds and is_fully_visible(old @nodes, @positions[name], target) {
    result.moves.is_empty()
  }

  aim = @aim(@position(name), target, margin) else return Plan { moves: [], visibility: :hidden }
  @move_to(aim.placement)
  aim.plan
}

// A margin changes neither what a rectangle is called, nor how much of it shows, nor where anything
// but its holders goes.
pub proof fn margin_does_no_harm(tree: Tree, name: Str, target: Rect, margin: Margin) {
  require tree.positions.has(name)
  claim differ_only_in_holders(
    tree.nodes,
    tree.positions[name],
    target,
    tree.plan_reveal(name, target),
    tree.plan_reveal(name, target, margin),
  )

  reveals_agree(
    tree.nodes,
    tree.positions[name],
    target,
    margin,
    tree.plan_reveal(name, target),
    tree.plan_reveal(name, target, margin),
  )
}

// Where a target's holders and the sheets that cover them go, and the answer that reports it.
data Aim { placement: Placement, plan: Plan }

// Returns none if the target is out of reach.
fn Tree.aim(self, innermost: Size, target: Rect, margin: Margin) -> Aim? {
  proved require innermost < @nodes.size
  claim if is_fully_visible(@nodes, innermost, target) {
    result is some(aim) and aim.plan.visibility is :whole and aim.plan.moves.is_empty()
  }

  claim if result is none {
    every other: List<Node> {
      if is_option(@nodes, other, innermost) { not is_seen(other, innermost, target) }
    }
  }

  claim if result is some(aim) {
    lists_changes(@nodes, aim.placement, aim.placement.positions.size, aim.plan.moves)
      and every after: List<Node> {
        if is_placed(@nodes, after, aim.placement) {
          is_revealed(@nodes, after, innermost, target, margin, aim.plan)
        }
      }
  }

  chain = @chain(innermost)
  (span_x, span_y) = (target.span(:x), target.span(:y))
  covers = try @covers_for(chain, span_y)
  (tracks_x, tracks_y) = (@tracks(chain, :x), @tracks_under(chain, covers))
  prove every other: List<Node> {
    if same_layout(@nodes, other) { agrees(tracks_x, other, chain, :x, span_x) }
  } by {
    tracks_agree(tracks_x, other, chain, :x, span_x)
  }

  spec whole_y = stretch_of(span_y)
  prove is_best_lowering(@nodes, chain[0], covers, whole_y, most_shown(tracks_y, 0, whole_y))

  // What's already fully visible mustn't move, so it gets no margin.
  is_bare = margin == Margin {}
    or (covers.all(cover => @nodes[cover.sheet].offset.y == cover.offset)
      and shows_all(tracks_x, span_x)
      and shows_all(tracks_y, span_y))
  prove is_bare == (margin == Margin {} or is_fully_visible(@nodes, chain[0], target)) by {
    prove tracks_x.map(track => track.offset) == offsets_of(@nodes, chain, :x)
    prove tracks_y.map(track => track.offset) == offsets_of(@nodes, chain, :y)
    prove if every cover in covers { @nodes[cover.sheet].offset.y == cover.offset } {
      agrees(tracks_y, @nodes, chain, :y, span_y)
    } by {
      covers_cut_alike(tracks_y, @nodes, @nodes, chain, covers)
    }
  }

  given = if is_bare { Margin {} } else { margin }
  x = try approach(tracks_x, span_x, given.x)
  y = try approach(tracks_y, span_y, given.y)
  prove every other: List<Node> {
    if is_option(@nodes, other, chain[0]) {
      width_shown(other, chain[0], target) <= x.shown
        and height_shown(other, chain[0], target) <= y.shown
    }
  }

  // What's fully visible is shown as well by the present offsets as by any, so they're kept.
  prove if is_fully_visible(@nodes, chain[0], target) {
    (every cover in covers { @nodes[cover.sheet].offset.y == cover.offset })
      and x.offsets == offsets_of(@nodes, chain, :x)
      and y.offsets == offsets_of(@nodes, chain, :y)
  }

  is_whole = x.shown == target.width and y.shown == target.height
  spec (width, height, goal_x, goal_y) = (x.shown, y.shown, x.goal, y.goal)
  holders = Placement { positions: chain, xs: x.offsets, ys: y.offsets }
  spec held = holders
  placement = @with_sheets(holders, covers)
  plan = Plan { moves: @moves_to(placement), visibility: if is_whole { :whole } else { :partial } }
  proof holders_move_first(@nodes, @positions, held, covers, placement, plan.moves)

  // What's claimed of the tracks and the covers is true of the members, once they have moved.
  prove every after: List<Node> {
    if is_placed(@nodes, after, placement) {
      is_revealed(@nodes, after, innermost, target, margin, plan)
    }
  } by {
    changes_are_reported(@nodes, after, placement, plan.moves)
    both_are_placed(@nodes, after, held, covers, placement)
    covers_cut_alike(tracks_y, @nodes, after, held.positions, covers)
    tracks_agree(tracks_y, after, held.positions, :y, span_y)
    prove width_shown(after, innermost, target) == width
      and height_shown(after, innermost, target) == height

    sheets_are_lowered_least(@nodes, after, held, covers, placement, target)
    holders_meet_goal(@nodes, after, held.positions, :x, tracks_x, span_x, given.x, goal_x, held.xs)
    holders_meet_goal(@nodes, after, held.positions, :y, tracks_y, span_y, given.y, goal_y, held.ys)
    prove if is_fully_visible(@nodes, innermost, target) {
      is_least_move(@nodes, after, innermost, target, margin)
    } by {
      staying_is_least(@nodes, after, innermost, target, margin)
    }
  }

  Aim { placement, plan }
}
