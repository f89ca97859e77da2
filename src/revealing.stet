// Brings a rectangle into view.

part of tree

// How much of a rectangle can be brought into view.
pub type Visibility = whole | partial | hidden

// The moves that reveal a rectangle, and how much of it they show. The members that hold it come
// innermost first, and then the sheets that are lowered, in the order of the description.
pub data Plan { moves: List<Move>, visibility: Visibility }

// Works out how to bring a rectangle in the named member's content into view, and changes nothing.
// If it can't all be shown, the plan shows as much as can be. If none of it can, nothing moves. A
// sheet that covers one of its holders is lowered only if scrolling alone would show less.
pub fn Tree.plan_reveal(self, name: Str, target: Rect) -> Plan fails Problem {
  claim fails == not @positions.has(name)
  claim if succeeds {
    is_revealed(@nodes, followed(@nodes, result.moves), @positions[name], target, result)
  }

  claim if succeeds and is_fully_visible(@nodes, @positions[name], target) {
    result.moves.is_empty() and result.visibility is :whole
  }

  chain = @chain(@position(name))
  aim = @aim(chain, target) else return Plan { moves: [], visibility: :hidden }
  moves = @moves_to(chain, aim.xs, aim.ys) + @lowerings(aim.covers)
  spec after = followed(@nodes, moves)
  proof changes_can_be_followed(@nodes, @positions, chain, aim.xs, aim.ys, moves)
  proof changes_are_reported(@nodes, after, chain, aim.xs, aim.ys, moves)
  proof chain_is_ancestry(@nodes, chain, 0)
  Plan { moves, visibility: aim.visibility }
}

// Makes the moves that `plan_reveal` would plan.
pub fn Tree.reveal(edit self, name: Str, target: Rect) -> Plan fails Problem {
  claim fails == not (old @positions).has(name)
  claim if fails {
    identical(self, old self)
  } else {
    is_revealed(old @nodes, @nodes, @positions[name], target, result)
  }

  claim if succeeds { result == (old self).plan_reveal(name, target) }
  claim if succeeds and is_fully_visible(old @nodes, @positions[name], target) {
    result.moves.is_empty()
  }

  spec before = @nodes
  chain = @chain(@position(name))
  aim = @aim(chain, target) else return Plan { moves: [], visibility: :hidden }
  moves = @moves_to(chain, aim.xs, aim.ys) + @lowerings(aim.covers)
  @lower(aim.covers)
  @move_to(chain, aim.xs, aim.ys)
  proof changes_are_reported(before, @nodes, chain, aim.xs, aim.ys, moves)
  proof chain_is_ancestry(before, chain, 0)
  Plan { moves, visibility: aim.visibility }
}

// The offsets to give a chain's nodes and the sheets that cover them, and how much of the target
// they show.
data Aim { xs: List<Pixels>, ys: List<Pixels>, covers: List<Cover>, visibility: Visibility }

// Returns none if the target is out of reach.
fn Tree.aim(self, chain: [Size], target: Rect) -> Aim? {
  proved require is_chain(@nodes, chain)
  claim if result is some(aim) { fits(@nodes, chain, aim.xs, aim.ys) }
  claim if is_fully_visible(@nodes, chain[0], target) {
    result is some(aim) and aim.visibility is :whole and every level, at in chain {
      @nodes[at].offset == Point { x: aim.xs[level], y: aim.ys[level] }
    }
  }

  claim if result is none {
    every other: List<Node> {
      if same_layout(@nodes, other) { not is_seen(other, chain[0], target) }
    }
  }

  claim if result is some(aim) {
    every after: List<Node> {
      if is_moved(@nodes, after, chain, aim.xs, aim.ys) {
        is_seen(after, chain[0], target)
          and is_best_view(after, chain[0], target)
          and is_least_move(@nodes, after, chain[0], target)
          and aim.visibility is not :hidden
          and (aim.visibility is :whole) == is_fully_visible(after, chain[0], target)
      }
    }
  }

  (span_x, span_y) = (target.span(:x), target.span(:y))
  covers = try @covers_for(chain, span_y)
  (tracks_x, tracks_y) = (@tracks(chain, :x), @tracks_under(chain, covers))
  prove every other: List<Node> {
    if same_layout(@nodes, other) {
      agrees(tracks_x, other, chain, :x, span_x) and agrees(tracks_y, other, chain, :y, span_y)
    }
  } by {
    if same_layout(@nodes, other) {
      // Whatever the offsets, each axis's tracks show just what the members do.
      tracks_agree(tracks_x, other, chain, :x, span_x)

      // The same goes for y.
      tracks_agree(tracks_y, other, chain, :y, span_y)
    }
  }

  x = try approach(tracks_x, span_x)
  y = try approach(tracks_y, span_y)
  prove every after: List<Node> {
    if is_moved(@nodes, after, chain, x.offsets, y.offsets) {
      is_least_move(@nodes, after, chain[0], target)
    }
  } by {
    least_carries_over(@nodes, after, chain, :x, tracks_x, span_x, x.offsets, x.shown)
    least_carries_over(@nodes, after, chain, :y, tracks_y, span_y, y.offsets, y.shown)
  }

  is_whole = x.shown == target.width and y.shown == target.height
  Aim { xs: x.offsets, ys: y.offsets, covers, visibility: if is_whole { :whole } else { :partial } }
}

// The terms that the claims use.

// All that's promised of a plan to reveal a target in the node at `innermost`. `after` is what its
// moves make of `before`.
spec fn is_revealed(
  before: [Node],
  after: [Node],
  innermost: Int,
  target: Rect,
  plan: Plan,
) -> Bool {
  reports(before, after, plan.moves)
    and moves_only_around(before, after, innermost)
    and is_best_view(after, innermost, target)
    and is_least_move(before, after, innermost, target)
    and (plan.visibility is :whole) == is_fully_visible(after, innermost, target)
    and (plan.visibility is :hidden) == not is_seen(after, innermost, target)
    and if plan.visibility is :hidden { plan.moves.is_empty() }
}

// Where a stretch of a node's content appears in its parent's, once the node's edges and the sheets
// that cover it have cut it.
spec fn through(nodes: [Node], at: Int, axis: Axis, part: Stretch) -> Stretch {
  node = nodes.get(at) else return part
  (frame, offset) = (node.member.frame, along(node.offset, axis))
  origin = if axis is :x { frame.x } else { frame.y }
  near_edge = match node.member.kind {
    :pane => origin
    :header(bar) => if axis is :y { origin + bar } else { origin }
    :sheet => origin - offset
  }

  Stretch {
    start: max(origin + part.start - offset, near_edge),
    end: min(origin + part.end - offset, far_edge(nodes, at, axis)),
  }
}

// How much of a stretch of a node's content is on screen. It's negative if none of it is near.
spec fn length_shown(nodes: [Node], at: Int, axis: Axis, part: Stretch) -> Int {
  decreases max(at, 0)
  claim result <= part.end - part.start

  if not 0 <= at < nodes.size { return part.end - part.start }
  outer = through(nodes, at, axis, part)
  if nodes[at].parent is some(parent) and parent < at {
    length_shown(nodes, parent, axis, outer)
  } else {
    outer.end - outer.start
  }
}

spec fn width_shown(nodes: [Node], at: Int, target: Rect) -> Int {
  length_shown(nodes, at, :x, Stretch { start: target.x, end: target.x + target.width })
}

spec fn height_shown(nodes: [Node], at: Int, target: Rect) -> Int {
  length_shown(nodes, at, :y, Stretch { start: target.y, end: target.y + target.height })
}

spec fn is_fully_visible(nodes: [Node], at: Int, target: Rect) -> Bool {
  width_shown(nodes, at, target) == target.width
    and height_shown(nodes, at, target) == target.height
}

spec fn is_seen(nodes: [Node], at: Int, target: Rect) -> Bool {
  width_shown(nodes, at, target) >= min(target.width, 1)
    and height_shown(nodes, at, target) >= min(target.height, 1)
}

// No other offsets would show more of the target.
spec fn is_best_view(nodes: [Node], at: Int, target: Rect) -> Bool {
  every other: List<Node> {
    if same_layout(nodes, other) and is_seen(other, at, target) {
      width_shown(other, at, target) <= width_shown(nodes, at, target)
        and height_shown(other, at, target) <= height_shown(nodes, at, target)
    }
  }
}

// From the inside out, each member moves as little as it can.
spec fn is_least_move(before: [Node], after: [Node], innermost: Int, target: Rect) -> Bool {
  is_least_along(before, after, innermost, :x, Stretch {
    start: target.x,
    end: target.x + target.width,
  })
    and is_least_along(before, after, innermost, :y, Stretch {
      start: target.y,
      end: target.y + target.height,
    })
}

// Any other offsets that show as much, and that move the members inside a node alike, move that
// node at least as far.
spec fn is_least_along(
  before: [Node],
  after: [Node],
  innermost: Int,
  axis: Axis,
  target: Stretch,
) -> Bool {
  before.size == after.size and every other: List<Node> {
    if same_layout(before, other)
        and length_shown(other, innermost, axis, target)
          >= length_shown(after, innermost, axis, target) {
      every at, node in before {
        if encloses(before, at, innermost) and are_alike_inside(after, other, at, innermost, axis) {
          distance(node, after[at], axis) <= distance(node, other[at], axis)
        }
      }
    }
  }
}

// Whether the offsets are the same from the node at `innermost` out to, but not including, `outer`.
spec fn are_alike_inside(a: [Node], b: [Node], outer: Int, innermost: Int, axis: Axis) -> Bool {
  a.size == b.size and every at in 0..a.size {
    if at != outer and encloses(a, outer, at) and encloses(a, at, innermost) {
      along(a[at].offset, axis) == along(b[at].offset, axis)
    }
  }
}

spec fn distance(from: Node, to: Node, axis: Axis) -> Int {
  (along(to.offset, axis) - along(from.offset, axis)).abs()
}
