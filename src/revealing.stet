// Brings a rectangle into view.

part of tree

// How much of a rectangle can be brought into view.
pub type Visibility = whole | partial | hidden

// The moves that reveal a rectangle, and how much of it they show. The members that hold it come
// innermost first, and then the sheets that are lowered, in the order of the description.
pub data Plan { moves: List<Move>, visibility: Visibility }

// Works out how to bring a rectangle in the named member's content into view, and changes nothing.
// If it can't all be shown, the plan shows as much as can be. If none of it can, nothing moves. A
// sheet that covers one of its holders is lowered only if scrolling alone would show less, and
// never to below zero. What has to move goes to a stop, if one shows as much.
//
// The holders leave as much of the margin on both sides as fits, but no sheet is lowered for it. A
// rectangle that's already fully visible moves nothing, whatever its margin.
pub fn Tree.plan_reveal(self, name: Str, target: Rect, margin: Margin = Margin {}) -> Plan
    fails Problem {
  claim fails == not @positions.has(name)
  claim if succeeds {
    is_revealed(@nodes, followed(@nodes, result.moves), @positions[name], target, margin, result)
  }

  claim if succeeds and is_fully_visible(@nodes, @positions[name], target) {
    result.moves.is_empty() and result.visibility is :whole
  }

  chain = @chain(@position(name))
  aim = @aim(chain, target, margin) else return Plan { moves: [], visibility: :hidden }
  moves = @moves_for(chain, aim)
  proof moves_can_be_followed(@nodes, @positions, chain, aim, moves)
  proof aim_is_reported(@nodes, followed(@nodes, moves), chain, aim, moves)
  Plan { moves, visibility: aim.visibility }
}

// Makes the moves that `plan_reveal` would plan.
pub fn Tree.reveal(edit self, name: Str, target: Rect, margin: Margin = Margin {}) -> Plan
    fails Problem {
  claim fails == not (old @positions).has(name)
  claim if fails {
    identical(self, old self)
  } else {
    is_revealed(old @nodes, @nodes, @positions[name], target, margin, result)
  }

  claim if succeeds { result == (old self).plan_reveal(name, target, margin) }
  claim if succeeds and is_fully_visible(old @nodes, @positions[name], target) {
    result.moves.is_empty()
  }

  spec before = @nodes
  chain = @chain(@position(name))
  aim = @aim(chain, target, margin) else return Plan { moves: [], visibility: :hidden }
  moves = @moves_for(chain, aim)
  @lower(aim.covers)
  @move_to(chain, aim.xs, aim.ys)
  proof aim_is_reported(before, @nodes, chain, aim, moves)
  Plan { moves, visibility: aim.visibility }
}

// A margin changes neither what a rectangle is called, nor how much of it shows, nor where anything
// but its holders goes.
pub proof fn margin_does_no_harm(tree: Tree, name: Str, target: Rect, margin: Margin) {
  require tree.positions.has(name)
  claim differ_only_in_holders(
    tree.nodes,
    tree.positions[name],
    target,
    tree.plan_reveal(name, target),
    tree.plan_reveal(name, target, margin),
  )

  reveals_agree(
    tree.nodes,
    tree.positions[name],
    target,
    margin,
    tree.plan_reveal(name, target),
    tree.plan_reveal(name, target, margin),
  )
}

// The offsets to give a chain's nodes and the sheets that cover them, and how much of the target
// they show.
data Aim { xs: List<Pixels>, ys: List<Pixels>, covers: List<Cover>, visibility: Visibility }

// Returns none if the target is out of reach.
fn Tree.aim(self, chain: [Size], target: Rect, margin: Margin) -> Aim? {
  proved require is_chain(@nodes, chain)
  claim if result is some(aim) {
    are_in_range(@nodes, chain, aim.xs, aim.ys) and lists_covers(@nodes, chain, aim.covers)
  }

  claim if is_fully_visible(@nodes, chain[0], target) {
    result is some(aim) and aim.visibility is :whole and changes_nothing(@nodes, chain, aim)
  }

  claim if result is none {
    every other: List<Node> {
      if is_option(@nodes, other, chain[0]) { not is_seen(other, chain[0], target) }
    }
  }

  claim if result is some(aim) {
    every after: List<Node> {
      if is_aimed(@nodes, after, chain, aim) {
        is_seen(after, chain[0], target)
          and is_best_view(@nodes, after, chain[0], target)
          and moves_only_holders_and_covers(@nodes, after, chain[0])
          and dismisses_no_sheet(@nodes, after, chain[0])
          and is_least_lowering(@nodes, after, chain[0], target)
          and is_least_move(@nodes, after, chain[0], target, margin)
          and leaves_margin(@nodes, after, chain[0], target, margin)
          and aim.visibility is not :hidden
          and (aim.visibility is :whole) == is_fully_visible(after, chain[0], target)
      }
    }
  }

  (span_x, span_y) = (target.span(:x), target.span(:y))
  covers = try @covers_for(chain, span_y)
  (tracks_x, tracks_y) = (@tracks(chain, :x), @tracks_under(chain, covers))
  prove every other: List<Node> {
    if same_layout(@nodes, other) { agrees(tracks_x, other, chain, :x, span_x) }
  } by {
    tracks_agree(tracks_x, other, chain, :x, span_x)
  }

  spec whole_y = stretch_of(span_y)
  prove is_best_lowering(@nodes, chain[0], covers, whole_y, most_shown(tracks_y, 0, whole_y))

  // What's already fully visible mustn't move, so it gets no margin.
  is_bare = margin == Margin {}
    or (covers.all(cover => @nodes[cover.sheet].offset.y == cover.offset)
      and shows_all(tracks_x, span_x)
      and shows_all(tracks_y, span_y))
  prove is_bare == (margin == Margin {} or is_fully_visible(@nodes, chain[0], target)) by {
    prove tracks_x.map(track => track.offset) == offsets_of(@nodes, chain, :x)
    prove tracks_y.map(track => track.offset) == offsets_of(@nodes, chain, :y)
    prove if every cover in covers { @nodes[cover.sheet].offset.y == cover.offset } {
      agrees(tracks_y, @nodes, chain, :y, span_y)
    } by {
      covers_cut_alike(tracks_y, @nodes, @nodes, chain, covers)
    }
  }

  given = if is_bare { Margin {} } else { margin }
  x = try approach(tracks_x, span_x, given.x)
  y = try approach(tracks_y, span_y, given.y)
  prove every other: List<Node> {
    if is_option(@nodes, other, chain[0]) {
      width_shown(other, chain[0], target) <= x.shown
        and height_shown(other, chain[0], target) <= y.shown
    }
  }

  // What's fully visible is shown as well by the present offsets as by any, so they're kept.
  prove if is_fully_visible(@nodes, chain[0], target) {
    (every cover in covers { @nodes[cover.sheet].offset.y == cover.offset })
      and x.offsets == offsets_of(@nodes, chain, :x)
      and y.offsets == offsets_of(@nodes, chain, :y)
  }

  is_whole = x.shown == target.width and y.shown == target.height
  spec (width, height, goal_x, goal_y) = (x.shown, y.shown, x.goal, y.goal)
  aim = Aim {
    xs: x.offsets,
    ys: y.offsets,
    covers,
    visibility: if is_whole { :whole } else { :partial },
  }

  // What's claimed of the tracks and the covers is true of the members, once they have moved.
  prove every after: List<Node> {
    if is_aimed(@nodes, after, chain, aim) {
      width_shown(after, chain[0], target) == width
        and height_shown(after, chain[0], target) == height
        and is_best_view(@nodes, after, chain[0], target)
        and moves_only_holders_and_covers(@nodes, after, chain[0])
        and dismisses_no_sheet(@nodes, after, chain[0])
        and is_least_lowering(@nodes, after, chain[0], target)
        and is_least_move(@nodes, after, chain[0], target, margin)
        and leaves_margin(@nodes, after, chain[0], target, margin)
    }
  } by {
    covers_cut_alike(tracks_y, @nodes, after, chain, aim.covers)
    tracks_agree(tracks_y, after, chain, :y, span_y)
    prove offsets_of(after, chain, :x) == aim.xs and offsets_of(after, chain, :y) == aim.ys

    sheets_are_lowered_least(@nodes, after, chain, aim, target)
    holders_meet_goal(@nodes, after, chain, :x, tracks_x, span_x, given.x, goal_x, aim.xs)
    holders_meet_goal(@nodes, after, chain, :y, tracks_y, span_y, given.y, goal_y, aim.ys)
    prove if is_fully_visible(@nodes, chain[0], target) {
      is_least_move(@nodes, after, chain[0], target, margin)
    } by {
      staying_is_least(@nodes, after, chain[0], target, margin)
    }
  }

  aim
}

// Lists what would change if the aim's offsets were set.
fn Tree.moves_for(self, chain: [Size], aim: Aim) -> List<Move> {
  proved require are_in_range(@nodes, chain, aim.xs, aim.ys)
    and lists_covers(@nodes, chain, aim.covers)
  claim lists_aim(@nodes, chain, aim, result)
  claim has_holders_first(@nodes, chain[0], result)
  claim if changes_nothing(@nodes, chain, aim) { result.is_empty() }

  (scrolls, lowerings) = (@moves_to(chain, aim.xs, aim.ys), @lowerings(aim.covers))
  proof moves_can_be_joined(@nodes, @positions, chain, aim, scrolls, lowerings)
  scrolls + lowerings
}

// The terms that the claims use.

// All that's promised of a plan to reveal a target in the node at `innermost`. `after` is what its
// moves make of `before`.
spec fn is_revealed(
  before: [Node],
  after: [Node],
  innermost: Int,
  target: Rect,
  margin: Margin,
  plan: Plan,
) -> Bool {
  reports(before, after, plan.moves)
    and has_holders_first(before, innermost, plan.moves)
    and moves_only_holders_and_covers(before, after, innermost)
    and dismisses_no_sheet(before, after, innermost)
    and is_best_view(before, after, innermost, target)
    and is_least_lowering(before, after, innermost, target)
    and is_least_move(before, after, innermost, target, margin)
    and (plan.visibility is :hidden or leaves_margin(before, after, innermost, target, margin))
    and (plan.visibility is :whole) == is_fully_visible(after, innermost, target)
    and (plan.visibility is :hidden) == not is_seen(after, innermost, target)
    and if plan.visibility is :hidden { plan.moves.is_empty() }
}

// Whether the holders' moves come first, from the inside out, and then the rest as they were
// listed.
spec fn has_holders_first(nodes: [Node], innermost: Int, moves: [Move]) -> Bool {
  any count in 0..=moves.size { is_split_at(nodes, innermost, moves, count) }
}

spec fn is_split_at(nodes: [Node], innermost: Int, moves: [Move], count: Int) -> Bool {
  0 <= count <= moves.size
    and is_innermost_first(nodes, moves[..count])
    and is_in_listed_order(nodes, moves[count..])
    and every index, move in moves {
      every at, node in nodes {
        if node.member.name == move.member { encloses(nodes, at, innermost) == (index < count) }
      }
    }
}

// Nothing moves but the target's holders and the sheets that cover them, which only go down, and to
// zero or a higher stop if they have any.
spec fn moves_only_holders_and_covers(before: [Node], after: [Node], innermost: Int) -> Bool {
  before.size == after.size and every at in 0..before.size {
    (from, to) = (before[at].offset, after[at].offset)
    to == from
      or encloses(before, at, innermost)
      or (covers_holder(before, at, innermost)
        and to.x == from.x
        and to.y < from.y
        and can_lower_to(before[at], to.y))
  }
}

// No sheet that covers a holder is lowered to below zero, or at all if it's already below.
spec fn dismisses_no_sheet(before: [Node], after: [Node], innermost: Int) -> Bool {
  before.size == after.size and every sheet in 0..before.size {
    if covers_holder(before, sheet, innermost) {
      after[sheet].offset.y >= min(before[sheet].offset.y, 0)
    }
  }
}

// Whether `other` has offsets that count for a reveal in the node at `innermost`.
spec fn is_option(nodes: [Node], other: [Node], innermost: Int) -> Bool {
  same_layout(nodes, other) and dismisses_no_sheet(nodes, other, innermost)
}

// Whether the node at `sheet` covers the one at `innermost` or one of its ancestors.
spec fn covers_holder(nodes: [Node], sheet: Int, innermost: Int) -> Bool {
  any at in 0..nodes.size {
    encloses(nodes, at, innermost) and is_cover(nodes, sheet, at)
  }
}

// Whether the moves are just the changes that the aim would make.
spec fn lists_aim(nodes: [Node], chain: [Size], aim: Aim, moves: [Move]) -> Bool {
  are_in_range(nodes, chain, aim.xs, aim.ys)
    and lists_covers(nodes, chain, aim.covers)
    and (every move in moves {
      (any level, at in chain {
        is_change(move, nodes[at], Point { x: aim.xs[level], y: aim.ys[level] })
      })
        or any cover in aim.covers {
          is_change(move, nodes[cover.sheet], lowered(nodes[cover.sheet], cover))
        }
    })
    and (every level, at in chain {
      to = Point { x: aim.xs[level], y: aim.ys[level] }
      nodes[at].offset == to or any move in moves { is_change(move, nodes[at], to) }
    })
    and every cover in aim.covers {
      sheet = nodes[cover.sheet]
      sheet.offset.y == cover.offset
        or any move in moves { is_change(move, sheet, lowered(sheet, cover)) }
    }
}

// Whether the aim's offsets are those that the nodes already have.
spec fn changes_nothing(nodes: [Node], chain: [Size], aim: Aim) -> Bool {
  are_in_range(nodes, chain, aim.xs, aim.ys)
    and (every level, at in chain {
      nodes[at].offset == Point { x: aim.xs[level], y: aim.ys[level] }
    })
    and every cover in aim.covers {
      cover.sheet < nodes.size and nodes[cover.sheet].offset.y == cover.offset
    }
}

// Whether the aim's offsets have been set, and nothing else has changed.
spec fn is_aimed(before: [Node], after: [Node], chain: [Size], aim: Aim) -> Bool {
  are_in_range(before, chain, aim.xs, aim.ys)
    and same_layout(before, after)
    and (every level, at in chain {
      after[at].offset == Point { x: aim.xs[level], y: aim.ys[level] }
    })
    and (every cover in aim.covers {
      cover.sheet < after.size and after[cover.sheet].offset == lowered(before[cover.sheet], cover)
    })
    and every at in 0..after.size {
      after[at].offset == before[at].offset
        or chain.has(at)
        or any cover in aim.covers { cover.sheet == at }
    }
}

// Where a stretch of a node's content appears in its parent's, once the node's edges and the sheets
// that cover it have cut it.
spec fn through(nodes: [Node], at: Int, axis: Axis, part: Stretch) -> Stretch {
  node = nodes.get(at) else return part
  (frame, offset) = (node.member.frame, along(node.offset, axis))
  origin = if axis is :x { frame.x } else { frame.y }
  Stretch {
    start: max(origin + part.start - offset, near_edge(node.member, axis, offset)),
    end: min(origin + part.end - offset, far_edge(nodes, at, axis)),
  }
}

// Where a member starts showing at this offset, in its parent's content.
spec fn near_edge(member: Member, axis: Axis, offset: Int) -> Int {
  origin = if axis is :x { member.frame.x } else { member.frame.y }
  match member.kind {
    :pane => origin
    :header(bar) => if axis is :y { origin + bar } else { origin }
    :sheet => origin - offset
  }
}

// How much of a stretch of a node's content is on screen. It's negative if none of it is near.
spec fn length_shown(nodes: [Node], at: Int, axis: Axis, part: Stretch) -> Int {
  decreases max(at, 0)
  claim result <= part.end - part.start

  if not 0 <= at < nodes.size { return part.end - part.start }
  outer = through(nodes, at, axis, part)
  if nodes[at].parent is some(parent) and parent < at {
    length_shown(nodes, parent, axis, outer)
  } else {
    outer.end - outer.start
  }
}

spec fn width_shown(nodes: [Node], at: Int, target: Rect) -> Int {
  length_shown(nodes, at, :x, stretch_along(target, :x))
}

spec fn height_shown(nodes: [Node], at: Int, target: Rect) -> Int {
  length_shown(nodes, at, :y, stretch_along(target, :y))
}

spec fn is_fully_visible(nodes: [Node], at: Int, target: Rect) -> Bool {
  width_shown(nodes, at, target) == target.width
    and height_shown(nodes, at, target) == target.height
}

spec fn is_seen(nodes: [Node], at: Int, target: Rect) -> Bool {
  width_shown(nodes, at, target) >= min(target.width, 1)
    and height_shown(nodes, at, target) >= min(target.height, 1)
}

// No other offsets would show more of the target, short of dismissing a sheet.
spec fn is_best_view(before: [Node], after: [Node], at: Int, target: Rect) -> Bool {
  every other: List<Node> {
    if is_option(before, other, at) and is_seen(other, at, target) {
      width_shown(other, at, target) <= width_shown(after, at, target)
        and height_shown(other, at, target) <= height_shown(after, at, target)
    }
  }
}

// Any other offsets that show as much have each sheet that was lowered at least as low, or else
// between its stops and still lower than it was.
spec fn is_least_lowering(before: [Node], after: [Node], innermost: Int, target: Rect) -> Bool {
  before.size == after.size and every other: List<Node> {
    if is_option(before, other, innermost)
        and height_shown(other, innermost, target) >= height_shown(after, innermost, target) {
      every at, node in after {
        if node.offset.y < before[at].offset.y and not encloses(before, at, innermost) {
          is_least_descent(before[at], node.offset.y, other[at].offset.y)
        }
      }
    }
  }
}

// From the inside out, each holder stays if it can, or else goes to the nearest stop that will do,
// or else moves as little as it can, to show the target with as much of its margin as fits.
spec fn is_least_move(
  before: [Node],
  after: [Node],
  innermost: Int,
  target: Rect,
  margin: Margin,
) -> Bool {
  goal_x = goal_in(after, innermost, :x, stretch_along(target, :x), margin.x)
  goal_y = goal_in(after, innermost, :y, stretch_along(target, :y), margin.y)
  is_least_along(before, after, innermost, :x, goal_x)
    and is_least_along(before, after, innermost, :y, goal_y)
}

// Any other offsets that show as much, and that move the covering sheets and the members inside a
// node alike, suit that node no better.
spec fn is_least_along(
  before: [Node],
  after: [Node],
  innermost: Int,
  axis: Axis,
  target: Stretch,
) -> Bool {
  opaque

  before.size == after.size and every other: List<Node> {
    if same_layout(before, other)
        and (axis is :x or are_covered_alike(after, other, innermost))
        and length_shown(other, innermost, axis, target)
          >= length_shown(after, innermost, axis, target) {
      every at, node in before {
        if encloses(before, at, innermost) and are_alike_inside(after, other, at, innermost, axis) {
          prefers(node, after[at], other[at], axis)
        }
      }
    }
  }
}

// Whether each sheet that covers a holder is at the same height in both.
spec fn are_covered_alike(a: [Node], b: [Node], innermost: Int) -> Bool {
  a.size == b.size and every sheet in 0..a.size {
    if covers_holder(a, sheet, innermost) { a[sheet].offset.y == b[sheet].offset.y }
  }
}

// Whether the offsets are the same from the node at `innermost` out to, but not including, `outer`.
spec fn are_alike_inside(a: [Node], b: [Node], outer: Int, innermost: Int, axis: Axis) -> Bool {
  a.size == b.size and every at in 0..a.size {
    if at != outer and encloses(a, outer, at) and encloses(a, at, innermost) {
      along(a[at].offset, axis) == along(b[at].offset, axis)
    }
  }
}

spec fn prefers(from: Node, to: Node, rival: Node, axis: Axis) -> Bool {
  is_preferred(
    stops_along(from.member, axis),
    along(from.offset, axis),
    along(to.offset, axis),
    along(rival.offset, axis),
  )
}
