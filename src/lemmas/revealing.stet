// The lemmas that the proofs of revealing.stet need.

part of tree

// The target is fully visible just if no sheet is to be lowered, and the tracks show all of it.
proof fn view_tells_what_is_visible(nodes: [Node], chain: [Size], target: Rect, view: View) {
  require is_view(nodes, chain, target, view)

  spec (covers, tracks_x, tracks_y) = (view.covers, view.tracks_x, view.tracks_y)
  spec (xs, ys) = (tracks_x.map(track => track.offset), tracks_y.map(track => track.offset))
  spec sheets_stay = every cover in covers { nodes[cover.sheet].offset.y == cover.offset }
  claim is_fully_visible(nodes, chain[0], target)
    == (sheets_stay
      and shown_by(tracks_x, xs, target.span(:x)) == target.width
      and shown_by(tracks_y, ys, target.span(:y)) == target.height)

  prove xs == offsets_of(nodes, chain, :x) and ys == offsets_of(nodes, chain, :y)
  tracks_agree(tracks_x, nodes, chain, :x, target.span(:x))
  prove if sheets_stay { agrees(tracks_y, nodes, chain, :y, target.span(:y)) } by {
    covers_cut_alike(tracks_y, nodes, nodes, chain, covers)
  }
}

// No offsets show more of the target than the view's tracks can.
proof fn nothing_beats_view(nodes: [Node], chain: [Size], target: Rect, view: View) {
  require is_view(nodes, chain, target, view)
  claim every other: List<Node> {
    if is_option(nodes, other, chain[0]) {
      width_shown(other, chain[0], target)
          <= most_shown(view.tracks_x, 0, stretch_along(target, :x))
        and height_shown(other, chain[0], target)
          <= most_shown(view.tracks_y, 0, stretch_along(target, :y))
    }
  } by {
    tracks_agree(view.tracks_x, other, chain, :x, target.span(:x))
  }
}

// What's claimed of the tracks and the covers is true of the members, once they have moved.
proof fn approaches_reveal(
  nodes: [Node],
  by_name: Map<Text, Size>,
  chain: List<Size>,
  target: Rect,
  margin: Margin,
  view: View,
  x: Approach,
  y: Approach,
  aim: Aim,
) {
  spec (covers, tracks_x, tracks_y) = (view.covers, view.tracks_x, view.tracks_y)
  spec (placement, plan) = (aim.placement, aim.plan)
  spec holders = Placement { positions: chain, xs: x.offsets, ys: y.offsets }
  spec (span_x, span_y) = (target.span(:x), target.span(:y))

  require is_indexed(nodes, by_name), is_view(nodes, chain, target, view)
  require margin == Margin {} or not is_fully_visible(nodes, chain[0], target)
  require is_approach(tracks_x, span_x, margin.x, x), x.shown >= min(target.width, 1)
  require is_approach(tracks_y, span_y, margin.y, y), y.shown >= min(target.height, 1)
  require adds_sheets(nodes, holders, covers, placement)
  require lists_changes(nodes, placement, placement.positions.size, plan.moves)
  require plan.visibility
    == if x.shown == target.width and y.shown == target.height { :whole } else { :partial }

  claim is_aim(nodes, chain[0], target, margin, aim)

  // What's fully visible is shown as well by the present offsets as by any, so they're kept.
  prove if is_fully_visible(nodes, chain[0], target) { plan.moves.is_empty() } by {
    view_tells_what_is_visible(nodes, chain, target, view)
    prove every index, at in placement.positions {
      nodes[at].offset == Point { x: placement.xs[index], y: placement.ys[index] }
    }
  }

  holders_move_first(nodes, by_name, holders, covers, placement, plan.moves)
  nothing_beats_view(nodes, chain, target, view)
  prove every after: List<Node> {
    if is_placed(nodes, after, placement) {
      is_revealed(nodes, after, chain[0], target, margin, plan)
    }
  } by {
    changes_are_reported(nodes, after, placement, plan.moves)
    both_are_placed(nodes, after, holders, covers, placement)
    covers_cut_alike(tracks_y, nodes, after, chain, covers)
    tracks_agree(tracks_x, after, chain, :x, span_x)
    tracks_agree(tracks_y, after, chain, :y, span_y)

    // The members show just what their tracks were found to.
    prove width_shown(after, chain[0], target) == x.shown
      and height_shown(after, chain[0], target) == y.shown

    sheets_are_lowered_least(nodes, after, holders, covers, placement, target)
    holders_meet_goal(nodes, after, chain, :x, tracks_x, span_x, margin.x, x.goal, x.offsets)
    holders_meet_goal(nodes, after, chain, :y, tracks_y, span_y, margin.y, y.goal, y.offsets)
  }
}

// What's fully visible stays where it is, which is the least move for any margin.
proof fn margin_can_be_dropped(
  nodes: [Node],
  innermost: Int,
  target: Rect,
  asked: Margin,
  given: Margin,
  aim: Aim?,
) {
  require is_aim(nodes, innermost, target, given, aim)
  require given == asked or is_fully_visible(nodes, innermost, target)
  claim is_aim(nodes, innermost, target, asked, aim)
}

// Each plan shows as much as the other, and so lowers no sheet farther than the other does.
proof fn reveals_agree(
  nodes: [Node],
  innermost: Int,
  target: Rect,
  margin: Margin,
  bare: Plan,
  plan: Plan,
) {
  spec (a, b) = (followed(nodes, bare.moves), followed(nodes, plan.moves))

  require is_revealed(nodes, a, innermost, target, Margin {}, bare)
  require is_revealed(nodes, b, innermost, target, margin, plan)

  claim differ_only_in_holders(nodes, innermost, target, bare, plan)

  prove same_layout(a, b) and same_layout(b, a)

  // Neither view can be bettered, so one hides the target only if both do, and then nothing moves.
  prove is_seen(a, innermost, target) == is_seen(b, innermost, target)
  prove if not is_seen(a, innermost, target) { bare.moves == plan.moves }
}

// If the tracks meet their goal, so do their members.
proof fn holders_meet_goal(
  before: [Node],
  after: [Node],
  chain: [Size],
  axis: Axis,
  tracks: [Track],
  target: Span,
  margin: Length,
  goal: Span,
  offsets: [Pixels],
) {
  require describes(tracks, before, chain, axis), same_layout(before, after)
  require every level, at in chain { tracks[level].offset == along(before[at].offset, axis) }
  require has_far_edges(tracks, after, chain, axis), target.is_bounded()
  require offsets == offsets_of(after, chain, axis),
    meets_goal(tracks, target, margin, goal, offsets)

  spec whole = stretch_of(target)
  claim is_least_along(before, after, chain[0], axis, goal_in(after, chain[0], axis, whole, margin))
  claim has_margin(after, chain[0], axis, whole, margin)

  scope_agrees(tracks, after, chain, axis, 0)

  // The members have the same reach and room as the tracks, and so the same goal.
  prove goal_in(after, chain[0], axis, whole, margin) == stretch_of(goal)
  tracks_agree(tracks, after, chain, axis, goal)
  prove every other: List<Node> {
    if same_layout(after, other) and (axis is :x or are_covered_alike(after, other, chain[0])) {
      length_shown(other, chain[0], axis, stretch_of(goal))
          <= length_shown(after, chain[0], axis, stretch_of(goal))
        and every room in 0..=margin {
          if has_room(other, chain[0], axis, whole, room) {
            has_room(after, chain[0], axis, whole, room)
          }
        }
    }
  } by {
    same_sheets_cut_alike(tracks, after, other, chain, axis)
    tracks_agree(tracks, other, chain, axis, goal)
    goal_leaves_room(tracks, after, other, chain, axis, target, margin, goal)
  }

  holders_move_least(
    before,
    after,
    chain,
    axis,
    tracks,
    goal,
    offsets,
    shown_by(tracks, offsets, goal),
  )
}

// Any room that `other` leaves around the target is part of the goal, and all of that is shown.
proof fn goal_leaves_room(
  tracks: [Track],
  nodes: [Node],
  other: [Node],
  chain: [Size],
  axis: Axis,
  target: Span,
  margin: Length,
  goal: Span,
) {
  require describes(tracks, nodes, chain, axis), has_far_edges(tracks, nodes, chain, axis)
  require describes(tracks, other, chain, axis), has_far_edges(tracks, other, chain, axis)
  require target.is_bounded(),
    meets_goal(tracks, target, margin, goal, offsets_of(nodes, chain, axis))

  spec whole = stretch_of(target)
  claim every room in 0..=margin {
    if has_room(other, chain[0], axis, whole, room) { has_room(nodes, chain[0], axis, whole, room) }
  } by {
    spec wider = Span { start: target.start - room, end: target.end + room }
    tracks_agree(tracks, other, chain, axis, wider)
    tracks_agree(tracks, nodes, chain, axis, wider)
    goal_holds_what_fits(whole, margin, reach_of(tracks, 0), narrowest(tracks, 0), room)
    overlap_is_seen(tracks, offsets_of(nodes, chain, axis), goal, wider)
  }
}

// If the tracks choose their best offsets, so do their members.
proof fn holders_move_least(
  before: [Node],
  after: [Node],
  chain: [Size],
  axis: Axis,
  tracks: [Track],
  target: Span,
  offsets: [Pixels],
  shown: Int,
) {
  require describes(tracks, before, chain, axis), same_layout(before, after)
  require every level, at in chain { tracks[level].offset == along(before[at].offset, axis) }
  require offsets == offsets_of(after, chain, axis), shown == shown_by(tracks, offsets, target)
  require chooses_best(tracks, offsets, target, shown), has_far_edges(tracks, after, chain, axis)

  spec whole = stretch_of(target)
  claim is_least_along(before, after, chain[0], axis, whole)

  tracks_agree(tracks, after, chain, axis, target)
  chain_is_ancestry(before, chain, 0)
  prove every other: List<Node> {
    if same_layout(before, other)
        and (axis is :x or are_covered_alike(after, other, chain[0]))
        and length_shown(other, chain[0], axis, whole) >= shown {
      every at in chain {
        if are_alike_inside(after, other, at, chain[0], axis) {
          prefers(before[at], after[at], other[at], axis)
        }
      }
    }
  } by {
    chain_is_ancestry(after, chain, 0)
    prove has_far_edges(tracks, other, chain, axis)
    tracks_agree(tracks, other, chain, axis, target)
    spec others = offsets_of(other, chain, axis)
    prove are_allowed(tracks, others)
    prove every level, at in chain {
      if are_alike_inside(after, other, at, chain[0], axis) { others[..level] == offsets[..level] }
    } by {
      prove every inner in 0..level { others[inner] == offsets[inner] } by {
        chain_is_ancestry(after, chain, inner)
      }
    }
  }
}
