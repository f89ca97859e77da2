// The lemmas that the proofs of revealing.stet need.

part of tree

proof fn staying_is_least(
  before: [Node],
  after: [Node],
  innermost: Int,
  target: Rect,
  margin: Margin,
) {
  require before.size == after.size, every at, node in before { after[at].offset == node.offset }
  claim is_least_move(before, after, innermost, target, margin)
}

// Each plan shows as much as the other, and so lowers no sheet farther than the other does.
proof fn reveals_agree(
  nodes: [Node],
  innermost: Int,
  target: Rect,
  margin: Margin,
  bare: Plan,
  plan: Plan,
) {
  spec (a, b) = (followed(nodes, bare.moves), followed(nodes, plan.moves))

  require is_revealed(nodes, a, innermost, target, Margin {}, bare)
  require is_revealed(nodes, b, innermost, target, margin, plan)

  claim differ_only_in_holders(nodes, innermost, target, bare, plan)

  prove same_layout(a, b) and same_layout(b, a)

  // Neither view can be bettered, so one hides the target only if both do, and then nothing moves.
  prove is_seen(a, innermost, target) == is_seen(b, innermost, target)
  prove if not is_seen(a, innermost, target) { bare.moves == plan.moves }
}

// If the tracks meet their goal, so do their members.
proof fn holders_meet_goal(
  before: [Node],
  after: [Node],
  chain: [Size],
  axis: Axis,
  tracks: [Track],
  target: Span,
  margin: Length,
  goal: Span,
  offsets: [Pixels],
) {
  require describes(tracks, before, chain, axis), same_layout(before, after)
  require every level, at in chain { tracks[level].offset == along(before[at].offset, axis) }
  require has_far_edges(tracks, after, chain, axis), target.is_bounded()
  require offsets == offsets_of(after, chain, axis),
    meets_goal(tracks, target, margin, goal, offsets)

  spec whole = stretch_of(target)
  claim is_least_along(before, after, chain[0], axis, goal_in(after, chain[0], axis, whole, margin))
  claim has_margin(after, chain[0], axis, whole, margin)

  scope_agrees(tracks, after, chain, axis, 0)

  // The members have the same reach and room as the tracks, and so the same goal.
  prove goal_in(after, chain[0], axis, whole, margin) == stretch_of(goal)
  tracks_agree(tracks, after, chain, axis, goal)
  prove every other: List<Node> {
    if same_layout(after, other) and (axis is :x or are_covered_alike(after, other, chain[0])) {
      length_shown(other, chain[0], axis, stretch_of(goal))
          <= length_shown(after, chain[0], axis, stretch_of(goal))
        and every room in 0..=margin {
          if has_room(other, chain[0], axis, whole, room) {
            has_room(after, chain[0], axis, whole, room)
          }
        }
    }
  } by {
    same_sheets_cut_alike(tracks, after, other, chain, axis)
    tracks_agree(tracks, other, chain, axis, goal)
    goal_leaves_room(tracks, after, other, chain, axis, target, margin, goal)
  }

  holders_move_least(
    before,
    after,
    chain,
    axis,
    tracks,
    goal,
    offsets,
    shown_by(tracks, offsets, goal),
  )
}

// Any room that `other` leaves around the target is part of the goal, and all of that is shown.
proof fn goal_leaves_room(
  tracks: [Track],
  nodes: [Node],
  other: [Node],
  chain: [Size],
  axis: Axis,
  target: Span,
  margin: Length,
  goal: Span,
) {
  require describes(tracks, nodes, chain, axis), has_far_edges(tracks, nodes, chain, axis)
  require describes(tracks, other, chain, axis), has_far_edges(tracks, other, chain, axis)
  require target.is_bounded(),
    meets_goal(tracks, target, margin, goal, offsets_of(nodes, chain, axis))

  spec whole = stretch_of(target)
  claim every room in 0..=margin {
    if has_room(other, chain[0], axis, whole, room) { has_room(nodes, chain[0], axis, whole, room) }
  } by {
    spec wider = Span { start: target.start - room, end: target.end + room }
    tracks_agree(tracks, other, chain, axis, wider)
    tracks_agree(tracks, nodes, chain, axis, wider)
    goal_holds_what_fits(whole, margin, reach_of(tracks, 0), narrowest(tracks, 0), room)
    overlap_is_seen(tracks, offsets_of(nodes, chain, axis), goal, wider)
  }
}

// If the tracks choose their best offsets, so do their members.
proof fn holders_move_least(
  before: [Node],
  after: [Node],
  chain: [Size],
  axis: Axis,
  tracks: [Track],
  target: Span,
  offsets: [Pixels],
  shown: Int,
) {
  require describes(tracks, before, chain, axis), same_layout(before, after)
  require every level, at in chain { tracks[level].offset == along(before[at].offset, axis) }
  require offsets == offsets_of(after, chain, axis), shown == shown_by(tracks, offsets, target)
  require chooses_best(tracks, offsets, target, shown), has_far_edges(tracks, after, chain, axis)

  spec whole = stretch_of(target)
  claim is_least_along(before, after, chain[0], axis, whole)

  tracks_agree(tracks, after, chain, axis, target)
  chain_is_ancestry(before, chain, 0)
  prove every other: List<Node> {
    if same_layout(before, other)
        and (axis is :x or are_covered_alike(after, other, chain[0]))
        and length_shown(other, chain[0], axis, whole) >= shown {
      every at in chain {
        if are_alike_inside(after, other, at, chain[0], axis) {
          prefers(before[at], after[at], other[at], axis)
        }
      }
    }
  } by {
    chain_is_ancestry(after, chain, 0)
    prove has_far_edges(tracks, other, chain, axis)
    tracks_agree(tracks, other, chain, axis, target)
    spec others = offsets_of(other, chain, axis)
    prove are_allowed(tracks, others)
    prove every level, at in chain {
      if are_alike_inside(after, other, at, chain[0], axis) { others[..level] == offsets[..level] }
    } by {
      prove every inner in 0..level { others[inner] == offsets[inner] } by {
        chain_is_ancestry(after, chain, inner)
      }
    }
  }
}
