// The steps that the tree's proofs need. No caller relies on these.

part of tree

proof fn changes_are_reported(
  before: [Node],
  after: [Node],
  chain: [Size],
  xs: [Pixels],
  ys: [Pixels],
  moves: [Move],
) {
  require is_moved(before, after, chain, xs, ys),
    lists_changes(before, chain, xs, ys, chain.size, moves)
  claim reports(before, after, moves)
}

// `scrolls` are the moves of the chain's nodes, and `lowerings` those of the sheets.
proof fn moves_can_be_joined(
  nodes: [Node],
  positions: Map<Text, Size>,
  chain: [Size],
  aim: Aim,
  scrolls: [Move],
  lowerings: [Move],
) {
  require is_indexed(nodes, positions), lists_covers(nodes, chain, aim.covers)
  require lists_changes(nodes, chain, aim.xs, aim.ys, chain.size, scrolls)
  require lists_lowerings(nodes, aim.covers, lowerings)

  spec moves = scrolls + lowerings
  claim lists_aim(nodes, chain, aim, moves)
  claim has_holders_first(nodes, chain[0], moves)

  covers_are_apart(nodes, chain, aim.covers)
  chain_is_ancestry(nodes, chain, 0)
  prove is_split_at(nodes, chain[0], moves, scrolls.size)
}

proof fn moves_can_be_followed(
  nodes: [Node],
  positions: Map<Text, Size>,
  chain: [Size],
  aim: Aim,
  moves: [Move],
) {
  require is_indexed(nodes, positions), lists_aim(nodes, chain, aim, moves)
  claim is_aimed(nodes, followed(nodes, moves), chain, aim)

  covers_are_apart(nodes, chain, aim.covers)
  prove every level, at in chain {
    every move in moves {
      if move.member == nodes[at].member.name {
        move.to == Point { x: aim.xs[level], y: aim.ys[level] }
      }
    }
  }

  prove every cover in aim.covers {
    every move in moves {
      if move.member == nodes[cover.sheet].member.name {
        move.to == lowered(nodes[cover.sheet], cover)
      }
    }
  }

  prove every level, at in chain {
    with_move(nodes[at], moves).offset == Point { x: aim.xs[level], y: aim.ys[level] }
  }

  prove every at, node in nodes {
    with_move(node, moves).offset == node.offset
      or chain.has(at)
      or any cover in aim.covers { cover.sheet == at }
  }
}

proof fn aim_is_reported(before: [Node], after: [Node], chain: [Size], aim: Aim, moves: [Move]) {
  require lists_aim(before, chain, aim, moves), is_aimed(before, after, chain, aim)
  claim reports(before, after, moves)
}

// What's claimed of the covers is true of the sheets.
proof fn sheets_are_lowered_least(
  before: [Node],
  after: [Node],
  chain: [Size],
  aim: Aim,
  target: Rect,
) {
  require is_aimed(before, after, chain, aim), lists_covers(before, chain, aim.covers)
  require every cover in aim.covers { is_descent(before[cover.sheet], cover.offset) }
  require is_best_lowering(
    before,
    chain[0],
    aim.covers,
    stretch_along(target, :y),
    height_shown(after, chain[0], target),
  )
  claim moves_only_holders_and_covers(before, after, chain[0])
  claim dismisses_no_sheet(before, after, chain[0])
  claim is_least_lowering(before, after, chain[0], target)

  chain_is_ancestry(before, chain, 0)
}

proof fn chain_is_ancestry(nodes: [Node], chain: [Size], level: Int) {
  require is_chain(nodes, chain), 0 <= level < chain.size
  decreases chain.size - level
  claim every at in 0..nodes.size {
    encloses(nodes, at, chain[level]) == any outer in level..chain.size { chain[outer] == at }
  }

  if level + 1 < chain.size { chain_is_ancestry(nodes, chain, level + 1) }
}

// What `share` claims of the tracks is true of their members.
proof fn nodes_take_shares(
  before: [Node],
  after: [Node],
  chain: [Size],
  axis: Axis,
  tracks: [Track],
  amount: Int,
  shares: Shares,
) {
  require describes(tracks, before, chain, axis), same_layout(before, after)
  require is_shared(tracks, amount, shares)
  require every level, at in chain {
    tracks[level].offset == along(before[at].offset, axis)
      and shares.offsets[level] == along(after[at].offset, axis)
  }

  claim takes_shares(before, after, chain[0], axis, amount, shares.leftover)
  claim takes_turns(before, after, chain[0], axis, amount)

  chain_is_ancestry(before, chain, 0)
  prove every level in 0..chain.size {
    every at in 0..before.size {
      encloses(before, at, chain[level]) == any outer in level..chain.size { chain[outer] == at }
    }
  } by {
    chain_is_ancestry(before, chain, level)
  }
}

// What's claimed of a course is true of the nodes, once they have moved.
proof fn nodes_land(before: [Node], after: [Node], chain: [Size], throw: Movement, course: Course) {
  require is_course(before, chain, throw, course),
    is_moved(before, after, chain, course.xs, course.ys)
  claim is_landed(before, after, chain[0], throw, course.landing)
  claim is_at_rest(after, chain[0])

  changes_are_reported(before, after, chain, course.xs, course.ys, course.landing.moves)
  chain_is_ancestry(before, chain, 0)
  chain_is_ancestry(after, chain, 0)
  prove offsets_of(after, chain, :x) == course.xs and offsets_of(after, chain, :y) == course.ys
}

proof fn tracks_agree(tracks: [Track], nodes: [Node], chain: [Size], axis: Axis, target: Span) {
  require describes(tracks, nodes, chain, axis), has_far_edges(tracks, nodes, chain, axis)
  claim agrees(tracks, nodes, chain, axis, target)

  tracks_agree_from(tracks, nodes, chain, axis, target, 0)
  no_offsets_show_more(tracks, offsets_of(nodes, chain, axis), target, 0)
}

proof fn tracks_agree_from(
  tracks: [Track],
  nodes: [Node],
  chain: [Size],
  axis: Axis,
  target: Span,
  level: Int,
) {
  require describes(tracks, nodes, chain, axis), has_far_edges(tracks, nodes, chain, axis)
  require 0 <= level < chain.size
  decreases chain.size - level

  spec offsets = offsets_of(nodes, chain, axis)
  claim length_shown(nodes, chain[level], axis, seen(tracks, offsets[..level], target))
    == shown_by(tracks, offsets, target)

  // A track cuts off just what its member's edges do.
  prove seen(tracks, offsets[..level + 1], target)
    == through(nodes, chain[level], axis, seen(tracks, offsets[..level], target))
  if level + 1 < chain.size {
    tracks_agree_from(tracks, nodes, chain, axis, target, level + 1)
  }
}

proof fn staying_is_least(
  before: [Node],
  after: [Node],
  innermost: Int,
  target: Rect,
  margin: Margin,
) {
  require before.size == after.size, every at, node in before { after[at].offset == node.offset }
  claim is_least_move(before, after, innermost, target, margin)
}

// Each plan shows as much as the other, and so lowers no sheet farther than the other does.
proof fn reveals_agree(
  nodes: [Node],
  innermost: Int,
  target: Rect,
  margin: Margin,
  bare: Plan,
  plan: Plan,
) {
  spec (a, b) = (followed(nodes, bare.moves), followed(nodes, plan.moves))

  require is_revealed(nodes, a, innermost, target, Margin {}, bare)
  require is_revealed(nodes, b, innermost, target, margin, plan)

  claim differ_only_in_holders(nodes, innermost, target, bare, plan)

  prove same_layout(a, b) and same_layout(b, a)

  // Neither view can be bettered, so one hides the target only if both do, and then nothing moves.
  prove is_seen(a, innermost, target) == is_seen(b, innermost, target)
  prove if not is_seen(a, innermost, target) { bare.moves == plan.moves }
}

proof fn scope_agrees(tracks: [Track], nodes: [Node], chain: [Size], axis: Axis, level: Int) {
  require describes(tracks, nodes, chain, axis), has_far_edges(tracks, nodes, chain, axis)
  require 0 <= level < chain.size
  decreases chain.size - level
  claim scope_of(nodes, chain[level], axis).reach == reach_of(tracks, level)
  claim scope_of(nodes, chain[level], axis).room == narrowest(tracks, level)

  if level + 1 < chain.size { scope_agrees(tracks, nodes, chain, axis, level + 1) }
}

// If the tracks meet their goal, so do their members.
proof fn holders_meet_goal(
  before: [Node],
  after: [Node],
  chain: [Size],
  axis: Axis,
  tracks: [Track],
  target: Span,
  margin: Length,
  goal: Span,
  offsets: [Pixels],
) {
  require describes(tracks, before, chain, axis), same_layout(before, after)
  require every level, at in chain { tracks[level].offset == along(before[at].offset, axis) }
  require has_far_edges(tracks, after, chain, axis), target.is_bounded()
  require offsets == offsets_of(after, chain, axis),
    meets_goal(tracks, target, margin, goal, offsets)

  spec whole = stretch_of(target)
  claim is_least_along(before, after, chain[0], axis, goal_in(after, chain[0], axis, whole, margin))
  claim has_margin(after, chain[0], axis, whole, margin)

  scope_agrees(tracks, after, chain, axis, 0)

  // The members have the same reach and room as the tracks, and so the same goal.
  prove goal_in(after, chain[0], axis, whole, margin) == stretch_of(goal)
  tracks_agree(tracks, after, chain, axis, goal)
  prove every other: List<Node> {
    if same_layout(after, other) and (axis is :x or are_covered_alike(after, other, chain[0])) {
      length_shown(other, chain[0], axis, stretch_of(goal))
          <= length_shown(after, chain[0], axis, stretch_of(goal))
        and every room in 0..=margin {
          if has_room(other, chain[0], axis, whole, room) {
            has_room(after, chain[0], axis, whole, room)
          }
        }
    }
  } by {
    same_sheets_cut_alike(tracks, after, other, chain, axis)
    tracks_agree(tracks, other, chain, axis, goal)
    goal_leaves_room(tracks, after, other, chain, axis, target, margin, goal)
  }

  holders_move_least(
    before,
    after,
    chain,
    axis,
    tracks,
    goal,
    offsets,
    shown_by(tracks, offsets, goal),
  )
}

// Any room that `other` leaves around the target is part of the goal, and all of that is shown.
proof fn goal_leaves_room(
  tracks: [Track],
  nodes: [Node],
  other: [Node],
  chain: [Size],
  axis: Axis,
  target: Span,
  margin: Length,
  goal: Span,
) {
  require describes(tracks, nodes, chain, axis), has_far_edges(tracks, nodes, chain, axis)
  require describes(tracks, other, chain, axis), has_far_edges(tracks, other, chain, axis)
  require target.is_bounded(),
    meets_goal(tracks, target, margin, goal, offsets_of(nodes, chain, axis))

  spec whole = stretch_of(target)
  claim every room in 0..=margin {
    if has_room(other, chain[0], axis, whole, room) { has_room(nodes, chain[0], axis, whole, room) }
  } by {
    spec wider = Span { start: target.start - room, end: target.end + room }
    tracks_agree(tracks, other, chain, axis, wider)
    tracks_agree(tracks, nodes, chain, axis, wider)
    goal_holds_what_fits(whole, margin, reach_of(tracks, 0), narrowest(tracks, 0), room)
    overlap_is_seen(tracks, offsets_of(nodes, chain, axis), goal, wider)
  }
}

// The windows end in the same places for any offsets that leave the covering sheets alone.
proof fn same_sheets_cut_alike(
  tracks: [Track],
  nodes: [Node],
  other: [Node],
  chain: [Size],
  axis: Axis,
) {
  require is_chain(nodes, chain), has_far_edges(tracks, nodes, chain, axis)
  require same_layout(nodes, other), axis is :x or are_covered_alike(nodes, other, chain[0])
  claim has_far_edges(tracks, other, chain, axis)

  chain_is_ancestry(nodes, chain, 0)
}

// If the tracks choose their best offsets, so do their members.
proof fn holders_move_least(
  before: [Node],
  after: [Node],
  chain: [Size],
  axis: Axis,
  tracks: [Track],
  target: Span,
  offsets: [Pixels],
  shown: Int,
) {
  require describes(tracks, before, chain, axis), same_layout(before, after)
  require every level, at in chain { tracks[level].offset == along(before[at].offset, axis) }
  require offsets == offsets_of(after, chain, axis), shown == shown_by(tracks, offsets, target)
  require chooses_best(tracks, offsets, target, shown), has_far_edges(tracks, after, chain, axis)

  spec whole = stretch_of(target)
  claim is_least_along(before, after, chain[0], axis, whole)

  tracks_agree(tracks, after, chain, axis, target)
  chain_is_ancestry(before, chain, 0)
  prove every other: List<Node> {
    if same_layout(before, other)
        and (axis is :x or are_covered_alike(after, other, chain[0]))
        and length_shown(other, chain[0], axis, whole) >= shown {
      every at in chain {
        if are_alike_inside(after, other, at, chain[0], axis) {
          prefers(before[at], after[at], other[at], axis)
        }
      }
    }
  } by {
    chain_is_ancestry(after, chain, 0)
    prove has_far_edges(tracks, other, chain, axis)
    tracks_agree(tracks, other, chain, axis, target)
    spec others = offsets_of(other, chain, axis)
    prove are_allowed(tracks, others)
    prove every level, at in chain {
      if are_alike_inside(after, other, at, chain[0], axis) { others[..level] == offsets[..level] }
    } by {
      prove every inner in 0..level { others[inner] == offsets[inner] } by {
        chain_is_ancestry(after, chain, inner)
      }
    }
  }
}

proof fn cut_tracks_agree(tracks: [Track], nodes: [Node], chain: [Size], target: Span) {
  require describes(tracks, nodes, chain, :y)

  spec cut = cut_by(tracks, nodes, chain)
  claim differ_only_in_ends(tracks, cut) and has_far_edges(cut, nodes, chain, :y)
  claim agrees(cut, nodes, chain, :y, target)

  tracks_agree(cut, nodes, chain, :y, target)
}

// No offsets show more than the tracks can with every sheet as low as it may go.
proof fn lowest_shows_most(
  tracks: [Track],
  nodes: [Node],
  chain: [Size],
  lowest: [Cover],
  target: Span,
) {
  require are_under(tracks, nodes, chain, lowest)
  require every cover in lowest { cover.offset == nodes[cover.sheet].floor() }

  spec whole = stretch_of(target)
  claim every other: List<Node> {
    if is_option(nodes, other, chain[0]) {
      length_shown(other, chain[0], :y, whole) <= most_shown(tracks, 0, whole)
    }
  } by {
    chain_is_ancestry(nodes, chain, 0)
    cut_tracks_agree(tracks, other, chain, target)
    prove every cover in lowest { is_cover(other, cover.sheet, chain[cover.level]) }
    shorter_windows_show_no_more(tracks, cut_by(tracks, other, chain), whole)
  }
}

// `tracks` lie under the sheets at their lowest, and `cut` under the sheets as they're to be.
proof fn least_ends_lower_least(
  tracks: [Track],
  cut: [Track],
  nodes: [Node],
  chain: [Size],
  lowest: [Cover],
  covers: [Cover],
  target: Span,
  ends: [Coordinate],
) {
  spec whole = stretch_of(target)

  require are_under(tracks, nodes, chain, lowest), are_under(cut, nodes, chain, covers)
  require every cover in lowest { cover.offset == nodes[cover.sheet].floor() }
  require are_least_ends(tracks, whole, ends),
    every cover in covers { is_clear_of(nodes, cover, ends) }

  claim is_best_lowering(nodes, chain[0], covers, whole, most_shown(cut, 0, whole))

  lowest_shows_most(tracks, nodes, chain, lowest, target)
  prove differ_only_in_ends(tracks, cut)
  prove most_shown(cut, 0, whole) >= most_shown(tracks, 0, whole)
  prove every other: List<Node> {
    if is_option(nodes, other, chain[0])
        and length_shown(other, chain[0], :y, whole) >= most_shown(tracks, 0, whole) {
      every cover in covers { top_of(other[cover.sheet]) >= ends[cover.level] }
    }
  } by {
    cut_tracks_agree(tracks, other, chain, target)
    prove every level, end in ends { far_edge(other, chain[level], :y) >= end }
  }
}

// Once the sheets have their offsets, the windows that were cut for them end where the nodes do.
proof fn covers_cut_alike(
  tracks: [Track],
  before: [Node],
  after: [Node],
  chain: [Size],
  covers: [Cover],
) {
  require lists_covers(before, chain, covers),
    are_under(tracks, before, chain, covers),
    same_layout(before, after)
  require every cover in covers { after[cover.sheet].offset.y == cover.offset }
  claim has_far_edges(tracks, after, chain, :y)
}

// A sheet that covers one of a chain's nodes isn't itself one of them.
proof fn covers_are_apart(nodes: [Node], chain: [Size], covers: [Cover]) {
  require are_covers(nodes, chain, covers)
  claim every cover in covers { not chain.has(cover.sheet) }
}
