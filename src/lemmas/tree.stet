// The lemma about chains, and those that scrolling and letting go need.

part of tree

proof fn chain_is_ancestry(nodes: [Node], chain: [Size], level: Int) {
  require is_chain(nodes, chain), 0 <= level < chain.size
  decreases chain.size - level
  claim every at in 0..nodes.size {
    encloses(nodes, at, chain[level]) == any outer in level..chain.size { chain[outer] == at }
  }

  if level + 1 < chain.size { chain_is_ancestry(nodes, chain, level + 1) }
}

// What `share` claims of the tracks is true of their members.
proof fn nodes_take_shares(
  before: [Node],
  after: [Node],
  chain: [Size],
  axis: Axis,
  tracks: [Track],
  amount: Int,
  shares: Shares,
) {
  require describes(tracks, before, chain, axis), same_layout(before, after)
  require is_shared(tracks, amount, shares)
  require every level, at in chain {
    tracks[level].offset == along(before[at].offset, axis)
      and shares.offsets[level] == along(after[at].offset, axis)
  }

  claim takes_shares(before, after, chain[0], axis, amount, shares.leftover)
  claim takes_turns(before, after, chain[0], axis, amount)

  chain_is_ancestry(before, chain, 0)
  prove every level in 0..chain.size {
    every at in 0..before.size {
      encloses(before, at, chain[level]) == any outer in level..chain.size { chain[outer] == at }
    }
  } by {
    chain_is_ancestry(before, chain, level)
  }
}

// Draws out of `is_fair_rest` what it takes to show that letting go twice moves nothing.
proof fn nodes_rest_stably(
  nodes: [Node],
  chain: [Size],
  axis: Axis,
  throw: Int,
  offsets: [Pixels],
  leftover: Int,
) {
  require is_chain(nodes, chain), rests_by_rule(nodes, chain, axis, throw, offsets, leftover)
  claim offsets.size == chain.size and every level, at in chain {
    (stops, from) = (stops_along(nodes[at].member, axis), along(nodes[at].offset, axis))
    stops.range.has(offsets[level])
      and can_rest(stops, offsets[level])
      and if throw == 0 and can_rest(stops, from) { offsets[level] == from }
  }
}

// What's claimed of a course is true of the nodes, once they have moved.
proof fn nodes_land(
  before: [Node],
  after: [Node],
  innermost: Int,
  throw: Movement,
  course: Course,
) {
  require is_course(before, innermost, throw, course), is_placed(before, after, course.placement)
  claim is_landed(before, after, innermost, throw, course.landing)
  claim is_at_rest(after, innermost)

  Placement { positions: chain, xs, ys } = course.placement
  changes_are_reported(before, after, course.placement, course.landing.moves)
  chain_moves_outward(before, course.placement, course.landing.moves)
  chain_is_ancestry(before, chain, 0)
  chain_is_ancestry(after, chain, 0)
  nodes_rest_stably(before, chain, :x, throw.x, xs, course.landing.leftover.x)
  nodes_rest_stably(before, chain, :y, throw.y, ys, course.landing.leftover.y)
  prove offsets_of(after, chain, :x) == xs and offsets_of(after, chain, :y) == ys
}
