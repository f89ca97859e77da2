// The steps that the tree's proofs need. No caller relies on these.

part of tree

proof fn changes_are_reported(
  before: [Node],
  after: [Node],
  chain: [Size],
  xs: [Pixels],
  ys: [Pixels],
  moves: [Move],
) {
  require is_moved(before, after, chain, xs, ys),
    lists_changes(before, chain, xs, ys, chain.size, moves)
  claim reports(before, after, moves)
}

proof fn changes_can_be_followed(
  nodes: [Node],
  positions: Map<Text, Size>,
  chain: [Size],
  xs: [Pixels],
  ys: [Pixels],
  moves: [Move],
) {
  require is_indexed(nodes, positions), lists_changes(nodes, chain, xs, ys, chain.size, moves)
  claim is_moved(nodes, followed(nodes, moves), chain, xs, ys)
}

proof fn chain_is_ancestry(nodes: [Node], chain: [Size], level: Int) {
  require is_chain(nodes, chain), 0 <= level < chain.size
  decreases chain.size - level
  claim every at in 0..nodes.size {
    encloses(nodes, at, chain[level]) == any outer in level..chain.size { chain[outer] == at }
  }

  if level + 1 < chain.size { chain_is_ancestry(nodes, chain, level + 1) }
}

// What `share` claims of the tracks is true of their members.
proof fn shares_carry_over(
  before: [Node],
  after: [Node],
  chain: [Size],
  axis: Axis,
  tracks: [Track],
  amount: Int,
  shares: Shares,
) {
  require describes(tracks, before, chain, axis), same_layout(before, after)
  require is_shared(tracks, amount, shares)
  require every level, at in chain {
    tracks[level].offset == along(before[at].offset, axis)
      and shares.offsets[level] == along(after[at].offset, axis)
  }

  claim takes_shares(before, after, chain[0], axis, amount, shares.leftover)
  claim takes_turns(before, after, chain[0], axis, amount)

  chain_is_ancestry(before, chain, 0)
  prove every level in 0..chain.size {
    every at in 0..before.size {
      encloses(before, at, chain[level]) == any outer in level..chain.size { chain[outer] == at }
    }
  } by {
    chain_is_ancestry(before, chain, level)
  }
}

// Whether the tracks show what the nodes do, which is no more than their best.
spec fn agrees(tracks: [Track], nodes: [Node], chain: [Size], axis: Axis, target: Span) -> Bool {
  whole = Stretch { start: target.start, end: target.end }
  chain.size > 0
    and length_shown(nodes, chain[0], axis, whole)
      == shown_by(tracks, offsets_of(nodes, chain, axis), target)
    and length_shown(nodes, chain[0], axis, whole) <= most_shown(tracks, 0, whole)
}

proof fn tracks_agree(tracks: [Track], nodes: [Node], chain: [Size], axis: Axis, target: Span) {
  require describes(tracks, nodes, chain, axis)
  claim agrees(tracks, nodes, chain, axis, target)

  tracks_agree_from(tracks, nodes, chain, axis, target, 0)
  no_offsets_show_more(tracks, offsets_of(nodes, chain, axis), target, 0)
}

proof fn tracks_agree_from(
  tracks: [Track],
  nodes: [Node],
  chain: [Size],
  axis: Axis,
  target: Span,
  level: Int,
) {
  require describes(tracks, nodes, chain, axis), 0 <= level < chain.size
  decreases chain.size - level

  spec offsets = offsets_of(nodes, chain, axis)
  claim length_shown(nodes, chain[level], axis, seen(tracks, offsets[..level], target))
    == shown_by(tracks, offsets, target)

  // A track cuts off just what its member's edges do.
  prove seen(tracks, offsets[..level + 1], target)
    == through(nodes, chain[level], axis, seen(tracks, offsets[..level], target))
  if level + 1 < chain.size {
    tracks_agree_from(tracks, nodes, chain, axis, target, level + 1)
  }
}

// If the tracks move as little as they can, so do their members.
proof fn least_carries_over(
  before: [Node],
  after: [Node],
  chain: [Size],
  axis: Axis,
  tracks: [Track],
  target: Span,
  offsets: [Pixels],
  shown: Int,
) {
  require describes(tracks, before, chain, axis), same_layout(before, after)
  require every level, at in chain { tracks[level].offset == along(before[at].offset, axis) }
  require offsets == offsets_of(after, chain, axis), shown == shown_by(tracks, offsets, target)
  require moves_least(tracks, offsets, target, shown)

  spec whole = Stretch { start: target.start, end: target.end }
  claim is_least_along(before, after, chain[0], axis, whole)

  tracks_agree(tracks, after, chain, axis, target)
  chain_is_ancestry(before, chain, 0)
  prove every other: List<Node> {
    if same_layout(before, other) and length_shown(other, chain[0], axis, whole) >= shown {
      every at in chain {
        if are_alike_inside(after, other, at, chain[0], axis) {
          distance(before[at], after[at], axis) <= distance(before[at], other[at], axis)
        }
      }
    }
  } by {
    tracks_agree(tracks, other, chain, axis, target)
    chain_is_ancestry(after, chain, 0)
    spec others = offsets_of(other, chain, axis)
    prove are_allowed(tracks, others)
    prove every level, at in chain {
      if are_alike_inside(after, other, at, chain[0], axis) { others[..level] == offsets[..level] }
    } by {
      prove every inner in 0..level { others[inner] == offsets[inner] } by {
        chain_is_ancestry(after, chain, inner)
      }
    }
  }
}
