// The lemmas that say that a chain's tracks show just what its nodes do.

part of tree

proof fn tracks_agree(tracks: [Track], nodes: [Node], chain: [Size], axis: Axis, target: Span) {
  require describes(tracks, nodes, chain, axis), has_far_edges(tracks, nodes, chain, axis)
  claim agrees(tracks, nodes, chain, axis, target)

  tracks_agree_from(tracks, nodes, chain, axis, target, 0)
  no_offsets_show_more(tracks, offsets_of(nodes, chain, axis), target, 0)
}

proof fn tracks_agree_from(
  tracks: [Track],
  nodes: [Node],
  chain: [Size],
  axis: Axis,
  target: Span,
  level: Int,
) {
  require describes(tracks, nodes, chain, axis), has_far_edges(tracks, nodes, chain, axis)
  require 0 <= level < chain.size
  decreases chain.size - level

  spec offsets = offsets_of(nodes, chain, axis)
  claim length_shown(nodes, chain[level], axis, seen(tracks, offsets[..level], target))
    == shown_by(tracks, offsets, target)

  // A track cuts off just what its member's edges do.
  prove seen(tracks, offsets[..level + 1], target)
    == through(nodes, chain[level], axis, seen(tracks, offsets[..level], target))
  if level + 1 < chain.size {
    tracks_agree_from(tracks, nodes, chain, axis, target, level + 1)
  }
}

proof fn cut_tracks_agree(tracks: [Track], nodes: [Node], chain: [Size], target: Span) {
  require describes(tracks, nodes, chain, :y)

  spec cut = cut_by(tracks, nodes, chain)
  claim differ_only_in_ends(tracks, cut) and has_far_edges(cut, nodes, chain, :y)
  claim agrees(cut, nodes, chain, :y, target)

  tracks_agree(cut, nodes, chain, :y, target)
}

proof fn scope_agrees(tracks: [Track], nodes: [Node], chain: [Size], axis: Axis, level: Int) {
  require describes(tracks, nodes, chain, axis), has_far_edges(tracks, nodes, chain, axis)
  require 0 <= level < chain.size
  decreases chain.size - level
  claim scope_of(nodes, chain[level], axis).reach == reach_of(tracks, level)
  claim scope_of(nodes, chain[level], axis).room == narrowest(tracks, level)

  if level + 1 < chain.size { scope_agrees(tracks, nodes, chain, axis, level + 1) }
}

// The windows end in the same places for any offsets that leave the covering sheets alone.
proof fn same_sheets_cut_alike(
  tracks: [Track],
  nodes: [Node],
  other: [Node],
  chain: [Size],
  axis: Axis,
) {
  require is_chain(nodes, chain), has_far_edges(tracks, nodes, chain, axis)
  require same_layout(nodes, other), axis is :x or are_covered_alike(nodes, other, chain[0])
  claim has_far_edges(tracks, other, chain, axis)

  chain_is_ancestry(nodes, chain, 0)
}

// Once the sheets have their offsets, the windows that were cut for them end where the nodes do.
proof fn covers_cut_alike(
  tracks: [Track],
  before: [Node],
  after: [Node],
  chain: [Size],
  covers: [Cover],
) {
  require lists_covers(before, chain, covers),
    are_under(tracks, before, chain, covers),
    same_layout(before, after)
  require every cover in covers { after[cover.sheet].offset.y == cover.offset }
  claim has_far_edges(tracks, after, chain, :y)
}
