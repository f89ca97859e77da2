// The lemmas about the sheets that cover a chain, and how far they are lowered.

part of tree

// A sheet that covers one of a chain's nodes isn't itself one of them.
proof fn covers_are_apart(nodes: [Node], chain: [Size], covers: [Cover]) {
  require are_covers(nodes, chain, covers)
  claim every cover in covers { not chain.has(cover.sheet) }
}

// No offsets show more than the tracks can with every sheet as low as it may go.
proof fn lowest_shows_most(
  tracks: [Track],
  nodes: [Node],
  chain: [Size],
  lowest: [Cover],
  target: Span,
) {
  require are_under(tracks, nodes, chain, lowest)
  require every cover in lowest { cover.offset == nodes[cover.sheet].floor() }

  spec whole = stretch_of(target)
  claim every other: List<Node> {
    if is_option(nodes, other, chain[0]) {
      length_shown(other, chain[0], :y, whole) <= most_shown(tracks, 0, whole)
    }
  } by {
    chain_is_ancestry(nodes, chain, 0)
    cut_tracks_agree(tracks, other, chain, target)
    prove every cover in lowest { is_cover(other, cover.sheet, chain[cover.level]) }
    shorter_windows_show_no_more(tracks, cut_by(tracks, other, chain), whole)
  }
}

// `tracks` lie under the sheets at their lowest, and `cut` under the sheets as they're to be.
proof fn least_ends_lower_least(
  tracks: [Track],
  cut: [Track],
  nodes: [Node],
  chain: [Size],
  lowest: [Cover],
  covers: [Cover],
  target: Span,
  ends: [Coordinate],
) {
  spec whole = stretch_of(target)

  require are_under(tracks, nodes, chain, lowest), are_under(cut, nodes, chain, covers)
  require every cover in lowest { cover.offset == nodes[cover.sheet].floor() }
  require are_least_ends(tracks, whole, ends),
    every cover in covers { is_clear_of(nodes, cover, ends) }

  claim is_best_lowering(nodes, chain[0], covers, whole, most_shown(cut, 0, whole))

  lowest_shows_most(tracks, nodes, chain, lowest, target)
  prove differ_only_in_ends(tracks, cut)
  prove most_shown(cut, 0, whole) >= most_shown(tracks, 0, whole)
  prove every other: List<Node> {
    if is_option(nodes, other, chain[0])
        and length_shown(other, chain[0], :y, whole) >= most_shown(tracks, 0, whole) {
      every cover in covers { top_of(other[cover.sheet]) >= ends[cover.level] }
    }
  } by {
    cut_tracks_agree(tracks, other, chain, target)
    prove every level, end in ends { far_edge(other, chain[level], :y) >= end }
  }
}

// What's claimed of the covers is true of the sheets.
proof fn sheets_are_lowered_least(
  before: [Node],
  after: [Node],
  chain: [Size],
  aim: Aim,
  target: Rect,
) {
  require is_aimed(before, after, chain, aim), lists_covers(before, chain, aim.covers)
  require every cover in aim.covers { is_descent(before[cover.sheet], cover.offset) }
  require is_best_lowering(
    before,
    chain[0],
    aim.covers,
    stretch_along(target, :y),
    height_shown(after, chain[0], target),
  )
  claim moves_only_holders_and_covers(before, after, chain[0])
  claim dismisses_no_sheet(before, after, chain[0])
  claim is_least_lowering(before, after, chain[0], target)

  chain_is_ancestry(before, chain, 0)
}
