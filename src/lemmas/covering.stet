// The lemmas about the sheets that cover a chain, and how far they are lowered.

part of tree

// A sheet that covers one of a chain's nodes isn't itself one of them.
proof fn covers_are_apart(nodes: [Node], chain: [Size], covers: [Cover]) {
  require are_covers(nodes, chain, covers)
  claim every cover in covers { not chain.has(cover.sheet) }
}

// No offsets show more than the tracks can with every sheet as low as it may go.
proof fn lowest_shows_most(
  tracks: [Track],
  nodes: [Node],
  chain: [Size],
  lowest: [Cover],
  target: Span,
) {
  require are_under(tracks, nodes, chain, lowest)
  require every cover in lowest { cover.offset == nodes[cover.sheet].floor() }

  spec whole = stretch_of(target)
  claim every other: List<Node> {
    if is_option(nodes, other, chain[0]) {
      length_shown(other, chain[0], :y, whole) <= most_shown(tracks, 0, whole)
    }
  } by {
    chain_is_ancestry(nodes, chain, 0)
    cut_tracks_agree(tracks, other, chain, target)
    prove every cover in lowest { is_cover(other, cover.sheet, chain[cover.level]) }
    shorter_windows_show_no_more(tracks, cut_by(tracks, other, chain), whole)
  }
}

// `tracks` lie under the sheets at their lowest, and `cut` under the sheets as they're to be.
proof fn least_ends_lower_least(
  tracks: [Track],
  cut: [Track],
  nodes: [Node],
  chain: [Size],
  lowest: [Cover],
  covers: [Cover],
  target: Span,
  ends: [Coordinate],
) {
  spec whole = stretch_of(target)

  require are_under(tracks, nodes, chain, lowest), are_under(cut, nodes, chain, covers)
  require every cover in lowest { cover.offset == nodes[cover.sheet].floor() }
  require are_least_ends(tracks, whole, ends),
    every cover in covers { is_clear_of(nodes, cover, ends) }

  claim is_best_lowering(nodes, chain[0], covers, whole, most_shown(cut, 0, whole))

  lowest_shows_most(tracks, nodes, chain, lowest, target)
  prove differ_only_in_ends(tracks, cut)
  prove most_shown(cut, 0, whole) >= most_shown(tracks, 0, whole)
  prove every other: List<Node> {
    if is_option(nodes, other, chain[0])
        and length_shown(other, chain[0], :y, whole) >= most_shown(tracks, 0, whole) {
      every cover in covers { top_of(other[cover.sheet]) >= ends[cover.level] }
    }
  } by {
    cut_tracks_agree(tracks, other, chain, target)
    prove every level, end in ends { far_edge(other, chain[level], :y) >= end }
  }
}

// Reads a placement of holders and sheets as the two that it was made from.
proof fn both_are_placed(
  before: [Node],
  after: [Node],
  holders: Placement,
  covers: [Cover],
  placement: Placement,
) {
  spec chain = holders.positions

  require lists_covers(before, chain, covers)
  require adds_sheets(before, holders, covers, placement), is_placed(before, after, placement)

  claim offsets_of(after, chain, :x) == holders.xs and offsets_of(after, chain, :y) == holders.ys
  claim every cover in covers {
    after[cover.sheet].offset == Point { ..before[cover.sheet].offset, y: cover.offset }
  }

  claim every at, node in after {
    node.offset == before[at].offset or chain.has(at) or any cover in covers { cover.sheet == at }
  }
}

// The holders come first in the placement, and so in its moves.
proof fn holders_move_first(
  nodes: [Node],
  by_name: Map<Text, Size>,
  holders: Placement,
  covers: [Cover],
  placement: Placement,
  moves: [Move],
) {
  spec chain = holders.positions

  require is_indexed(nodes, by_name), lists_covers(nodes, chain, covers)
  require adds_sheets(nodes, holders, covers, placement)
  require lists_changes(nodes, placement, placement.positions.size, moves)

  claim has_holders_first(nodes, chain[0], moves)

  chain_is_ancestry(nodes, chain, 0)
  positions = placement.positions
  prove every move in moves {
    index_in(nodes, positions, move) < positions.size
      and nodes[positions[index_in(nodes, positions, move)]].member.name == move.member
  }

  count = moves.find_where(move => index_in(nodes, positions, move) >= chain.size) else moves.size
  prove every index, move in moves {
    (index_in(nodes, positions, move) < chain.size) == (index < count)
  }

  prove every index, at in positions { encloses(nodes, at, chain[0]) == (index < chain.size) }
  prove is_innermost_first(nodes, moves[..count])
  prove is_in_listed_order(nodes, moves[count..])

  // This is the split that `has_holders_first` says there is.
  prove is_split_at(nodes, chain[0], moves, count)
}

// What's claimed of the covers is true of the sheets.
proof fn sheets_are_lowered_least(
  before: [Node],
  after: [Node],
  holders: Placement,
  covers: [Cover],
  placement: Placement,
  target: Rect,
) {
  spec chain = holders.positions

  require lists_covers(before, chain, covers)
  require adds_sheets(before, holders, covers, placement), is_placed(before, after, placement)
  require every cover in covers { is_descent(before[cover.sheet], cover.offset) }
  require is_best_lowering(
    before,
    chain[0],
    covers,
    stretch_along(target, :y),
    height_shown(after, chain[0], target),
  )

  claim moves_only_holders_and_covers(before, after, chain[0])
  claim dismisses_no_sheet(before, after, chain[0])
  claim is_least_lowering(before, after, chain[0], target)

  both_are_placed(before, after, holders, covers, placement)
  chain_is_ancestry(before, chain, 0)
}
