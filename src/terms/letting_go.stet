// What letting go promises.

part of tree

// Whether the throw went to the first of the grip's members that's still there, or else nowhere.
internal spec fn is_let_go(
  before: Tree,
  after: Tree,
  grip: Grip,
  throw: Movement,
  landing: Landing,
) -> Bool {
  if grip.names.first_where(each => before.positions.has(each)) is some(name) {
    before.positions.get(name) is some(at)
      and is_landed(before.nodes, after.nodes, at, throw, landing)
  } else {
    identical(before, after) and is_all_left_over(throw, landing)
  }
}

internal spec fn is_all_left_over(throw: Movement, landing: Landing) -> Bool {
  landing.moves.is_empty() and landing.leftover == throw and throw_adds_up(throw, landing)
}

// All that's promised of letting go of the node at `innermost`. Through `rests_by_rule`, that takes
// in `is_fair_rest` for it and each of its ancestors.
spec fn is_landed(
  before: [Node],
  after: [Node],
  innermost: Int,
  throw: Movement,
  landing: Landing,
) -> Bool {
  throw_adds_up(throw, landing)
    and reports(before, after, landing.moves)
    and is_innermost_first(before, landing.moves)
    and moves_only_around(before, after, innermost)
    and any chain: List<Size> {
      is_chain(before, chain)
        and chain[0] == innermost
        and rests_by_rule(
          before,
          chain,
          :x,
          throw.x,
          offsets_of(after, chain, :x),
          landing.leftover.x,
        )
        and rests_by_rule(
          before,
          chain,
          :y,
          throw.y,
          offsets_of(after, chain, :y),
          landing.leftover.y,
        )
    }
}

// What's consumed and left over come to the throw, and the moves to what's consumed and the
// settling.
spec fn throw_adds_up(throw: Movement, landing: Landing) -> Bool {
  landing.consumed.x + landing.leftover.x == throw.x
    and landing.consumed.y + landing.leftover.y == throw.y
    and landing.moves.sum(move => move.to.x - move.from.x)
      == landing.consumed.x + landing.settling.x
    and landing.moves.sum(move => move.to.y - move.from.y)
      == landing.consumed.y + landing.settling.y
    and is_part_of(landing.leftover.x, throw.x)
    and is_part_of(landing.leftover.y, throw.y)
}

// Whether these are the offsets that sharing the throw and then settling give the chain's nodes.
spec fn rests_by_rule(
  nodes: [Node],
  chain: [Size],
  axis: Axis,
  throw: Int,
  offsets: [Pixels],
  leftover: Int,
) -> Bool {
  opaque

  any tracks: List<Track> {
    describes(tracks, nodes, chain, axis)
      and (every level, at in chain { tracks[level].offset == along(nodes[at].offset, axis) })
      and is_rest(tracks, throw, offsets, leftover)
  }
}

// Whether the node at `innermost` and its ancestors are on stops, on each axis where they have any.
spec fn is_at_rest(nodes: [Node], innermost: Int) -> Bool {
  every at, node in nodes {
    if encloses(nodes, at, innermost) {
      can_rest(stops_along(node.member, :x), node.offset.x)
        and can_rest(stops_along(node.member, :y), node.offset.y)
    }
  }
}

// What `is_landed` says of the nodes, said of the offsets that they're to have.
spec fn is_course(nodes: [Node], innermost: Int, throw: Movement, course: Course) -> Bool {
  Placement { positions: chain, xs, ys } = course.placement
  is_chain(nodes, chain)
    and chain[0] == innermost
    and lists_changes(nodes, course.placement, chain.size, course.landing.moves)
    and throw_adds_up(throw, course.landing)
    and rests_by_rule(nodes, chain, :x, throw.x, xs, course.landing.leftover.x)
    and rests_by_rule(nodes, chain, :y, throw.y, ys, course.landing.leftover.y)
}
