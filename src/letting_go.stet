// Ends a gesture with a throw, and brings its members to rest on their stops.

part of tree

// What came of letting go. `moves` has each member that ends up changed, innermost first. They come
// to what's `consumed` of the throw, plus the `settling`.
pub data Landing { moves: List<Move>, consumed: Movement, leftover: Movement, settling: Settling }

// The signed total of how far the members moved to reach their stops. Unlike what's consumed, it
// isn't limited by the throw, so in a deep tree it may not fit in an Int.
pub data Settling { x: i128 = 0, y: i128 = 0 }

// Ends a touch. The throw is how far its momentum would carry, and is shared among the members that
// a drag would reach. Each that has stops then settles on one, as if there were no throw if it took
// none. Even a throw of 1 is a flick, so give zero on an axis where the finger was slow.
pub fn Tree.let_go(edit self, grip: Grip, throw: Movement) -> Landing {
  claim is_let_go(old self, self, grip, throw, result)
  claim result == (old self).plan_let_go(grip, throw)
  claim @plan_let_go(grip, Movement {}).moves.is_empty()

  at = @held_by(grip) else return Landing.untouched(throw)
  @land(at, throw)
}

// Works out what `let_go` would do, and changes nothing.
pub fn Tree.plan_let_go(self, grip: Grip, throw: Movement) -> Landing {
  at = @held_by(grip) else return Landing.untouched(throw)
  @course(@chain(at), throw).landing
}

// Lets go of the named member and those around it, as at the end of a scroll bar's drag.
pub fn Tree.let_go_of(edit self, name: Str, throw: Movement) -> Landing fails Problem {
  claim fails == not (old @positions).has(name)
  claim if fails {
    identical(self, old self)
  } else {
    is_landed(old @nodes, @nodes, (old @positions)[name], throw, result)
  }

  claim if succeeds { result == (old self).plan_let_go_of(name, throw) }
  claim if succeeds { @plan_let_go_of(name, Movement {}).moves.is_empty() }

  @land(@position(name), throw)
}

// Works out what `let_go_of` would do, and changes nothing.
pub fn Tree.plan_let_go_of(self, name: Str, throw: Movement) -> Landing fails Problem {
  claim fails == not @positions.has(name)

  @course(@chain(@position(name)), throw).landing
}

// What comes of a throw that no member is involved in.
internal fn Landing.untouched(throw: Movement) -> Landing {
  Landing { moves: [], consumed: Movement {}, leftover: throw, settling: Settling {} }
}

fn Tree.land(edit self, innermost: Size, throw: Movement) -> Landing {
  proved require innermost < @nodes.size
  claim is_landed(old @nodes, @nodes, innermost, throw, result)
  claim result == (old self).course((old self).chain(innermost), throw).landing
  claim @course(@chain(innermost), Movement {}).landing.moves.is_empty()

  spec before = @nodes
  chain = @chain(innermost)
  course = @course(chain, throw)
  @move_to(chain, course.xs, course.ys)
  proof nodes_land(before, @nodes, chain, throw, course)
  course.landing
}

// The offsets where a chain's nodes come to rest, and the answer that reports them.
data Course { xs: List<Pixels>, ys: List<Pixels>, landing: Landing }

fn Tree.course(self, chain: [Size], throw: Movement) -> Course {
  proved require is_chain(@nodes, chain)
  claim is_course(@nodes, chain, throw, result)
  claim if throw == Movement {} and is_at_rest(@nodes, chain[0]) { result.landing.moves.is_empty() }

  (tracks_x, tracks_y) = (@tracks(chain, :x), @tracks(chain, :y))

  // On each axis, the tracks' offsets add up to the members'.
  prove tracks_x.sum(track => track.offset) == chain.sum(at => @nodes[at].offset.x)
  prove tracks_y.sum(track => track.offset) == chain.sum(at => @nodes[at].offset.y)
  proof chain_is_ancestry(@nodes, chain, 0)

  x = come_to_rest(tracks_x, throw.x)
  y = come_to_rest(tracks_y, throw.y)

  // What's claimed of the tracks is true of their members.
  prove rests_by_rule(@nodes, chain, :x, throw.x, x.offsets, x.leftover)
  prove rests_by_rule(@nodes, chain, :y, throw.y, y.offsets, y.leftover)
  prove every level, at in chain {
    rests_fairly(@nodes[at], :x, throw.x, x.offsets[level])
      and rests_fairly(@nodes[at], :y, throw.y, y.offsets[level])
  }

  landing = Landing {
    moves: @moves_to(chain, x.offsets, y.offsets),
    consumed: Movement { x: throw.x - x.leftover, y: throw.y - y.leftover },
    leftover: Movement { x: x.leftover, y: y.leftover },
    settling: Settling { x: x.settling, y: y.settling },
  }

  Course { xs: x.offsets, ys: y.offsets, landing }
}

// The terms that the claims use.

// Whether the throw went to the first of the grip's members that's still there, or else nowhere.
internal spec fn is_let_go(
  before: Tree,
  after: Tree,
  grip: Grip,
  throw: Movement,
  landing: Landing,
) -> Bool {
  if grip.names.first_where(each => before.positions.has(each)) is some(name) {
    before.positions.get(name) is some(at)
      and is_landed(before.nodes, after.nodes, at, throw, landing)
  } else {
    identical(before, after) and is_all_left_over(throw, landing)
  }
}

internal spec fn is_all_left_over(throw: Movement, landing: Landing) -> Bool {
  landing.moves.is_empty() and landing.leftover == throw and throw_adds_up(throw, landing)
}

// All that's promised of letting go of the node at `innermost`.
spec fn is_landed(
  before: [Node],
  after: [Node],
  innermost: Int,
  throw: Movement,
  landing: Landing,
) -> Bool {
  throw_adds_up(throw, landing)
    and reports(before, after, landing.moves)
    and is_innermost_first(before, landing.moves)
    and moves_only_around(before, after, innermost)
    and (every at, node in after {
      if encloses(before, at, innermost) {
        rests_fairly(before[at], :x, throw.x, node.offset.x)
          and rests_fairly(before[at], :y, throw.y, node.offset.y)
      }
    })
    and any chain: List<Size> {
      is_chain(before, chain)
        and chain[0] == innermost
        and rests_by_rule(
          before,
          chain,
          :x,
          throw.x,
          offsets_of(after, chain, :x),
          landing.leftover.x,
        )
        and rests_by_rule(
          before,
          chain,
          :y,
          throw.y,
          offsets_of(after, chain, :y),
          landing.leftover.y,
        )
    }
}

// What's consumed and left over come to the throw, and the moves to what's consumed and the
// settling.
spec fn throw_adds_up(throw: Movement, landing: Landing) -> Bool {
  landing.consumed.x + landing.leftover.x == throw.x
    and landing.consumed.y + landing.leftover.y == throw.y
    and landing.moves.sum(move => move.to.x - move.from.x)
      == landing.consumed.x + landing.settling.x
    and landing.moves.sum(move => move.to.y - move.from.y)
      == landing.consumed.y + landing.settling.y
    and is_part_of(landing.leftover.x, throw.x)
    and is_part_of(landing.leftover.y, throw.y)
}

// Whether the node can rest at `to`, and gets there without skipping a page, leaving its rest with
// no throw, or going against the throw to any stop but its nearest.
spec fn rests_fairly(node: Node, axis: Axis, throw: Int, to: Int) -> Bool {
  (stops, from) = (stops_along(node.member, axis), along(node.offset, axis))
  can_rest(node, axis, to)
    and (not is_behind(to, from, throw) or is_nearest_stop(stops, from, to))
    and (not node.member.is_paged or has_none_between(stops, min(from, to), max(from, to)))
    and if throw == 0 and can_rest(node, axis, from) { to == from }
}

// Whether these are the offsets that sharing the throw and then settling give the chain's nodes.
spec fn rests_by_rule(
  nodes: [Node],
  chain: [Size],
  axis: Axis,
  throw: Int,
  offsets: [Pixels],
  leftover: Int,
) -> Bool {
  opaque

  any tracks: List<Track> {
    describes(tracks, nodes, chain, axis)
      and (every level, at in chain { tracks[level].offset == along(nodes[at].offset, axis) })
      and is_rest(tracks, throw, offsets, leftover)
  }
}

// Whether the node at `innermost` and its ancestors are on stops, on each axis where they have any.
spec fn is_at_rest(nodes: [Node], innermost: Int) -> Bool {
  every at, node in nodes {
    if encloses(nodes, at, innermost) {
      can_rest(node, :x, node.offset.x) and can_rest(node, :y, node.offset.y)
    }
  }
}

// What `is_landed` says of the nodes, said of the offsets that they're to have.
spec fn is_course(nodes: [Node], chain: [Size], throw: Movement, course: Course) -> Bool {
  lists_changes(nodes, chain, course.xs, course.ys, chain.size, course.landing.moves)
    and throw_adds_up(throw, course.landing)
    and rests_by_rule(nodes, chain, :x, throw.x, course.xs, course.landing.leftover.x)
    and rests_by_rule(nodes, chain, :y, throw.y, course.ys, course.landing.leftover.y)
    and every level, at in chain {
      rests_fairly(nodes[at], :x, throw.x, course.xs[level])
        and rests_fairly(nodes[at], :y, throw.y, course.ys[level])
    }
}
