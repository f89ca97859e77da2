// Ends a gesture with a throw, and brings its members to rest on their stops.

part of tree

// What came of letting go. `moves` has each member that ends up changed, innermost first. They come
// to what's `consumed` of the throw, plus the `settling`.
pub data Landing { moves: List<Move>, consumed: Movement, leftover: Movement, settling: Settling }

// The signed total of how far the members moved to reach their stops. Unlike what's consumed, it
// isn't limited by the throw, so in a deep tree it may not fit in an Int.
pub data Settling { x: i128 = 0, y: i128 = 0 }

// Ends a touch. The throw is how far its momentum would carry, and is shared among the members that
// a drag would reach. Each that has stops then settles on one, as if there were no throw if it took
// none. Even a throw of 1 is a flick, so give zero on an axis where the finger was slow.
pub fn Tree.let_go(edit self, grip: Grip, throw: Movement) -> Landing {
  claim is_let_go(old self, self, grip, throw, result)
  claim result == (old self).plan_let_go(grip, throw)
  claim @plan_let_go(grip, Movement {}).moves.is_empty()

  at = @held_by(grip) else return Landing.untouched(throw)
  @land(at, throw)
}

// Works out what `let_go` would do, and changes nothing.
pub fn Tree.plan_let_go(self, grip: Grip, throw: Movement) -> Landing {
  at = @held_by(grip) else return Landing.untouched(throw)
  @course(at, throw).landing
}

// Lets go of the named member and those around it, as at the end of a scroll bar's drag.
pub fn Tree.let_go_of(edit self, name: Str, throw: Movement) -> Landing fails Problem {
  claim fails == not (old @positions).has(name)
  claim if fails {
    identical(self, old self)
  } else {
    is_landed(old @nodes, @nodes, (old @positions)[name], throw, result)
  }

  claim if succeeds { result == (old self).plan_let_go_of(name, throw) }
  claim if succeeds { @plan_let_go_of(name, Movement {}).moves.is_empty() }

  @land(@position(name), throw)
}

// Works out what `let_go_of` would do, and changes nothing.
pub fn Tree.plan_let_go_of(self, name: Str, throw: Movement) -> Landing fails Problem {
  claim fails == not @positions.has(name)

  @course(@position(name), throw).landing
}

// What comes of a throw that no member is involved in.
internal fn Landing.untouched(throw: Movement) -> Landing {
  Landing { moves: [], consumed: Movement {}, leftover: throw, settling: Settling {} }
}

fn Tree.land(edit self, innermost: Size, throw: Movement) -> Landing {
  proved require innermost < @nodes.size
  claim is_landed(old @nodes, @nodes, innermost, throw, result)
  claim result == (old self).course(innermost, throw).landing
  claim @course(innermost, Movement {}).landing.moves.is_empty()

  spec before = @nodes
  course = @course(innermost, throw)
  @move_to(course.placement)
  proof nodes_land(before, @nodes, innermost, throw, course)
  course.landing
}

// Where a node and its ancestors come to rest, and the answer that reports it.
data Course { placement: Placement, landing: Landing }

fn Tree.course(self, innermost: Size, throw: Movement) -> Course {
  proved require innermost < @nodes.size
  claim is_course(@nodes, innermost, throw, result)
  claim if throw == Movement {} and is_at_rest(@nodes, innermost) {
    result.landing.moves.is_empty()
  }

  chain = @chain(innermost)
  (tracks_x, tracks_y) = (@tracks(chain, :x), @tracks(chain, :y))

  // On each axis, the tracks' offsets add up to the members'.
  prove tracks_x.sum(track => track.offset) == chain.sum(at => @nodes[at].offset.x)
  prove tracks_y.sum(track => track.offset) == chain.sum(at => @nodes[at].offset.y)
  proof chain_is_ancestry(@nodes, chain, 0)

  x = come_to_rest(tracks_x, throw.x)
  y = come_to_rest(tracks_y, throw.y)

  // What's claimed of the tracks is true of their members.
  prove rests_by_rule(@nodes, chain, :x, throw.x, x.offsets, x.leftover)
    and rests_by_rule(@nodes, chain, :y, throw.y, y.offsets, y.leftover)
  proof nodes_rest_stably(@nodes, chain, :x, throw.x, x.offsets, x.leftover)
  proof nodes_rest_stably(@nodes, chain, :y, throw.y, y.offsets, y.leftover)

  placement = Placement { positions: chain, xs: x.offsets, ys: y.offsets }
  landing = Landing {
    moves: @moves_to(placement),
    consumed: Movement { x: throw.x - x.leftover, y: throw.y - y.leftover },
    leftover: Movement { x: x.leftover, y: y.leftover },
    settling: Settling { x: x.settling, y: y.settling },
  }

  Course { placement, landing }
}
