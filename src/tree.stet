// The members, how they nest, and their offsets.

must only panic explicitly

import ./geometry { Axis, Movement, Pixels, Point, Rect }
import ./member { Member }
import ./reveal { approach }
import ./share { share }
import ./track { Track }

// Why a call was refused. Each case holds the name of the member that it's about.
pub type Problem =
  | duplicate_name(Text)
  | parent_not_listed(Text)
  | unknown_member(Text)
  | out_of_range(Text)

Problem is Shown {
  fn text(self) -> Text {
    match self {
      :duplicate_name(name) => "two members are named {name}"
      :parent_not_listed(name) => "the parent of {name} isn't listed before it"
      :unknown_member(name) => "no member is named {name}"
      :out_of_range(name) => "the offset is outside the range of {name}"
    }
  }
}

// A change to one member's offset.
pub data Move { member: Text, from: Point, to: Point }

// What became of a movement. `moves` has each member whose offset changed, innermost first.
pub data Outcome { moves: List<Move>, consumed: Movement, leftover: Movement }

// How much of a rectangle can be brought into view.
pub type Visibility = whole | partial | hidden

// The moves that reveal a rectangle, innermost first, and how much of it they show.
pub data Plan { moves: List<Move>, visibility: Visibility }

// Remembers which member a gesture began on. `names` has it and its ancestors, innermost first.
pub type Grip { names: List<Text> }

// Returns the member that the gesture began on, or none if it began outside them all.
pub fn Grip.member(self) -> Str? { try @names.first() }

// `parent` and `children` are positions in the tree's nodes.
data Node { member: Member, parent: Size?, children: List<Size> = [], offset: Point }
  where member.allows(offset)

pub type Tree { nodes: List<Node>, roots: List<Size>, positions: Map<Text, Size> }
  // A parent comes before its children, so there are no cycles.
  claim every at, node in @nodes {
    if node.parent is some(parent) { parent < at }
  }
  claim every _, at in @positions { at < @nodes.size }

// List each parent before its children. Where siblings overlap, the later one is on top. Every
// offset starts at zero, or as near as its range allows.
pub fn Tree.new(members: [Member]) -> Tree fails Problem {
  var nodes = List<Node>(), roots = List<Size>(), positions = Map<Text, Size>()
  for member in members {
    invariant every at, node in nodes {
      if node.parent is some(parent) { parent < at }
    }

    invariant every _, at in positions { at < nodes.size }

    if positions.has(member.name) { fail Problem.duplicate_name(member.name) }
    parent = find_parent(member, positions)
    position = nodes.size
    if parent is some(at) { nodes[at].children.push(position) } else { roots.push(position) }
    positions[member.name] = position
    nodes.push(Node { member, parent, offset: member.nearest_allowed(Point {}) })
  }

  Tree { nodes, roots, positions }
}

fn find_parent(member: Member, positions: Map<Text, Size>) -> Size? {
  parent = try member.parent
  positions.get(parent) else fail Problem.parent_not_listed(member.name)
}

// Replaces the description after a change of layout. A member that keeps its name keeps its offset,
// or the nearest that its new range allows. Returns the offsets that had to change.
pub fn Tree.update(edit self, members: [Member]) -> List<Move> fails Problem {
  var updated = Tree.new(members), moves = List<Move>()
  for edit node in updated.nodes {
    at = @positions.get(node.member.name) else continue
    from = @nodes[at].offset
    to = node.member.nearest_allowed(from)
    node.offset = to
    if to != from { moves.push(Move { member: node.member.name, from, to }) }
  }

  self = updated
  moves
}

pub fn Tree.offset(self, name: Str) -> Point fails Problem { @nodes[@position(name)].offset }

// Moves one member and no other, as for a scroll bar or a frame of an animation.
pub fn Tree.set_offset(edit self, name: Str, offset: Point) fails Problem {
  edit node = @nodes[@position(name)]
  if not node.member.allows(offset) { fail Problem.out_of_range(name) }
  node.offset = offset
}

// Shares a movement among the named member and those around it, as for a key press.
pub fn Tree.scroll(edit self, name: Str, movement: Movement) -> Outcome fails Problem {
  @scroll_chain(@chain(@position(name)), movement)
}

// Begins a touch at a point on the screen. Keep the grip for as long as the touch and its momentum
// last. Each finger can have its own.
pub fn Tree.grab(self, point: Point) -> Grip {
  at = @under(point) else return Grip { names: [] }
  Grip { names: @chain(at).map(each => @nodes[each].member.name) }
}

// Shares a movement among the member that was grabbed and those around it, wherever they are now.
pub fn Tree.drag(edit self, grip: Grip, movement: Movement) -> Outcome {
  at = @held_by(grip) else return Outcome { moves: [], consumed: Movement {}, leftover: movement }
  @scroll_chain(@chain(at), movement)
}

// A long list drops the rows that scroll out of view, perhaps with the member that was grabbed. The
// gesture then carries on with the nearest ancestor that's left.
fn Tree.held_by(self, grip: Grip) -> Size? {
  for name in grip.names {
    if @positions.get(name) is some(at) { return at }
  }

  none
}

// Returns the position of the innermost node that shows at a point on the screen.
fn Tree.under(self, point: Point) -> Size? {
  var x: Int = point.x, y: Int = point.y
  var at = try @topmost(@roots, x, y)
  loop {
    node = @nodes[at]
    if node.member.bar_lies_under(y) { return at }
    x += node.offset.x - node.member.frame.x
    y += node.offset.y - node.member.frame.y
    at = @topmost(node.children, x, y) else return at
  }
}

fn Tree.topmost(self, siblings: [Size], x: Int, y: Int) -> Size? {
  try siblings.last_where(at => @nodes[at].member.lies_under(@nodes[at].offset, x, y))
}

// Works out how to bring a rectangle in the named member's content into view, and changes nothing.
// If it can't all be shown, the plan shows as much as can be. If none of it can, nothing moves.
pub fn Tree.plan_reveal(self, name: Str, target: Rect) -> Plan fails Problem {
  chain = @chain(@position(name))
  x = approach(@tracks(chain, :x), target.span(:x))
    else return Plan { moves: [], visibility: :hidden }
  y = approach(@tracks(chain, :y), target.span(:y))
    else return Plan { moves: [], visibility: :hidden }
  is_whole = x.shown == target.width and y.shown == target.height
  Plan {
    moves: @moves_to(chain, x.offsets, y.offsets),
    visibility: if is_whole { :whole } else { :partial },
  }
}

// Makes the moves that `plan_reveal` would plan.
pub fn Tree.reveal(edit self, name: Str, target: Rect) -> Plan fails Problem {
  plan = @plan_reveal(name, target)
  for move in plan.moves { @set_offset(move.member, move.to) }
  plan
}

fn Tree.scroll_chain(edit self, chain: [Size], movement: Movement) -> Outcome {
  x = share(@tracks(chain, :x), movement.x)
  y = share(@tracks(chain, :y), movement.y)
  moves = @moves_to(chain, x.offsets, y.offsets)
  @move_to(chain, x.offsets, y.offsets)
  Outcome {
    moves,
    consumed: Movement { x: movement.x - x.leftover, y: movement.y - y.leftover },
    leftover: Movement { x: x.leftover, y: y.leftover },
  }
}

// Returns the positions of a node and its ancestors, innermost first.
fn Tree.chain(self, innermost: Size) -> List<Size> {
  var chain: List<Size> = [innermost], at = innermost
  while @nodes[at].parent is some(parent) {
    chain.push(parent)
    at = parent
  }

  chain
}

fn Tree.tracks(self, chain: [Size], axis: Axis) -> List<Track> {
  chain.map(at => Track.of(@nodes[at].member, @nodes[at].offset, axis))
}

// Lists what would change if the chain's nodes had these offsets.
fn Tree.moves_to(self, chain: [Size], xs: [Pixels], ys: [Pixels]) -> List<Move> {
  var moves = List<Move>()
  for level, at in chain {
    node = @nodes[at]
    to = Point { x: xs[level], y: ys[level] }
    if to != node.offset {
      moves.push(Move { member: node.member.name, from: node.offset, to })
    }
  }

  moves
}

fn Tree.move_to(edit self, chain: [Size], xs: [Pixels], ys: [Pixels]) {
  for level, at in chain { @nodes[at].offset = Point { x: xs[level], y: ys[level] } }
}

fn Tree.position(self, name: Str) -> Size {
  @positions.get(name) else fail Problem.unknown_member(name)
}
