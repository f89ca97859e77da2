// The members, how they nest, and their offsets.

part scrolling, gestures, revealing

must only panic explicitly

import ./geometry { Axis, Movement, Pixels, Point, Rect }
import ./member { Member }
import ./approach { approach }
import ./share { share }
import ./track { Track }

// Why a call was refused. Each case holds the name of the member that it's about.
pub type Problem =
  | duplicate_name(Text)
  | parent_not_listed(Text)
  | unknown_member(Text)
  | out_of_range(Text)

Problem is Shown {
  fn text(self) -> Text {
    match self {
      :duplicate_name(name) => "two members are named {name}"
      :parent_not_listed(name) => "the parent of {name} isn't listed before it"
      :unknown_member(name) => "no member is named {name}"
      :out_of_range(name) => "the offset is outside the range of {name}"
    }
  }
}

// A change to one member's offset.
pub data Move { member: Text, from: Point, to: Point }

// `parent` and `children` are positions in the tree's nodes.
data Node { member: Member, parent: Size?, children: List<Size> = [], offset: Point }
  where member.allows(offset)

pub type Tree { nodes: List<Node>, roots: List<Size>, positions: Map<Text, Size> }
  // A parent comes before its children, so there are no cycles.
  claim every at, node in @nodes {
    if node.parent is some(parent) { parent < at }
  }
  claim every _, at in @positions { at < @nodes.size }

// List each parent before its children. Where siblings overlap, the later one is on top. Every
// offset starts at zero, or as near as its range allows.
pub fn Tree.new(members: [Member]) -> Tree fails Problem {
  var nodes = List<Node>(), roots = List<Size>(), positions = Map<Text, Size>()
  for member in members {
    invariant every at, node in nodes {
      if node.parent is some(parent) { parent < at }
    }

    invariant every _, at in positions { at < nodes.size }

    if positions.has(member.name) { fail Problem.duplicate_name(member.name) }
    parent = find_parent(member, positions)
    position = nodes.size
    if parent is some(at) { nodes[at].children.push(position) } else { roots.push(position) }
    positions[member.name] = position
    nodes.push(Node { member, parent, offset: member.nearest_allowed(Point {}) })
  }

  Tree { nodes, roots, positions }
}

fn find_parent(member: Member, positions: Map<Text, Size>) -> Size? {
  parent = try member.parent
  positions.get(parent) else fail Problem.parent_not_listed(member.name)
}

// Replaces the description after a change of layout. A member that keeps its name keeps its offset,
// or the nearest that its new range allows. Returns the offsets that had to change.
pub fn Tree.update(edit self, members: [Member]) -> List<Move> fails Problem {
  var updated = Tree.new(members), moves = List<Move>()
  for edit node in updated.nodes {
    at = @positions.get(node.member.name) else continue
    from = @nodes[at].offset
    to = node.member.nearest_allowed(from)
    node.offset = to
    if to != from { moves.push(Move { member: node.member.name, from, to }) }
  }

  self = updated
  moves
}

pub fn Tree.offset(self, name: Str) -> Point fails Problem { @nodes[@position(name)].offset }

// Moves one member and no other, as for a scroll bar or a frame of an animation.
pub fn Tree.set_offset(edit self, name: Str, offset: Point) fails Problem {
  edit node = @nodes[@position(name)]
  if not node.member.allows(offset) { fail Problem.out_of_range(name) }
  node.offset = offset
}

// Returns the positions of a node and its ancestors, innermost first.
fn Tree.chain(self, innermost: Size) -> List<Size> {
  var chain: List<Size> = [innermost], at = innermost
  while @nodes[at].parent is some(parent) {
    chain.push(parent)
    at = parent
  }

  chain
}

fn Tree.tracks(self, chain: [Size], axis: Axis) -> List<Track> {
  chain.map(at => Track.of(@nodes[at].member, @nodes[at].offset, axis))
}

// Lists what would change if the chain's nodes had these offsets.
fn Tree.moves_to(self, chain: [Size], xs: [Pixels], ys: [Pixels]) -> List<Move> {
  var moves = List<Move>()
  for level, at in chain {
    node = @nodes[at]
    to = Point { x: xs[level], y: ys[level] }
    if to != node.offset {
      moves.push(Move { member: node.member.name, from: node.offset, to })
    }
  }

  moves
}

fn Tree.move_to(edit self, chain: [Size], xs: [Pixels], ys: [Pixels]) {
  for level, at in chain { @nodes[at].offset = Point { x: xs[level], y: ys[level] } }
}

fn Tree.position(self, name: Str) -> Size {
  @positions.get(name) else fail Problem.unknown_member(name)
}
