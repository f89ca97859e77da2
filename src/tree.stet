// The members, how they nest, and their offsets.

part moves, scrolling, gestures, letting_go, revealing, covering
part terms/tree, terms/moves, terms/updating, terms/scrolling, terms/gestures, terms/letting_go
part terms/showing, terms/covering, terms/revealing
part lemmas/tree, lemmas/moves, lemmas/showing, lemmas/covering, lemmas/revealing

must only panic explicitly

import ./geometry {
  Axis, Coordinate, Length, Margin, Movement, Pixels, Point, Range, Rect, Span, Stretch,
  stretch_along, stretch_of,
}
import ./member { Member, spans }
import ./approach {
  Approach, approach, are_allowed, are_least_ends, chooses_best, differ_only_in_ends, is_approach,
  least_ends, meets_goal, most_shown, narrowest, no_offsets_show_more, overlap_is_seen, reach_of,
  seen, shorter_windows_show_no_more, shown_by, shows_all,
}
import ./margin { goal_for, goal_holds_what_fits }
import ./settle { come_to_rest, is_rest }
import ./share { Shares, is_part_of, is_shared, share }
import ./stops { Stops, can_rest, is_carried_over, is_lowered_to, is_preferred, is_rising, is_stop }
import ./track { Track, have_rising_stops }

// Why a call was refused. Each case holds the name of the member that it's about.
pub type Problem =
  | duplicate_name(Text)
  | parent_not_listed(Text)
  | stops_not_rising(Text)
  | unknown_member(Text)
  | out_of_range(Text)

Problem is Shown {
  fn text(self) -> Text {
    match self {
      :duplicate_name(name) => "two members are named {name}"
      :parent_not_listed(name) => "the parent of {name} isn't listed before it"
      :stops_not_rising(name) => "the stops of {name} don't rise strictly"
      :unknown_member(name) => "no member is named {name}"
      :out_of_range(name) => "the offset is outside the range of {name}"
    }
  }
}

// `parent`, `children` and `sheets` are positions in the tree's nodes. `sheets` has the children
// that are sheets, so that a reveal needn't look through the rest.
data Node {
  member: Member,
  parent: Size?,
  children: List<Size> = [],
  sheets: List<Size> = [],
  offset: Point,
} where member.allows(offset)

pub type Tree {
  nodes: List<Node>,
  roots: List<Size>,
  root_sheets: List<Size>,
  positions: Map<Text, Size>,
}
  claim is_linked(@nodes, @roots)
  claim is_indexed(@nodes, @positions)
  claim has_named_parents(@nodes)
  claim has_all_children(@nodes, @roots)
  claim has_all_sheets(@nodes, @root_sheets)
  claim every node in @nodes {
    is_rising(node.member.stops_x) and is_rising(node.member.stops_y)
  }

// List each parent before its children. Where siblings overlap, the later one is on top. Every
// offset starts at zero, or as near as its range allows.
pub fn Tree.new(members: [Member]) -> Tree fails Problem {
  claim succeeds == is_tree(members)
  claim if succeeds { has_members(result.nodes, members) }
  claim if succeeds {
    every node in result.nodes { is_nearest_allowed(node, Point {}) }
  }

  var nodes = List<Node>(), roots = List<Size>(), root_sheets = List<Size>()
  var positions = Map<Text, Size>()
  for count, member in members {
    invariant has_members(nodes, members[..count]) and is_tree(members[..count])
    invariant is_linked(nodes, roots) and is_indexed(nodes, positions)
    invariant has_named_parents(nodes)
    invariant has_all_children(nodes, roots)
    invariant has_all_sheets(nodes, root_sheets)

    if positions.has(member.name) { fail Problem.duplicate_name(member.name) }
    parent = find_parent(member, positions)
    if not member.has_rising_stops() { fail Problem.stops_not_rising(member.name) }
    position = nodes.size
    if parent is some(at) { nodes[at].children.push(position) } else { roots.push(position) }
    if member.kind is :sheet {
      if parent is some(at) { nodes[at].sheets.push(position) } else { root_sheets.push(position) }
    }

    positions[member.name] = position
    nodes.push(Node { member, parent, offset: member.nearest_allowed(Point {}) })
  }

  Tree { nodes, roots, root_sheets, positions }
}

fn find_parent(member: Member, positions: Map<Text, Size>) -> Size? {
  parent = try member.parent
  positions.get(parent) else fail Problem.parent_not_listed(member.name)
}

// Replaces the description after a change of layout. A member that keeps its name keeps its offset,
// or the nearest that its new range allows. But one that was on a stop stays on one: at zero if it
// was there and that's still a stop, at its top if it's a sheet or a header that was raised to its
// top, or else at the same place in its new list, or failing that at the nearest. Returns the
// offsets that changed.
pub fn Tree.update(edit self, members: [Member]) -> List<Move> fails Problem {
  claim succeeds == is_tree(members)
  claim if fails {
    identical(self, old self)
  } else {
    has_members(@nodes, members) and are_carried_over(old self, @nodes, result)
  }

  claim if succeeds {
    every node in @nodes {
      if named(old self, node.member.name) is some(earlier) { keeps_its_place(earlier, node) }
    }
  }

  claim if succeeds and has_members(old @nodes, members) { result.is_empty() }

  var updated = Tree.new(members), moves = List<Move>()
  spec fresh = updated.nodes
  for count, edit node in updated.nodes {
    invariant same_layout(fresh, updated.nodes)
    invariant are_carried_over(self, updated.nodes[..count], moves)

    at = @positions.get(node.member.name) else continue
    earlier = @nodes[at].member
    from = @nodes[at].offset
    keeps_top = node.member.kind is :sheet | :header(_)
    to = Point {
      x: node.member.stops(:x).carry_over(earlier.stops(:x), from.x),
      y: node.member.stops(:y).carry_over(earlier.stops(:y), from.y, keeps_top),
    }

    node.offset = to
    if to != from { moves.push(Move { member: node.member.name, from, to }) }
  }

  self = updated
  moves
}

pub fn Tree.offset(self, name: Str) -> Point fails Problem {
  claim succeeds == @nodes.any(node => node.member.name == name)
  claim every node in @nodes {
    if node.member.name == name { succeeds and result == node.offset }
  }

  @nodes[@position(name)].offset
}

// Moves one member and no other, as for a scroll bar or a frame of an animation.
pub fn Tree.set_offset(edit self, name: Str, offset: Point) fails Problem {
  claim succeeds
    == (old @nodes).any(node => node.member.name == name and node.member.allows(offset))
  claim if fails { identical(self, old self) }
  claim if succeeds {
    same_layout(old @nodes, @nodes) and every at, node in @nodes {
      node.offset == if node.member.name == name { offset } else { (old @nodes)[at].offset }
    }
  }

  edit node = @nodes[@position(name)]
  if not node.member.allows(offset) { fail Problem.out_of_range(name) }
  node.offset = offset
}

// Returns the positions of a node and its ancestors, innermost first.
fn Tree.chain(self, innermost: Size) -> List<Size> {
  proved require innermost < @nodes.size
  claim is_chain(@nodes, result) and result[0] == innermost
  claim terminates

  var chain: List<Size> = [innermost], at = innermost
  while @nodes[at].parent is some(parent) {
    invariant leads_outward(@nodes, chain) and chain[0] == innermost and chain[chain.size - 1] == at
    decreases at

    chain.push(parent)
    at = parent
  }

  chain
}

fn Tree.tracks(self, chain: [Size], axis: Axis) -> List<Track> {
  from self
  proved require is_chain(@nodes, chain)
  claim describes(result, @nodes, chain, axis) and have_rising_stops(result)
  claim every level, at in chain { result[level].offset == along(@nodes[at].offset, axis) }
  claim every level, at in chain {
    result[level].window.end
      == if axis is :x { far_edge(@nodes, at, :x) } else { bottom_of(@nodes[at]) }
  }

  chain.map(at => Track.of(@nodes[at].member, @nodes[at].offset, axis))
}

fn Tree.position(self, name: Str) -> Size {
  @positions.get(name) else fail Problem.unknown_member(name)
}
