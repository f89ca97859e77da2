// Finds the member that a gesture begins on, and keeps the gesture with it.

part of tree

// Remembers which member a gesture began on. `names` has it and its ancestors, innermost first.
pub type Grip { names: List<Text> }

// Returns the member that the gesture began on, or none if it began outside them all.
pub fn Grip.member(self) -> Str? { try @names.first() }

// Begins a touch at a point on the screen. Keep the grip for as long as the touch and its momentum
// last. Each finger can have its own.
pub fn Tree.grab(self, point: Point) -> Grip {
  claim is_grabbed(self, point, result)

  at = @under(point) else return Grip { names: [] }
  chain = @chain(at)
  var names = List<Text>()
  for level, each in chain {
    invariant names.size == level
      and every done in 0..level { names[done] == @nodes[chain[done]].member.name }

    names.push(@nodes[each].member.name)
  }

  Grip { names }
}

// Shares a movement among the member that was grabbed and those around it, wherever they are now.
pub fn Tree.drag(edit self, grip: Grip, movement: Movement) -> Outcome {
  claim adds_up(movement, result)
  claim is_dragged(old self, self, grip, movement, result)

  at = @held_by(grip) else return Outcome { moves: [], consumed: Movement {}, leftover: movement }
  @scroll_from(at, movement)
}

// A long list drops the rows that scroll out of view, perhaps with the member that was grabbed. The
// gesture then carries on with the nearest ancestor that's left.
fn Tree.held_by(self, grip: Grip) -> Size? {
  name = try grip.names.first_where(each => @positions.has(each))
  @positions[name]
}

// Returns the position of the innermost node that shows at a point on the screen.
fn Tree.under(self, point: Point) -> Size? {
  claim if result is some(at) { is_hit(@nodes, at, point) } else { is_outside(@nodes, point) }
  claim terminates

  var x: Int = point.x, y: Int = point.y
  var at = try @topmost(@roots, x, y)
  loop {
    invariant at < @nodes.size and is_on_top(@nodes, at, point) and shows_at(@nodes, at, point)
    invariant x == in_parent(@nodes, at, point, :x) and y == in_parent(@nodes, at, point, :y)
    decreases @nodes.size - at

    node = @nodes[at]
    if node.member.bar_lies_under(y) { return at }
    x += node.offset.x - node.member.frame.x
    y += node.offset.y - node.member.frame.y
    at = @topmost(node.children, x, y) else return at
  }
}

fn Tree.topmost(self, siblings: [Size], x: Int, y: Int) -> Size? {
  proved require every at in siblings { at < @nodes.size }

  try siblings.last_where(at => @nodes[at].member.lies_under(@nodes[at].offset, x, y))
}
