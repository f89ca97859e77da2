// Builds the answers that tests expect, and makes the calls that always get the same checks.
import handoff { Landing, Margin, Move, Movement, Plan, Point, Rect, Settling, Tree }

pub type Axis = x | y

pub fn point_on(axis: Axis, offset: i32) -> Point {
  if axis is :x { Point { x: offset } } else { Point { y: offset } }
}

pub fn moved(member: Str, from: i32, to: i32, axis: Axis = :y) -> Move {
  Move { member, from: point_on(axis, from), to: point_on(axis, to) }
}

pub fn whole(moves: List<Move>) -> Plan { Plan { moves, visibility: :whole } }

pub fn partial(moves: List<Move>) -> Plan { Plan { moves, visibility: :partial } }

pub fn hidden() -> Plan { Plan { moves: [], visibility: :hidden } }

// A landing in which all happens along one axis. Each move is a member, and its old and new offset.
pub fn landing(
  axis: Axis,
  moves: [(Str, i32, i32)],
  consumed: Int = 0,
  leftover: Int = 0,
  settling: Int = 0,
) -> Landing {
  (x, y) = if axis is :x { (1, 0) } else { (0, 1) }
  Landing {
    moves: moves.map(((member, from, to)) => moved(member, from, to, axis)),
    consumed: Movement { x: x * consumed, y: y * consumed },
    leftover: Movement { x: x * leftover, y: y * leftover },
    settling: Settling { x: x * settling, y: y * settling },
  }
}

// Reveals in a copy of the tree. Also checks that planning gives the same answer, that the moves
// are made, and that a second reveal moves nothing.
pub fn revealed(take tree: Tree, name: Str, target: Rect, margin: Margin = Margin {}) -> Plan {
  plan = tree.plan_reveal(name, target, margin)
  expect tree.reveal(name, target, margin) == plan
  for move in plan.moves { expect tree.offset(move.member) == move.to }
  expect tree.reveal(name, target, margin) == Plan { ..plan, moves: [] }
  plan
}

// Lets go in a copy of the tree, by touch or by name. Also checks that planning gives the same
// answer, that the moves are made, and that letting go again moves nothing.
pub fn landed(take tree: Tree, name: Str, point: Point, throw: Movement) -> Landing {
  grip = tree.grab(point)
  plan = tree.plan_let_go(grip, throw)
  expect grip.member() == name and tree.plan_let_go_of(name, throw) == plan
  expect plan
    == if each(true, false) { tree.let_go(grip, throw) } else { tree.let_go_of(name, throw) }
  for move in plan.moves { expect tree.offset(move.member) == move.to }
  expect tree.let_go(grip, Movement {}) == landing(:y, [])
  plan
}
