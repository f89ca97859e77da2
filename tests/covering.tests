// Reveals in a member that has a sheet over it.
import handoff { Member, Move, Plan, Point, Rect, Tree }
import ./screens { screen }

const foot = Rect { y: 700, width: 400, height: 100 }

fn row(y: i32) -> Rect { Rect { y, width: 400, height: 50 } }

fn page() -> Member { Member.pane("page", screen, content_height: 3000) }

fn sheet(frame: Rect = foot) -> Member { Member.sheet("sheet", frame, rises_by: 700) }

fn page_with_sheet_at(offset: i32) -> Tree {
  var tree = Tree.new([page(), sheet()])
  tree.set_offset("sheet", Point { y: offset })
  tree
}

fn moved(member: Str, from: i32, to: i32) -> Move {
  Move { member, from: Point { y: from }, to: Point { y: to } }
}

fn whole(moves: List<Move>) -> Plan { Plan { moves, visibility: :whole } }

// Also checks that planning gives the same answer, that the moves are made, and that a second
// reveal moves nothing.
fn revealed(take tree: Tree, name: Str, target: Rect) -> Plan {
  plan = tree.plan_reveal(name, target)
  expect tree.reveal(name, target) == plan
  for move in plan.moves { expect tree.offset(move.member) == move.to }
  expect tree.reveal(name, target) == Plan { ..plan, moves: [] }
  plan
}

test "a row is scrolled clear of a sheet" {
  expect revealed(page_with_sheet_at(0), "page", row(1500)) == whole([moved("page", 0, 850)])
  expect revealed(page_with_sheet_at(0), "page", row(720)) == whole([moved("page", 0, 70)])
  expect revealed(page_with_sheet_at(0), "page", row(650)) == whole([])
}
