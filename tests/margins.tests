// Reveals with a margin.
import handoff { Length, Margin, Member, Plan, Point, Rect, Tree, Visibility }
import ./screens {
  drawer, header_and_list, page, page_with_sheet_at, pager_at, row, screen, tile, tree_with,
}

fn page_at(offset: i32) -> Tree { tree_with("page", offset, [page()]) }

fn to(member: Str, y: i32 = 0, x: i32 = 0) -> (Text, Point) { (member, Point { x, y }) }

// Returns each member that a reveal moves, and where it goes. Also checks its visibility, that
// planning gives the same answer, that the moves are made, and that a second reveal moves nothing.
fn revealed(
  take tree: Tree,
  name: Str,
  target: Rect,
  margin: Margin = Margin { y: 20 },
  visibility: Visibility = :whole,
) -> List<(Text, Point)> {
  plan = tree.plan_reveal(name, target, margin)
  expect tree.reveal(name, target, margin) == plan and plan.visibility == visibility
  for move in plan.moves { expect tree.offset(move.member) == move.to }
  expect tree.reveal(name, target, margin) == Plan { moves: [], visibility }
  plan.moves.map(move => (move.member, move.to))
}

test "a row comes in with its margin, at the nearest edge" {
  margin = Margin { x: each(0, 20), y: 20 }
  expect revealed(page_at(0), "page", row(1500), margin) == [to("page", 770)]
  expect revealed(page_at(2000), "page", row(1500), margin) == [to("page", 1480)]
  expect revealed(page_at(0), "page", row(1500), Margin {}) == [to("page", 750)]
}

test "a margin past the end of a list is left out, and the row is still whole" {
  expect revealed(page_at(0), "page", row(2950)) == [to("page", 2200)]
  expect revealed(page_at(1000), "page", row(10)) == [to("page", 0)]
}

test "a margin shrinks to fit, and a rectangle that's too tall gets none" {
  expect revealed(page_at(0), "page", row(1500, 780)) == [to("page", 1490)]
  expect revealed(page_at(0), "page", row(1500, 900), visibility: :partial) == [to("page", 1500)]
}

test "a margin shrinks alike on both sides, and leaves an odd pixel spare" {
  expect revealed(page_at(0), "page", row(1500, 779)) == [to("page", 1489)]
  expect revealed(page_at(2000), "page", row(1500, 779)) == [to("page", 1490)]
}

test "a very large margin centres the rectangle, as far as the range allows" {
  margin = Margin { y: 1 << 53 }
  expect revealed(page_at(each(0, 2000)), "page", row(1500), margin) == [to("page", 1125)]
  expect revealed(page_at(1000), "page", row(100), margin) == [to("page", 0)]
}

test "partial and hidden speak of the rectangle, and not of its margin" {
  expect revealed(page_at(0), "page", row(2980), visibility: :partial) == [to("page", 2200)]
  expect revealed(page_at(0), "page", row(each(3000, 3010)), visibility: :hidden) == []
}

test "the holders make room for a margin from the inside out" {
  var tree = Tree.new(header_and_list())
  expect revealed(tree, "list", row(1500)) == [to("list", 820), to("header", 150)]
  expect revealed(tree, "list", row(650)) == [to("header", 120)]

  tree.set_offset("header", Point { y: 150 })
  tree.set_offset("list", Point { y: 1000 })
  expect revealed(tree, "list", row(500)) == [to("list", 480)]
}

test "a covering sheet isn't lowered for a margin" {
  expect revealed(page_with_sheet_at(300), "page", row(1500)) == [to("page", 1170)]
  expect revealed(page_with_sheet_at(630), "page", row(1500)) == [to("page", 1490)]
  expect revealed(page_with_sheet_at(700), "page", row(1500))
    == [to("page", 1500), to("sheet", 650)]
}

test "a margin uses the room that a sheet leaves when it's lowered to a stop" {
  expect revealed(drawer(700), "page", row(1500)) == [to("page", 1220), to("sheet", 350)]
  expect revealed(drawer(700), "page", row(300)) == [to("page", 20), to("sheet", 350)]
}

test "a pager takes a stop only if that shows the margin too" {
  expect revealed(pager_at(0), "pager", tile(850), Margin { x: 20 }) == [to("pager", x: 800)]
  expect revealed(pager_at(0), "pager", tile(800), Margin { x: 20 }) == [to("pager", x: 520)]
  expect revealed(pager_at(0), "pager", tile(800), Margin { y: 20 }) == [to("pager", x: 800)]
}

test "what's already fully visible moves nothing, whatever its margin" {
  length: Length = each(20, 1 << 53)
  expect revealed(page_at(1000), "page", row(each(1000, 1010, 1750)), Margin { y: length }) == []
  expect revealed(page_with_sheet_at(300), "page", row(350), Margin { y: length }) == []
}

test "a rectangle that's a pixel out of view gets its margin on both axes" {
  tree = Tree.new([Member.pane("map", screen, content_width: 3000, content_height: 3000)])
  margin = Margin { x: 10, y: 20 }
  expect revealed(tree, "map", tile(300, 700), margin) == []
  expect revealed(tree, "map", tile(300, 701), margin) == [to("map", y: 21, x: 10)]
  expect revealed(tree, "map", tile(301, 700), margin) == [to("map", y: 20, x: 11)]
}

test "a caret gets a margin too" {
  expect revealed(page_at(0), "page", row(1500, 0)) == [to("page", 720)]
  expect revealed(page_at(0), "page", row(3000, 0)) == [to("page", 2200)]
  expect revealed(page_at(0), "page", row(3001, 0), visibility: :hidden) == []
}
