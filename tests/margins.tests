// Reveals with a margin.
import handoff { Length, Margin, Member, Move, Point, Tree }
import ./answers { hidden, moved, partial, revealed, whole }
import ./screens {
  drawer, header_and_list, page, page_with_sheet_at, pager_at, row, screen, tile, tree_with,
}

// The room that a focus ring needs above and below a row.
const ring = Margin { y: 20 }

fn page_at(offset: i32) -> Tree { tree_with("page", offset, [page()]) }

test "a row comes in with its margin, at the nearest edge" {
  margin = Margin { x: each(0, 20), y: 20 }
  expect revealed(page_at(0), "page", row(1500), margin) == whole([moved("page", 0, 770)])
  expect revealed(page_at(2000), "page", row(1500), margin) == whole([moved("page", 2000, 1480)])
  expect revealed(page_at(0), "page", row(1500), Margin {}) == whole([moved("page", 0, 750)])
}

test "a margin past the end of a list is left out, and the row is still whole" {
  expect revealed(page_at(0), "page", row(2950), ring) == whole([moved("page", 0, 2200)])
  expect revealed(page_at(1000), "page", row(10), ring) == whole([moved("page", 1000, 0)])
}

test "a margin shrinks to fit, and a rectangle that's too tall gets none" {
  expect revealed(page_at(0), "page", row(1500, 780), ring) == whole([moved("page", 0, 1490)])
  expect revealed(page_at(0), "page", row(1500, 900), ring) == partial([moved("page", 0, 1500)])
}

test "a margin shrinks alike on both sides, and leaves an odd pixel spare" {
  expect revealed(page_at(0), "page", row(1500, 779), ring) == whole([moved("page", 0, 1489)])
  expect revealed(page_at(2000), "page", row(1500, 779), ring) == whole([moved("page", 2000, 1490)])
}

test "a very large margin centres the rectangle, as far as the range allows" {
  margin = Margin { y: 1 << 53 }
  from: i32 = each(0, 2000)
  expect revealed(page_at(from), "page", row(1500), margin) == whole([moved("page", from, 1125)])
  expect revealed(page_at(1000), "page", row(100), margin) == whole([moved("page", 1000, 0)])
}

test "partial and hidden speak of the rectangle, and not of its margin" {
  expect revealed(page_at(0), "page", row(2980), ring) == partial([moved("page", 0, 2200)])
  expect revealed(page_at(0), "page", row(each(3000, 3010)), ring) == hidden()
}

test "the holders make room for a margin from the inside out" {
  var tree = Tree.new(header_and_list())
  expect revealed(tree, "list", row(1500), ring)
    == whole([moved("list", 0, 820), moved("header", 0, 150)])
  expect revealed(tree, "list", row(650), ring) == whole([moved("header", 0, 120)])

  tree.set_offset("header", Point { y: 150 })
  tree.set_offset("list", Point { y: 1000 })
  expect revealed(tree, "list", row(500), ring) == whole([moved("list", 1000, 480)])
}

test "a covering sheet isn't lowered for a margin" {
  expect revealed(page_with_sheet_at(300), "page", row(1500), ring)
    == whole([moved("page", 0, 1170)])
  expect revealed(page_with_sheet_at(630), "page", row(1500), ring)
    == whole([moved("page", 0, 1490)])
  expect revealed(page_with_sheet_at(700), "page", row(1500), ring)
    == whole([moved("page", 0, 1500), moved("sheet", 700, 650)])
}

test "a margin uses the room that a sheet leaves when it's lowered to a stop" {
  expect revealed(drawer(700), "page", row(1500), ring)
    == whole([moved("page", 0, 1220), moved("sheet", 700, 350)])
  expect revealed(drawer(700), "page", row(300), ring)
    == whole([moved("page", 0, 20), moved("sheet", 700, 350)])
}

test "a pager takes a stop only if that shows the margin too" {
  sideways = Margin { x: 20 }
  expect revealed(pager_at(0), "pager", tile(850), sideways) == whole([moved("pager", 0, 800, :x)])
  expect revealed(pager_at(0), "pager", tile(800), sideways) == whole([moved("pager", 0, 520, :x)])
  expect revealed(pager_at(0), "pager", tile(800), ring) == whole([moved("pager", 0, 800, :x)])
}

test "what's already fully visible moves nothing, whatever its margin" {
  length: Length = each(20, 1 << 53)
  margin = Margin { y: length }
  expect revealed(page_at(1000), "page", row(each(1000, 1010, 1750)), margin) == whole([])
  expect revealed(page_with_sheet_at(300), "page", row(350), margin) == whole([])
}

test "a rectangle that's a pixel out of view gets its margin on both axes" {
  tree = Tree.new([Member.pane("map", screen, content_width: 3000, content_height: 3000)])
  margin = Margin { x: 10, y: 20 }
  expect revealed(tree, "map", tile(300, 700), margin) == whole([])
  expect revealed(tree, "map", tile(300, 701), margin)
    == whole([Move { member: "map", from: Point {}, to: Point { x: 10, y: 21 } }])
  expect revealed(tree, "map", tile(301, 700), margin)
    == whole([Move { member: "map", from: Point {}, to: Point { x: 11, y: 20 } }])
}

test "a caret gets a margin too" {
  expect revealed(page_at(0), "page", row(1500, 0), ring) == whole([moved("page", 0, 720)])
  expect revealed(page_at(0), "page", row(3000, 0), ring) == whole([moved("page", 0, 2200)])
  expect revealed(page_at(0), "page", row(3001, 0), ring) == hidden()
}
