// Describes members that have stops, and reveals things in them.
import handoff { Member, Movement, Pixels, Point, Range, Rect, Tree, Wheel }
import ./answers { moved, revealed, whole }
import ./screens { drawer, pager, pager_at, pager_over, row, tile }

test "stops that don't rise strictly are refused" {
  stops: List<Pixels> = each([0, 600, 600], [400, 0], [0, 800, 400, 1200], [9000, 8000])
  member = each(Member { ..pager(), stops_x: stops }, Member { ..pager(), stops_y: stops })
  expect Tree.new([member]) fails :stops_not_rising("pager")
}

test "stops may lie beyond the range" {
  tree = Tree.new([Member { ..pager(), stops_x: [-9, -8, 8000, 9000] }])
  expect tree.offset("pager") == Point {}
}

test "a starting offset ignores stops" {
  tree = Tree.new([Member { ..pager(), range_x: Range { min: -50, max: 50 }, stops_x: [1] }])
  expect tree.offset("pager") == Point {}
}

test "setting an offset, dragging, scrolling and turning a wheel ignore stops" {
  var tree = pager_at(30, [Member { ..pager(), is_paged: each(false, true) }]), wheel = Wheel.new()
  movement = Movement { x: 500 }
  expect tree.drag(tree.grab(Point {}), movement).consumed == movement
  expect tree.scroll("pager", movement).consumed == movement
  expect wheel.scroll(edit tree, Point {}, movement, 0ms).consumed == movement
  expect tree.offset("pager").x == 1530
}

test "a holder that has to move takes the nearest stop that shows as much" {
  expect revealed(pager_at(0), "pager", tile(850)) == whole([moved("pager", 0, 800, :x)])
  expect revealed(pager_at(1600), "pager", tile(850)) == whole([moved("pager", 1600, 800, :x)])
  expect revealed(drawer(0), "list", row(300)) == whole([moved("sheet", 0, 350)])
}

test "a holder moves as little as it can if no stop shows as much" {
  expect revealed(pager_at(0), "pager", tile(750)) == whole([moved("pager", 0, 450, :x)])
}

test "a right-to-left pager also takes a stop only if that shows as much" {
  tree = Tree.new([pager_over(-1600, 0, [-1600, -1200, -800, -400, 0])])
  expect revealed(tree, "pager", tile(-750)) == whole([moved("pager", 0, -800, :x)])
  expect revealed(tree, "pager", tile(-450)) == whole([moved("pager", 0, -450, :x)])
}

test "what needn't move for a reveal stays between its stops" {
  expect revealed(pager_at(30), "pager", tile(100)) == whole([])
  expect revealed(drawer(130), "page", row(1500)) == whole([moved("page", 0, 980)])
}

test "a holder takes a stop even if the one around it then has to move" {
  outer = Member.pane("outer", Rect { width: 200, height: 300 }, content_width: 400)
  tree = pager_at(1600, [outer, Member { ..pager(), parent: "outer" }])
  expect revealed(tree, "pager", tile(1100))
    == whole([moved("pager", 1600, 800, :x), moved("outer", 0, 200, :x)])
}

test "a covering sheet is lowered to the highest stop that's low enough" {
  expect revealed(drawer(700), "page", row(1500))
    == whole([moved("page", 0, 1200), moved("sheet", 700, 350)])
  expect revealed(drawer(700), "page", row(2500))
    == whole([moved("page", 0, 2200), moved("sheet", 700, 350)])
  expect revealed(drawer(700), "page", row(2501))
    == whole([moved("page", 0, 1851), moved("sheet", 700, 0)])
}

test "a sheet that's lowered to a stop may leave the page nothing to do" {
  expect revealed(drawer(700), "page", row(100)) == whole([moved("sheet", 700, 350)])
}
