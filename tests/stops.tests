// Describes members that have stops.
import handoff { Member, Movement, Pixels, Point, Range, Tree, Wheel }
import ./screens { pager, pager_at }

test "stops that don't rise strictly are refused" {
  stops: List<Pixels> = each([0, 600, 600], [400, 0], [0, 800, 400, 1200], [9000, 8000])
  member = each(Member { ..pager(), stops_x: stops }, Member { ..pager(), stops_y: stops })
  expect Tree.new([member]) fails :stops_not_rising("pager")
}

test "stops may lie beyond the range" {
  tree = Tree.new([Member { ..pager(), stops_x: [-9, -8, 8000, 9000] }])
  expect tree.offset("pager") == Point {}
}

test "a starting offset ignores stops" {
  tree = Tree.new([Member { ..pager(), range_x: Range { min: -50, max: 50 }, stops_x: [1] }])
  expect tree.offset("pager") == Point {}
}

test "setting an offset, dragging, scrolling and turning a wheel ignore stops" {
  var tree = pager_at(30), wheel = Wheel.new()
  movement = Movement { x: 500 }
  expect tree.drag(tree.grab(Point {}), movement).consumed == movement
  expect tree.scroll("pager", movement).consumed == movement
  expect wheel.scroll(edit tree, Point {}, movement, 0ms).consumed == movement
  expect tree.offset("pager").x == 1530
}
