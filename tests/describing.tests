import handoff { Member, Point, Problem, Range, Tree }
import ./screens { phone, phone_offsets, screen }

test "offsets start at zero, or as near as the range allows" {
  expect phone_offsets(phone()) == [0, 0, 0, 0]

  range_x = Range { min: -90, max: -10 }
  tree = Tree.new([Member { name: "a", frame: screen, range_x, range_y: Range { min: 5, max: 9 } }])
  expect tree.offset("a") == Point { x: -10, y: 5 }
}

test "a pane's range is what its frame can't show" {
  pane = Member.pane("a", screen, content_width: 100, content_height: 1000)
  expect pane.range_x == Range {} and pane.range_y == Range { max: 200 }
}

test "a description that isn't a tree is refused" {
  a = Member.pane("a", screen)
  b = Member.pane("b", screen, parent: "a")
  expect Tree.new([a, b, a]) fails :duplicate_name("a")
  expect Tree.new([b, a]) fails :parent_not_listed("b")
  expect Tree.new([Member.pane("a", screen, parent: "a")]) fails :parent_not_listed("a")
}

test "an offset can be set, but only within the member's range" {
  var tree = phone()
  tree.set_offset("list", Point { y: 1250 })
  expect tree.set_offset("list", Point { y: 1251 }) fails :out_of_range("list")
  expect tree.set_offset("list", Point { y: -1 }) fails :out_of_range("list")
  expect tree.set_offset("list", Point { x: 1 }) fails :out_of_range("list")
  expect phone_offsets(tree) == [0, 0, 0, 1250]
}

test "an unknown name is refused" {
  var tree = phone()
  expect tree.offset("lsit") fails :unknown_member("lsit")
  expect tree.set_offset("lsit", Point {}) fails :unknown_member("lsit")
}

test "a problem's message names the member" {
  expect "{Problem.duplicate_name("a")}" == "two members are named a"
  expect "{Problem.parent_not_listed("a")}" == "the parent of a isn't listed before it"
  expect "{Problem.unknown_member("a")}" == "no member is named a"
  expect "{Problem.out_of_range("a")}" == "the offset is outside the range of a"
}
