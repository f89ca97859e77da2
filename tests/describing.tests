import handoff { Member, Movement, Pixels, Plan, Point, Problem, Range, Rect, Tree, Visibility }
import ./screens { phone, phone_offsets, screen }

test "offsets start at zero, or as near as the range allows" {
  expect phone_offsets(phone()) == [0, 0, 0, 0]

  range_x = Range { min: -90, max: -10 }
  tree = Tree.new([Member { name: "a", frame: screen, range_x, range_y: Range { min: 5, max: 9 } }])
  expect tree.offset("a") == Point { x: -10, y: 5 }
}

test "a pane's range is what its frame can't show" {
  pane = Member.pane("a", screen, content_width: 100, content_height: 1000)
  expect pane.range_x == Range {} and pane.range_y == Range { max: 200 }
}

test "a member has no stops and isn't paged, unless it says so" {
  member = each(
    Member { name: "a", frame: screen },
    Member.pane("a", screen),
    Member.header("a", screen, bar: 50, shrinks_by: 150),
    Member.sheet("a", screen, rises_by: 400),
  )

  expect member.stops_x.is_empty() and member.stops_y.is_empty() and not member.is_paged
}

test "a description that isn't a tree is refused" {
  a = Member.pane("a", screen)
  b = Member.pane("b", screen, parent: "a")
  expect Tree.new([a, b, a]) fails :duplicate_name("a")
  expect Tree.new([b, a]) fails :parent_not_listed("b")
  expect Tree.new([Member.pane("a", screen, parent: "a")]) fails :parent_not_listed("a")
}

test "an offset can be set, but only within the member's range" {
  var tree = phone()
  tree.set_offset("list", Point { y: 1250 })
  expect tree.set_offset("list", Point { y: 1251 }) fails :out_of_range("list")
  expect tree.set_offset("list", Point { y: -1 }) fails :out_of_range("list")
  expect tree.set_offset("list", Point { x: 1 }) fails :out_of_range("list")
  expect phone_offsets(tree) == [0, 0, 0, 1250]
}

test "an unknown name is refused" {
  var tree = phone()
  expect tree.offset("lsit") fails :unknown_member("lsit")
  expect tree.set_offset("lsit", Point {}) fails :unknown_member("lsit")
}

test "a problem's message names the member" {
  expect "{Problem.duplicate_name("a")}" == "two members are named a"
  expect "{Problem.parent_not_listed("a")}" == "the parent of a isn't listed before it"
  expect "{Problem.stops_not_rising("a")}" == "the stops of a don't rise strictly"
  expect "{Problem.unknown_member("a")}" == "no member is named a"
  expect "{Problem.out_of_range("a")}" == "the offset is outside the range of a"
}

// The proofs start from a Member's fields, so these try the constructors by what a user would see.

type Extent = Int where 1 <= it <= 2000

data Place { x: i16, y: i16, width: Extent, height: Extent }

fn Place.frame(self) -> Rect { Rect { x: @x, y: @y, width: @width, height: @height } }

fn visibility(tree: Tree, name: Str, x: Pixels, y: Pixels) -> Visibility {
  tree.plan_reveal(name, Rect { x, y, width: 1, height: 1 }).visibility
}

const everything = Movement { x: 1_000_000, y: 1_000_000 }

test "a pane can show all of its content, and scrolls no farther" (
  place: Place,
  width: Extent,
  height: Extent,
) {
  tree = Tree.new([Member.pane("a", place.frame(), content_width: width, content_height: height)])
  expect visibility(tree, "a", 0, 0) == :whole
  expect visibility(tree, "a", width - 1, height - 1) == :whole

  // Past the content, there's only what the frame shows without scrolling.
  expect visibility(tree, "a", -1, 0) == :hidden and visibility(tree, "a", 0, -1) == :hidden
  expect visibility(tree, "a", max(width, place.width), 0) == :hidden
  expect visibility(tree, "a", 0, max(height, place.height)) == :hidden
}

test "a header collapses until its body meets its bar" (
  place: Place,
  bar: Extent,
  shrinks_by: Extent,
) {
  frame = Rect { ..place.frame(), height: bar + place.height }
  body = Rect { y: bar + shrinks_by, width: place.width, height: place.height }
  var tree = Tree.new([
    Member.header("header", frame, bar, shrinks_by),
    Member.pane("body", body, parent: "header"),
  ])

  expect tree.scroll("body", everything).consumed == Movement { y: shrinks_by }
  expect tree.grab(Point { x: frame.x, y: frame.y + bar }).member() == "body"

  // The bar covers what has slid beneath it, and nothing more.
  expect tree.plan_reveal("header", body) == Plan { moves: [], visibility: :whole }
  expect tree.plan_reveal("header", Rect { ..body, y: body.y - 1, height: 1 }).moves.size == 1
}

test "a sheet's top edge rises by as much as it's told to" (place: Place, rises_by: Extent) {
  var tree = Tree.new([Member.sheet("sheet", place.frame(), rises_by)])
  expect tree.scroll("sheet", everything).consumed == Movement { y: rises_by }

  (top, bottom) = (Int(place.y) - rises_by, Int(place.y) + place.height)
  y = each(top - 1, top, bottom - 1, bottom)
  expect (tree.grab(Point { x: place.x, y }).member() == "sheet") == (top <= y < bottom)
}
