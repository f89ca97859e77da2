import handoff { Member, Move, Movement, Outcome, Point, Range, Tree }
import ./screens { phone, phone_offsets, screen }

test "going down, the header collapses, the sheet rises, the list scrolls and then the page" {
  var tree = phone()
  _ = tree.scroll("list", Movement { y: 100 })
  expect phone_offsets(tree) == [0, 100, 0, 0]
  _ = tree.scroll("list", Movement { y: 100 })
  expect phone_offsets(tree) == [0, 150, 50, 0]
  _ = tree.scroll("list", Movement { y: 400 })
  expect phone_offsets(tree) == [0, 150, 400, 50]
  _ = tree.scroll("list", Movement { y: 1300 })
  expect phone_offsets(tree) == [100, 150, 400, 1250]
}

test "going up, the list returns to its top before the sheet sinks and the header expands" {
  var tree = phone()
  _ = tree.scroll("list", Movement { y: 9999 })
  _ = tree.scroll("list", Movement { y: -1300 })
  expect phone_offsets(tree) == [300, 150, 350, 0]
  _ = tree.scroll("list", Movement { y: -400 })
  expect phone_offsets(tree) == [300, 100, 0, 0]
  expect tree.scroll("list", Movement { y: -450 }).leftover == Movement { y: -50 }
  expect phone_offsets(tree) == [0, 0, 0, 0]
}

test "the outcome has each new offset, and what's left over" {
  var tree = phone()
  expect tree.scroll("sheet", Movement { x: 7, y: 200 }) == Outcome {
    moves: [
      Move { member: "sheet", from: Point {}, to: Point { y: 50 } },
      Move { member: "header", from: Point {}, to: Point { y: 150 } },
    ],
    consumed: Movement { y: 200 },
    leftover: Movement { x: 7 },
  }
}

test "a movement never reaches the members inside the one that it's given to" {
  var tree = phone()
  expect tree.scroll("header", Movement { y: 500 }).leftover == Movement { y: 50 }
  expect phone_offsets(tree) == [300, 150, 0, 0]
}

test "each axis of a diagonal movement finds its own taker" {
  var tree = Tree.new([
    Member.pane("feed", screen, content_height: 2000),
    Member.pane("carousel", screen, content_width: 900, parent: "feed"),
  ])

  expect tree.scroll("carousel", Movement { x: 30, y: 40 }).leftover == Movement {}
  expect tree.offset("carousel") == Point { x: 30 } and tree.offset("feed") == Point { y: 40 }
}

test "a header can come back as soon as the movement reverses" {
  header = Member.header("header", screen, bar: 0, shrinks_by: 60)
  var tree = Tree.new([
    Member { ..header, backward: :before },
    Member.pane("list", screen, content_height: 2000, parent: "header"),
  ])

  _ = tree.scroll("list", Movement { y: 500 })
  _ = tree.scroll("list", Movement { y: -70 })
  expect tree.offset("header").y == 0 and tree.offset("list").y == 430
}

test "the largest movements add up in the largest ranges" {
  range = Range { min: -(1 << 53), max: 1 << 53 }
  var tree = Tree.new([Member { name: "a", frame: screen, range_x: range, range_y: range }])
  outcome = tree.scroll("a", Movement { x: Int.min_value(), y: Int.max_value() })
  expect outcome.consumed == Movement { x: range.min, y: range.max }
  expect outcome.leftover
    == Movement { x: Int.min_value() - range.min, y: Int.max_value() - range.max }
}

test "scrolling an unknown member is refused" {
  var tree = phone()
  expect tree.scroll("lsit", Movement { y: 1 }) fails :unknown_member("lsit")
}
