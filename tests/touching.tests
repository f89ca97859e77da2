import handoff { Member, Movement, Outcome, Point, Rect, Tree }
import ./answers { hidden, moved, whole }
import ./screens { header, page, phone, phone_offsets, row, screen, tree_with }

fn name_at(tree: Tree, x: u16, y: u16) -> Text { tree.grab(Point { x, y }).member() else "nothing" }

test "a touch lands on the innermost member that shows there" {
  tree = phone()
  expect name_at(tree, 0, 0) == "header" and name_at(tree, 399, 599) == "header"
  expect name_at(tree, 0, 600) == "list" and name_at(tree, 399, 799) == "list"

  // The list's frame goes on below the screen, but the header cuts it off.
  expect name_at(tree, 0, 800) == "nothing" and name_at(tree, 400, 700) == "nothing"
}

test "a sheet can be grabbed where it has risen to" {
  var tree = phone()
  _ = tree.scroll("sheet", Movement { y: 250 })
  expect name_at(tree, 0, 349) == "header" and name_at(tree, 0, 350) == "list"
  expect name_at(tree, 0, 799) == "list"
}

test "what has slid beneath a header's bar can't be grabbed" {
  var tree = Tree.new([
    header(),
    Member.pane("tabs", Rect { y: 100, width: 400, height: 100 }, parent: "header"),
  ])

  tree.set_offset("header", Point { y: 100 })
  expect name_at(tree, 0, 49) == "header" and name_at(tree, 0, 50) == "tabs"
}

test "the later of two siblings is on top, and passes nothing to the other" {
  var tree = Tree.new([
    Member.pane("page", screen, content_height: 2000),
    Member.sheet("dialog", Rect { y: 700, width: 400, height: 100 }, rises_by: 200),
  ])

  grip = tree.grab(Point { y: 750 })
  expect tree.drag(grip, Movement { y: 250 }).leftover == Movement { y: 50 }
  expect tree.offset("page") == Point {}
}

test "the content follows the finger" {
  var tree = phone()
  grip = tree.grab(Point { y: 700 })
  _ = tree.drag(grip, Movement.of_finger(Point { y: 700 }, Point { y: 500 }))
  expect phone_offsets(tree) == [0, 150, 50, 0]
}

test "a finger that goes right or down makes offsets shrink" {
  expect Movement.of_finger(Point { x: 1, y: 2 }, Point { x: 11, y: 22 })
    == Movement { x: -10, y: -20 }
}

test "a touch stays where it began when the sheet slides under it" {
  var tree = phone()
  grip = tree.grab(Point { y: 500 })
  _ = tree.drag(grip, Movement { y: 150 })
  expect name_at(tree, 0, 500) == "list"
  _ = tree.drag(grip, Movement { y: 100 })
  expect phone_offsets(tree) == [100, 150, 0, 0]
}

test "two fingers each keep their own member" {
  var tree = phone()
  (upper, lower) = (tree.grab(Point { y: 100 }), tree.grab(Point { y: 700 }))
  for _ in 0..2 {
    _ = tree.drag(upper, Movement { y: 100 })
    _ = tree.drag(lower, Movement { y: 100 })
  }

  expect phone_offsets(tree) == [100, 150, 150, 0]
}

test "a touch outside every member leaves all of its movement over" {
  var tree = each(phone(), Tree.new([]))
  movement = Movement { x: -3, y: 9 }
  outcome = tree.drag(tree.grab(Point { x: -1 }), movement)
  expect outcome == Outcome { moves: [], consumed: Movement {}, leftover: movement }
}

fn tabs() -> Member { Member.pane("tabs", row(0), content_width: 1000) }

test "tabs in a header's bar work as its later sibling, but not as its child" {
  (on_tabs, movement) = (Point { x: 100, y: 20 }, Movement { x: 100 })
  tab = Rect { x: 800, width: 100, height: 50 }

  var tree = tree_with("header", each(0, 150), [header(), tabs()])
  expect tree.plan_reveal("tabs", tab) == whole([moved("tabs", 0, 500, :x)])
  expect tree.drag(tree.grab(on_tabs), movement).moves == [moved("tabs", 0, 100, :x)]

  // They hand nothing on to the header.
  expect tree.drag(tree.grab(on_tabs), Movement { y: 10 }).moves.is_empty()

  tree = Tree.new([header(), Member { ..tabs(), parent: "header" }])
  expect tree.plan_reveal("tabs", tab) == hidden()
  expect tree.drag(tree.grab(on_tabs), movement).leftover == movement
}

test "tabs beside a header hand movement on to the page, and not to the header" {
  members = [header(), tabs()].map(member => Member { ..member, parent: "page" })
  var tree = Tree.new([page()] + members)
  movement = Movement { x: 100, y: 40 }
  expect tree.drag(tree.grab(Point { x: 100, y: 20 }), movement) == Outcome {
    moves: [moved("tabs", 0, 100, :x), moved("page", 0, 40)],
    consumed: movement,
    leftover: Movement {},
  }

  expect tree.offset("header") == Point {}
}
