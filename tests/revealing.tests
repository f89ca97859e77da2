import handoff { Member, Movement, Point, Rect, Tree }
import ./answers { hidden, moved, partial, whole }
import ./screens { header_and_list, page, phone, phone_offsets, row, screen, tile }

fn long_page() -> Tree { Tree.new([page(5000)]) }

test "what's already fully visible moves nothing" {
  var tree = phone()
  expect tree.reveal("list", row(each(0, 70, 150))) == whole([])
  expect phone_offsets(tree) == [0, 0, 0, 0]
}

test "a target comes in at the nearest edge" {
  var tree = long_page()
  _ = tree.reveal("page", row(2000))
  expect tree.offset("page").y == 1250
  _ = tree.reveal("page", row(1000))
  expect tree.offset("page").y == 1000
}

test "a row deep in the list takes the list, the sheet and the header" {
  var tree = phone()
  expect tree.reveal("list", row(1500)).visibility == :whole
  expect phone_offsets(tree) == [0, 150, 400, 800]
}

test "planning moves nothing, and gives the moves that revealing makes" {
  var tree = phone()
  plan = tree.plan_reveal("list", row(151))
  expect plan.moves == [moved("header", 0, 1)]
  expect phone_offsets(tree) == [0, 0, 0, 0]
  expect tree.reveal("list", row(151)) == plan
  expect phone_offsets(tree) == [0, 1, 0, 0]
}

test "a header expands to uncover what's beneath its bar" {
  var tree = phone()
  _ = tree.scroll("header", Movement { y: 150 })
  expect tree.reveal("header", row(120)).visibility == :whole
  expect phone_offsets(tree) == [0, 70, 0, 0]
}

test "a list scrolls further if its own bottom edge can never be shown" {
  var tree = Tree.new([
    Member.pane("page", screen),
    Member.pane("list", row(600, 500), content_height: 5000, parent: "page"),
  ])

  expect tree.reveal("list", row(1000)).visibility == :whole
  expect tree.offset("list").y == 850
}

test "both axes are revealed at once" {
  var tree = Tree.new([
    Member.pane("feed", screen, content_height: 5000),
    Member.pane("carousel", row(2000, 100), content_width: 3000, parent: "feed"),
  ])

  _ = tree.reveal("carousel", tile(1000))
  expect tree.offset("carousel") == Point { x: 700 } and tree.offset("feed") == Point { y: 1300 }
}

test "a target that's too tall fills the view from its nearest end, and then stays" {
  var tree = long_page()
  expect tree.reveal("page", row(1000, 2000)).visibility == :partial
  expect tree.offset("page").y == 1000

  tree.set_offset("page", Point { y: 4000 })
  _ = tree.reveal("page", row(1000, 2000))
  expect tree.offset("page").y == 2200

  tree.set_offset("page", Point { y: 1500 })
  expect tree.reveal("page", row(1000, 2000)) == partial([])
}

test "a header makes more room for a target that already fills the view" {
  var tree = Tree.new(header_and_list())
  plan = tree.plan_reveal("list", row(0, 1500))
  expect plan == partial([moved("header", 0, 150)])
  expect tree.reveal("list", row(0, 1500)) == plan
  expect tree.offset("header").y == 150 and tree.offset("list").y == 0
}

test "a target that's out of reach on either axis moves nothing" {
  target = each(row(5000), row(-50), Rect { ..row(2000), x: 400 })
  expect long_page().plan_reveal("page", target) == hidden()
}

test "a caret with no width can be revealed" {
  var tree = long_page()
  expect tree.reveal("page", Rect { x: 400, y: 900, width: 0, height: 20 }).visibility == :whole
  expect tree.offset("page").y == 120
}

test "a point shows on any corner of a frame, but not a pixel beyond" {
  tree = Tree.new([Member.pane("page", screen)])
  corner = Rect { x: each(0, 400), y: each(0, 800), width: 0, height: 0 }
  expect tree.plan_reveal("page", corner) == whole([])

  beyond = each(Rect { ..corner, x: each(-1, 401) }, Rect { ..corner, y: each(-1, 801) })
  expect tree.plan_reveal("page", beyond) == hidden()
}

test "revealing in an unknown member is refused" {
  var tree = long_page()
  expect tree.reveal("pgae", row(0)) fails :unknown_member("pgae")
  expect tree.plan_reveal("pgae", row(0)) fails :unknown_member("pgae")
}
