// Lets go of gestures, and brings their members to rest.
import handoff { Landing, Member, Movement, Point, Rect, Settling, Tree, Wheel }
import ./answers { landed, landing, moved }
import ./screens { drawer, drawer_members, page, pager, pager_at, phone, phone_offsets }

const on_list = Point { x: 10, y: 790 }

fn list_thrown(take tree: Tree, throw: Int) -> Landing {
  landed(tree, "list", on_list, Movement { y: throw })
}

fn pager_thrown(take tree: Tree, throw: Int) -> Landing {
  landed(tree, "pager", Point {}, Movement { x: throw })
}

fn framed(inner: Member, offset: i32) -> Tree {
  outer = Member.pane("outer", Rect { width: 400, height: 300 }, content_width: 900)
  pager_at(offset, [outer, Member { ..inner, parent: "outer" }])
}

test "with no throw, a sheet settles on the nearest stop, or the lower in a tie" {
  expect list_thrown(drawer(130), 0) == landing(:y, [("sheet", 130, 0)], settling: -130)
  expect list_thrown(drawer(175), 0) == landing(:y, [("sheet", 175, 0)], settling: -175)
  expect list_thrown(drawer(176), 0) == landing(:y, [("sheet", 176, 350)], settling: 174)
  expect list_thrown(drawer(350), 0) == landing(:y, [])
}

test "a thrown sheet never settles behind where it started" {
  expect list_thrown(drawer(130), 10)
    == landing(:y, [("sheet", 130, 350)], consumed: 10, settling: 210)
  expect list_thrown(drawer(130), 300)
    == landing(:y, [("sheet", 130, 350)], consumed: 300, settling: -80)
  expect list_thrown(drawer(340), -1)
    == landing(:y, [("sheet", 340, 0)], consumed: -1, settling: -339)
}

test "a tie goes the throw's way" {
  expect list_thrown(drawer(130), 395)
    == landing(:y, [("sheet", 130, 700)], consumed: 395, settling: 175)
  expect list_thrown(drawer(700), -175)
    == landing(:y, [("sheet", 700, 350)], consumed: -175, settling: -175)
}

test "a throw is handed on like any movement" {
  expect list_thrown(drawer(130), 2000)
    == landing(:y, [("list", 0, 1200), ("sheet", 130, 700)], consumed: 1770, leftover: 230)
  expect list_thrown(drawer(700, 100), -500)
    == landing(:y, [("list", 100, 0), ("sheet", 700, 350)], consumed: -500, settling: 50)
  expect pager_thrown(framed(pager(), 30), 1000)
    == landing(:x, [("pager", 30, 1200)], consumed: 1000, settling: 170)
}

test "a sheet that settles back where it was has no move" {
  expect list_thrown(drawer(700, 100), -130)
    == landing(:y, [("list", 100, 0)], consumed: -130, settling: 30)
}

test "a member that takes none of a throw settles as if there were none" {
  expect list_thrown(drawer(690, 100), -10)
    == landing(:y, [("list", 100, 90), ("sheet", 690, 700)], consumed: -10, settling: 10)
  expect list_thrown(drawer(340, 500), -10)
    == landing(:y, [("list", 500, 490), ("sheet", 340, 350)], consumed: -10, settling: 10)
  expect list_thrown(drawer(176, 500), -10)
    == landing(:y, [("list", 500, 490), ("sheet", 176, 350)], consumed: -10, settling: 174)
  expect list_thrown(drawer(175, 500), -10)
    == landing(:y, [("list", 500, 490), ("sheet", 175, 0)], consumed: -10, settling: -175)
}

test "a single pixel of a throw decides which way a member settles" {
  expect list_thrown(drawer(340, 500), -500)
    == landing(:y, [("list", 500, 0), ("sheet", 340, 350)], consumed: -500, settling: 10)
  expect list_thrown(drawer(340, 500), -501)
    == landing(:y, [("list", 500, 0), ("sheet", 340, 0)], consumed: -501, settling: -339)
}

test "a tie goes to the lower stop for a member that a pager leaves none of a throw" {
  outer = Member.pane("outer", Rect { width: 400, height: 300 }, content_width: 900)
  var tree = pager_at(30, [
    Member { ..outer, stops_x: [0] },
    Member { ..pager(), parent: "outer", is_paged: true },
  ])

  tree.set_offset("outer", Point { x: 250 })
  expect pager_thrown(tree, 1000) == landing(
    :x,
    [("pager", 30, 400), ("outer", 250, 0)],
    consumed: 370,
    leftover: 630,
    settling: -250,
  )
}

test "a paged member goes no farther than the next stop, and hands nothing on" {
  paged = Member { ..pager(), is_paged: true }
  expect pager_thrown(framed(paged, 30), 1000)
    == landing(:x, [("pager", 30, 400)], consumed: 370, leftover: 630)
  expect pager_thrown(framed(paged, 400), 1000)
    == landing(:x, [("pager", 400, 800)], consumed: 400, leftover: 600)
  expect pager_thrown(framed(paged, 400), -1000)
    == landing(:x, [("pager", 400, 0)], consumed: -400, leftover: -600)
  expect pager_thrown(framed(paged, 1590), 1000)
    == landing(:x, [("pager", 1590, 1600)], consumed: 10, leftover: 990)
}

test "a paged member at its end lets a throw pass" {
  expect pager_thrown(framed(Member { ..pager(), is_paged: true }, 1600), 1000)
    == landing(:x, [("outer", 0, 500)], consumed: 500, leftover: 500)
}

test "a small throw leaves a member on its stop, paged or not" {
  expect pager_thrown(framed(Member { ..pager(), is_paged: each(false, true) }, 400), 1)
    == landing(:x, [], consumed: 1, settling: -1)
}

test "being paged doesn't matter on an axis with no stops" {
  paged = Member { ..pager(), is_paged: true, stops_x: [], stops_y: [0] }
  expect pager_thrown(framed(paged, 1000), 1000)
    == landing(:x, [("pager", 1000, 1600), ("outer", 0, 400)], consumed: 1000)
}

test "a throw on one axis is no throw on the other" {
  expect landed(drawer(130), "list", on_list, Movement { x: 10 })
    == Landing { ..landing(:y, [("sheet", 130, 0)], settling: -130), leftover: Movement { x: 10 } }
}

test "members with no stops stay where the throw leaves them" {
  var tree = phone()
  expect tree.let_go_of("list", Movement { y: 170 }).settling == Settling {}
  expect phone_offsets(tree) == [0, 150, 20, 0]
}

test "a member that isn't involved stays between its stops" {
  var tree = drawer(130)
  expect tree.let_go_of("page", Movement {}) == landing(:y, [])
  expect tree.let_go(tree.grab(Point { y: -5 }), Movement { y: 50 })
    == landing(:y, [], leftover: 50)
  expect tree.offset("sheet").y == 130
}

test "a touch whose member is removed lets go of what held it" {
  var tree = drawer(130)
  grip = tree.grab(on_list)
  _ = tree.update(drawer_members()[..2])
  expect tree.let_go(grip, Movement {}) == landing(:y, [("sheet", 130, 0)], settling: -130)
}

test "letting go of a second finger settles a pager that the first is still dragging" {
  var tree = pager_at(0)
  (first, second) = (tree.grab(Point { x: 100, y: 100 }), tree.grab(Point { x: 300, y: 100 }))
  _ = tree.drag(first, Movement { x: 150 })

  settled = landing(:x, [("pager", 150, 0)], settling: -150)
  expect tree.plan_let_go(second, Movement {}) == settled
  expect tree.let_go(second, Movement {}) == settled
  expect tree.drag(first, Movement { x: 30 }).moves == [moved("pager", 0, 30, :x)]
}

test "letting go of an unknown name is refused" {
  var tree = drawer(130)
  expect tree.plan_let_go_of("lsit", Movement {}) fails :unknown_member("lsit")
  expect tree.let_go_of("lsit", Movement {}) fails :unknown_member("lsit")
  expect tree.offset("sheet").y == 130
}

test "letting go of a wheel settles its burst, and planning changes nothing" {
  var tree = pager_at(0), wheel = Wheel.new()
  _ = wheel.scroll(edit tree, Point {}, Movement { x: 120 }, 0ms)
  expect wheel.plan_let_go(tree, Movement {}) == landing(:x, [("pager", 120, 0)], settling: -120)

  flicked = landing(:x, [("pager", 120, 400)], consumed: 1, settling: 279)
  expect wheel.plan_let_go(tree, Movement { x: 1 }) == flicked
  expect wheel.let_go(edit tree, Movement { x: 1 }) == flicked
  expect tree.offset("pager").x == 400
}

test "the event after letting go begins a new burst, however soon it comes" {
  var tree = pager_at(0), wheel = Wheel.new()
  _ = wheel.scroll(edit tree, Point {}, Movement { x: 120 }, 0ms)
  _ = wheel.let_go(edit tree, Movement { x: 1 })
  expect wheel.scroll(edit tree, Point { y: -5 }, Movement { x: 10 }, 0ms).leftover.x == 10
}

test "a wheel with no burst leaves the whole throw over" {
  var tree = pager_at(120), wheel = Wheel.new()
  if each(false, true) {
    _ = wheel.scroll(edit tree, Point {}, Movement {}, 0ms)
    wheel.end_burst()
  }

  expect wheel.plan_let_go(tree, Movement { x: 50 }) == landing(:x, [], leftover: 50)
  expect wheel.let_go(edit tree, Movement { x: 50 }) == landing(:x, [], leftover: 50)
  expect tree.offset("pager").x == 120
}

test "a pause alone settles nothing" {
  var tree = pager_at(0), wheel = Wheel.new()
  _ = wheel.scroll(edit tree, Point {}, Movement { x: 120 }, 0ms)
  _ = wheel.scroll(edit tree, Point {}, Movement { x: 10 }, 1h)
  expect tree.offset("pager").x == 130
}

test "a burst that begins elsewhere leaves a pager between stops, until it's let go of by name" {
  var tree = Tree.new([page(), pager()]), wheel = Wheel.new()
  expect wheel.scroll(edit tree, Point { x: 100, y: 100 }, Movement { x: 120 }, 0s).moves
    == [moved("pager", 0, 120, :x)]
  expect wheel.scroll(edit tree, Point { x: 100, y: 500 }, Movement { y: 50 }, 1s).moves
    == [moved("page", 0, 50)]
  expect wheel.plan_let_go(tree, Movement {}) == landing(:x, [])
  expect wheel.let_go(edit tree, Movement {}) == landing(:x, [])
  expect pager_thrown(tree, 0) == landing(:x, [("pager", 120, 0)], settling: -120)
}
