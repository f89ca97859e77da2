// Lays members out again, and checks what becomes of their offsets and of gestures.
import handoff { Member, Move, Movement, Pixels, Point, Range, Rect, Tree, Wheel }
import ./answers { Axis, landed, landing, moved, point_on }
import ./screens {
  header, page, pager, pager_at, pager_over, phone, phone_members, phone_offsets, row, screen,
  sheet, tree_with,
}

fn feed(height: u16) -> Member { Member.pane("feed", screen, content_height: height) }

// A list in the feed.
fn card(name: Str) -> Member {
  Member.pane(name, row(0, 200), content_height: 1000, parent: "feed")
}

test "offsets are kept by name, and a new member starts at zero" {
  var tree = Tree.new([feed(2000), card("old"), card("kept")])
  _ = tree.scroll("kept", Movement { y: 850 })
  expect tree.update([feed(3000), card("kept"), card("new")]).is_empty()
  expect tree.offset("feed").y == 50 and tree.offset("kept").y == 800 and tree.offset("new").y == 0
  expect tree.offset("old") fails :unknown_member("old")
}

test "an offset that no longer fits is pulled in and reported" {
  var tree = Tree.new([feed(2000)])
  tree.set_offset("feed", Point { y: 1200 })
  expect tree.update([feed(900)]) == [moved("feed", 1200, 100)]
  expect tree.offset("feed").y == 100
}

test "a member that's left out of one layout loses its offset, and no move says so" {
  var tree = tree_with("page", 1500, [page()])
  expect tree.update([]).is_empty()
  expect tree.update([page()]).is_empty()
  expect tree.offset("page") == Point {}
}

test "an update that's refused changes nothing" {
  var tree = phone()
  _ = tree.scroll("list", Movement { y: 600 })
  expect tree.update(phone_members().reversed()) fails :parent_not_listed("list")
  expect phone_offsets(tree) == [0, 150, 400, 50]
}

test "an update whose stops don't rise is refused, and changes nothing" {
  var tree = pager_at(800)
  expect tree.update([wide_pager([0, 600, 600])]) fails :stops_not_rising("pager")
  expect tree.offset("pager").x == 800
  expect tree.scroll("pager", Movement { x: 9000 }).consumed.x == 800
}

// Members that have stops.

fn wide_pager(stops: List<Pixels> = [0, 600, 1200, 1800, 2400]) -> Member {
  pane = Member.pane("pager", Rect { width: 600, height: 300 }, content_width: 3000)
  Member { ..pane, stops_x: stops }
}

fn sheet_with_stops(rises_by: u16 = 700) -> Member { sheet(rises_by, [0, 350, 700]) }

// Starts a member at an offset in its first layout, and returns where each later one takes it. Also
// checks that just the changes are reported, and that giving a layout again moves nothing.
fn visited(axis: Axis, start: i32, layouts: [Member]) -> List<Int> {
  name = layouts[0].name
  var tree = Tree.new(layouts[..1]), offsets = List<Int>()
  tree.set_offset(name, point_on(axis, start))
  for layout in layouts[1..] {
    from = tree.offset(name)
    moves = tree.update([layout])
    to = tree.offset(name)
    expect moves == if to == from { [] } else { [Move { member: name, from, to }] }
    expect tree.update([layout]).is_empty()
    offsets.push(if axis is :x { to.x } else { to.y })
  }

  offsets
}

test "a member on a listed stop goes to the one at the same place in its new list" {
  expect visited(:x, 800, [pager(), wide_pager()]) == [1200]
  expect visited(:x, 800, [pager(), wide_pager([0, 600, 9000])]) == [2400]
  expect visited(:x, 800, [pager(), pager()]) == [800]
}

test "of several stops that count as one offset, the first gives the place" {
  crowded = Member { ..pager(), stops_x: [-5, 0, 1600, 1700, 1800] }

  // Zero is still a stop.
  expect visited(:x, 0, [crowded, wide_pager([10, 20, 30, 40, 50])]) == [0]
  expect visited(:x, 1600, [crowded, wide_pager([10, 20, 30, 40, 50])]) == [30]

  from_one = Member { ..crowded, range_x: Range { min: 1, max: 1600 } }
  expect visited(:x, 1, [from_one, wide_pager([10, 20, 30, 40, 50])]) == [10]
}

test "a member whose place is gone goes to the nearest stop, or the lower in a tie" {
  expect visited(:x, 800, [pager(), wide_pager([0, 600])]) == [600]
  expect visited(:x, 800, [pager(), wide_pager([600, 1000])]) == [600]
  expect visited(:x, 800, [pager(), wide_pager([600, 999])]) == [999]
  expect visited(:x, 2400, [wide_pager(), Member { ..pager(), stops_x: [400] }]) == [1600]
}

test "an end that isn't listed has no place" {
  earlier = Member { ..pager(), stops_x: [1000] }
  expect visited(:x, 1600, [earlier, wide_pager([1000])]) == [1000]
  expect visited(:x, 1600, [earlier, wide_pager([700])]) == [2400]
  expect visited(:x, 0, [earlier, wide_pager([700])]) == [0]
}

test "a member that wasn't on a stop, or no longer has any, keeps its offset" {
  expect visited(:x, 810, [pager(), wide_pager()]) == [810]
  expect visited(:x, 800, [pager(), wide_pager([])]) == [800]
  expect visited(:x, 1600, [Member { ..pager(), stops_x: [] }, wide_pager()]) == [1600]
}

test "a pager that's a pixel short of a stop loses its page when it's resized" {
  pane = Member.pane("pager", Rect { width: 800, height: 300 }, content_width: 4000)
  doubled = Member { ..pane, stops_x: [0, 800, 1600, 2400, 3200] }
  var tree = pager_at(1199)
  expect tree.update([doubled]).is_empty()
  expect landed(tree, "pager", Point {}, Movement {})
    == landing(:x, [("pager", 1199, 800)], settling: -399)
  expect visited(:x, 1200, [pager(), doubled]) == [2400]
}

test "a pager stays at zero when its content loads" {
  leftward: List<Pixels> = [-1600, -1200, -800, -400, 0]
  expect visited(:x, 0, [pager_over(0, 0, leftward), pager_over(-1600, 0, leftward)]) == [0]
  expect visited(:x, 0, [pager_over(0, 0, [400, 800, 1200]), pager_over(0, 1600, [400, 800, 1200])])
    == [0]
}

test "a closed sheet stays closed" {
  expect visited(:y, 0, [sheet(700, [350]), sheet(0, [350]), sheet(700, [350])]) == [0, 0]

  dismissible = Member { ..sheet(700, [-100, 0, 350, 700]), range_y: Range { min: -100, max: 700 } }
  expect visited(:y, 0, [sheet_with_stops(), dismissible]) == [0]
}

test "a member at zero follows its place if zero is no longer a stop" {
  earlier = pager_over(-400, 400, [-400, 0, 400])
  expect visited(:x, 0, [earlier, pager_over(-400, 400, [-400, 300, 400])]) == [300]
  expect visited(:x, 0, [earlier, pager_over(100, 900, [100, 500, 900])]) == [500]
}

test "a pager keeps its page when it gains one, whichever way it runs" {
  leftward = [pager_over(-800, 0, [-800, -400, 0]), pager_over(-1200, 0, [-1200, -800, -400, 0])]
  at: i32 = each(0, -400, -800)
  expect visited(:x, at, leftward) == [at]

  rightward = [pager_over(0, 800, [0, 400, 800]), pager_over(0, 1200, [0, 400, 800, 1200])]
  expect visited(:x, 800, rightward) == [800]
}

test "a right-to-left pager keeps its page when it's resized" {
  layouts = [pager_over(-800, 0, [-800, -400, 0]), pager_over(-1800, 0, [-1800, -1200, -600, 0])]
  expect visited(:x, -400, layouts) == [-600]
}

test "read backwards, the last of several stops that count as one offset gives the place" {
  stops: List<Pixels> = [-1600, -1200, -800, -400, 0]
  expect visited(:x, -400, [pager_over(-400, 0, stops), pager_over(-1600, 0, stops)]) == [-400]
}

test "read backwards, a place that's gone gives the nearest stop, or the lower in a tie" {
  expect visited(:x, -800, [pager_over(-800, 0, [-800, -400, 0]), pager_over(-1000, 0, [-600, 0])])
    == [-1000]
  expect visited(:x, -800, [pager_over(-800, 0, [-800, -400, 0]), pager_over(-1001, 0, [-600, 0])])
    == [-600]
}

test "the lists are read forwards if either range has anything above zero" {
  earlier_max: i32 = each(0, 1)
  earlier = pager_over(-800, earlier_max, [-800, -400, 0])
  expect visited(:x, -400, [earlier, pager_over(-1200, 1 - earlier_max, [-1200, -800, -400, 0])])
    == [-800]
}

test "an open sheet comes back open after it has been shortened" {
  expect visited(:y, 700, [sheet_with_stops(), sheet_with_stops(300), sheet_with_stops()])
    == [300, 700]
}

test "a half-open sheet comes back fully open only if it was squeezed to its top" {
  expect visited(:y, 350, [sheet_with_stops(), sheet_with_stops(300), sheet_with_stops()])
    == [300, 700]
  expect visited(:y, 350, [sheet_with_stops(), sheet_with_stops(400), sheet_with_stops()])
    == [350, 350]
}

test "a sheet that's squeezed to zero comes back closed" {
  expect visited(:y, each(350, 700), [sheet_with_stops(), sheet_with_stops(0), sheet_with_stops()])
    == [0, 0]
}

test "a sheet or a header at its top goes to the new top" {
  expect visited(:y, 300, [sheet(300, [0, 300]), sheet_with_stops()]) == [700]
  expect visited(:y, 150, [header(150, [0, 150]), header(200, [0, 100, 200])]) == [200]
}

test "a sheet with no stops, before or after, doesn't follow its top" {
  expect visited(:y, 300, [sheet(300, []), sheet_with_stops()]) == [300]
  expect visited(:y, 300, [sheet(300, [0, 300]), sheet(700, [])]) == [300]
  expect visited(:y, 300, [sheet(300, []), sheet(700, [])]) == [300]
}

test "only what's now a sheet or a header follows its top, and only along y" {
  expect visited(:y, 300, [Member { ..sheet(300, [0, 300]), kind: :pane }, sheet_with_stops()])
    == [700]
  expect visited(:y, 300, [sheet(300, [0, 300]), Member { ..sheet_with_stops(), kind: :pane }])
    == [350]

  sideways = [pager_over(0, 300, [0, 300]), pager_over(0, 700, [0, 350, 700])]
  expect visited(:x, 300, sideways.map(member => Member { ..member, kind: :sheet })) == [350]
}

// Gestures that outlast a layout.

test "a burst stays with its pane when an update puts another on top" {
  var tree = Tree.new([feed(2000), card("a")]), wheel = Wheel.new()
  _ = wheel.scroll(edit tree, Point {}, Movement { y: 10 }, 0ms)
  _ = tree.update([feed(2000), card("under"), card("a"), card("over")])
  _ = wheel.scroll(edit tree, Point {}, Movement { y: 10 }, 16ms)
  expect tree.offset("a").y == 20
}

test "a gesture whose member is removed carries on with what held it" {
  var tree = Tree.new([feed(2000), card("a")])
  grip = tree.grab(Point {})
  _ = tree.update([feed(2000), card("b")])
  _ = tree.drag(grip, Movement { y: 10 })
  expect tree.offset("feed").y == 10 and tree.offset("b").y == 0

  _ = tree.update([Member.pane("other", screen, content_height: 2000)])
  expect tree.drag(grip, Movement { y: 10 }).leftover == Movement { y: 10 }
}

test "a burst goes back to its member when that's listed again" {
  var tree = Tree.new([feed(2000), card("a")]), wheel = Wheel.new()
  _ = wheel.scroll(edit tree, Point {}, Movement { y: 10 }, 0ms)
  _ = tree.update([feed(2000)])
  _ = wheel.scroll(edit tree, Point {}, Movement { y: 20 }, 16ms)
  _ = tree.update([feed(2000), card("a")])
  _ = wheel.scroll(edit tree, Point {}, Movement { y: 30 }, 32ms)
  expect tree.offset("feed").y == 20 and tree.offset("a").y == 30
}

test "a touch whose member is moved hands on to its new parent, and falls back on its first" {
  var tree = Tree.new([feed(2000), card("a")])
  grip = tree.grab(Point {})
  tray = Member.pane("tray", screen, content_height: 2000)
  _ = tree.update([feed(2000), tray, Member { ..card("a"), parent: "tray" }])
  _ = tree.drag(grip, Movement { y: 810 })
  expect tree.offset("tray").y == 10 and tree.offset("feed").y == 0

  _ = tree.update([feed(2000), tray])
  _ = tree.drag(grip, Movement { y: 5 })
  expect tree.offset("tray").y == 10 and tree.offset("feed").y == 5
}
