// Lays out pagers, sheets and headers again, and checks that each keeps its place.
import handoff { Member, Move, Pixels, Point, Range, Tree }
import ./screens { header, screen, sheet }

fn pager(min: i32, max: i32, stops: List<Pixels>) -> Member {
  Member { name: "pager", frame: screen, range_x: Range { min, max }, stops_x: stops }
}

fn sheet_with_stops(rises_by: u16 = 700) -> Member { sheet(rises_by, [0, 350, 700]) }

// Starts a member at an offset in its first layout, and returns where each later one takes it. Also
// checks that just the changes are reported, and that giving a layout again moves nothing.
fn offsets(start: Point, layouts: [Member]) -> List<Point> {
  name = layouts[0].name
  var tree = Tree.new(layouts[..1]), visited = List<Point>()
  tree.set_offset(name, start)
  for layout in layouts[1..] {
    from = tree.offset(name)
    moves = tree.update([layout])
    to = tree.offset(name)
    expect moves == if to == from { [] } else { [Move { member: name, from, to }] }
    expect tree.update([layout]).is_empty()
    visited.push(to)
  }

  visited
}

fn xs(start: i32, layouts: [Member]) -> List<Int> {
  offsets(Point { x: start }, layouts).map(offset => Int(offset.x))
}

fn ys(start: i32, layouts: [Member]) -> List<Int> {
  offsets(Point { y: start }, layouts).map(offset => Int(offset.y))
}

test "a pager stays at zero when its content loads" {
  leftward: List<Pixels> = [-1600, -1200, -800, -400, 0]
  expect xs(0, [pager(0, 0, leftward), pager(-1600, 0, leftward)]) == [0]
  expect xs(0, [pager(0, 0, [400, 800, 1200]), pager(0, 1600, [400, 800, 1200])]) == [0]
}

test "a closed sheet stays closed" {
  expect ys(0, [sheet(700, [350]), sheet(0, [350]), sheet(700, [350])]) == [0, 0]

  dismissible = Member { ..sheet(700, [-100, 0, 350, 700]), range_y: Range { min: -100, max: 700 } }
  expect ys(0, [sheet_with_stops(), dismissible]) == [0]
}

test "a member at zero follows its place if zero is no longer a stop" {
  earlier = pager(-400, 400, [-400, 0, 400])
  expect xs(0, [earlier, pager(-400, 400, [-400, 300, 400])]) == [300]
  expect xs(0, [earlier, pager(100, 900, [100, 500, 900])]) == [500]
}

test "a pager keeps its page when it gains one, whichever way it runs" {
  at: i32 = each(0, -400, -800)
  expect xs(at, [pager(-800, 0, [-800, -400, 0]), pager(-1200, 0, [-1200, -800, -400, 0])]) == [at]
  expect xs(800, [pager(0, 800, [0, 400, 800]), pager(0, 1200, [0, 400, 800, 1200])]) == [800]
}

test "a right-to-left pager keeps its page when it's resized" {
  expect xs(-400, [pager(-800, 0, [-800, -400, 0]), pager(-1800, 0, [-1800, -1200, -600, 0])])
    == [-600]
}

test "read backwards, the last of several stops that count as one offset gives the place" {
  stops: List<Pixels> = [-1600, -1200, -800, -400, 0]
  expect xs(-400, [pager(-400, 0, stops), pager(-1600, 0, stops)]) == [-400]
}

test "read backwards, a place that's gone gives the nearest stop, or the lower in a tie" {
  expect xs(-800, [pager(-800, 0, [-800, -400, 0]), pager(-1000, 0, [-600, 0])]) == [-1000]
  expect xs(-800, [pager(-800, 0, [-800, -400, 0]), pager(-1001, 0, [-600, 0])]) == [-600]
}

test "the lists are read forwards if either range has anything above zero" {
  earlier_max: i32 = each(0, 1)
  earlier = pager(-800, earlier_max, [-800, -400, 0])
  expect xs(-400, [earlier, pager(-1200, 1 - earlier_max, [-1200, -800, -400, 0])]) == [-800]
}

test "an open sheet comes back open after it has been shortened" {
  expect ys(700, [sheet_with_stops(), sheet_with_stops(300), sheet_with_stops()]) == [300, 700]
}

test "a half-open sheet comes back fully open only if it was squeezed to its top" {
  expect ys(350, [sheet_with_stops(), sheet_with_stops(300), sheet_with_stops()]) == [300, 700]
  expect ys(350, [sheet_with_stops(), sheet_with_stops(400), sheet_with_stops()]) == [350, 350]
}

test "a sheet that's squeezed to zero comes back closed" {
  expect ys(each(350, 700), [sheet_with_stops(), sheet_with_stops(0), sheet_with_stops()]) == [0, 0]
}

test "a sheet or a header at its top goes to the new top" {
  expect ys(300, [sheet(300, [0, 300]), sheet_with_stops()]) == [700]
  expect ys(150, [header(150, [0, 150]), header(200, [0, 100, 200])]) == [200]
}

test "a sheet with no stops, before or after, doesn't follow its top" {
  expect ys(300, [sheet(300, []), sheet_with_stops()]) == [300]
  expect ys(300, [sheet(300, [0, 300]), sheet(700, [])]) == [300]
  expect ys(300, [sheet(300, []), sheet(700, [])]) == [300]
}

test "only what's now a sheet or a header follows its top, and only along y" {
  expect ys(300, [Member { ..sheet(300, [0, 300]), kind: :pane }, sheet_with_stops()]) == [700]
  expect ys(300, [sheet(300, [0, 300]), Member { ..sheet_with_stops(), kind: :pane }]) == [350]

  sideways = [pager(0, 300, [0, 300]), pager(0, 700, [0, 350, 700])]
  expect xs(300, sideways.map(member => Member { ..member, kind: :sheet })) == [350]
}
