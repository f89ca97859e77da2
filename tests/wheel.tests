import handoff { Member, Movement, Point, Rect, Tree, Wheel }
import ./screens { phone, phone_offsets, screen }

const pointer = Point { x: 10, y: 250 }

// The map is just below the pointer, and slides under it as soon as the page scrolls.
fn article() -> Tree {
  Tree.new([
    Member.pane("page", screen, content_height: 5000),
    Member.pane(
      "map",
      Rect { y: 300, width: 400, height: 600 },
      content_height: 5000,
      parent: "page",
    ),
  ])
}

// Turns the wheel by 100 pixels at each time, and returns the offsets of the page and the map.
fn offsets_after(take wheel: Wheel, times: [Duration]) -> (Int, Int) {
  var tree = article()
  for time in times {
    _ = wheel.scroll(edit tree, pointer, Movement { y: 100 }, time)
  }

  (tree.offset("page").y, tree.offset("map").y)
}

test "a burst stays with the page as the map slides under the pointer" {
  expect offsets_after(Wheel.new(), [0ms, 16ms, 32ms]) == (300, 0)
}

test "a burst lasts for as long as events keep coming" {
  expect offsets_after(Wheel.new(), [0ms, 499ms, 998ms, 1497ms]) == (400, 0)
}

test "after a pause, the next burst begins on what's under the pointer" {
  expect offsets_after(Wheel.new(), [0ms, 500ms, 516ms]) == (100, 200)
  expect offsets_after(Wheel.new(pause: 50ms), [0ms, 49ms, 99ms]) == (200, 100)
}

test "a timestamp that's repeated or goes back continues the burst, but doesn't hold it open" {
  expect offsets_after(Wheel.new(), [1h, 1h, 0ms, 500ms]) == (300, 100)
}

test "a burst can be ended early" {
  var tree = article(), wheel = Wheel.new()
  _ = wheel.scroll(edit tree, pointer, Movement { y: 100 }, 0ms)
  wheel.end_burst()
  _ = wheel.scroll(edit tree, pointer, Movement { y: 100 }, 1ms)
  expect tree.offset("page").y == 100 and tree.offset("map").y == 100
}

test "a burst hands movement on, even after the pointer has left" {
  var tree = phone(), wheel = Wheel.new()
  _ = wheel.scroll(edit tree, Point { y: 700 }, Movement { y: 10 }, 0ms)
  _ = wheel.scroll(edit tree, Point { y: -5 }, Movement { y: 1800 }, 16ms)
  expect phone_offsets(tree) == [10, 150, 400, 1250]
}

test "a burst that began outside the tree stays outside" {
  var tree = article(), wheel = Wheel.new()
  _ = wheel.scroll(edit tree, Point { y: -5 }, Movement { y: 10 }, 0ms)
  expect wheel.scroll(edit tree, pointer, Movement { y: 10 }, 16ms).leftover == Movement { y: 10 }
}
