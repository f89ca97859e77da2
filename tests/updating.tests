import handoff { Member, Move, Movement, Point, Tree, Wheel }
import ./screens { phone, phone_members, phone_offsets, row, screen }

fn feed(height: u16) -> Member { Member.pane("feed", screen, content_height: height) }

// A list in the feed.
fn card(name: Str) -> Member {
  Member.pane(name, row(0, 200), content_height: 1000, parent: "feed")
}

test "offsets are kept by name, and a new member starts at zero" {
  var tree = Tree.new([feed(2000), card("old"), card("kept")])
  _ = tree.scroll("kept", Movement { y: 850 })
  expect tree.update([feed(3000), card("kept"), card("new")]).is_empty()
  expect tree.offset("feed").y == 50 and tree.offset("kept").y == 800 and tree.offset("new").y == 0
  expect tree.offset("old") fails :unknown_member("old")
}

test "an offset that no longer fits is pulled in and reported" {
  var tree = Tree.new([feed(2000)])
  tree.set_offset("feed", Point { y: 1200 })
  expect tree.update([feed(900)])
    == [Move { member: "feed", from: Point { y: 1200 }, to: Point { y: 100 } }]
  expect tree.offset("feed").y == 100
}

test "an update that's refused changes nothing" {
  var tree = phone()
  _ = tree.scroll("list", Movement { y: 600 })
  expect tree.update(phone_members().reversed()) fails :parent_not_listed("list")
  expect phone_offsets(tree) == [0, 150, 400, 50]
}

test "a burst stays with its pane when an update puts another on top" {
  var tree = Tree.new([feed(2000), card("a")]), wheel = Wheel.new()
  _ = wheel.scroll(edit tree, Point {}, Movement { y: 10 }, 0ms)
  _ = tree.update([feed(2000), card("under"), card("a"), card("over")])
  _ = wheel.scroll(edit tree, Point {}, Movement { y: 10 }, 16ms)
  expect tree.offset("a").y == 20
}

test "a gesture whose member is removed carries on with what held it" {
  var tree = Tree.new([feed(2000), card("a")])
  grip = tree.grab(Point {})
  _ = tree.update([feed(2000), card("b")])
  _ = tree.drag(grip, Movement { y: 10 })
  expect tree.offset("feed").y == 10 and tree.offset("b").y == 0

  _ = tree.update([Member.pane("other", screen, content_height: 2000)])
  expect tree.drag(grip, Movement { y: 10 }).leftover == Movement { y: 10 }
}

test "a burst goes back to its member when that's listed again" {
  var tree = Tree.new([feed(2000), card("a")]), wheel = Wheel.new()
  _ = wheel.scroll(edit tree, Point {}, Movement { y: 10 }, 0ms)
  _ = tree.update([feed(2000)])
  _ = wheel.scroll(edit tree, Point {}, Movement { y: 20 }, 16ms)
  _ = tree.update([feed(2000), card("a")])
  _ = wheel.scroll(edit tree, Point {}, Movement { y: 30 }, 32ms)
  expect tree.offset("feed").y == 20 and tree.offset("a").y == 30
}

test "a touch whose member is moved hands on to its new parent, and falls back on its first" {
  var tree = Tree.new([feed(2000), card("a")])
  grip = tree.grab(Point {})
  tray = Member.pane("tray", screen, content_height: 2000)
  _ = tree.update([feed(2000), tray, Member { ..card("a"), parent: "tray" }])
  _ = tree.drag(grip, Movement { y: 810 })
  expect tree.offset("tray").y == 10 and tree.offset("feed").y == 0

  _ = tree.update([feed(2000), tray])
  _ = tree.drag(grip, Movement { y: 5 })
  expect tree.offset("tray").y == 10 and tree.offset("feed").y == 5
}
