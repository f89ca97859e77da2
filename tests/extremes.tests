import handoff { Margin, Member, Movement, Pixels, Point, Range, Rect, Tree, Visibility, Wheel }
import ./screens { screen }

test "a tree can be nested far deeper than a stack" {
  depth = 100_000
  var members: List<Member> = [Member.pane("0", screen, content_height: 801)]
  for n in 1..depth {
    members.push(Member.pane("{n}", screen, content_height: 801, parent: "{n - 1}"))
  }

  var tree = Tree.new(members), wheel = Wheel.new()
  outcome = wheel.scroll(edit tree, Point {}, Movement { y: depth + 5 }, 0ms)
  expect outcome.moves.size == depth and outcome.leftover == Movement { y: 5 }
  expect tree.reveal("{depth - 1}", Rect { width: 1, height: 1 }).moves.size == depth
}

test "a reveal is exact at the ends of the coordinates" {
  far = 1 << 53
  range = Range { min: -far, max: far }
  outer = Member { name: "outer", frame: screen, range_x: range, range_y: range }
  inner = Member {
    ..outer,
    name: "inner",
    parent: "outer",
    frame: Rect { ..screen, x: -far, y: far },
  }

  var tree = Tree.new([outer, inner])
  expect tree.reveal("inner", Rect { x: far, y: -far, width: 1, height: 1 }).visibility == :whole
  expect tree.offset("outer") == Point { x: -far + 399, y: far - 799 }
  expect tree.offset("inner") == Point { x: far - 399, y: -far }
}

test "the largest margin is exact at the ends of the coordinates" {
  far = 1 << 53
  var tree = Tree.new([
    Member {
      name: "a",
      frame: Rect { ..screen, y: each(-far, far), height: far },
      range_y: Range { min: -far, max: far },
    },
  ])

  (y, offset) = each((far, far / 2 + 1), (-far, -far))
  expect tree.reveal("a", Rect { y, width: 1, height: 2 }, Margin { x: far, y: far }).visibility
    == :whole
  expect tree.offset("a") == Point { y: offset }
}

// If each reveal looked through the siblings, this would take ten billion steps.
test "a reveal doesn't look through the siblings that aren't sheets" {
  count = 100_000
  parent: Str? = each(none, "frame")
  var members: List<Member> = [Member.pane("frame", screen)]
  for n in 0..count {
    members.push(Member.pane("{n}", screen, content_height: 3000, parent: parent))
  }

  members.push(
    Member.sheet("sheet", Rect { y: 700, width: 400, height: 100 }, rises_by: 700, parent: parent)
  )

  var tree = Tree.new(members)
  for n in 0..count {
    _ = tree.reveal("{n}", Rect { y: 1500, width: 400, height: 50 })
    expect tree.offset("{n}").y == 850
  }
}

test "a sheet is lowered exactly, from the end of the coordinates to zero and no farther" {
  far = 1 << 53
  (top, visibility, offset) = each(
    (2, Visibility.whole, 1),
    (1, Visibility.whole, 0),
    (0, Visibility.partial, 0),
    (1 - far, Visibility.hidden, far),
  )

  sheet = Member {
    name: "sheet",
    kind: :sheet,
    frame: Rect { ..screen, y: top, height: far },
    range_y: Range { min: -far, max: far },
  }

  var tree = Tree.new([Member.pane("page", Rect { ..screen, y: -799 }), sheet])
  tree.set_offset("sheet", Point { y: far })
  expect tree.reveal("page", screen).visibility == visibility
  expect tree.offset("sheet") == Point { y: offset }
}

test "the settling is exact even if it's too large for an Int" {
  (far, depth) = (1 << 53, 2000)

  // The innermost member takes the throw. The rest go to the nearer end, or the lower in a tie.
  (top, rest) = each((far - 1, far - 1), (far, -far))
  var members = List<Member>(), parent: Text? = none
  for n in 0..depth {
    members.push(Member {
      name: "{n}",
      parent,
      frame: screen,
      range_y: Range { min: -far, max: top },
      stops_y: [far],
    })

    parent = "{n}"
  }

  var tree = Tree.new(members)
  landing = tree.let_go_of("{depth - 1}", Movement { y: 1 })
  expect landing.consumed.y == 1 and landing.settling.y == i128(rest) * (depth - 1) + top - 1
}

test "a throw may be as large as an Int" {
  far = 1 << 53
  member = Member {
    name: "a",
    frame: screen,
    range_y: Range { min: -far, max: far },
    stops_y: [0],
    is_paged: each(false, true),
  }

  var tree = Tree.new([member])
  (throw, end) = each((Int.max_value(), far), (Int.min_value(), -far))
  expect tree.let_go_of("a", Movement { y: throw }).leftover.y == throw - end
  expect tree.offset("a").y == end
}

// If each call looked through the stops or copied them, this would take tens of billions of steps.
test "letting go and revealing don't look through all of a member's stops" {
  count = 100_000
  stops: List<Pixels> = List.filled_by(count, n => 10 * n)
  height = 10 * count
  page = Member.pane("page", Rect { width: 400, height: 10 }, content_height: height + 10)
  sheet = Member.sheet("sheet", Rect { y: height, width: 400, height: 10 }, rises_by: height)
  var tree = Tree.new([
    Member { ..page, stops_y: stops, is_paged: true },
    Member { ..sheet, stops_y: stops },
  ])

  for n in 0..count {
    tree.set_offset("sheet", Point { y: height })
    _ = tree.reveal("page", Rect { y: 10 * n + 3, width: 400, height: 2 })
    expect tree.offset("page").y == 10 * n and tree.offset("sheet").y == height - 10
    _ = tree.let_go_of("page", Movement { y: 25 })
    _ = tree.scroll("page", Movement { y: -7 })
    _ = tree.let_go_of("page", Movement {})
    expect tree.offset("page").y == 10 * n
  }
}
