// Reveals in a member that has a sheet over it.
import handoff { Margin, Member, Movement, Pixels, Point, Range, Rect, Tree }
import ./answers { hidden, landed, landing, moved, partial, revealed, whole }
import ./screens { header_and_list, page, page_with_sheet_at, row, screen, sheet, tree_with }

fn second_sheet() -> Member { Member.sheet("second", row(750), rises_by: 700) }

test "a row is scrolled clear of a sheet" {
  expect revealed(page_with_sheet_at(0), "page", row(1500)) == whole([moved("page", 0, 850)])
  expect revealed(page_with_sheet_at(0), "page", row(720)) == whole([moved("page", 0, 70)])
  expect revealed(page_with_sheet_at(0), "page", row(650)) == whole([])
}

test "a sheet stays where it is if scrolling is enough" {
  expect revealed(page_with_sheet_at(400), "page", row(1500)) == whole([moved("page", 0, 1250)])
}

test "a row that no offsets would bring out from behind a sheet is hidden, and nothing moves" {
  expect revealed(page_with_sheet_at(400), "page", row(2950)) == hidden()
}

test "what doesn't cover the page is left out of account" {
  members: List<Member> = each(
    [sheet(), page()],
    [page(), Member { ..sheet(), frame: Rect { ..sheet().frame, width: 200 } }],
    [page(), Member { ..sheet(), frame: row(600, 100) }],
    [page(), Member { ..sheet(), range_x: Range { min: -1 } }],
    [page(), Member.pane("toolbar", sheet().frame)],
    [page(), Member { ..sheet(), parent: "page" }],
  )

  expect revealed(Tree.new(members), "page", row(1500)) == whole([moved("page", 0, 750)])
}

fn header_with_sheet_at(offset: i32) -> Tree {
  tree_with("sheet", offset, header_and_list() + [sheet()])
}

test "a sheet covers all that its member holds" {
  expect revealed(header_with_sheet_at(0), "list", row(1800))
    == whole([moved("list", 0, 1200), moved("header", 0, 150)])
}

test "a sheet doesn't cover what it holds itself" {
  var tree = page_with_sheet_at(400)
  _ = tree.update([
    page(),
    sheet(),
    Member.pane("list", screen, content_height: 2000, parent: "sheet"),
  ])
  expect revealed(tree, "list", row(300)) == whole([])
}

test "a sheet can cover another" {
  expect revealed(Tree.new([sheet(), second_sheet()]), "sheet", row(30))
    == whole([moved("sheet", 0, 30)])
}

test "a caret shows on a sheet's top edge, but not a pixel below" {
  caret = Rect { y: 300, width: 400, height: 0 }
  expect revealed(page_with_sheet_at(400), "page", caret) == whole([])
  expect revealed(page_with_sheet_at(400), "page", Rect { ..caret, y: 301 })
    == whole([moved("page", 0, 1)])
}

test "a sheet covers the page from the update that adds it until the one that removes it" {
  var tree = Tree.new([page()])
  _ = tree.update([page(), sheet()])
  expect revealed(tree, "page", row(720)) == whole([moved("page", 0, 70)])
  _ = tree.update([page()])
  expect revealed(tree, "page", row(720)) == whole([])
}

test "a sheet is lowered just as far as scrolling falls short" {
  expect revealed(page_with_sheet_at(700), "page", row(1500))
    == whole([moved("page", 0, 1500), moved("sheet", 700, 650)])
  expect revealed(page_with_sheet_at(400), "page", row(2700))
    == whole([moved("page", 0, 2200), moved("sheet", 400, 150)])
  expect revealed(header_with_sheet_at(400), "list", row(1800))
    == whole([moved("list", 0, 1250), moved("header", 0, 150), moved("sheet", 400, 50)])
}

test "a sheet goes all the way down to show part of a row" {
  expect revealed(page_with_sheet_at(400), "page", row(2880))
    == partial([moved("page", 0, 2200), moved("sheet", 400, 0)])
}

test "each sheet that's in the way is lowered" {
  var tree = page_with_sheet_at(400)
  _ = tree.update([page(), sheet(), second_sheet()])
  tree.set_offset("second", Point { y: 600 })
  expect revealed(tree, "page", row(2700))
    == whole([moved("page", 0, 2200), moved("sheet", 400, 150), moved("second", 600, 200)])
}

test "sheets at different depths are reported in the order of the description" {
  (outer, inner) = (sheet(), Member { ..second_sheet(), parent: "frame" })
  sheets: List<Member> = each([outer, inner], [inner, outer])
  holders: List<Member> = [Member.pane("frame", screen), Member { ..page(), parent: "frame" }]
  var tree = Tree.new(holders + sheets)
  for each in sheets { tree.set_offset(each.name, Point { y: 400 }) }
  expect revealed(tree, "page", row(2700)).moves.map(move => move.member)
    == ["page", sheets[0].name, sheets[1].name]
}

test "no sheet is lowered for a rectangle that's out of reach sideways" {
  expect revealed(page_with_sheet_at(700), "page", Rect { ..row(1500), x: 400 }) == hidden()
}

// The sheet can be swiped away, to -100.
fn page_with_dismissible_at(offset: i32, stops: List<Pixels> = [-100, 0, 350, 700]) -> Tree {
  dismissible = Member { ..sheet(stops: stops), range_y: Range { min: -100, max: 700 } }
  tree_with("sheet", offset, [page(), dismissible])
}

test "a row that only a dismissed sheet would show is hidden" {
  expect revealed(page_with_dismissible_at(each(0, 700)), "page", row(2950)) == hidden()
}

test "a sheet goes no lower than zero, though that shows only part of a rectangle" {
  expect revealed(page_with_dismissible_at(700), "page", row(2880))
    == partial([moved("page", 0, 2200), moved("sheet", 700, 0)])
  expect revealed(page_with_dismissible_at(700), "page", row(1000, 750))
    == partial([moved("page", 0, 1000), moved("sheet", 700, 0)])
}

test "a sheet that can be dismissed still takes the highest stop that's low enough" {
  expect revealed(page_with_dismissible_at(700), "page", row(1500))
    == whole([moved("page", 0, 1200), moved("sheet", 700, 350)])
}

test "a sheet that's already below zero stays where it is" {
  expect revealed(page_with_dismissible_at(-100), "page", row(2950))
    == whole([moved("page", 0, 2200)])
  expect revealed(page_with_dismissible_at(-20), "page", row(2950)) == hidden()
  expect revealed(page_with_dismissible_at(-20), "page", row(2880))
    == partial([moved("page", 0, 2200)])
}

test "a sheet goes to zero if no stop from there up is low enough" {
  expect revealed(page_with_dismissible_at(350, [350]), "page", row(2700))
    == whole([moved("page", 0, 2050), moved("sheet", 350, 0)])
  expect revealed(page_with_dismissible_at(350, []), "page", row(2700))
    == whole([moved("page", 0, 2200), moved("sheet", 350, 150)])
}

test "letting go dismisses a sheet that a reveal left at zero, if zero isn't a stop" {
  var tree = page_with_dismissible_at(350, [350])
  expect tree.reveal("page", row(2700)) == whole([moved("page", 0, 2050), moved("sheet", 350, 0)])
  expect landed(tree, "sheet", Point { y: 750 }, Movement {})
    == landing(:y, [("sheet", 0, -100)], settling: -100)
}

test "a sheet that holds the rectangle may go below zero" {
  holder = Member {
    ..sheet(),
    parent: "frame",
    frame: row(-30, 100),
    range_y: Range { min: -100, max: 700 },
  }

  expect revealed(Tree.new([Member.pane("frame", screen), holder]), "sheet", row(0))
    == whole([moved("sheet", 0, -30)])
}

test "a sheet whose range starts above zero goes no lower than that" {
  tree = Tree.new([page(), Member { ..sheet(), range_y: Range { min: 30, max: 700 } }])
  expect revealed(tree, "page", row(2850)) == partial([moved("page", 0, 2200)])
}

test "a margin doesn't dismiss a sheet either" {
  expect page_with_dismissible_at(700).plan_reveal("page", row(2850), Margin { y: 20 })
    == whole([moved("page", 0, 2200), moved("sheet", 700, 0)])
}

test "a drag or a throw can still dismiss a sheet" {
  var tree = page_with_dismissible_at(0)
  moves = if each(false, true) {
    tree.drag(tree.grab(Point { y: 750 }), Movement { y: -100 }).moves
  } else {
    tree.let_go_of("sheet", Movement { y: -60 }).moves
  }

  expect moves == [moved("sheet", 0, -100)]
}
