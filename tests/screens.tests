// The trees that several files of tests share.
import handoff { Member, Point, Rect, Tree }

pub const screen = Rect { width: 400, height: 800 }

// A list in a sheet, under a header, on a page. With nothing scrolled, the header's bar ends at
// y = 50 on the screen, the header ends at 200, and the sheet begins at 600.
pub fn phone_members() -> List<Member> {
  [
    Member.pane("page", screen, content_height: 1100),
    Member.header("header", screen, bar: 50, shrinks_by: 150, parent: "page"),
    Member.sheet(
      "sheet",
      Rect { y: 600, width: 400, height: 350 },
      rises_by: 400,
      parent: "header",
    ),
    Member.pane("list", Rect { width: 400, height: 750 }, content_height: 2000, parent: "sheet"),
  ]
}

pub fn phone() -> Tree { Tree.new(phone_members()) }

// Returns the vertical offsets of the page, the header, the sheet and the list.
pub fn phone_offsets(tree: Tree) -> List<Int> {
  ["page", "header", "sheet", "list"].map(name => Int(tree.offset(name).y))
}

// A sheet with one listed stop lies over a page, and holds a list.
pub fn drawer_members() -> List<Member> {
  sheet = Member.sheet("sheet", Rect { y: 700, width: 400, height: 100 }, rises_by: 700)
  [
    Member.pane("page", screen, content_height: 3000),
    Member { ..sheet, stops_y: [350] },
    Member.pane("list", screen, content_height: 2000, parent: "sheet"),
  ]
}

pub fn drawer(sheet_at: i32, list_at: i32 = 0) -> Tree {
  var tree = Tree.new(drawer_members())
  tree.set_offset("sheet", Point { y: sheet_at })
  tree.set_offset("list", Point { y: list_at })
  tree
}

// Five pages, side by side.
pub fn pager() -> Member {
  pane = Member.pane("pager", Rect { width: 400, height: 300 }, content_width: 2000)
  Member { ..pane, stops_x: [0, 400, 800, 1200, 1600] }
}

pub fn pager_at(offset: i32, members: [Member] = [pager()]) -> Tree {
  var tree = Tree.new(members)
  tree.set_offset("pager", Point { x: offset })
  tree
}
