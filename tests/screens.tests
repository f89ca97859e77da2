// The rectangles, members and trees that several files of tests share.
import handoff { Member, Pixels, Point, Range, Rect, Tree }

pub const screen = Rect { width: 400, height: 800 }

pub fn row(y: i32, height: u16 = 50) -> Rect { Rect { y, width: 400, height } }

pub fn tile(x: i32, y: i32 = 0) -> Rect { Rect { x, y, width: 100, height: 100 } }

pub fn page(height: u16 = 3000) -> Member { Member.pane("page", screen, content_height: height) }

// At zero, it shows in the last 100 pixels of the screen.
pub fn sheet(rises_by: u16 = 700, stops: List<Pixels> = []) -> Member {
  Member { ..Member.sheet("sheet", row(700, 100), rises_by), stops_y: stops }
}

pub fn header(shrinks_by: u16 = 150, stops: List<Pixels> = []) -> Member {
  Member { ..Member.header("header", screen, bar: 50, shrinks_by: shrinks_by), stops_y: stops }
}

pub fn header_and_list() -> List<Member> {
  [header(), Member.pane("list", row(200, 750), content_height: 2000, parent: "header")]
}

// Builds a tree, and gives one of its members a vertical offset.
pub fn tree_with(name: Str, offset: i32, members: [Member]) -> Tree {
  var tree = Tree.new(members)
  tree.set_offset(name, Point { y: offset })
  tree
}

pub fn page_with_sheet_at(offset: i32) -> Tree { tree_with("sheet", offset, [page(), sheet()]) }

// A list in a sheet, under a header, on a page. With nothing scrolled, the header's bar ends at
// y = 50 on the screen, the header ends at 200, and the sheet begins at 600.
pub fn phone_members() -> List<Member> {
  [
    page(1100),
    Member { ..header(), parent: "page" },
    Member.sheet("sheet", row(600, 350), rises_by: 400, parent: "header"),
    Member.pane("list", row(0, 750), content_height: 2000, parent: "sheet"),
  ]
}

pub fn phone() -> Tree { Tree.new(phone_members()) }

// Returns the vertical offsets of the page, the header, the sheet and the list.
pub fn phone_offsets(tree: Tree) -> List<Int> {
  ["page", "header", "sheet", "list"].map(name => Int(tree.offset(name).y))
}

// A sheet with one listed stop lies over a page, and holds a list.
pub fn drawer_members() -> List<Member> {
  [page(), sheet(stops: [350]), Member.pane("list", screen, content_height: 2000, parent: "sheet")]
}

pub fn drawer(sheet_at: i32, list_at: i32 = 0) -> Tree {
  var tree = tree_with("sheet", sheet_at, drawer_members())
  tree.set_offset("list", Point { y: list_at })
  tree
}

// Five pages, side by side.
pub fn pager() -> Member {
  pane = Member.pane("pager", Rect { width: 400, height: 300 }, content_width: 2000)
  Member { ..pane, stops_x: [0, 400, 800, 1200, 1600] }
}

pub fn pager_over(min: i32, max: i32, stops: List<Pixels>) -> Member {
  Member { ..pager(), range_x: Range { min, max }, stops_x: stops }
}

pub fn pager_at(offset: i32, members: [Member] = [pager()]) -> Tree {
  var tree = Tree.new(members)
  tree.set_offset("pager", Point { x: offset })
  tree
}
