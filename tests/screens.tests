// The trees that several files of tests share.
import handoff { Member, Rect, Tree }

pub const screen = Rect { width: 400, height: 800 }

// A list in a sheet, under a header, on a page. With nothing scrolled, the header's bar ends at
// y = 50 on the screen, the header ends at 200, and the sheet begins at 600.
pub fn phone_members() -> List<Member> {
  [
    Member.pane("page", screen, content_height: 1100),
    Member.header("header", screen, bar: 50, shrinks_by: 150, parent: "page"),
    Member.sheet(
      "sheet",
      Rect { y: 600, width: 400, height: 350 },
      rises_by: 400,
      parent: "header",
    ),
    Member.pane("list", Rect { width: 400, height: 750 }, content_height: 2000, parent: "sheet"),
  ]
}

pub fn phone() -> Tree { Tree.new(phone_members()) }

// Returns the vertical offsets of the page, the header, the sheet and the list.
pub fn phone_offsets(tree: Tree) -> List<Int> {
  ["page", "header", "sheet", "list"].map(name => Int(tree.offset(name).y))
}
