# Reviews

## 2027-01-06, at e3d3c2e
**No bug found in the program.** One line of NOTES.md is wrong, and some named gaps could hurt a user.

### What I tried
I read the code and its claims, and built a separate caller that adds the package.
- 600,000 random trees, up to nine deep, with stops, negative ranges and a covering sheet at each
  level, in units of 1, 37 and 2^43 pixels. Each was built from offsets known to show a row and its
  margin, and then scrambled. By the caller's own drawing the row always came back whole, and had its
  margin whenever it moved and the sheets left room. Plans matched reveals, throws added up, and
  nothing moved on revealing or letting go twice, or on updating with the same description.
- Wheel events 499 and 500 ms apart, the largest movements, empty and look-alike names, a member
  that's its own parent, a tree emptied during a touch, and a negative margin. All went as documented.
- 100,000 and a million levels, siblings, covering sheets and stops. Building and then updating a
  million members took under a second, and a reveal under a million sheets took 0.2 s.

### A wrong line in NOTES.md
It says that a rectangle that's too large "stays put if it already fills the view and no covering
sheet could make more room". In README.md's first tree, with offsets at zero, the list's rectangle
0, 0, 400, 1500 fills the view, yet revealing it takes the header to 150. Rule 6 asks for that, so the
program is right: the line forgets that a holder can make room too.

### Gaps for the owner to decide
I saw each of these, and each follows the tickets or README.md. The likeliest to hurt come first. The
page is 400 by 800, with content 3,000 tall. The sheet is at 0, 700, 400, 100, and rises by 700. The
pager has five pages, each 400 wide. A row is 400 by 50.

1. **An update can change the page, or open a sheet, if the ends aren't listed as stops.**
   - A pager with stops at 400, 800 and 1,200 starts with one page of content. When the rest loads,
     it jumps from 0 to 400, since every stop counted as 0 while its range was empty.
   - Likewise a closed sheet with one stop, at 350, opens to 350 after one layout in which it can't
     rise and another in which it can.
   - That pager is on its last page, at 1,600. Its width and stops double, and it stays at 1,600,
     which is now the third page.

   Should a member at an end that isn't listed stay at that end?
2. **A row that's wholly behind a sheet can be called whole.** If the sheet is the page's child,
   revealing the row at 720 moves nothing. If it's beside the page but 399 wide, the row at 1,500
   stops behind it, with the page at 750. The demo's sheet is a child too, of its header. Should a
   member's own sheet cover it?
3. **A margin does nothing for a row that's hard against an edge.** With a margin of 20, the row at
   750 stays with its focus ring cut off, while the row at 751 takes the page to 21. This is the open
   question in NOTES.md.
4. **A row that's off the screen can be called whole, and a margin can put it there.** Let the sheet
   rise by 900 and hold a list 1,000 tall, with content 2,000 tall, scrolled to 1,000. With no margin,
   its first row comes in at y = 700. With a margin of 2^53, the sheet goes to 900 and the row to
   y = -200. Putting the sheet in a pane of the screen's size prevents that.
5. **A pager can be left between pages.** Revealing 800, 0, 100, 100 with a margin of 20 along x
   leaves it at 520, and letting go then takes it to 400, where none of the rectangle shows. It also
   stays at 120 after a wheel event of 120, if a burst begins elsewhere before the caller lets go.

The owner has already accepted two more, which still hold. One stale time splits a burst. And a
rectangle with no width or height is whole on an edge, even at the start of a pager's next page, or on
a page that a sheet covers entirely.
