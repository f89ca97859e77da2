# Reviews

## 2027-01-06, at e3d3c2e
**No bug found in the program.** One line of NOTES.md is wrong, and some named gaps could hurt a user.

### What I tried
I read the code and its claims, and built a separate caller that adds the package.
- 600,000 random trees, up to nine deep, with stops, negative ranges and a covering sheet at each
  level, in units of 1, 37 and 2^43 pixels. Each was built from offsets known to show a row and its
  margin, and then scrambled. By the caller's own drawing the row always came back whole, and had its
  margin whenever it moved and the sheets left room. Plans matched reveals, throws added up, and
  nothing moved on revealing or letting go twice, or on updating with the same description.
- Wheel events 499 and 500 ms apart, the largest movements, empty and look-alike names, a member
  that's its own parent, a tree emptied during a touch, and a negative margin. All went as documented.
- 100,000 and a million levels, siblings, covering sheets and stops. Building and then updating a
  million members took under a second, and a reveal under a million sheets took 0.2 s.

### A wrong line in NOTES.md
It says that a rectangle that's too large "stays put if it already fills the view and no covering
sheet could make more room". In README.md's first tree, with offsets at zero, the list's rectangle
0, 0, 400, 1500 fills the view, yet revealing it takes the header to 150. Rule 6 asks for that, so the
program is right: the line forgets that a holder can make room too.

### Gaps for the owner to decide
I saw each of these, and each follows the tickets or README.md. The likeliest to hurt come first. The
page is 400 by 800, with content 3,000 tall. The sheet is at 0, 700, 400, 100, and rises by 700. The
pager has five pages, each 400 wide. A row is 400 by 50.

1. **An update can change the page, or open a sheet, if the ends aren't listed as stops.**
   - A pager with stops at 400, 800 and 1,200 starts with one page of content. When the rest loads,
     it jumps from 0 to 400, since every stop counted as 0 while its range was empty.
   - Likewise a closed sheet with one stop, at 350, opens to 350 after one layout in which it can't
     rise and another in which it can.
   - That pager is on its last page, at 1,600. Its width and stops double, and it stays at 1,600,
     which is now the third page.

   Should a member at an end that isn't listed stay at that end?
2. **A row that's wholly behind a sheet can be called whole.** If the sheet is the page's child,
   revealing the row at 720 moves nothing. If it's beside the page but 399 wide, the row at 1,500
   stops behind it, with the page at 750. The demo's sheet is a child too, of its header. Should a
   member's own sheet cover it?
3. **A margin does nothing for a row that's hard against an edge.** With a margin of 20, the row at
   750 stays with its focus ring cut off, while the row at 751 takes the page to 21. This is the open
   question in NOTES.md.
4. **A row that's off the screen can be called whole, and a margin can put it there.** Let the sheet
   rise by 900 and hold a list 1,000 tall, with content 2,000 tall, scrolled to 1,000. With no margin,
   its first row comes in at y = 700. With a margin of 2^53, the sheet goes to 900 and the row to
   y = -200. Putting the sheet in a pane of the screen's size prevents that.
5. **A pager can be left between pages.** Revealing 800, 0, 100, 100 with a margin of 20 along x
   leaves it at 520, and letting go then takes it to 400, where none of the rectangle shows. It also
   stays at 120 after a wheel event of 120, if a burst begins elsewhere before the caller lets go.

The owner has already accepted two more, which still hold. One stale time splits a burst. And a
rectangle with no width or height is whole on an edge, even at the start of a pager's next page, or on
a page that a sheet covers entirely.

## 2027-01-07, at aa11173
**No bug found in the program.** One piece of advice in README.md is wrong, and more named gaps could
hurt a user. The last review dwelt on reveals that end whole, so I looked at long sessions, updates,
partial reveals and other kinds of build.

### What I tried
- 18,000 random sessions, over a million calls in all, against a brute-force model that I wrote in
  Python. They mixed three touches, a wheel, letting go, plans, copies of the tree, refused updates,
  and updates that drop, restore or reparent members. Of the reveals, 23,000 were partial and 1,200
  lowered a sheet. Every answer matched.
- Some of those sessions, stretched to 2^53 pixels, with movements as large as an `Int`. Development,
  optimized, JavaScript and Wasm builds agreed. The tests pass as JavaScript and Wasm too.
- README.md's three examples in a separate caller, and `stet release` on a copy. All went as written.
- Sizes, ranges, stops and points just past their limits, given to a constructor or assigned to a
  field. Each panics at the caller's own line.
- A list of a million rows and a million stops. Each drag, wheel event within a burst, letting go and
  reveal took under 1 µs, finding what's under a point took 32 ms, and an update 0.6 s.

### Wrong advice in README.md
It says to "list both ends of a range too, if a member that's at one should stay at it as the range
grows". Both ends are listed in each case below, and yet the member leaves its end. The program does
what the ticket for stops asks, which is to follow the first place in the list that counts as the
offset. So it's the advice that's wrong, unless the owner would rather change that rule.

| Member | Stops | Range | Offset | By the advice |
|-|-|-|-|-|
| A right-to-left pager whose content loads | -1,600, -1,200, -800, -400, 0 throughout | 0 to 0, then -1,600 to 0 | 0, then **-1,600**, its last page | 0 |
| An open sheet, shortened for a keyboard and then restored | 0, 350, 700 throughout | 0 to 700, to 300, then to 700 | 700, 300, then **350** | 700 |
| A right-to-left pager that gains a page | -400, 0, then -800, -400, 0 | -400 to 0, then -800 to 0 | 0, then **-400** | 0 |
| An open sheet that grows and gains a middle stop | 0, 300, then 0, 350, 700 | 0 to 300, then 0 to 700 | 300, then **350** | 700 |

The wrong line in NOTES.md that the last review found is still there.

### More gaps for the owner to decide
I saw each of these, and each follows the tickets, README.md or NOTES.md. The likeliest to hurt come
first. The page, sheet, pager and row are those of the last review. Here the sheet has stops at 0, 350
and 700, and the pager has one at each page.

1. **A reveal can dismiss a sheet.** Let the sheet's range and stops go down to -100, so that it can be
   swiped away. Revealing the page's last row, or any card 701 tall, takes it to -100. None of it
   then shows, so no finger can pull it back. Should a reveal stop lowering at zero?
2. **A small flick can close a sheet that took none of it.** The sheet holds a list that's at 500. A
   finger drags the sheet from 0 to 340, and lets go with a throw of -10. The list takes all of that,
   yet the sheet drops to 0. With no throw it goes to 350.
3. **Turning the screen in mid-animation loses a page.** The pager is at 1,199, a pixel short of its
   fourth page, when its width and stops double. It stays at 1,199, and letting go takes it to 800,
   the second page. From 1,200 it would have kept its page.
4. **Tabs in a header's pinned bar are dead if they're its child.** Give a header with a bar of 50 a
   pane at 0, 0, 400, 50, with content 1,000 wide. A drag on the tabs is all left over, and revealing
   one gives `:hidden`. Both work if the pane is the header's later sibling, but README.md doesn't say
   to put it there.
5. **`end_burst` strands a pager.** After a wheel event of 120 and `end_burst`, `wheel.let_go` moves
   nothing, and the pager stays at 120. Only NOTES.md warns of that.
6. **Lifting a second finger snaps the pager from under the first.** One finger has dragged it to 150
   and is still down. Letting go of the other takes it to 0.
7. **A burst can jump to another list.** It begins on a row of one list, which an update drops. If a
   later update puts that name in the list beside it, the same burst scrolls that list instead.
8. **A member that's left out of one layout loses its place.** A list at 1,500 comes back at 0, and no
   move says so.
