# Notes

## Rules that must always hold
1. No pixel is lost or invented: what's consumed and what's left over add up to the movement or the
   throw. The moves come to what's consumed, plus any settling.
2. Nothing scrolls outside its range, or against a movement, or against a throw that it took some
   of. Nothing takes a share of either out of its turn.
3. Scrolling never sticks: movement is left over only when every member involved is at its end. The
   same goes for a throw, unless a paged member took some of it.
4. A burst of wheel events, or a touch, stays where it began, whatever slides under the pointer.
5. After letting go, every involved member that has stops is on one, and letting go again with no
   throw moves nothing. On each axis, one that takes none of the throw settles as if there were
   none.
6. A member that was on a stop, and still has stops on that axis, is on one after an update. One on
   a stop at zero stays there while that's a stop, and a sheet with stops that's raised to its top
   stays at its top. Updating with the same description moves nothing.
7. Revealing something that's already fully visible moves nothing, not even a sheet.
8. No reveal lowers a covering sheet to below zero, or lowers one that's already below. Short of
   that, it shows as much of the rectangle as any offsets would, stops or not. It lowers no sheet
   farther than that needs, or if the sheet has stops, than the highest stop that's low enough, or
   zero if none from there up is.
9. What's called whole is neither cut off nor behind a sheet that covers it.
10. Rules 7 to 9 hold whatever the margin. It never changes whether a rectangle is called whole,
    partial or hidden, or where a covering sheet goes.
11. Every offset that changes is reported, and a call that's refused changes nothing. `set_offset`
    needs no move for that, since it changes only the offset that it's given.

## Other rules
- A gesture can begin on a member that can't scroll. A frame takes in its left and top edges, but
  not its right and bottom ones.
- A gesture knows its member by name, and hands movement on to whatever parent that has now. So it
  goes back to a member that was removed as soon as one of that name is listed again, anywhere.
- Letting go of a touch doesn't use up its grip, which can still be dragged.
- A reveal ignores turns. A rectangle that's too large stays put if it already fills the view and
  nothing could make more room, as a collapsing header or a covering sheet could.
- A sheet that holds the rectangle moves like any other holder, even to below zero.
- A header's pinned bar isn't part of its content. Revealing the header's own top rows can expand
  it, or give `:hidden`, so an item in the bar is revealed through the header's parent or a later
  sibling.
- A rectangle that gets a margin gets it on both axes, even on one where it needn't have moved. A
  margin shrinks alike on both sides, so an odd pixel of room is left spare.
