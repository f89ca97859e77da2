# Notes

## Rules that must always hold
1. No pixel is lost or invented: what's consumed and what's left over add up to the movement or the
   throw. The moves come to what's consumed, plus any settling.
2. Nothing scrolls outside its range, or against a movement, or against a throw that it took some of.
   Nothing takes a share of either out of its turn.
3. Scrolling never sticks: movement is left over only when every member involved is at its end. The
   same goes for a throw, unless a paged member took some of it.
4. A burst of wheel events, or a touch, stays where it began, whatever slides under the pointer.
5. Revealing something that's already fully visible moves nothing, whatever the margin, and that
   includes the sheets.
6. No reveal lowers a covering sheet to below zero, or lowers one that's already below. Short of
   that, it shows as much of the rectangle as any offsets would, stops or not. It lowers no sheet
   farther than that needs, or if the sheet has stops, than the highest stop that's low enough, or
   zero if none from there up is.
7. What's called whole is neither cut off nor behind a sheet that covers it.
8. Every offset that changes is reported, and a call that's refused changes nothing.
9. After letting go, every involved member that has stops is on one, and letting go again with no
   throw moves nothing. On each axis, one that takes none of the throw settles as if there were none.
10. A member that was on a stop, and still has stops on that axis, is on one after an update. One on
    a stop at zero stays there while that's a stop, and a sheet with stops that's raised to its top
    stays at its top. Updating with the same description moves nothing.
11. A margin never makes a reveal show less of the rectangle itself, or changes whether it's called
    whole, partial or hidden, or where a covering sheet goes.

## Other rules
- The two axes are shared separately. A diagonal movement isn't locked to one of them.
- Members that go before their children take movement from the outside in, and then the others from
  the inside out. The members inside the one where a gesture began get none.
- A burst stays with the member where it began, and hands movement on to those around it. So a list
  that reaches its end passes the rest to its page, in the same burst.
- Each wheel event's time is compared with the one before, and an earlier one continues the burst.
  The caller must give times in order.
- A gesture begins on the innermost member under the point, even one that can't scroll. A frame takes
  in its left and top edges, but not its right and bottom ones.
- A gesture that begins outside every member stays outside, and all of its movement is left over.
- If a gesture's member is given another parent, it hands movement on to the new one. If it's removed,
  the nearest that remains of the ancestors that it had when the gesture began takes over, until a
  member of that name comes back.
- `set_offset` returns no move, since the only offset that it changes is the one that it's given.
- `update` lists its moves in the order of the description, and has none for a member that's new or
  removed. A member that's removed and later comes back counts as new.
- An offset starts at zero, or at the end of its range that's nearest to zero.
- A reveal ignores turns. A rectangle comes in at the nearest edge, with its margin, and one that's
  too large stays put if it already fills the view and nothing could make more room. A holder can, as
  a header does by collapsing, and so can a covering sheet.
- A margin leaves out what no offsets of the holders could show, and then shrinks until the rest can
  be shown at once. It shrinks alike on both sides, so an odd pixel of room is left spare.
- Unless a rectangle is hidden or already fully visible, it gets its margin on both axes, even on one
  where it needn't have moved.
- A rectangle with no width or height is visible on the very edge of a frame, and likewise on a
  covering sheet's top edge. A caller who wants its caret seen gives it a width.
- Only a covering sheet is held at zero by a reveal. A sheet that holds the rectangle moves like any
  other holder, anywhere in its range.
- A reveal that could show none of its rectangle moves nothing, on either axis.
- A header's pinned bar isn't part of its content. Revealing the header's own top rows can expand it,
  or give `:hidden`, so reveal an item in the bar through the header's parent, if it has one, or
  through a later sibling that holds it.
- Nothing bounces or coasts by itself, and a gesture settles only when the caller lets go of it.
- Letting go of a wheel takes no time. It settles the latest burst however long ago its last event
  was, so a caller can let go from a timer. After `end_burst` there's no burst, and nothing settles.
- Letting go of a touch doesn't use up its grip, and takes no account of other fingers. A member that
  two touches share settles when the caller lets go of either.
- Stops have to rise as they're listed. Several beyond the same end of the range are allowed.
- An end of the range that isn't listed has no place in the list. So after an update, a member that
  was there goes to the stop nearest its old offset, which may not be the new end, unless rule 10
  keeps it at zero or at its top.
- When the lists of stops are read backwards, a tie for the nearest stop still goes to the lower.
