# Notes

## Open questions about the spec
None.

## Rules that must always hold
1. No pixel is lost or invented: what's consumed and what's left over add up to the movement.
2. Nothing scrolls outside its range, against the movement, or out of its turn.
3. Scrolling never sticks: movement is left over only when every member involved is at its end.
4. A burst of wheel events, or a touch, stays where it began, whatever slides under the pointer.
5. Revealing something that's already fully visible moves nothing, and that includes the sheets.
6. A reveal shows as much of the rectangle as any offsets would, and lowers no sheet farther than
   that needs.
7. What's called whole is neither cut off nor behind a sheet that covers it.
8. Every offset that changes is reported, and a call that's refused changes nothing.

## Other rules
- The two axes are shared separately. A diagonal movement isn't locked to one of them.
- Members that go before their children take movement from the outside in, and then the others from
  the inside out. The members inside the one where a gesture began get none.
- A burst stays with the member where it began, and hands movement on to those around it. So a list
  that reaches its end passes the rest to its page, in the same burst.
- Each wheel event's time is compared with the one before, and an earlier one continues the burst.
  The caller must give times in order.
- A gesture begins on the innermost member under the point, even one that can't scroll. A frame takes
  in its left and top edges, but not its right and bottom ones.
- A gesture that begins outside every member stays outside, and all of its movement is left over.
- If a gesture's member is given another parent, it hands movement on to the new one. If it's removed,
  the nearest that remains of the ancestors that it had when the gesture began takes over, until a
  member of that name comes back.
- `set_offset` returns no move, since the only offset that it changes is the one that it's given.
- `update` lists its moves in the order of the description, and has none for a member that's new or
  removed. A member that's removed and later comes back counts as new.
- An offset starts at zero, or at the end of its range that's nearest to zero.
- A reveal ignores turns. A rectangle comes in at the nearest edge, and one that's too large stays
  put if it already fills the view and no covering sheet could make more room.
- A rectangle with no width or height is visible on the very edge of a frame, and likewise on a
  covering sheet's top edge. A caller who wants its caret seen gives it a width.
- A covering sheet can be lowered to the start of its range, even if that's below zero.
- A reveal that could show none of its rectangle moves nothing, on either axis.
- A header's pinned bar isn't part of its content. Revealing the header's own top rows can expand it,
  or give `:hidden`, so reveal an item in the bar through the header's parent, if it has one.
- Nothing bounces, snaps or coasts by itself. The caller does that, with what's left over.
