# Notes

## Open questions about the spec
- **Does a wheel burst hand movement on?** The spec says that a burst "stays with the pane where it
  began", and also that wheel movements are divided. Here the burst stays with that pane *and the
  members around it*: a list that reaches its end passes the rest to its page, in the same burst.
  Browsers are stricter, and drop the rest until the next burst.
- **Can a sheet hide what's behind it?** Here "visible" means not cut off by any member that holds
  the rectangle. Any other member that's drawn over it isn't taken into account. So on a page with a
  100-pixel sheet at its foot, a 50-pixel row from farther down comes to rest wholly behind the sheet,
  and is called `:whole`. A reveal could instead scroll the row clear, or lower the sheet.
- **What should a wheel do with times that are out of order?** Here each is compared with the one
  before, and an earlier one continues the burst. So times of 60 s, 0 and 60.032 s split a burst at
  the third, and if the clock wraps between two bursts, the second goes to the first one's pane.
  Comparing with the greatest time would mend the split, but a clock that's set back would then hold
  the wheel on one pane until it caught up. Ending a burst at a long step back would mend the wrap,
  but not the split.
- **Is a caret on the very edge of a frame visible?** Here a rectangle with no width or height is, so
  that a caret at the end of a full field counts. But so does one at the start of a pager's next page,
  and revealing it moves nothing, though none of that page shows. It could count as one pixel instead.

## Rules that must always hold
1. No pixel is lost or invented: what's consumed and what's left over add up to the movement.
2. Nothing scrolls outside its range, against the movement, or out of its turn.
3. Scrolling never sticks: movement is left over only when every member involved is at its end.
4. A burst of wheel events, or a touch, stays where it began, whatever slides under the pointer.
5. Revealing something that's already fully visible moves nothing.
6. A reveal shows all of the rectangle if any offsets would, and otherwise as much as any would.
7. Every offset that changes is reported, and a call that's refused changes nothing.

## Other rules
- The two axes are shared separately. A diagonal movement isn't locked to one of them.
- Members that go before their children take movement from the outside in, and then the others from
  the inside out. The members inside the one where a gesture began get none.
- A gesture begins on the innermost member under the point, even one that can't scroll. A frame takes
  in its left and top edges, but not its right and bottom ones.
- A gesture that begins outside every member stays outside, and all of its movement is left over.
- If a gesture's member is given another parent, it hands movement on to the new one. If it's removed,
  the nearest that remains of the ancestors that it had when the gesture began takes over, until a
  member of that name comes back.
- `set_offset` returns no move, since the only offset that it changes is the one that it's given.
- `update` lists its moves in the order of the description, and has none for a member that's new or
  removed. A member that's removed and later comes back counts as new.
- An offset starts at zero, or at the end of its range that's nearest to zero.
- A reveal ignores turns. From the inside out, each member moves as little as it can, so a rectangle
  comes in at the nearest edge, and one that's too large stays put if it already fills the view.
- A reveal that could show none of its rectangle moves nothing, on either axis.
- A header's pinned bar isn't part of its content. Revealing the header's own top rows can expand it,
  or give `:hidden`, so reveal an item in the bar through the header's parent, if it has one.
- Nothing bounces, snaps or coasts by itself. The caller does that, with what's left over.
