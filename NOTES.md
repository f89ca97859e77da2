# Notes

## Open questions about the spec
- **Does a wheel burst hand movement on?** The spec says that a burst "stays with the pane where it
  began", and also that wheel movements are divided. Here the burst stays with that pane *and the
  members around it*: a list that reaches its end passes the rest to its page, in the same burst.
  Browsers are stricter, and drop the rest until the next burst.
- **Can a sheet hide what's behind it?** Here "visible" means not cut off by any member that holds
  the rectangle. A sibling that's drawn over it, such as an open sheet, isn't taken into account.

## Rules that must always hold
1. No pixel is lost or invented: what's consumed and what's left over add up to the movement.
2. Nothing scrolls outside its range, against the movement, or out of its turn.
3. Scrolling never sticks: movement is left over only when every member involved is at its end.
4. A burst of wheel events, or a touch, stays where it began, whatever slides under the pointer.
5. Revealing something that's already fully visible moves nothing.
6. A reveal shows all of the rectangle if any offsets would, and otherwise as much as any would.
7. Every offset that changes is reported, and a call that's refused changes nothing.

## Other rules
- The two axes are shared separately. A diagonal movement isn't locked to one of them.
- Members that go before their children take movement from the outside in, and then the others from
  the inside out. The members inside the one where a gesture began get none.
- A gesture begins on the innermost member under the point, even one that can't scroll. A frame takes
  in its left and top edges, but not its right and bottom ones.
- A gesture that begins outside every member stays outside, and all of its movement is left over.
- If a gesture's member is given another parent, it hands movement on to the new one. If it's removed,
  the nearest that remains of the ancestors that it had when the gesture began takes over, until a
  member of that name comes back.
- `set_offset` returns no move, since the only offset that it changes is the one that it's given.
- `update` lists its moves in the order of the description, and has none for a member that's new or
  removed. A member that's removed and later comes back counts as new.
- A wheel event whose time is earlier than the last one's continues the burst.
- An offset starts at zero, or at the end of its range that's nearest to zero.
- A reveal ignores turns. From the inside out, each member moves as little as it can, so a rectangle
  comes in at the nearest edge, and one that's too large stays put if it already fills the view.
- A reveal that could show none of its rectangle moves nothing, on either axis.
- A rectangle with no width or height, such as a caret, is visible even on the very edge of a frame.
- Nothing bounces, snaps or coasts by itself. The caller does that, with what's left over.
