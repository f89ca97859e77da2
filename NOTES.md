# Notes

## Open questions about the spec
- **Does a wheel burst hand movement on?** The spec says that a burst "stays with the pane where it
  began", and also that wheel movements are divided. Here the burst stays with that pane *and the
  members around it*: a list that reaches its end passes the rest to its page, in the same burst.
  Browsers are stricter, and drop the rest until the next burst.
- **Can a sheet hide what's behind it?** Here "visible" means not cut off by any member that holds
  the rectangle. A sibling that's drawn over it, such as an open sheet, isn't taken into account.

## Rules that must always hold
1. No pixel is lost or invented: what's consumed and what's left over add up to the movement.
2. Nothing scrolls outside its range, against the movement, or out of its turn.
3. Scrolling never sticks: movement is left over only when every member involved is at its end.
4. A burst of wheel events, or a touch, stays where it began, whatever slides under the pointer.
5. Revealing something that's already fully visible moves nothing.
6. A reveal shows all of the rectangle if any offsets would, and otherwise as much as any would.
7. Every offset that changes is reported, and a call that's refused changes nothing.
