# handoff
A Stet package that shares each scroll movement among nested panes, collapsing headers and pull-up
sheets, and works out how to bring a deeply nested item into view. You describe the tree and pass in
events. It returns the new offsets, and you draw them.

Add it with `stet add PATH_TO_THIS_FOLDER ui/handoff`.

```stet
import ui/handoff { Member, Movement, Point, Rect, Tree, Wheel }

fn main() {
  screen = Rect { width: 400, height: 800 }
  body = Rect { y: 200, width: 400, height: 750 }
  var tree = Tree.new([
    Member.header("header", screen, bar: 50, shrinks_by: 150),
    Member.pane("list", body, content_height: 2000, parent: "header"),
  ])

  // The header collapses by 150 pixels, and the list takes the other 50.
  var wheel = Wheel.new()
  outcome = wheel.scroll(edit tree, Point { x: 10, y: 300 }, Movement { y: 200 }, time: 0ms)
  for move in outcome.moves { Console.print("{move.member} is now at {move.to.y}") }

  // The list goes to 800, which puts this row at the bottom of the screen.
  plan = tree.reveal("list", Rect { y: 1500, width: 400, height: 50 })
  for move in plan.moves { Console.print("{move.member} is now at {move.to.y}") }
}
```
[demo/main.stet](demo/main.stet) adds a sheet, a page and a finger.

## Describing the tree
A member has a name, a parent, a frame in its parent's content, and a range of offsets on each axis.
What's at `p` in its content is drawn at `frame + p - offset` in its parent's. List parents before
their children, and siblings from bottom to top. A member with no parent lies on the screen, and
there may be several, such as a page and a dialog that mustn't scroll it.

| Constructor | Its frame | Going down | Going back up |
|-|-|-|-|
| `Member.pane` | Its viewport. | After its children | After its children |
| `Member.header` | The header and the body beneath it. A pinned `bar` covers the top, and the body starts at `y = bar + shrinks_by`. | Before its children | After its children |
| `Member.sheet` | What shows when it's lowered. Its top edge rises with its offset. | Before its children | After its children |

Give a list in a sheet or under a header the size that it has when that's fully open or collapsed.
For other ranges or turns, set the fields: `Member { ..header, backward: :before }` is a header that
comes back as soon as the movement reverses.

Pixels are whole numbers, and positions go up to 2^53 either way. For fractions, pick a smaller unit,
such as 1/64 of a pixel, and use it everywhere. A positive movement makes offsets grow.

## Calls
| Call | What it does |
|-|-|
| `Tree.new(members)` | Builds a tree. It refuses a repeated name, or a parent that isn't listed earlier. |
| `tree.update(members)` | Replaces the description after a layout. Offsets and gestures carry over by name. Returns the offsets that had to be pulled into range. |
| `wheel.scroll(edit tree, pointer, movement, time)` | Shares a wheel event, starting from where its burst began. A burst ends after 500 ms without one, after the `pause` given to `Wheel.new`, or at `wheel.end_burst()`. |
| `tree.grab(point)`, `tree.drag(grip, movement)` | Begin a touch, and share each of its movements. `Movement.of_finger(from, to)` gets the sign right. For momentum, keep dragging with the same grip. |
| `tree.scroll(name, movement)` | Shares a movement starting from a named member, as for a key press. |
| `tree.plan_reveal(name, rect)` | Plans the moves that show a rectangle in that member's content, and says whether it would be `:whole`, `:partial` or `:hidden`. |
| `tree.reveal(name, rect)` | The same, and makes the moves. |
| `tree.offset(name)`, `tree.set_offset(name, point)` | Read or set one offset, as when you animate a plan or snap a sheet. An offset out of range is refused. |

Each movement returns an `Outcome`, with `moves` (each changed member, its old offset and its new
one), `consumed` and `leftover`. An unknown name fails with a `Problem`.

A movement or a reveal takes time in proportion to the depth, about 0.2 µs for four levels. Finding
what's under a point also looks at the siblings on the way down.

## What's proved
- The pixels consumed and left over add up to the movement, and what's consumed is what the reported
  moves come to.
- A movement or a reveal reports every offset that it changes, and no others.
- No offset leaves its range or moves against the movement. Movement is left over only when the member
  that it was given to, and all those around it, are at their ends.
- A touch or a burst moves only the member that it began on and those around it, wherever the pointer
  goes, for as long as that member is in the tree.
- Revealing something that's already fully visible moves nothing.
- After a reveal, no other offsets would show more of the rectangle, and `:whole`, `:partial` or
  `:hidden` is true of it. Visible means not cut off by a member that holds it: overlapping siblings
  don't count.
- The rule that divides a movement along one axis keeps every before and after turn.
- A call that's refused changes nothing, and no index or sum in the package can fail.

## What's only tested
These are compared with a model that works a pixel at a time, on random trees: finding the member
under a point, linking members to their parents by name, passing each member's turns to the dividing
rule, and that `plan_reveal` gives the moves that `reveal` makes. The three constructors, `update`,
`set_offset`, `end_burst`, an ancestor taking over from a removed member, and which edge a revealed
rectangle comes to rest at have example tests.

The limits on `Point`, `Rect` and `Range` are checked at run time where you build one, unless the
compiler can prove them there. Breaking one is a panic.
