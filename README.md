# handoff
A Stet package that shares each scroll movement among nested panes, collapsing headers and pull-up
sheets, brings them to rest at their stops, and works out how to bring a deeply nested item into
view. You describe the tree and pass in events. It returns the new offsets, and you draw them.

Add it with `stet add PATH_TO_THIS_FOLDER ui/handoff`.

```stet
import ui/handoff { Margin, Member, Movement, Point, Rect, Tree, Wheel }

fn main() {
  screen = Rect { width: 400, height: 800 }
  body = Rect { y: 200, width: 400, height: 750 }
  var tree = Tree.new([
    Member.header("header", screen, bar: 50, shrinks_by: 150),
    Member.pane("list", body, content_height: 2000, parent: "header"),
  ])

  // The header collapses by 150 pixels, and the list takes the other 50.
  var wheel = Wheel.new()
  outcome = wheel.scroll(edit tree, Point { x: 10, y: 300 }, Movement { y: 200 }, time: 0ms)
  for move in outcome.moves { Console.print("{move.member} is now at {move.to.y}") }

  // The list goes to 820, which puts this row 20 pixels above the bottom of the screen.
  plan = tree.reveal("list", Rect { y: 1500, width: 400, height: 50 }, Margin { y: 20 })
  for move in plan.moves { Console.print("{move.member} is now at {move.to.y}") }
}
```
[demo/main.stet](demo/main.stet) adds a sheet, a page and a finger.

## Describing the tree
A member has a name, a parent, a frame in its parent's content, and a range of offsets on each axis.
What's at `p` in its content is drawn at `frame + p - offset` in its parent's. List parents before
their children, and siblings from bottom to top. A member with no parent lies on the screen, and
there may be several, such as a page and a dialog that mustn't scroll it.

| Constructor | Its frame | Going down | Going back up |
|-|-|-|-|
| `Member.pane` | Its viewport. | After its children | After its children |
| `Member.header` | The header and the body beneath it. A pinned `bar` covers the top, and the body starts at `y = bar + shrinks_by`. | Before its children | After its children |
| `Member.sheet` | What shows when it's lowered. Its top edge rises with its offset. | Before its children | After its children |

Give a list in a sheet or under a header the size that it has when that's fully open or collapsed.
For other ranges or turns, set the fields: `Member { ..header, backward: :before }` is a header that
comes back as soon as the movement reverses.

**List what's in a header's pinned bar, such as tabs, after the header and with the same parent,** or
with none if the header has none. Give its frame in that parent's content. As the header's child it
would lie beneath the bar, where it can't be dragged or revealed. As a sibling it hands movement on
to that parent, so a drag that begins on it doesn't collapse the header.

Pixels are whole numbers, and positions go up to 2^53 either way. For fractions, pick a smaller unit,
such as 1/64 of a pixel, and use it everywhere. A positive movement makes offsets grow.

## Calls
| Call | What it does |
|-|-|
| `Tree.new(members)` | Builds a tree. It refuses a repeated name, a parent that isn't listed earlier, or stops that don't rise strictly. |
| `tree.update(members)` | Replaces the description after a layout. Offsets and gestures carry over by name. Returns the offsets that were pulled into range or followed their stops. |
| `wheel.scroll(edit tree, pointer, movement, time)` | Shares a wheel event, starting from where its burst began. A burst ends after 500 ms without one, after the `pause` given to `Wheel.new`, or at `wheel.end_burst()` or `wheel.let_go`. |
| `tree.grab(point)`, `tree.drag(grip, movement)` | Begin a touch, and share each of its movements. `Movement.of_finger(from, to)` gets the sign right. For momentum, keep dragging with the same grip. |
| `tree.scroll(name, movement)` | Shares a movement starting from a named member, as for a key press. |
| `tree.let_go(grip, throw)`, `tree.let_go_of(name, throw)`, `wheel.let_go(edit tree, throw)` | Let go of a touch, a named member or a burst. They share the throw, and then settle on stops. |
| `tree.plan_let_go(grip, throw)`, `tree.plan_let_go_of(name, throw)`, `wheel.plan_let_go(tree, throw)` | Give the same answers, and change nothing. |
| `tree.plan_reveal(name, rect, margin)` | Plans the moves that show a rectangle in that member's content, and says whether it would be `:whole`, `:partial` or `:hidden`. The margin can be left out. |
| `tree.reveal(name, rect, margin)` | The same, and makes the moves. |
| `tree.offset(name)`, `tree.set_offset(name, point)` | Read or set one offset, as when you animate a plan. An offset out of range is refused. |

Each movement returns an `Outcome`, with `moves` (each changed member, its old offset and its new
one), `consumed` and `leftover`. An unknown name fails with a `Problem`.

A movement, a reveal or letting go takes time in proportion to the depth, about 0.2 µs for four
levels. Stops are found by binary search. A reveal also looks at the sheets that are listed after
each holder under the same parent, and sorts those that cover one. It looks at no other siblings.
Finding what's under a point looks at the siblings on the way down.

## Stops and letting go
A member's `stops_x` and `stops_y` list the offsets where it rests, in strictly rising order. If it
lists any on an axis, both ends of its range are stops too. One beyond the range counts as the nearer
end. Starting offsets, drags, wheel events, `scroll` and `set_offset` ignore stops.

```stet
pane = Member.pane("pager", Rect { width: 400, height: 300 }, content_width: 2000)
var tree = Tree.new([Member { ..pane, stops_x: [0, 400, 800, 1200, 1600], is_paged: true }])
grip = tree.grab(Point { x: 200, y: 100 })
_ = tree.drag(grip, Movement { x: 30 })

// However hard it's thrown, the pager goes to 400.
landing = tree.let_go(grip, Movement { x: 1000 })
for move in landing.moves { Console.print("{move.member} is now at {move.to.x}") }
```

A *throw* is how far momentum would carry, perhaps zero. **Even a throw of 1 is a flick,** and the
member that takes it goes on to its next stop, if it's between two. So give zero on an axis where the
finger was slow.

Letting go involves the members that would share the gesture's next movement. If there are none, as
with a wheel that has no burst, the whole throw is left over. A pause alone settles nothing. On each
axis:
1. The throw is shared like any movement, in the usual turns. But a member that `is_paged`, and has
   stops on that axis, goes no farther than the first stop strictly ahead of it. If it takes any of
   the throw, those after it get none, and the rest is left over.
2. Each involved member with stops *settles* on the stop nearest to where that left it. If it took any
   of the throw, stops behind where it was before don't count, and a tie goes the throw's way. If it
   took none, it settles as if there were no throw, even if that's against it, and a tie goes to the
   lower offset.

The answer is a `Landing`. Its `moves` has each member that ends up changed, innermost first.
`consumed` and `leftover` are those of step 1, and `settling` is the signed total of step 2. That's an
`i128` on each axis, since many members together may settle by more than an `Int` holds.

After an `update`, a member that was on a stop, and still has stops on that axis, is on one. It goes
by the first of these that applies:
1. One that was at zero stays there, if zero is still a stop.
2. Along y, one that's now a sheet or a header, and was at the top of its range, above zero, goes to
   the new top.
3. One that was on a listed stop (the first, if several count as that offset) goes to the one at the
   same place in its new list. If neither its old range nor its new one has anything above zero, as
   with a right-to-left pager, both lists are read backwards, from the last stop.
4. Any other goes to the stop nearest its old offset, the lower in a tie.

So list a stop for each page, and a pager keeps its page as it's resized or gains pages at its far
end. Listing an end doesn't hold a member to that end: a pager on its last page stays on that page
when it gains another.

An update goes only by where a member is now. So **a half-open sheet that's squeezed to its top comes
back fully open,** as when a keyboard shortens it, and one that's squeezed to zero comes back closed.
To restore it exactly, keep its offset and call `set_offset`.

## Revealing under a sheet
A sheet *covers* a member when all of these are true:
- They have the same parent, or neither has one, and the sheet is listed later.
- The sheet spans the member's whole width, at every offset that either can have.
- The sheet's bottom edge is at or below the member's.

In a covered member, and in all that it holds, nothing is visible from the sheet's present top edge
down. A rectangle's *holders* are the named member and those around it. Any of them may be covered,
by one sheet or several.

**A reveal never lowers a covering sheet to below zero,** nor lowers one that's already below zero.
Those lower offsets don't count, so a rectangle that needs them is `:partial` or `:hidden`. Drags and
throws can still dismiss the sheet. Within that limit, a reveal chooses its offsets in this order:
1. It shows as much of the rectangle as any offsets would, counting those of the covering sheets,
   and whether they're stops or not.
2. It lowers each of those sheets as little as it can, so not at all if scrolling shows as much. One
   with stops that has to be lowered goes to the highest stop that's low enough, or to zero if no
   stop from there up is. So list zero as a stop of a sheet that can go lower, or letting go of it
   there may dismiss it.
3. It moves the holders from the inside out, each as little as it can. One with stops that has to
   move takes the nearest stop from which as much can still be shown, if there is one.

Whatever needn't move stays, even between stops. The holders' moves are listed first, and then the
lowered sheets', in the order of the description.

**Anything else that's drawn over the rectangle is left out of account:** a narrower sheet, one that
stops short of the member's foot, a pane, or the named member's own children. So `:whole` can be said
of a row behind one of those. A margin can bring a row in clear of one that lies along an edge. But a
row that's already behind one counts as fully visible, so no margin moves it. To bring that row out,
enlarge the rectangle itself.

## Leaving a margin
A `Margin` has a length for each axis, zero by default. The rectangle is brought in with that much
room on both sides, as for a focus ring.

```stet
tree = Tree.new([Member.pane("page", Rect { width: 400, height: 800 }, content_height: 3000)])
row = Rect { y: 1500, width: 400, height: 50 }
_ = tree.plan_reveal("page", row)                         // The page would go to 750,
_ = tree.plan_reveal("page", row, Margin { y: 20 })       // or to 770,
_ = tree.plan_reveal("page", row, Margin { y: 1 << 53 })  // or to 1125, which centres the row.
```

Covering sheets go just where they'd go with no margin. Then, with them there, on each axis:
1. The rectangle is enlarged by the margin on both sides. Any part that no offsets of the holders
   could show is left out, such as what's past the end of a list.
2. If the rest can't all be shown at once, the largest smaller margin for which it can is used, or
   else none.
3. The holders move to show the result: from the inside out, each as little as it can, and to a stop
   if one shows as much.

`:whole`, `:partial` and `:hidden` speak of the rectangle itself, never of its margin. One that's
hidden moves nothing. **Nor does one that's already fully visible,** even hard against an edge, so a
large margin doesn't centre a row that's in view.

**A margin can leave a pager between pages,** when no stop shows it all. So give zero on a pager's
axis.

## What's proved
These hold for every tree and every input.

**Sharing a movement,** by `scroll`, `drag` or a wheel:
- The pixels consumed and left over add up to the movement, and what's consumed is what the reported
  moves come to.
- Only the member that it's given to and those around it move. None leaves its range or moves against
  the movement, and movement is left over only when they're all at their ends.
- Those members keep their turns. Of any two, the outer one's `:before` or `:after` decides which goes
  first, and the second moves only once the first is at its end.

**Gestures:**
- A touch or a burst begins on the innermost, topmost member that shows at its point, or outside if
  none does.
- It stays with that member, wherever the pointer goes and through any update. While that member is
  missing, it goes to the nearest that's left of the ancestors that it began with, or else nowhere.
- A burst ends at `end_burst` or `let_go`, or when an event's time is at least a pause later than that
  of the event before it, and not otherwise. So give times in order, from a clock that never goes
  back: one stale time can split a burst, and a clock that's set back can join two.

**Letting go,** of a touch, a named member or a burst:
- Every involved member that has stops ends on one, and letting go again with no throw moves nothing.
- What's consumed and left over add up to the throw, and the moves come to what's consumed plus the
  settling.
- Only the involved members move, and a paged one passes no stop. None that took some of the throw
  goes against it. One that took none goes to its nearest stop, and so stays if it's on one or has
  none.
- The offsets are those that the two steps under "Stops and letting go" give.
- A plan gives the same answer as letting go does.

**Revealing,** by `reveal` or by following the moves of `plan_reveal`, which are the same:
- Revealing something that's already fully visible moves nothing, not even a sheet, whatever the
  margin.
- No covering sheet is lowered to below zero, or at all if it's already below.
- Short of that, no other offsets, stops or not, would show more of the rectangle. `:whole`,
  `:partial` or `:hidden` is true of it, so what's called whole is neither cut off nor behind a sheet
  that covers it.
- Only its holders and the sheets that cover them move, and nothing does if it's `:hidden`.
- A covering sheet is never raised or moved sideways. It's lowered only if it has to be, and then to
  the highest stop from zero up that lets as much show, or else to zero. If it has no stops, it goes
  to the highest such offset.
- A margin changes neither how much of the rectangle shows, nor whether it's called whole, partial or
  hidden, nor where a covering sheet goes.
- The rectangle gets as much of its margin as fits, by the steps under "Leaving a margin", unless
  it's hidden or was already fully visible.
- Once the sheets are placed, the holders choose from the inside out. Each stays if those around it
  can still show as much of the rectangle and the margin that fits. If not, it takes the nearest stop
  that lets as much show, or failing that moves as little as it can. Their total may not be the least.

In all of these, "visible" and "shows" only mean not cut off by a holder, and not behind a sheet that
covers one. So a rectangle can be `:whole` and yet be out of sight:
- Behind anything else, such as a narrower sheet or a child of the named member.
- Beyond the screen's edge, which the tree doesn't know. A margin can even take it there. So put
  whatever can overhang the screen in a pane of the screen's size.
- On the very edge of a frame or a covering sheet, if it has no width or height. So give a caret a
  size.

**The tree:**
- `Tree.new` and `update` accept just the lists with no repeated name, each parent before its
  children, and stops that rise strictly. The tree then has those members, each inside the parent
  that it names.
- An offset starts as near to zero as its range allows. `update` keeps it by name, or as near as the
  new range allows, except that one on a stop goes where "Stops and letting go" says.
- Across an update, a member at zero stays there while that's a stop, and a sheet or a header with
  stops that's raised to its top stays at its top. Updating with the same description moves nothing.
- `set_offset` accepts just the offsets that are in a known member's range. It changes that offset and
  no other, and `offset` reads it back.
- A movement, a reveal, letting go or an update reports every offset that it changes, and no others.
  All but an update are proved to list each member once, innermost first, with any lowered covering
  sheets last, in the order of the description.
- A call that's refused changes nothing, and no index or sum in the package can fail.

The proofs start from a `Member`'s fields and end at the offsets. They take it that you draw as
"Describing the tree" says.

## What's only tested
- On random frames and sizes: how far a `Member.pane`, `Member.header` or `Member.sheet` moves, and
  what it then shows.
- By examples: the turns that those three fill in, the sign of `Movement.of_finger`, the default pause
  of 500 ms, that a member has no stops and isn't paged by default, that a margin is zero by
  default, and which `Problem` a refusal gives and how it's worded.
- Against a model: that `Grip.member` gives the name of the member that was grabbed, and that `update`
  lists each move once, in the order of the description.

The model works a pixel at a time, on small random trees. It's also a second opinion on the proved
rules, with carets among its rectangles, with sheets that cover a member or miss by a pixel, with
stops in and out of range, with margins, and with updates and letting go in the middle of a burst and
two touches. The times under "Calls" were measured by hand. One test makes a reveal in each of 100,000
siblings, and another reveals and lets go at each of 100,000 stops.

## What's checked at run time
The limits on `Point`, `Rect`, `Range` and `Margin`, and on the lengths that you give a `Member`, are
checked where you build one, unless the compiler can prove them there. Breaking one, as a negative
width does, is a panic.
