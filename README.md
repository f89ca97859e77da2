# handoff
This is a Stet package for screens where one scrolling thing lies inside another, such as a list in
a pull-up sheet, under a collapsing header, on a page. It decides how much of each wheel or touch
movement each of them takes. It also brings them to rest at their stops, and works out how to bring
a deeply nested item into view.

You describe the screen and pass in events. The package returns the new offsets, and you draw them.
Nothing in it animates, bounces or coasts by itself.

## Getting started
Add it to your project with `stet add PATH_TO_THIS_FOLDER ui/handoff`. This program puts a list
under a collapsing header, turns the wheel once, and then reveals a row.

```stet
import ui/handoff { Margin, Member, Movement, Point, Rect, Tree, Wheel }

fn main() {
  screen = Rect { width: 400, height: 800 }
  body = Rect { y: 200, width: 400, height: 750 }
  var tree = Tree.new([
    Member.header("header", screen, bar: 50, shrinks_by: 150),
    Member.pane("list", body, content_height: 2000, parent: "header"),
  ])

  // The header collapses first, and the list takes the rest.
  var wheel = Wheel.new()
  outcome = wheel.scroll(edit tree, Point { x: 10, y: 300 }, Movement { y: 200 }, time: 0ms)
  for move in outcome.moves { Console.print("The wheel takes the {move.member} to {move.to.y}.") }

  // This puts the row 20 pixels above the bottom of the screen.
  plan = tree.reveal("list", Rect { y: 1500, width: 400, height: 50 }, Margin { y: 20 })
  for move in plan.moves { Console.print("The reveal takes the {move.member} to {move.to.y}.") }
}
```
It prints:
```text
The wheel takes the list to 50.
The wheel takes the header to 150.
The reveal takes the list to 820.
```

The next five sections give the rules. Read [Limits](#limits) too, before you connect real input.

## Describing the tree
Each pane, header or sheet is a *member* of the tree. A member has a name, a parent, a frame in its
parent's content, and a range of offsets on each axis. What's at `p` in its content is drawn at
`frame + p - offset` in its parent's. A member with no parent lies on the screen, and there may be
several, such as a page and a dialog that mustn't scroll it.

| Constructor | Its frame | Its turn going down | Its turn going back up |
|-|-|-|-|
| `Member.pane` | Its viewport. | After its children | After its children |
| `Member.header` | The header and the body beneath it. A pinned `bar` hides the top, and the body starts at `y = bar + shrinks_by`. | Before its children | After its children |
| `Member.sheet` | What shows when it's lowered. Its top edge rises with its offset. | Before its children | After its children |

Give a list in a sheet or under a header the size that it has when that's fully open or collapsed.
For other ranges or turns, set the fields: `Member { ..header, backward: :before }` is a header that
comes back as soon as the movement reverses.

`Tree.new(members)` builds the tree. List parents before their children, and siblings from bottom to
top. It refuses a repeated name, a parent that isn't listed earlier, or stops that don't rise
strictly. Each offset starts as near to zero as its range allows.

`tree.offset(name)` reads one offset. `tree.set_offset(name, point)` sets that one and no other, as
for a frame of an animation, and refuses an offset that's out of range. Any call that's given an
unknown name is refused too. A refusal is a failure of the type `Problem`.

## Scrolling
| Call | What it does |
|-|-|
| `wheel.scroll(edit tree, pointer, movement, time)` | Shares a wheel event, starting from where its burst began. |
| `tree.grab(point)` | Begins a touch, and returns its grip. |
| `tree.drag(grip, movement)` | Shares one movement of a touch. For momentum, keep dragging with the same grip. |
| `tree.scroll(name, movement)` | Shares a movement starting from a named member, as for a key press. |

A positive movement makes offsets grow, and `Movement.of_finger(from, to)` gets the sign right for a
finger. Each movement returns an `Outcome`, with what was `consumed`, the `leftover`, and the
`moves`. A move names a member that changed, with its old offset and its new one. The innermost
comes first.

A movement is shared among the member where it starts and those around it, on each axis separately.
Those that go before their children take it from the outside in, and then the others from the inside
out. Each takes all that it has room for, and hands on the rest.

A touch, or a *burst* of wheel events, begins on the innermost, topmost member that shows at its
point. It stays with that member wherever the pointer goes, and through any update. While that
member is missing, it goes to the nearest that's left of the ancestors that it began with. If
there's no member to go to, all of its movement is left over.

A burst ends at `wheel.end_burst()` or `wheel.let_go`, or when an event's time is at least a pause
later than that of the event before it. The pause is 500 ms, unless you give another to `Wheel.new`.

## Stops and letting go
A member's `stops_x` and `stops_y` list the offsets where it rests. If it lists any on an axis, both
ends of its range are stops too. Any that are beyond the range count as the nearer end. Starting
offsets, drags, wheel events, `scroll` and `set_offset` ignore stops, so a gesture's members settle
only when you let go of it.

```stet
pane = Member.pane("pager", Rect { width: 400, height: 300 }, content_width: 2000)
var tree = Tree.new([Member { ..pane, stops_x: [0, 400, 800, 1200, 1600], is_paged: true }])
grip = tree.grab(Point { x: 200, y: 100 })
_ = tree.drag(grip, Movement { x: 30 })
_ = tree.let_go(grip, Movement { x: 1000 })  // However hard it's thrown, the pager goes to 400.
```

| To let go of | Call | Or, to get the answer and change nothing |
|-|-|-|
| A touch | `tree.let_go(grip, throw)` | `tree.plan_let_go(grip, throw)` |
| A named member | `tree.let_go_of(name, throw)` | `tree.plan_let_go_of(name, throw)` |
| The latest burst, even after a pause | `wheel.let_go(edit tree, throw)` | `wheel.plan_let_go(tree, throw)` |

A *throw* is how far momentum would carry, perhaps zero. Letting go involves the members that the
gesture's movements are shared among. If there are none, as with a wheel that has no burst, the
whole throw is left over. Two things happen on each axis:
1. The throw is shared like any movement, in the usual turns. But a member that `is_paged`, and has
   stops on that axis, goes no farther than the first stop strictly ahead of it. If it takes any of
   the throw, those after it get none, and the rest is left over.
2. Each involved member with stops *settles* on the stop nearest to where that left it. If it took
   any of the throw, stops behind where it was before don't count, and a tie goes the throw's way.
   If it took none, it settles as if there were no throw, even if that's against it, and a tie goes
   to the lower offset.

The answer is a `Landing`. Its `moves` has each member that ends up changed, innermost first.
`consumed` and `leftover` are those of step 1, and `settling` is the signed total of step 2. That's
an `i128` on each axis, since many members together may settle by more than an `Int` holds.

## Changing the layout
`tree.update(members)` replaces the description, and refuses the same lists as `Tree.new`. It
returns a move for each member that it kept and had to move, in the order of the description.

A member that wasn't in the last layout starts as it would in a new tree. Any other keeps its offset
by name, or gets the nearest that its new range allows. But one that was on a stop, and still has
stops on that axis, stays on one. It goes by the first of these that applies:
1. One that was at zero stays there, if zero is still a stop.
2. Along y, one that's now a sheet or a header, and was at the top of its range, above zero, goes to
   the new top.
3. One that was on a listed stop (the first, if several count as that offset) goes to the one at the
   same place in its new list. If neither its old range nor its new one has anything above zero, as
   with a right-to-left pager, both lists are read backwards, from the last stop.
4. Any other goes to the stop nearest its old offset. A tie goes to the lower, whichever way the
   lists are read.

## Revealing
`tree.reveal(name, rect, margin)` brings a rectangle in that member's content into view, and you can
leave the margin out. `tree.plan_reveal` gives the same answer and changes nothing. The answer is a
`Plan`, whose `visibility` says whether the rectangle ends up `:whole`, `:partial` or `:hidden`.
Nothing moves if it's hidden, or if it's already fully visible, whatever the margin.

A rectangle's *holders* are the named member and those around it. A reveal moves only those, and the
sheets that *cover* them. A sheet covers a member when all of these are true:
- They have the same parent, or neither has one, and the sheet is listed later.
- The sheet spans the member's whole width, at every offset that either can have.
- The sheet's bottom edge is at or below the member's.

A rectangle is *visible* where no holder cuts it off, and it's above the top edge of every sheet
that covers a holder.

A reveal only ever moves a covering sheet down. It never lowers one to below zero, nor one that's
already below zero, so a rectangle that needs that is `:partial` or `:hidden`. Drags and throws can
still dismiss the sheet. Short of that, a reveal chooses its offsets in this order:
1. It shows as much of the rectangle as any offsets would, counting those of the covering sheets,
   and whether they're stops or not.
2. It lowers each of those sheets as little as it can, so not at all if scrolling shows as much. One
   with stops that has to be lowered goes to the highest stop that's low enough, or to zero if no
   stop from there up is.
3. It moves the holders from the inside out. Each stays, even between stops, if those around it can
   still show as much. If not, it takes the nearest stop that lets as much show, or failing that
   moves as little as it can. Their total may not be the least.

The plan's `moves` has the holders first, innermost first, and then the lowered sheets, in the order
of the description.

### Leaving a margin
A `Margin` has a length for each axis, zero by default. The rectangle is brought in with that much
room on both sides, as for a focus ring.

```stet
tree = Tree.new([Member.pane("page", Rect { width: 400, height: 800 }, content_height: 3000)])
row = Rect { y: 1500, width: 400, height: 50 }
_ = tree.plan_reveal("page", row)                         // The page would go to 750,
_ = tree.plan_reveal("page", row, Margin { y: 20 })       // or to 770,
_ = tree.plan_reveal("page", row, Margin { y: 1 << 53 })  // or to 1125, which centres the row.
```

A margin changes neither how much of the rectangle itself shows, nor its `visibility`, nor where a
covering sheet goes. Once the sheets are placed, this happens on each axis:
1. The rectangle is enlarged by the margin on both sides. Any part that no offsets of the holders
   could show is left out, such as what's past the end of a list.
2. If the rest can't all be shown at once, the largest smaller margin for which it can is used, or
   else none.
3. The holders move to show the result, as in step 3 above.

## Limits
### When you describe the tree
- **Use whole pixels, up to 2^53 either way.** For fractions, pick a smaller unit, such as 1/64 of a
  pixel, and use it everywhere. A position or a size that's out of bounds, such as a negative width,
  is a panic where you build it, and so is a `Range` that ends before it starts.
- **List what's in a header's pinned bar, such as tabs, after the header and with the same parent,**
  or with none if the header has none. Give its frame in that parent's content. As the header's
  child it would lie beneath the bar, where it can't be dragged or revealed. As a sibling it hands
  movement on to that parent, so a drag that begins on it doesn't collapse the header.

### When you pass in gestures
- **Give wheel times in order, from a clock that never goes back.** One stale time can split a
  burst, and a clock that's set back can join two.
- **Give a throw of zero on an axis where the finger was slow.** Even a throw of 1 is a flick, and
  the member that takes it goes on to its next stop, if it's between two.
- **Let go only when the last finger lifts.** Letting go of one touch takes no account of the
  others, so it would snap a pager from under a finger that's still dragging it.
- **Let go of a wheel before you call `end_burst`, and before a burst begins elsewhere.** A wheel
  remembers only its latest burst, so the members of an earlier one stay between stops. If that has
  happened, settle them with `tree.let_go_of`.

### When the layout changes
- **Finish an animation before an update,** by giving `set_offset` its last offsets. Only a member
  that's exactly on a stop keeps its page. A pager that's a pixel short of one keeps its offset
  instead, which may be on another page once it's resized.
- **Keep a member in every layout, if it's to keep its place.** One that's left out of a layout
  loses its offset, and no move says so. If you have to leave it out, save its `offset` first, and
  call `set_offset` when it's back.
- **Save a sheet's offset before a layout squeezes it,** as a keyboard may, and restore it with
  `set_offset`. An update goes only by where a member is now. So a half-open sheet with stops that's
  squeezed to its top comes back fully open, and one that's squeezed to zero comes back closed.
- **List a stop for each page, including the last.** An end that isn't listed has no place in the
  list, so a pager that's there can lose its page when it's resized. Listing an end doesn't hold a
  member to that end: a pager on its last page stays on that page when it gains another.

### When you reveal
- **Allow for whatever else is drawn over the rectangle.** A row can be `:whole` behind a narrower
  sheet, one that stops short of the member's foot, a pane, or the named member's own children. A
  margin can bring a row in clear of one that lies along an edge.
- **Enlarge the rectangle itself, to move a row that's already fully visible.** No margin moves it,
  even if it's hard against an edge, or behind one of those things.
- **Put whatever can overhang the screen in a pane of the screen's size.** The tree doesn't know
  where the screen ends, so a rectangle beyond it can be `:whole`, and a margin can even take it
  there.
- **Give a caret a size.** A rectangle with no width or height counts as visible on the very edge of
  a frame or a covering sheet, where nobody can see it.
- **Give a margin of zero on a pager's axis.** Otherwise the pager is left between pages whenever no
  stop shows the whole margin.
- **List zero as a stop of a sheet that has stops and can go lower.** A reveal may leave the sheet
  at zero, and otherwise letting go of it there may dismiss it.

## Speed
A movement, a reveal or letting go takes time in proportion to the depth, about 0.2 µs for four
levels. Stops are found by binary search. A reveal also looks at the sheets that are listed after
each holder under the same parent, and sorts those that cover one. It looks at no other siblings.
Finding what's under a point looks at the siblings on the way down.

## What's proved
The rules in the five sections from "Describing the tree" to "Revealing" are proved for every tree
and every input, apart from those under "What's only tested". So are these promises:
- No pixel is lost or invented. What's consumed and left over add up to the movement or the throw,
  and the moves come to what's consumed, plus any settling.
- No member leaves its range, or goes against a movement, or against a throw that it took some of.
- Scrolling never sticks. Movement is left over only when every member involved is at its end.
- Letting go again with no throw moves nothing, and nor does updating with the same description.
- A movement, a reveal or letting go reports each offset that it changes, once, and no others. An
  update reports just the changes to the members that it keeps.
- A call that's refused changes nothing, and no index or sum in the package can fail.

The proofs start from a `Member`'s fields and end at the offsets. They take it that you draw as
"Describing the tree" says, and "visible" means only what "Revealing" says it does.

## What's only tested
- Tests on random frames and sizes check how far a `Member.pane`, `Member.header` or `Member.sheet`
  moves, and what it then shows.
- Examples check the turns that those three fill in, the sign of `Movement.of_finger`, and which
  `Problem` a refusal gives and how it's worded. They also check the defaults: the pause of 500 ms,
  a margin of zero, and a member that has no stops and isn't paged.
- A slow model checks that `Grip.member` gives the name of the member that was grabbed, and that
  `update` lists each move once, in the order of the description.
- Two large tests check that a reveal doesn't look through 100,000 siblings, and that neither it nor
  letting go looks through 100,000 stops. The time under "Speed" was measured by hand.

The model works a pixel at a time, on small random trees, so it's also a second opinion on the
proved rules. Its trials have carets, margins, sheets that cover a member or miss by a pixel, and
stops in and out of range. They also update and let go in the middle of a burst and two touches.

## Running the demo and the checks
Run these in this folder.

| Command | What it does |
|-|-|
| `stet run demo/main.stet` | Runs [the demo](demo/main.stet), which adds a sheet, a page and a finger to the first example. |
| `stet test --thorough --scripts` | Runs the tests. |
| `stet prove --thorough` | Proves the claims, which takes about two minutes. |

[AGENTS.md](AGENTS.md) says where things are in the source, and [NOTES.md](NOTES.md) has the rules
that any change must keep, along with a few finer points.
