// Groups wheel events into bursts, and keeps each burst where it began.

must only panic explicitly

import ./geometry { Movement, Point }
import ./tree { Grip, Landing, Outcome, Tree, adds_up, is_all_left_over, is_dragged, is_let_go }

data Burst { grip: Grip, latest: Duration }

// One mouse wheel or trackpad.
pub type Wheel { pause: Duration, burst: Burst? }

// A burst ends when no event has come for as long as `pause`.
pub fn Wheel.new(pause: Duration = 500ms) -> Wheel {
  claim result.pause == pause and result.burst is none

  Wheel { pause, burst: none }
}

// Handles one wheel event. `pointer` is on the screen, and only matters if the event begins a
// burst. `time` is the event's timestamp, counted from any fixed moment.
pub fn Wheel.scroll(
  edit self,
  edit tree: Tree,
  pointer: Point,
  movement: Movement,
  time: Duration,
) -> Outcome {
  claim adds_up(movement, result)
  claim @burst is some(now)
    and now.latest == time
    and is_dragged(old tree, tree, now.grip, movement, result)
  claim @pause == old @pause

  // The pointer has no say while the events keep coming.
  claim @burst is some(now)
    and if old @burst is some(earlier) and time - earlier.latest < @pause {
      identical(now.grip, earlier.grip)
    } else {
      identical(now.grip, (old tree).grab(pointer))
    }

  grip = if @burst is some(burst) and time - burst.latest < @pause {
    burst.grip
  } else {
    tree.grab(pointer)
  }

  outcome = tree.drag(grip, movement)

  // This takes the event's time even if it's earlier than the last. Keeping the greater of the two
  // would let one bad timestamp hold the burst open for good.
  @burst = Burst { grip, latest: time }
  outcome
}

// Makes the next event begin a new burst, for a platform that says when a gesture is over.
pub fn Wheel.end_burst(edit self) {
  claim @pause == old @pause and @burst is none

  @burst = none
}

// Ends the burst, and lets go of its members as `Tree.let_go` does. A pause alone settles nothing,
// so this works however long ago the burst's last event was.
pub fn Wheel.let_go(edit self, edit tree: Tree, throw: Movement) -> Landing {
  claim @pause == old @pause and @burst is none
  claim if old @burst is some(earlier) {
    is_let_go(old tree, tree, earlier.grip, throw, result)
  } else {
    identical(tree, old tree) and is_all_left_over(throw, result)
  }

  claim result == (old self).plan_let_go(old tree, throw)

  burst = @burst.take() else return Landing.untouched(throw)
  tree.let_go(burst.grip, throw)
}

// Works out what `let_go` would do, and changes nothing.
pub fn Wheel.plan_let_go(self, tree: Tree, throw: Movement) -> Landing {
  burst = @burst else return Landing.untouched(throw)
  tree.plan_let_go(burst.grip, throw)
}
