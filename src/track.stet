// One member, seen along one axis. The two axes never affect each other, so the rules work on
// tracks.

must only panic explicitly

import ./geometry { Axis, Pixels, Point, Range }
import ./member { Member, Turn }

pub data Track { range: Range, offset: Pixels, forward: Turn, backward: Turn }
  where range.has(offset)

pub fn Track.of(member: Member, offset: Point, axis: Axis) -> Track {
  require member.allows(offset)

  (forward, backward) = (member.forward, member.backward)
  match axis {
    :x => Track { range: member.range_x, offset: offset.x, forward, backward }
    :y => Track { range: member.range_y, offset: offset.y, forward, backward }
  }
}

pub fn Track.turn(self, amount: Int) -> Turn {
  if amount > 0 { @forward } else { @backward }
}
