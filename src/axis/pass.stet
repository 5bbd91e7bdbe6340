// A pass whose turn has been chosen, and how far along it the mount has come.
pub module

import ./axis { Axis, Position }

pub data Pass {
  positions: List<Position>,  // one for each bearing
  reached: Size = 0,          // how many of them have been reached
} where positions.size > 0 and reached <= positions.size

pub fn Pass.is_finished(self) -> Bool {
  claim result == (@reached >= @positions.size)

  @reached == @positions.size
}

pub fn Pass.fits(self, axis: Axis) -> Bool {
  claim result == every position in @positions { axis.min <= position <= axis.max }

  @positions.all(position => axis.allows(position))
}

// Records that the mount was found at `position`. If that's the next bearing's, it's reached, and
// so are any repeats of it.
pub fn Pass.reach(edit self, position: Position) {
  while @positions.get(@reached) == position { @reached += 1 }
}
