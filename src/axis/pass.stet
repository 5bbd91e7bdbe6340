// A pass whose turn has been chosen, and how far along it the mount has come.
pub module

import ./axis { Axis, Position }

pub data Pass {
  positions: List<Position>,  // one for each bearing
  reached: Size = 0,          // how many of them have been reached
} where positions.size > 0 and reached <= positions.size

pub fn Pass.is_finished(self) -> Bool {
  claim result == (@reached >= @positions.size)

  @reached == @positions.size
}

// Whether the bearings that aren't reached are inside the limits. The mount never goes back to the
// others, so the limits may have changed to leave those out.
pub fn Pass.fits(self, axis: Axis) -> Bool {
  claim result == axis.allows_from(@reached, @positions)

  @positions[@reached..].all(position => axis.allows(position))
}

// Whether the first bearing that isn't reached is at `position`.
pub spec fn Pass.is_next(self, position: Int) -> Bool {
  @reached < @positions.size and @positions[@reached] == position
}

// Whether `later` is the same pass as `earlier`, and no less far along, or there's neither.
pub spec fn continues(earlier: Pass?, later: Pass?) -> Bool {
  match (earlier, later) {
    (some(was), some(now)) => now.positions == was.positions and now.reached >= was.reached
    (none, none) => true
    else => false
  }
}

// Whether `later` is what `earlier` becomes when the mount is found at `position`.
pub spec fn advances(earlier: Pass?, position: Int, later: Pass?) -> Bool {
  continues(earlier, later)
    and if earlier is some(was) and later is some(now) {
      not now.is_next(position)
        and every i in was.reached..now.reached { now.positions[i] == position }
    }
}

// Records that the mount was found at `position`. If that's the next bearing's, it's reached, and
// so are any repeats of it.
pub fn Pass.reach(edit self, position: Position) {
  claim advances(old self, position, self)

  while @positions.get(@reached) == position { @reached += 1 }
}
