// Chooses the turn to follow a list of bearings on.
//
// The mount turns the short way from each bearing to the next, so the bearings fix the shape of the
// pass, and all that's left to choose is where it starts.
pub module

import ./axis { Axis, Position }
import ./slew { OutsideLimits, Way }

// The shape of a pass that fits inside the limits, and the starts that it fits from. Those are a
// whole number of turns apart.
pub type Course {
  axis: Axis,
  offsets: List<Int>,  // each bearing's position, less the start
  lowest_start: Position,
  highest_start: Position,
}

// Returns the course through `bearings`, or fails if it leaves the limits on every turn.
pub fn through(axis: Axis, bearings: [Int]) -> Course fails OutsideLimits {
  require bearings.size > 0, bearings.all(bearing => axis.is_reading(bearing))

  // The bearings so far stay inside the limits from any start between `low` and `high`.
  var offsets: List<Int> = [0], low: Int = axis.min, high: Int = axis.max
  for i in 1..bearings.size {
    offset = offsets[i - 1] + Way.shortest.turn(axis, bearings[i - 1], bearings[i])
    offsets.push(offset)
    low = max(low, axis.min - offset)
    high = min(high, axis.max - offset)
    if low > high { fail OutsideLimits.every_turn }  // Going on could overflow.
  }

  lowest_start = low + Way.cw.turn(axis, low, bearings[0])
  highest_start = high + Way.ccw.turn(axis, high, bearings[0])
  if lowest_start > high { fail OutsideLimits.every_turn }
  Course { axis, offsets, lowest_start, highest_start }
}

// Returns each bearing's position, from the start that's nearest `mount`, or the clockwise one of
// two that are as near.
pub fn Course.nearest(self, mount: Position) -> List<Position> {
  facing = mount + Way.shortest.turn(@axis, mount, @axis.reading_at(@lowest_start))
  start = facing.clamp(@lowest_start, @highest_start)
  @offsets.map(offset => Position(start + offset))
}
