// Chooses the turn to follow a list of bearings on.
//
// The mount turns the short way from each bearing to the next, so the bearings fix the shape of the
// pass, and all that's left to choose is where it starts.
pub module

import ./axis { Axis, Position }
import ./slew { OutsideLimits, Way }

// The shape of a pass that fits inside the limits, and the starts that it fits from. Those are a
// whole number of turns apart.
pub type Course {
  axis: Axis,
  offsets: List<Int>,  // each bearing's position, less the start
  lowest_start: Position,
  highest_start: Position,
}

// Whether a mount that stops at each of `positions` faces each bearing in turn, always turns the
// short way, and stays inside the limits.
pub spec fn follows(axis: Axis, bearings: [Int], positions: [Position]) -> Bool {
  positions.size == bearings.size
    and every i in 0..positions.size {
      axis.min <= positions[i] <= axis.max
        and positions[i].floor_mod(axis.counts_per_turn) == bearings[i]
    }
    and every i in 1..positions.size {
      Way.shortest.allows_turn(axis, positions[i] - positions[i - 1])
    }
}

// Whether `start` is nearer `mount` than `other` is, or is as near and no less clockwise.
pub spec fn is_preferred(mount: Int, start: Int, other: Int) -> Bool {
  (start - mount).abs() < (other - mount).abs()
    or (start - mount).abs() == (other - mount).abs() and start >= other
}

pub spec fn Course.may_start_at(self, start: Int) -> Bool {
  @lowest_start <= start <= @highest_start
    and start.floor_mod(@axis.counts_per_turn) == @lowest_start.floor_mod(@axis.counts_per_turn)
}

// Whether this course follows `bearings` from every start that it allows.
pub spec fn Course.is_through(self, axis: Axis, bearings: [Int]) -> Bool {
  @axis == axis
    and @offsets.size == bearings.size
    and bearings.size > 0
    and @offsets[0] == 0
    and @may_start_at(@highest_start)
    and @lowest_start.floor_mod(axis.counts_per_turn) == bearings[0]
    and every i in 0..bearings.size {
      axis.min <= @lowest_start + @offsets[i]
        and @highest_start + @offsets[i] <= axis.max
        and (bearings[0] + @offsets[i]).floor_mod(axis.counts_per_turn) == bearings[i]
    }
    and every i in 1..bearings.size {
      Way.shortest.allows_turn(axis, @offsets[i] - @offsets[i - 1])
    }
}

// Returns the course through `bearings`, or fails if it leaves the limits on every turn.
pub fn through(axis: Axis, bearings: [Int]) -> Course fails OutsideLimits {
  require bearings.size > 0, bearings.all(bearing => axis.is_reading(bearing))

  claim if succeeds { result.is_through(axis, bearings) }

  // No start that fits is left out, so a pass that fits on some turn is never refused.
  claim every positions: List<Position> {
    if follows(axis, bearings, positions) { succeeds and result.may_start_at(positions[0]) }
  }

  // The bearings so far stay inside the limits from any start between `low` and `high`.
  var offsets: List<Int> = [0], low: Int = axis.min, high: Int = axis.max
  for i in 1..bearings.size {
    invariant offsets.size == i and offsets[0] == 0 and axis.min <= low <= high <= axis.max
    invariant every j in 0..i {
      axis.min <= low + offsets[j] and high + offsets[j] <= axis.max
    }

    invariant every j in 0..i {
      (bearings[0] + offsets[j]).floor_mod(axis.counts_per_turn) == bearings[j]
    }

    invariant every j in 1..i { Way.shortest.allows_turn(axis, offsets[j] - offsets[j - 1]) }
    invariant every positions: List<Position> {
      if follows(axis, bearings, positions) {
        low <= positions[0] <= high and positions[i - 1] == positions[0] + offsets[i - 1]
      }
    }

    offset = offsets[i - 1] + Way.shortest.turn(axis, bearings[i - 1], bearings[i])
    prove every positions: List<Position> {
      if follows(axis, bearings, positions) { positions[i] == positions[0] + offset }
    } by {
      turning_keeps_in_step(axis, bearings[i - 1], positions[i - 1], offset - offsets[i - 1])
      readings_repeat_each_turn(axis, positions[i], positions[0] + offset)
    }

    offsets.push(offset)
    low = max(low, axis.min - offset)
    high = min(high, axis.max - offset)
    if low > high { fail OutsideLimits.every_turn }  // Going on could overflow.
  }

  lowest_start = low + Way.cw.turn(axis, low, bearings[0])
  highest_start = high + Way.ccw.turn(axis, high, bearings[0])
  prove every positions: List<Position> {
    if follows(axis, bearings, positions) { lowest_start <= positions[0] <= highest_start }
  } by {
    readings_repeat_each_turn(axis, positions[0], lowest_start)
    readings_repeat_each_turn(axis, positions[0], highest_start)
  }

  if lowest_start > high { fail OutsideLimits.every_turn }
  Course { axis, offsets, lowest_start, highest_start }
}

// Returns each bearing's position, from the start that's nearest `mount`, or the clockwise one of
// two that are as near.
pub fn Course.nearest(self, mount: Position) -> List<Position> {
  claim every bearings: List<Int> {
    if @is_through(@axis, bearings) { follows(@axis, bearings, result) }
  }

  claim every other: Int {
    if @may_start_at(other) and @may_start_at(@highest_start) and @offsets.first() == 0 {
      is_preferred(mount, result[0], other)
    }
  }

  facing = mount + Way.shortest.turn(@axis, mount, @axis.reading_at(@lowest_start))
  start = facing.clamp(@lowest_start, @highest_start)
  prove every offset in @offsets {
    if @may_start_at(@highest_start) {
      (start + offset).floor_mod(@axis.counts_per_turn)
        == (@axis.reading_at(@lowest_start) + offset).floor_mod(@axis.counts_per_turn)
    }
  } by {
    turning_keeps_in_step(@axis, start, @axis.reading_at(@lowest_start), offset)
  }

  @offsets.map(offset => Position(start + offset))
}

spec fn reads_alike(axis: Axis, a: Int, b: Int) -> Bool {
  a.floor_mod(axis.counts_per_turn) == b.floor_mod(axis.counts_per_turn)
}

proof fn turning_keeps_in_step(axis: Axis, a: Int, b: Int, counts: Int) {
  claim if reads_alike(axis, a, b) { reads_alike(axis, a + counts, b + counts) }
}

proof fn readings_repeat_each_turn(axis: Axis, a: Int, b: Int) {
  claim if reads_alike(axis, a, b) { a == b or (a - b).abs() >= axis.counts_per_turn }
}
