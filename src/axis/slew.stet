// Splits a slew into legs, and keeps it inside the cable wrap limits.
//
// One entry for a long slew wouldn't do: a crash could stop the mount at any of several positions
// that the encoder can't tell apart. So a slew is sent as legs of at most a quarter turn.
pub module

import ./axis { Axis, Position }

// One move that's sent to the drive.
pub data Leg { from: Position, to: Position }

pub spec fn Leg.passes(self, position: Int) -> Bool {
  min(@from, @to) <= position <= max(@from, @to)
}

// Whether the leg ends closer to `stop` than it starts, and doesn't pass it.
pub spec fn Leg.heads_for(self, stop: Int) -> Bool { @from < @to <= stop or stop <= @to < @from }

// Whether the leg is short enough to recover from, and stays inside the limits all the way.
pub spec fn Leg.is_safe(self, axis: Axis) -> Bool {
  axis.min <= @from <= axis.max
    and axis.min <= @to <= axis.max
    and -axis.counts_per_turn <= 4 * (@to - @from) <= axis.counts_per_turn
}

// Returns where to look for a mount that may have stopped anywhere on this leg. The middle leaves
// the most room for it to coast or be blown either way.
pub fn Leg.middle(self) -> Position { @from + (@to - @from) / 2 }

// Returns how far `position` is beyond the nearer end of this leg, or 0 if it's on the leg.
pub fn Leg.distance_to(self, position: Position) -> Int {
  (position - position.clamp(min(@from, @to), max(@from, @to))).abs()
}

// Returns the next leg of the direct slew from `from` to `target`.
pub fn next_leg(axis: Axis, from: Position, target: Position) -> Leg {
  claim result.from == from and Leg { from, to: target }.passes(result.to)
  claim if from != target { result.to != from }
  claim if axis.allows(from) and axis.allows(target) { result.is_safe(axis) }

  longest = axis.counts_per_turn / 4
  Leg { from, to: target.clamp(from - longest, from + longest) }
}

pub type OutsideLimits = target(Int) | path(Int) | every_turn

// Returns the positions to slew to in turn, which are the waypoints and then the target. The limits
// are one interval, so a direct slew between two allowed positions stays inside them.
pub fn route(axis: Axis, waypoints: [Int], target: Int) -> List<Position> fails OutsideLimits {
  claim succeeds == (axis.allows(target) and waypoints.all(waypoint => axis.allows(waypoint)))
  claim if succeeds {
    result.size == waypoints.size + 1 and result[waypoints.size] == target
  }

  claim if succeeds {
    every i in 0..waypoints.size { result[i] == waypoints[i] }
  }

  claim if succeeds {
    every stop in result { axis.allows(stop) }
  }

  if not axis.allows(target) { fail OutsideLimits.target(target) }

  var stops = List<Position>()
  for waypoint in waypoints {
    if not axis.allows(waypoint) { fail OutsideLimits.path(waypoint) }
    stops.push(waypoint)
  }

  stops.push(target)
  stops
}

// Which way to turn to a bearing. Half a turn is as short either way, and goes clockwise.
pub type Way = shortest | cw | ccw

// Whether turning by `counts` goes this way, and stops short of facing the same bearing twice.
pub spec fn Way.allows_turn(self, axis: Axis, counts: Int) -> Bool {
  match self {
    :shortest => -axis.counts_per_turn < 2 * counts <= axis.counts_per_turn
    :cw => 0 <= counts < axis.counts_per_turn
    :ccw => 0 <= -counts < axis.counts_per_turn
  }
}

// Returns where the mount first faces `bearing`, an angle within one turn, if it turns this way.
pub fn target_for(axis: Axis, from: Position, bearing: Int, way: Way) -> Position
    fails OutsideLimits {
  require axis.is_reading(bearing)

  claim if succeeds { axis.allows(result) and axis.reading_at(result) == bearing }
  claim if succeeds { way.allows_turn(axis, result - from) }

  // It only refuses if that position is outside the limits.
  claim every position: Position {
    if axis.allows(position)
        and axis.reading_at(position) == bearing
        and way.allows_turn(axis, position - from) {
      succeeds and result == position
    }
  }

  target = from + way.turn(axis, from, bearing)
  if not axis.allows(target) { fail OutsideLimits.path(target) }
  target
}

// Returns how far to turn this way from `from`, to face `bearing`. It ignores the limits.
pub fn Way.turn(self, axis: Axis, from: Position, bearing: Int) -> Int {
  require axis.is_reading(bearing)

  claim @allows_turn(axis, result) and (from + result).floor_mod(axis.counts_per_turn) == bearing

  clockwise = (bearing - from).floor_mod(axis.counts_per_turn)
  goes_clockwise = match self {
    :shortest => 2 * clockwise <= axis.counts_per_turn
    :cw => true
    :ccw => clockwise == 0
  }

  if goes_clockwise { clockwise } else { clockwise - axis.counts_per_turn }
}
