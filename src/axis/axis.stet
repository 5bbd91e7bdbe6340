// The azimuth axis, and how a single-turn reading is unwrapped. All angles are in encoder counts.
pub module

// This bound leaves room to add a few angles together in an Int.
const max_counts = 1_000_000_000_000_000_000

// An unwrapped azimuth, which includes the whole turns. Clockwise is positive.
pub type Position = Int where -max_counts <= it <= max_counts

// A slew is sent in quarter turns, and a quarter turn has to be at least one count.
pub type CountsPerTurn = Int where 4 <= it <= max_counts

// `min` and `max` are the cable wrap limits. The mount may stand on either.
pub data Axis {
  counts_per_turn: CountsPerTurn,
  min: Position,
  max: Position,
  tolerance: Int? = none,  // how far the mount may be found from where the journal has it
} where min <= max and is_tolerance(tolerance, counts_per_turn)

// A pair of cable wrap limits, which are only ever changed together.
pub data Limits { min: Position, max: Position } where min <= max

pub fn Axis.with_limits(self, limits: Limits) -> Axis {
  claim result.min == limits.min and result.max == limits.max
  claim result.counts_per_turn == @counts_per_turn and result.tolerance == @tolerance

  Axis { ..self, min: limits.min, max: limits.max }
}

// Whether an axis may have this tolerance, which is none, or from 0 to a quarter turn.
pub fn is_tolerance(tolerance: Int?, counts_per_turn: CountsPerTurn) -> Bool {
  claim result == if tolerance is some(counts) { 0 <= 4 * counts <= counts_per_turn } else { true }

  counts = tolerance else return true
  0 <= counts <= counts_per_turn / 4
}

pub fn Axis.allows(self, position: Int) -> Bool {
  claim result == (@min <= position and position <= @max)

  @min <= position <= @max
}

pub spec fn Axis.allows_from(self, first: Size, positions: [Position]) -> Bool {
  opaque
  every i in first..positions.size { @min <= positions[i] <= @max }
}

pub fn Axis.is_reading(self, reading: Int) -> Bool {
  claim result == (reading.floor_mod(@counts_per_turn) == reading)

  0 <= reading < @counts_per_turn
}

// Returns what the encoder reads when the mount is at `position`.
pub fn Axis.reading_at(self, position: Int) -> Int {
  claim 0 <= result < @counts_per_turn
  claim position == @turn_at(position) * @counts_per_turn + result

  position.floor_mod(@counts_per_turn)
}

// Returns the whole turns in `position`. Turn 0 starts at position 0, and turn -1 ends below it.
pub fn Axis.turn_at(self, position: Int) -> Int { position.floor_div(@counts_per_turn) }

// Whether both the journal and the encoder would accept that the mount is at `position`.
pub spec fn Axis.agrees(self, position: Int, expected: Int, reading: Int) -> Bool {
  @min <= position <= @max
    and position.floor_mod(@counts_per_turn) == reading
    and -@counts_per_turn <= 2 * (position - expected) <= @counts_per_turn
}

// Returns the one allowed position that has this reading and is within half a turn of `expected`.
// Returns none if there's no such position, or if there are two, since a guess could be a turn out.
pub fn Axis.unwrap(self, expected: Position, reading: Int) -> Position? {
  require @is_reading(reading)

  claim if result is some(found) { @agrees(found, expected, reading) }

  // It never guesses, and it never refuses when there's just one answer.
  claim every position: Position {
    if @agrees(position, expected, reading) {
      if result is some(found) {
        found == position
      } else {
        2 * (position - expected).abs() == @counts_per_turn and @allows(2 * expected - position)
      }
    }
  }

  // These are the nearest positions on each side that have this reading.
  above = expected + (reading - expected).floor_mod(@counts_per_turn)
  below = above - @counts_per_turn
  match (@is_candidate(below, expected), @is_candidate(above, expected)) {
    (true, false) => below
    (false, true) => above
    else => none
  }
}

fn Axis.is_candidate(self, position: Int, expected: Position) -> Bool {
  @allows(position) and 2 * (position - expected).abs() <= @counts_per_turn
}
