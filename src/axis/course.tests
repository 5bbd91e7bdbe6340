const degrees = Axis { counts_per_turn: 360, min: -540, max: 540 }

test "a pass starts on the nearest turn that it fits on" {
  expect through(degrees, [170, 260, 350, 80, 120]).nearest(0) == [170, 260, 350, 440, 480]
  expect through(degrees, [140, 170, 180]).nearest(480) == [500, 530, 540]
  expect through(degrees, [140, 170, 181]).nearest(480) == [140, 170, 181]
  expect through(degrees, [200, 179, 200]).nearest(-540) == [-160, -181, -160]
}

test "half a turn goes clockwise, to the start and between bearings" {
  expect through(degrees, [180]).nearest(0) == [180]
  expect through(degrees, [0, 180, 0]).nearest(0) == [0, 180, 360]
  expect through(degrees, [0, 181, 181]).nearest(0) == [0, -179, -179]
}

test "a pass may touch both limits, and is refused if it fits on no turn" {
  expect through(degrees, [180, 0, 180, 0, 180, 0, 180]).nearest(540)
    == [-540, -360, -180, 0, 180, 360, 540]
  expect through(degrees, [0, 180, 0, 180, 0, 180, 0]) fails OutsideLimits.every_turn
  expect through(Axis { ..degrees, min: 10, max: 20 }, [21]) fails OutsideLimits.every_turn
}

test "the largest axis doesn't overflow" {
  turn = 1_000_000_000_000_000_000
  axis = Axis { counts_per_turn: turn, min: -turn, max: turn }
  half_turns = List.filled_by(100, i => i % 2 * (turn / 2))
  expect through(axis, half_turns[..5]).nearest(turn) == [-turn, -turn / 2, 0, turn / 2, turn]
  expect through(axis, half_turns) fails OutsideLimits.every_turn
}

// Steps from `start` to each bearing a count at a time, looking clockwise first.
fn walk(counts_per_turn: Int, start: Int, bearings: [Int]) -> List<Int> {
  var positions = List<Int>(), position = start
  for bearing in bearings {
    var step = 0
    while (position + step - bearing) % counts_per_turn != 0 {
      step = if step > 0 { -step } else { 1 - step }
    }

    position += step
    positions.push(position)
  }

  positions
}

test "the choice matches a search of every start" {
  counts_per_turn = each(4, 5, 6)
  (min, max) = each((-9, 9), (0, 0), (2, 5), (-8, -1))
  axis = Axis { counts_per_turn, min, max }
  for code in 0..counts_per_turn.pow(4) {
    bearings = List.filled_by(4, i => code / counts_per_turn.pow(i) % counts_per_turn)
    var fits = List<List<Int>>()
    for start in min..=max {
      positions = walk(counts_per_turn, start, bearings)
      if positions[0] == start and positions.all(at => min <= at <= max) { fits.push(positions) }
    }

    for mount in min..=max {
      if fits.min_by(fit => ((fit[0] - mount).abs(), -fit[0])) is some(best) {
        expect through(axis, bearings).nearest(mount).map(at => Int(at)) == best
      } else {
        expect through(axis, bearings) fails OutsideLimits.every_turn
      }
    }
  }
}
