const degrees = Axis { counts_per_turn: 360, min: -540, max: 540 }

test "a position splits into whole turns and a reading" {
  expect (degrees.turn_at(400), degrees.reading_at(400)) == (1, 40)
  expect (degrees.turn_at(-1), degrees.reading_at(-1)) == (-1, 359)
  expect (degrees.turn_at(-360), degrees.reading_at(-360)) == (-1, 0)
}

test "the journal chooses the turn, and the encoder the angle within it" {
  expect degrees.unwrap(30, 40) == 40
  expect degrees.unwrap(390, 40) == 400
  expect degrees.unwrap(-330, 40) == -320
  expect degrees.unwrap(355, 5) == 365
  expect degrees.unwrap(5, 355) == -5
}

test "exactly half a turn is refused, unless the limits rule out one side" {
  expect degrees.unwrap(0, 179) == 179
  expect degrees.unwrap(0, 180) is none
  expect degrees.unwrap(0, 181) == -179
  expect degrees.unwrap(500, 320) == 320
}

test "a reading is refused if the nearest allowed position is over half a turn away" {
  expect degrees.unwrap(530, 180) == 540
  expect degrees.unwrap(530, 181) is none
  expect degrees.unwrap(-530, 179) is none
}

test "the largest axis doesn't overflow" {
  axis = Axis { counts_per_turn: max_counts, min: -max_counts, max: max_counts }
  expect axis.unwrap(max_counts, max_counts - 1) == max_counts - 1
  expect axis.unwrap(max_counts, 1) is none
  expect axis.unwrap(-max_counts, 1) == 1 - max_counts
}

test "unwrapping matches a search of every allowed position" {
  for counts_per_turn in 4..=9 {
    for (min, max) in [(-13, 13), (0, 0), (2, 5), (-9, -1)] {
      axis = Axis { counts_per_turn, min, max }
      for expected in min..=max {
        for reading in 0..counts_per_turn {
          var fits = List<Int>()
          for position in min..=max {
            is_near = 2 * (position - expected).abs() <= counts_per_turn
            if is_near and (position - reading) % counts_per_turn == 0 { fits.push(position) }
          }

          found = axis.unwrap(expected, reading)
          if fits is [only] { expect found == only } else { expect found is none }
        }
      }
    }
  }
}
