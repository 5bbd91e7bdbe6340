const degrees = Axis { counts_per_turn: 360, min: -540, max: 540 }

test "a leg goes a quarter turn toward the target, or all the way if that's less" {
  expect next_leg(degrees, 0, 500) == Leg { from: 0, to: 90 }
  expect next_leg(degrees, 0, -91) == Leg { from: 0, to: -90 }
  expect next_leg(degrees, 450, 500) == Leg { from: 450, to: 500 }
}

test "a mount that coasts up to three eighths of a turn past either end is still found" {
  leg = Leg { from: 100, to: 190 }
  for stop in 100 - 134..=190 + 134 {
    expect degrees.unwrap(leg.middle(), degrees.reading_at(stop)) == stop
  }
}

test "a route may touch the limits" {
  expect route(degrees, [], 540) == [540]
  expect route(degrees, [-540, 540], 0) == [-540, 540, 0]
}

test "a target outside the limits is refused" {
  target = each(541, -541, Int.max_value(), Int.min_value())
  expect route(degrees, [], target) fails OutsideLimits.target(target)
}

test "a path that leaves the limits is refused, though its target is allowed" {
  expect route(degrees, [100, 541], 0) fails OutsideLimits.path(541)
}

test "a bearing is reached the way that was asked for" {
  expect target_for(degrees, 350, 10, each(:shortest, :cw)) == 370
  expect target_for(degrees, 350, 10, :ccw) == 10
  expect target_for(degrees, -350, 350, each(:shortest, :ccw)) == -370
  expect target_for(degrees, 0, 180, :shortest) == 180
  expect target_for(degrees, 400, 40, each(Way.all)) == 400
}

test "a bearing is refused if that way passes a limit, though the other way is open" {
  expect target_for(degrees, 500, 200, each(:shortest, :cw)) fails OutsideLimits.path(560)
  expect target_for(degrees, 500, 200, :ccw) == 200
}
