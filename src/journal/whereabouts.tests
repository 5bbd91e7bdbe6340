const degrees = Axis { counts_per_turn: 360, min: -540, max: 540 }

test "the journal expects where the mount stood, or the middle of an unfinished leg" {
  expect Whereabouts.standing(7, each(Sighting.all)).expected() == 7
  expect Whereabouts.on_leg(Leg { from: 100, to: 190 }, 500).expected() == 145
}

test "the tolerance is measured from the recorded position, or from the ends of an open leg" {
  (known, low, high) = each(
    (Whereabouts.standing(7, :homed), -3, 17),
    (Whereabouts.standing(7, :completed), -3, 17),
    (Whereabouts.standing(7, :recovered), -3, 17),
    (Whereabouts.on_leg(Leg { from: 100, to: 190 }, 500), 90, 200),
    (Whereabouts.on_leg(Leg { from: 190, to: 100 }, 0), 90, 200),
  )

  for position in -540..=540 {
    expect known.tolerates(Axis { ..degrees, tolerance: 10 }, position) == (low <= position <= high)
    expect known.tolerates(degrees, position)
  }
}
