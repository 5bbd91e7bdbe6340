const degrees = Axis { counts_per_turn: 360, min: -540, max: 540 }

test "only an entry about a known position gives whereabouts" {
  leg = Leg { from: 100, to: 190 }
  expect Entry.started(leg, 500).whereabouts() == :on_leg(leg, 500)
  expect Entry.homed(7).whereabouts() == :standing(7, :homed)
  expect Entry.completed(7).whereabouts() == :standing(7, :completed)
  expect Entry.recovered(7).whereabouts() == :standing(7, :recovered)
  expect each(Entry.configured(degrees), :dropped(3), :lost).whereabouts() is none
}
