expect pace_of([]) == :slow
expect pace_of([0s, 800ms]) == :slow
expect pace_of([5s, 6s, 7s]) == :quick
expect pace_of([5s, 6s, 7010ms]) == :steady
expect pace_of([5s, 6s, 8s]) == :steady
expect pace_of([5s, 6s, 8010ms]) == :slow

test "the beats and the forces are those that the player is told of" {
  expect hand_force == 2
  expect Pace.all.map(pace => (pace.beat, pace.weight, pace.force))
    == [(900ms, "light", 4), (600ms, "firm", 7), (400ms, "heavy", 10)]
}

test "keeping the helper's time keeps the pace" {
  pace = each(Pace.all)
  expect pace_of([0s, pace.beat * 2, pace.beat * 4]) == pace
}

test "letting one turn go by slows the helper by one step" {
  expect pace_of([0s, 800ms, 2400ms]) == :steady
  expect pace_of([0s, 1200ms, 3600ms]) == :slow
}
