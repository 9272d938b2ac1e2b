// Returns when the sledge lands, in ms, and at what pace, if the smith tries to strike at these
// times.
fn landings(blows: [Int], has_bar: Bool = true) -> List<(Int, Pace)> {
  var helper = Helper.new(), landed = List<(Int, Pace)>()
  for ms in 0..20_000 by tick.ms() {
    now = Duration.from_ms(ms)
    if helper.advance(now, has_bar) is some(pace) { landed.push((ms, pace)) }
    if blows.has(ms) and helper.is_smiths_turn() { helper.hear_blow(now) }
  }

  landed
}

test "the helper waits for the first blow" { expect landings([]).is_empty() }

test "the helper keeps time through two missed turns, and then rests" {
  expect landings([0]) == [(900, :slow), (2700, :slow), (4500, :slow)]
}

test "a swing is finished, but no other is begun, when the bar is gone" {
  expect landings([0], has_bar: false) == [(900, :slow)]
}

test "prompt blows bring the helper up to a quick pace" {
  expect landings([0, 1100, 2200, 3000, 3800])[..5]
    == [(900, :slow), (2000, :slow), (2800, :steady), (3400, :quick), (4200, :quick)]
}

test "a late blow doesn't disturb the swing that has begun" {
  expect landings([0, 2200])[..2] == [(900, :slow), (2700, :slow)]
}

test "a blow out of turn isn't heard" {
  expect landings([0, 300, 600]) == landings([0])
  expect landings([0, 2550]) == landings([0])
  expect landings([0, 2540]) != landings([0])
}
