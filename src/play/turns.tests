// Taking turns with the helper, and the faults for blows out of turn.
import ./game { at_the_anvil }

test "a flurry of blows in one swing is one fault, and the next swing can have its own" {
  var game = at_the_anvil()
  _ = game.play([(0s, " ")])
  shape = game.app.job.bar.shape
  _ = game.play([(200ms, " "), (400ms, " "), (600ms, " ")])
  expect game.wait_until(890ms).contains("Faults 1 ") and game.app.job.bar.shape == shape
  _ = game.wait_until(900ms)
  expect game.app.job.last_impact == :sledge(:slow, 4)

  _ = game.play([(1s, " "), (1200ms, " ")])
  expect game.screen().contains("Faults 2 ") and game.app.job.helper.blows == [0s, 1s]
}

test "holding Space for two seconds is a fault in each of three swings" {
  var game = at_the_anvil()
  for ms in 0..2000 by 30 { _ = game.play([(Duration.from_ms(ms), " ")]) }
  expect game.app.job.helper.blows == [0s, 900ms, 1800ms]
  expect game.app.job.faults == 3
}

test "a blow just after the sledge has landed is in turn, even before that has been drawn" {
  var game = at_the_anvil()
  _ = game.press(" ")
  _ = game.wait(800ms)
  game.session.advance(90ms)
  expect game.screen().contains("SLEDGE: light")
  game.session.advance(10ms)
  expect game.press(" ").contains("Faults 0") and game.app.job.helper.blows == [0s, 900ms]
}

test "blows that were typed during a stall are judged like any others" {
  var game = at_the_anvil()
  _ = game.play([(0s, " ")])
  game.session.advance(3s)
  expect game.press("   ").contains("Out of turn!") and not game.app.is_paused
  expect game.app.job.clock == 100ms and game.app.job.faults == 1
}
