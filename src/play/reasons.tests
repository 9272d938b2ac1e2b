// Why a peen key did nothing, and how long the advice says so.
import ./game {
  Game, advice_in, alone_message, at_the_anvil, escape, idle_key, opening_message, warning_message,
  waved_off, working_alone_reason,
}

// A D that does nothing is pressed at 1 second, and it's a tenth of a second later.
fn refused_at_the_tip() -> Game {
  var game = at_the_anvil()
  _ = game.play([(0s, "hhhh "), (200ms, "w"), (1s, "d")])
  expect game.wait_until(1100ms).contains("The peen can't send metal that way.")
  game
}

test "the advice says why the peen did nothing for a second of play, even before the first blow" {
  var game = at_the_anvil()
  if each(false, true) { _ = game.press(" ") }
  reason = "The peen is for working alone"
  expect game.press(each("a", "s", "d")).contains(reason)
  if each(false, true) {
    expect not game.press("p").contains(reason)
    _ = game.wait(2s)
    _ = game.press("p")
  }

  for time in [900ms, 90ms] { expect game.wait(time).contains(reason) }
  expect not game.wait(10ms).contains(reason)
}

test "the peen's reason runs out behind the warning, and a small terminal uses up neither" {
  var game = at_the_anvil()
  _ = game.play([(0s, " "), (300ms, " "), (800ms, "d")])
  if each(false, true) {
    game.session.resize((79, 24))
    _ = game.wait(3s)
    game.session.resize((80, 24))
  }

  expect advice_in(game.wait_until(1290ms)) == warning_message
  for time in [1300ms, 1790ms] {
    expect advice_in(game.wait_until(time)) == working_alone_reason
  }

  expect advice_in(game.wait_until(1800ms)) == "Draw the tip down to a wide, thin edge."
}

test "the reason outlasts Space, a slide, and a peen key that finds the hammer down" {
  var game = refused_at_the_tip()
  _ = game.play([(1200ms, each("", " ", "l", " a"))])
  expect game.wait_until(1900ms).contains("The peen can't send metal that way.")
  expect advice_in(game.wait_until(2s)) == alone_message
}

test "a peen blow that works ends the reason why the last one didn't" {
  var game = refused_at_the_tip()
  screen = game.play([(1200ms, "a")])
  expect advice_in(screen) == alone_message and screen.contains("Peen blows 7")
  expect game.app.job.bar.shape.thickness[8..] == [23, 8]
  expect advice_in(game.wait_until(1900ms)) == alone_message
}

test "the reason that the peen has to wait outlasts the landing, but not a peen blow" {
  var game = waved_off()
  _ = game.press_in_vain(750ms, "d")
  expect game.wait_until(950ms).contains("The peen has to wait")
  screen = game.play([(1s, "d")])
  expect advice_in(screen) == alone_message and screen.contains("Peen blows 7")
}

test "after Tab the advice doesn't still say that the iron is too black to peen" {
  var game = waved_off()
  expect game.press_in_vain(30s, "d").contains("The peen can't move black iron")
  expect game.press("f\t").contains("You're working alone")
}

test "no reason is given later for a peen key in a pause, in the fire or in another job" {
  var game = at_the_anvil()
  match each(0..3) {
    0 => _ = game.press(" pdp")
    1 => _ = game.play([(0s, " f"), (4900ms, "d"), (5s, idle_key)])
    else => _ = game.press(" d\rr")
  }

  expect game.app.screen() is :forge and not game.app.job.is_in_fire()
  expect not game.screen().contains("The peen")
}

test "the peen's reason doesn't outlast a visit to the order book" {
  var game = at_the_anvil()
  expect advice_in(game.press("d")) == working_alone_reason
  _ = game.press(escape)
  expect advice_in(game.press("\r")) == opening_message
}
