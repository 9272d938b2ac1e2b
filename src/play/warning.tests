// "Out of turn!", its words, and how long it stays.
import ./game { advice_in, at_the_anvil, warning_message }

test "a blow out of turn is called out" {
  var game = at_the_anvil()
  screen = game.press("  ")
  expect screen.contains("Out of turn! You struck before the sledge had landed.")
  expect screen.contains("Faults 1")
}

test "the warning's words are the same before and after the sledge has landed" {
  var game = at_the_anvil()
  _ = game.play([(0s, " "), (800ms, " ")])
  for time in [850ms, 1700ms] {
    screen = game.wait_until(time)
    expect advice_in(screen) == warning_message and screen.contains("Faults 1 ")
  }
}

test "the warning stays for a second after the latest blow that's too late, though the sledge lands" {
  var game = at_the_anvil()
  _ = game.play([(0s, " ")])
  _ = game.wait_until(2590ms)
  shape = game.app.job.bar.shape
  _ = game.play([(2600ms, " "), (2650ms, " ")])
  expect game.app.job.bar.shape == shape and game.app.job.faults == 1
  for time in [3600ms, 3640ms] { expect game.wait_until(time).contains("Out of turn!") }
  for time in [3650ms, 3700ms] { expect not game.wait_until(time).contains("Out of turn!") }
}

test "the warning outlasts a landing and a good blow, and a pause takes none of its second" {
  var game = at_the_anvil()
  _ = game.play([(0s, " "), (800ms, " ")])
  expect game.wait_until(900ms).contains("Out of turn!")
  _ = game.play([(1s, " ")])
  expect game.wait_until(1100ms).contains("Out of turn!")
  if each(false, true) {
    for screen in [game.press("p"), game.wait(10s)] {
      expect screen.contains("Paused") and not screen.contains("Out of turn!")
    }

    expect game.press("p").contains("Out of turn!")
  }

  expect game.wait_until(1700ms).contains("Out of turn!")
  expect not game.wait_until(1900ms).contains("Out of turn!")
  expect game.app.job.faults == 1 and game.app.job.helper.blows == [0s, 1s]
}

test "the warning stays when the bar goes to the fire, and the sledge rings on the anvil" {
  var game = at_the_anvil()
  _ = game.play([(0s, " "), (500ms, " ")])
  expect game.press("f").contains("Out of turn!")
  expect game.wait_until(1490ms).contains("Out of turn!")
  screen = game.wait_until(1500ms)
  expect screen.contains("bare anvil") and not screen.contains("Out of turn!")
}

test "the warning's words are the same while a skip waits, and after it" {
  var game = at_the_anvil()
  _ = game.play([(0s, " "), (800ms, " f\t")])
  for time in [850ms, 5800ms] { expect advice_in(game.wait_until(time)) == warning_message }
}

test "Tab takes none of the warning's second, and adds nothing to the next one's" {
  var game = at_the_anvil()
  _ = game.play([(0s, " "), (800ms, " f")])
  _ = game.press(each("", "\t"))
  _ = game.wait(100ms)
  expect game.press("\t").contains("Out of turn!") and game.app.job.clock == 5800ms
  expect game.press("f\t").contains("Out of turn!") and game.app.job.clock == 10800ms
  expect game.wait_until(11690ms).contains("Out of turn!")
  expect not game.wait_until(11700ms).contains("Out of turn!")

  _ = game.play([(12s, "  ")])
  expect game.wait_until(12990ms).contains("Out of turn!")
  expect not game.wait_until(13s).contains("Out of turn!")
}

test "a skip in one job doesn't lengthen the warning in the next" {
  var game = at_the_anvil()
  _ = game.play([(0s, " "), (800ms, " f\t")])
  _ = game.wait(100ms)
  expect advice_in(game.wait_until(5900ms)) == warning_message
  _ = game.press("\rr  ")
  expect advice_in(game.wait_until(990ms)) == warning_message
  expect not game.wait_until(1s).contains("Out of turn!")
}
