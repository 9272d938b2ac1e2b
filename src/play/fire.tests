// Reheating, and skipping the wait with Tab.
import extra/term_ui as ui
import ./game {
  Game, Step, advice_in, at_the_anvil, idle_key, left, line_with, pause_message, skip_message, up,
  waved_off,
}

// The chisel has had one blow, and goes into the fire at 10 seconds.
fn in_the_fire() -> Game {
  var game = at_the_anvil()
  _ = game.play([(0s, " "), (10s, "f")])
  game
}

test "F puts the bar in the fire" {
  var game = at_the_anvil()
  expect game.press(" f").contains("In the fire for 5s")
  expect not game.wait(5s).contains("In the fire")
}

test "a swing is still shown after the bar has gone to the fire" {
  var game = at_the_anvil()
  expect game.press(" f").contains("SLEDGE: light")
  expect game.wait(1s).contains("bare anvil")
}

test "Tab skips the rest of the wait at the fire, and play goes on at its usual speed" {
  var game = in_the_fire()
  screen = game.play([(11s, "\t")])
  expect screen.contains("Time 1:15") and screen.contains("Heat 1200°C")
  job = game.app.job
  expect job.clock == 15s and not job.is_in_fire() and job.helper.stance is :resting
  expect job.bar.shape.thickness[4..=6] == [20, 3, 22]
  expect ui.highlighted_text(game.frame()).contains("YOU")
  _ = game.wait(1s)
  expect game.app.job.clock == 16s
}

test "after Tab the bar lies as it was left, and can be struck at once" {
  var game = in_the_fire()
  waiting = game.play([(10500ms, "{left}{left}{up}")])
  expect waiting.contains("Tab skip") and not waiting.contains("F reheat")
  struck = game.play([(14500ms, "\t ")])
  expect struck.contains("F reheat") and not struck.contains("Tab")
  expect game.app.job.helper.blows == [0s, 15s]
  expect game.app.job.bar.shape.width[6..=8] == [17, 14, 17]
}

test "Tab does nothing in a pause, and holding it skips one wait" {
  var game = in_the_fire()
  paused = game.play([(11s, "p")])
  expect game.press("\t") == paused
  expect game.press("p{idle_key}").contains("In the fire for 4s") and game.app.job.fire_left == 4s
  expect game.press("\t".repeat(5)).contains("Faults 0") and game.app.job.clock == 15s
  _ = game.press("f")
  expect game.wait(1s).contains("In the fire for 4s")
}

test "Tab does nothing in the order book, before the first blow, on the anvil or at the score" {
  var game = Game.new()
  _ = game.screen()
  screen = game.press(each("", "\r", "\r ", "\r \r", "\r f\r"))
  before = game.app
  expect game.press("\t") == screen and game.app == before
}

test "Tab leaves the helper waved off, and the peen's blows as they were" {
  var game = waved_off()
  screen = game.play([(1s, "d"), (2s, "f"), (2500ms, "\t")])
  expect screen.contains("WAVED OFF") and screen.contains("Peen blows 7")
  expect game.app.job.clock == 7s
  _ = game.press("d")
  expect game.app.job.bar.shape.thickness[4..=6] == [18, 6, 23]
}

test "the seconds that Tab skips ease the pace" {
  var game = waved_off()
  _ = game.play([(1s, " "), (1500ms, " "), (2s, " ")])
  expect game.app.job.helper.pace() is :quick
  expect game.play([(2600ms, "wf"), (2700ms, "\t ")]).contains("SLEDGE: light")
  expect game.app.job.helper.blows.last() == 7600ms
  _ = game.wait_until(8500ms)
  job = game.app.job
  expect job.last_impact is some(:sledge(:slow, _)) and job.last_impact_time == 8500ms
}

test "if Tab reaches the deadline, the job is scored there, and sets the best score" {
  var game = at_the_anvil()
  screen = game.play([(0s, "hhhh "), (87s, "f"), (88s, "\t")])
  expect screen.contains("Chisel: time is up") and game.app.job.clock == 90s
  expect line_with(screen, "Fit") == "Fit 8% 80" and line_with(screen, "0s") == "0s to spare 0"
  expect line_with(screen, "Score") == "Score 80" and game.app.best_scores.get(:chisel) == 80
  expect line_with(game.press("n"), "Chisel").starts_with("Chisel 1:30 80")
}

test "Tab lets a swing that's up be seen to its end, and then skips" {
  var game = at_the_anvil()
  _ = game.press(" f\t")
  expect game.wait(800ms).contains("SLEDGE: light") and game.app.job.clock == 800ms
  expect game.wait(100ms).contains("Time 1:25") and game.app.job.clock == 5s
}

test "while a skip waits for the sledge, the advice says so, and Space does nothing" {
  var game = at_the_anvil()
  waiting = game.play([(0s, " "), (150ms, "f"), (300ms, "\t")])
  expect advice_in(waiting) == skip_message and waiting.contains("SLEDGE: light")
  expect advice_in(game.press_in_vain(450ms, " ")) == skip_message
  expect advice_in(game.play([(500ms, "p")])) == pause_message
  expect advice_in(game.press("p")) == skip_message
  expect advice_in(game.wait_until(890ms)) == skip_message

  expect advice_in(game.wait(10ms)) == "The helper is resting, and waits for your blow."
  expect game.app.job.clock == 5150ms
  expect advice_in(game.play([(6s, " f")])) == "In the fire for 5s. Choose where to strike next."
}

// Generated steps seldom ask for a skip during a swing, so they're mixed in among ones that do.
test "a Tab that's heard is done or announced, and no other wait is skipped or said to be" (
  rounds: [[Step; 4]; 4],
) {
  var game = at_the_anvil(), is_asked = false
  for steps in rounds {
    for step in [Step.strike, steps[0], :reheat, steps[1], :skip, steps[2], steps[3], :wait] {
      if step is :enter | :back { continue }
      (job, is_paused) = (game.app.job, game.app.is_paused)
      if step is :skip and job.is_in_fire() and not is_paused { is_asked = true }
      screen = game.play_step(step)

      expect is_asked or game.app.job.clock <= job.clock + 400ms
      if not game.app.job.is_in_fire() { is_asked = false }
      is_hidden = game.app.is_paused or screen.contains("Out of turn!")
      expect screen.contains(skip_message) == (is_asked and not is_hidden)
      expect not is_asked or screen.contains("SLEDGE: ")
    }
  }
}
