// Taking an order, putting it back with Esc, and having it scored.
import extra/term_ui as ui
import /src/job { Job }
import /src/order_screen
import ./game { Game, Step, at_the_anvil, escape, left, line_with, up }

test "the order book teaches waving off and the peen, and none of its lesson is cut off" {
  var game = Game.new()
  screen = game.screen()
  expect screen.contains("W waves the helper off") and screen.contains("peen blows")
  for line in order_screen.lesson { expect screen.contains(line) }
}

test "an order is chosen from the book, which then lists its score" {
  var game = Game.new()
  expect line_with(game.screen(), "Hook").starts_with("Hook 2:30 -")
  expect game.press(up).contains("heap up the tip")
  expect line_with(game.press("\r"), "Hook") == "Hook Fit 0% Heat 1200°C Faults 0 Time 2:30"
  expect line_with(game.press(" \rn"), "Hook").starts_with("Hook 2:30 0")
  expect game.app.job.order == :chisel
}

test "Enter twice only takes the order, and Esc puts it back unscored" {
  var game = Game.new()
  _ = game.screen()
  expect line_with(game.press("j\r\r"), "Spoon") == "Spoon Fit 0% Heat 1200°C Faults 0 Time 2:30"
  expect game.app.job == Job.new(:spoon) and game.app.best_scores.is_empty()
  expect line_with(game.screen(), "Esc") == "Esc back P pause Q quit"

  expect line_with(game.press(escape), "Spoon").starts_with("Spoon 2:30 -")
  expect ui.highlighted_text(game.frame()).contains("Spoon")
}

test "after the first blow Esc does nothing, and Enter hands the piece in" {
  var game = at_the_anvil()
  screen = game.press(" ")
  expect game.press(escape) == screen and not screen.contains("Esc")
  _ = game.wait_until(100ms)
  scored = game.press("\r")
  expect line_with(scored, "Fit") == "Fit 0% 0" and line_with(scored, "Score") == "Score 0"
}

test "Esc from a second try at an order keeps the first one's score" {
  var game = at_the_anvil()
  _ = game.press("hhhh ")
  _ = game.wait(3s)
  _ = game.press("\rr")
  expect line_with(game.press(escape), "Chisel").starts_with("Chisel 1:30 100")
}

test "Esc is offered, and does anything, just in an unpaused forge before a blow" (
  steps: [Step; 12],
) {
  var game = at_the_anvil()
  for step in steps {
    screen = game.play_step(step)
    is_in_forge = screen.contains("Space strike") and not screen.contains("Paused")
    is_possible = is_in_forge and game.app.job.helper.blows.is_empty()
    if game.app.notices.reason is none {
      expect screen.contains("The clock starts at your first blow") == is_possible
    }

    expect screen.contains("Esc") == is_possible

    before = game.app
    _ = game.press(escape)
    if is_possible {
      expect game.app.screen() is :orders and game.app.job.order == before.job.order
      expect game.app.best_scores == before.best_scores
      _ = game.press("\r")
    } else {
      expect game.screen() == screen and game.app.job == before.job
    }
  }
}

test "Enter lays the piece over its pattern, and scores it" {
  var game = at_the_anvil()
  _ = game.press("hhhh  ")
  _ = game.wait(3s)
  screen = game.press("\r")
  expect screen.contains("Chisel: handed in") and screen.contains("Over its pattern")

  // Blows of 2, 4 and 4 on the tip put right 4 of the 49 units that a new bar is out by.
  expect line_with(screen, "Fit") == "Fit 8% 80"
  expect line_with(screen, "87s") == "87s to spare 20"
  expect line_with(screen, "1 fault") == "1 fault -5"
  expect line_with(screen, "Score") == "Score 95"
}

test "when time is up, the score stays through a flurry of keys, until R starts again" {
  var game = at_the_anvil()
  _ = game.press(" ")
  expect game.wait(90s).contains("Chisel: time is up")
  expect game.press(" fp\r{left}{up} ").contains("Chisel: time is up")
  _ = game.press("r")
  expect game.app.job == Job.new(:chisel) and not game.app.is_paused
}
