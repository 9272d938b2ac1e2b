// When the job's clock runs, and when it stands still.
import /src/view { frame_time }
import ./game { at_the_anvil }

test "the first blow starts the clock, and P stops it" {
  var game = at_the_anvil()
  expect game.wait(2s).contains("Time 1:30")
  expect game.press(" ").contains(" -3  -1  -2  +4  +6")
  expect game.wait(2s).contains("Time 1:28")
  expect game.press("p").contains("Paused")
  expect game.wait(2s).contains("Time 1:28")
}

test "the game waits while the terminal is too small to show it" {
  var game = at_the_anvil()
  _ = game.press(" ")
  game.session.resize(each((79, 24), (80, 23)))
  expect game.screen().contains("Enlarge the terminal")
  _ = game.wait(2s)
  _ = game.press(" ")
  expect game.app.job.clock == 0s and game.app.job.faults == 0
  _ = game.press("q")
  expect game.session.has_quit()
}

test "no part of a swing goes by unseen while the terminal is too small" {
  var game = at_the_anvil()
  _ = game.press(" ")
  _ = game.wait(800ms)
  job = game.app.job
  game.session.resize((79, 24))
  _ = game.screen()
  _ = game.wait(2s)
  game.session.resize((80, 24))
  expect game.screen().contains("SLEDGE: light") and game.app.job == job

  game.session.advance(frame_time)
  expect game.screen().contains("SLEDGE: light") and game.app.job.clock == 820ms
}
