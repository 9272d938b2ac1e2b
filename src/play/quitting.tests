// What Q does, and the second after time runs out in which it does nothing.
import ./game {
  Game, Gap, Step, at_the_anvil, idle_key, keys_for, keys_in, line_with, pause_message,
}

// Time has just run out on a chisel that scores 80, by a skip or not.
fn out_of_time() -> Game {
  var game = at_the_anvil()
  _ = game.press("hhhh ")
  _ = game.wait(87s)
  _ = game.press("f")
  _ = game.play([each((88s, "\t"), (90s, ""))])
  game
}

test "Q pauses a job whose clock is running, and a second Q quits" {
  var game = at_the_anvil()
  _ = game.play([(0s, " ")])
  _ = game.wait_until(300ms)
  job = game.app.job
  expect game.press(each("q", "Q")).contains(pause_message) and not game.session.has_quit()
  _ = game.press("w")
  _ = game.wait(2s)
  screen = game.press("p")
  expect screen.contains("SLEDGE: light") and not screen.contains("Paused") and game.app.job == job

  _ = game.press("q")
  expect not game.session.has_quit()
  _ = game.press("q")
  expect game.session.has_quit()
}

test "Q pauses in the fire too" {
  var game = at_the_anvil()
  expect game.press(" fq").contains(pause_message) and not game.session.has_quit()
}

test "one Q quits from the order book, before the first blow, in any pause and from the score" {
  (keys, text) = each(
    ("", "STRIKE IN YOUR TURN"),
    ("\r", "The clock starts"),
    ("\rp", pause_message),
    ("\r p", pause_message),
    ("\r \r", "handed in"),
  )

  var game = Game.new()
  _ = game.screen()
  expect game.press(keys).contains(text)
  _ = game.press("q")
  expect game.session.has_quit()
}

test "Q quits at once after Enter" {
  var game = at_the_anvil()
  expect keys_in(game.play([(0s, " "), (2s, "\r")])).ends_with("Q quit")
  _ = game.press("q")
  expect game.session.has_quit()
}

test "for a second after time runs out, Q does nothing and isn't offered" {
  var game = out_of_time()
  scored = game.screen()
  expect line_with(scored, "Score") == "Score 80"
  for gap in [300ms, 600ms] {
    _ = game.wait(gap)
    expect game.press("q") == scored and not game.session.has_quit()
  }

  expect keys_in(scored) == "R forge it again  N next order"
  later = game.wait(200ms)
  expect line_with(later, "Score") == "Score 80" and not game.session.has_quit()
  expect keys_in(later) == "R forge it again  N next order  Q quit"
  _ = game.press("q")
  expect game.session.has_quit()
}

test "in that second, Q still quits after N, R or another job's Enter, and on a small terminal" {
  (keys, columns, text) = each(
    ("n", 80, "Chisel 1:30 80"),
    ("r", 80, "Time 1:30"),
    ("r \r", 80, "Chisel: handed in"),
    ("", 79, "Enlarge the terminal"),
  )

  var game = out_of_time()
  _ = game.wait(300ms)
  _ = game.press("q")
  expect not game.session.has_quit()
  game.session.resize((columns, 24))
  expect game.press(keys).words().list().join(" ").contains(text)
  _ = game.press("q")
  expect game.session.has_quit()
}

test "the second after time runs out goes by while the terminal is too small" {
  var game = out_of_time()
  game.session.resize((79, 24))
  _ = game.wait(1200ms)
  game.session.resize((80, 24))
  screen = game.screen()
  expect line_with(screen, "Score") == "Score 80" and keys_in(screen).ends_with("Q quit")
  _ = game.press("q")
  expect game.session.has_quit()
}

test "however time runs out, no key but R or N takes the score away for one real second" (
  last_gap: Gap,
  presses: [(Gap, Step, Bool); 10],
) {
  var game = at_the_anvil()
  _ = game.press(" ")
  _ = game.wait(1s)
  _ = game.press("f\t".repeat(17))

  // From 86 seconds, the deadline comes on the anvil, in the fire, by a skip or after a swing.
  _ = game.press(each("", "f", "f\t", " f\t"))
  while game.app.screen() is :forge {
    game.session.advance(Duration.from_ms(100 + last_gap))
    _ = game.screen()
  }

  var shown = 0s
  for (ms, step, is_frozen) in presses {
    game.is_frozen = is_frozen
    game.session.advance(Duration.from_ms(ms))
    shown += Duration.from_ms(ms)
    screen = game.press(if step is :again | :next | :wait { idle_key } else { keys_for(step) })
    expect screen.contains("time is up") and screen.contains("Q quit") == (shown >= 1s)
    _ = game.press("q")
    expect game.session.has_quit() == (shown >= 1s)
    if game.session.has_quit() { return }
  }
}
