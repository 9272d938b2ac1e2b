import ./play/game {
  Game, Gap, Step, at_the_anvil, down, escape, idle_key, keys_for, keys_in, left, line_with,
  pause_message, right, up, waved_off,
}

test "the arrows slide and turn the bar, and so do h, j, k and l in either case" {
  var game = at_the_anvil()
  expect game.press("{left}{left}{right}{up}").contains("Striking the width")
  expect game.app.job.at == 6
  expect game.press("hHlJ").contains("Striking the thickness")
  expect game.app.job.at == 7
}

fn labels_in(screen: Str) -> List<Text> { [2, 13].map(row => "{screen.lines()[row].trim()}") }

test "the pictures say what's being struck, and both rows of numbers mark the same section" {
  var game = at_the_anvil()
  expect labels_in(game.screen()) == ["Striking the thickness", "Turn for the width"]
  expect labels_in(game.press("{up}{left}")) == ["Striking the width", "Turn for the thickness"]

  // The seventh section of a new bar is 4 too narrow for a chisel, and 3 too thick.
  runs = game.frame().runs()
  expect runs[10].filter(run => run.style.reverse).map(run => run.text) == [" -4 "]
  expect runs[19].filter(run => run.style.underline).map(run => run.text) == [" +3 "]
}

test "Enter lays the piece over its pattern, and scores it" {
  var game = at_the_anvil()
  _ = game.press("hhhh  ")
  _ = game.wait(3s)
  screen = game.press("\r")
  expect screen.contains("Chisel: handed in") and screen.contains("Over its pattern")

  // Blows of 2, 4 and 4 on the tip put right 4 of the 49 units that a new bar is out by.
  expect line_with(screen, "Fit") == "Fit 8% 80"
  expect line_with(screen, "87s") == "87s to spare 20"
  expect line_with(screen, "1 fault") == "1 fault -5"
  expect line_with(screen, "Score") == "Score 95"
}

test "when time is up, the score stays through a flurry of keys, until R starts again" {
  var game = at_the_anvil()
  _ = game.press(" ")
  expect game.wait(90s).contains("Chisel: time is up")
  expect game.press(" fp\r{left}{up} ").contains("Chisel: time is up")
  _ = game.press("r")
  expect game.app.job == job.Job.new(:chisel) and not game.app.is_paused
}

test "the order book teaches waving off and the peen, and none of its lesson is cut off" {
  var game = Game.new()
  screen = game.screen()
  expect screen.contains("W waves the helper off") and screen.contains("peen blows")
  for line in order_screen.lesson { expect screen.contains(line) }
}

test "an order is chosen from the book, which then lists its score" {
  var game = Game.new()
  expect line_with(game.screen(), "Hook").starts_with("Hook 2:30 -")
  expect game.press(up).contains("heap up the tip")
  expect line_with(game.press("\r"), "Hook") == "Hook Fit 0% Heat 1200°C Faults 0 Time 2:30"
  expect line_with(game.press(" \rn"), "Hook").starts_with("Hook 2:30 0")
  expect game.app.job.order == :chisel
}

test "Enter twice only takes the order, and Esc puts it back unscored" {
  var game = Game.new()
  _ = game.screen()
  expect line_with(game.press("j\r\r"), "Spoon") == "Spoon Fit 0% Heat 1200°C Faults 0 Time 2:30"
  expect game.app.job == job.Job.new(:spoon) and game.app.best_scores.is_empty()
  expect line_with(game.screen(), "Esc") == "Esc back P pause Q quit"

  expect line_with(game.press(escape), "Spoon").starts_with("Spoon 2:30 -")
  expect ui.highlighted_text(game.frame()).contains("Spoon")
}

test "after the first blow Esc does nothing, and Enter hands the piece in" {
  var game = at_the_anvil()
  screen = game.press(" ")
  expect game.press(escape) == screen and not screen.contains("Esc")
  _ = game.wait_until(100ms)
  scored = game.press("\r")
  expect line_with(scored, "Fit") == "Fit 0% 0" and line_with(scored, "Score") == "Score 0"
}

test "Esc from a second try at an order keeps the first one's score" {
  var game = at_the_anvil()
  _ = game.press("hhhh ")
  _ = game.wait(3s)
  _ = game.press("\rr")
  expect line_with(game.press(escape), "Chisel").starts_with("Chisel 1:30 100")
}

test "the line of keys offers the peen just while the smith is alone" {
  var game = waved_off()
  expect not game.screen().contains("A S D peen")
  expect game.wait(1s).contains("A S D peen")
  expect not game.press("w").contains("A S D peen")
}

test "in the fire, the line of keys has Tab in place of F, whatever the helper is doing" {
  var game = at_the_anvil()
  _ = game.press(each(" ", " w"))
  usual = line_with(game.wait(each(0s, 1s)), "←→")
  expect line_with(game.press("f"), "←→") == usual.replace("F reheat", "Tab skip")
}

test "Q pauses a job whose clock is running, and a second Q quits" {
  var game = at_the_anvil()
  _ = game.play([(0s, " ")])
  _ = game.wait_until(300ms)
  job = game.app.job
  expect game.press(each("q", "Q")).contains(pause_message) and not game.session.has_quit()
  _ = game.press("w")
  _ = game.wait(2s)
  screen = game.press("p")
  expect screen.contains("SLEDGE: light") and not screen.contains("Paused") and game.app.job == job

  _ = game.press("q")
  expect not game.session.has_quit()
  _ = game.press("q")
  expect game.session.has_quit()
}

test "Q pauses in the fire too" {
  var game = at_the_anvil()
  expect game.press(" fq").contains(pause_message) and not game.session.has_quit()
}

test "one Q quits from the order book, before the first blow, in any pause and from the score" {
  (keys, text) = each(
    ("", "STRIKE IN YOUR TURN"),
    ("\r", "The clock starts"),
    ("\rp", pause_message),
    ("\r p", pause_message),
    ("\r \r", "handed in"),
  )

  var game = Game.new()
  _ = game.screen()
  expect game.press(keys).contains(text)
  _ = game.press("q")
  expect game.session.has_quit()
}

// Time has just run out on a chisel that scores 80, by a skip or not.
fn out_of_time() -> Game {
  var game = at_the_anvil()
  _ = game.press("hhhh ")
  _ = game.wait(87s)
  _ = game.press("f")
  _ = game.play([each((88s, "\t"), (90s, ""))])
  game
}

test "for a second after time runs out, Q does nothing and isn't offered" {
  var game = out_of_time()
  scored = game.screen()
  expect line_with(scored, "Score") == "Score 80"
  for gap in [300ms, 600ms] {
    _ = game.wait(gap)
    expect game.press("q") == scored and not game.session.has_quit()
  }

  expect keys_in(scored) == "R forge it again  N next order"
  later = game.wait(200ms)
  expect line_with(later, "Score") == "Score 80" and not game.session.has_quit()
  expect keys_in(later) == "R forge it again  N next order  Q quit"
  _ = game.press("q")
  expect game.session.has_quit()
}

test "in that second, Q still quits after N, R or another job's Enter, and on a small terminal" {
  (keys, columns, text) = each(
    ("n", 80, "Chisel 1:30 80"),
    ("r", 80, "Time 1:30"),
    ("r \r", 80, "Chisel: handed in"),
    ("", 79, "Enlarge the terminal"),
  )

  var game = out_of_time()
  _ = game.wait(300ms)
  _ = game.press("q")
  expect not game.session.has_quit()
  game.session.resize((columns, 24))
  expect game.press(keys).words().list().join(" ").contains(text)
  _ = game.press("q")
  expect game.session.has_quit()
}

test "Q quits at once after Enter" {
  var game = at_the_anvil()
  expect keys_in(game.play([(0s, " "), (2s, "\r")])).ends_with("Q quit")
  _ = game.press("q")
  expect game.session.has_quit()
}

test "whatever is pressed, the screen shows the keys that work on it" (steps: [Step; 24]) {
  var game = Game.new((101, 31))
  _ = game.screen()
  _ = game.press("\r")
  for step in steps {
    screen = game.play_step(step)
    expect screen.contains(key_help(game.app))
    expect key_help(game.app).char_count() < stage_columns
    expect screen.contains("Tab") == (game.app.screen() is :forge and game.app.job.is_in_fire())
    expect game.app.screen() is :forge or not game.app.is_paused
  }
}

test "Esc is offered, and does anything, just in an unpaused forge before a blow" (
  steps: [Step; 12],
) {
  var game = at_the_anvil()
  for step in steps {
    screen = game.play_step(step)
    is_in_forge = screen.contains("Space strike") and not screen.contains("Paused")
    is_possible = is_in_forge and game.app.job.helper.blows.is_empty()
    if game.app.notices.reason is none {
      expect screen.contains("The clock starts at your first blow") == is_possible
    }

    expect screen.contains("Esc") == is_possible

    before = game.app
    _ = game.press(escape)
    if is_possible {
      expect game.app.screen() is :orders and game.app.job.order == before.job.order
      expect game.app.best_scores == before.best_scores
      _ = game.press("\r")
    } else {
      expect game.screen() == screen and game.app.job == before.job
    }
  }
}

test "however time runs out, no key but R or N takes the score away for one real second" (
  last_gap: Gap,
  presses: [(Gap, Step, Bool); 10],
) {
  var game = at_the_anvil()
  _ = game.press(" ")
  _ = game.wait(1s)
  _ = game.press("f\t".repeat(17))

  // From 86 seconds, the deadline comes on the anvil, in the fire, by a skip or after a swing.
  _ = game.press(each("", "f", "f\t", " f\t"))
  while game.app.screen() is :forge {
    game.session.advance(Duration.from_ms(100 + last_gap))
    _ = game.screen()
  }

  var shown = 0s
  for (ms, step, is_frozen) in presses {
    game.is_frozen = is_frozen
    game.session.advance(Duration.from_ms(ms))
    shown += Duration.from_ms(ms)
    screen = game.press(if step is :again | :next | :wait { idle_key } else { keys_for(step) })
    expect screen.contains("time is up") and screen.contains("Q quit") == (shown >= 1s)
    _ = game.press("q")
    expect game.session.has_quit() == (shown >= 1s)
    if game.session.has_quit() { return }
  }
}

test "the second after time runs out goes by while the terminal is too small" {
  var game = out_of_time()
  game.session.resize((79, 24))
  _ = game.wait(1200ms)
  game.session.resize((80, 24))
  screen = game.screen()
  expect line_with(screen, "Score") == "Score 80" and keys_in(screen).ends_with("Q quit")
  _ = game.press("q")
  expect game.session.has_quit()
}

test "a large terminal has the game in its middle, the book wraps, and Alt keys do nothing" {
  var game = Game.new((101, 31))
  expect game.screen().lines()[3].find_bytes("STRIKE IN YOUR TURN") == 11
  for title in ["Spoon", "Hook", "Chisel"] {
    _ = game.press(down)
    expect ui.highlighted_text(game.frame()).contains(title)
  }

  screen = game.press("\r")
  before = game.app
  for key in ["q", " "] { expect game.press(escape + key) == screen }
  expect game.app == before and not game.session.has_quit()
}
