// The arrows, the line of keys and the layout. What the other keys do is tested in play/.
import ./play/game { Game, Step, at_the_anvil, down, escape, left, line_with, right, up, waved_off }

fn labels_in(screen: Str) -> List<Text> { [2, 13].map(row => "{screen.lines()[row].trim()}") }

test "the arrows slide and turn the bar, and so do h, j, k and l in either case" {
  var game = at_the_anvil()
  expect game.press("{left}{left}{right}{up}").contains("Striking the width")
  expect game.app.job.at == 6
  expect game.press("hHlJ").contains("Striking the thickness")
  expect game.app.job.at == 7
}

test "the pictures say what's being struck, and both rows of numbers mark the same section" {
  var game = at_the_anvil()
  expect labels_in(game.screen()) == ["Striking the thickness", "Turn for the width"]
  expect labels_in(game.press("{up}{left}")) == ["Striking the width", "Turn for the thickness"]

  // The seventh section of a new bar is 4 too narrow for a chisel, and 3 too thick.
  runs = game.frame().runs()
  expect runs[10].filter(run => run.style.reverse).map(run => run.text) == [" -4 "]
  expect runs[19].filter(run => run.style.underline).map(run => run.text) == [" +3 "]
}

test "the line of keys offers the peen just while the smith is alone" {
  var game = waved_off()
  expect not game.screen().contains("A S D peen")
  expect game.wait(1s).contains("A S D peen")
  expect not game.press("w").contains("A S D peen")
}

test "in the fire, the line of keys has Tab in place of F, whatever the helper is doing" {
  var game = at_the_anvil()
  _ = game.press(each(" ", " w"))
  usual = line_with(game.wait(each(0s, 1s)), "←→")
  expect line_with(game.press("f"), "←→") == usual.replace("F reheat", "Tab skip")
}

test "whatever is pressed, the screen shows the keys that work on it" (steps: [Step; 24]) {
  var game = Game.new((101, 31))
  _ = game.screen()
  _ = game.press("\r")
  for step in steps {
    screen = game.play_step(step)
    expect screen.contains(key_help(game.app))
    expect key_help(game.app).char_count() < stage_columns
    expect screen.contains("Tab") == (game.app.screen() is :forge and game.app.job.is_in_fire())
    expect game.app.screen() is :forge or not game.app.is_paused
  }
}

test "a large terminal has the game in its middle, the book wraps, and Alt keys do nothing" {
  var game = Game.new((101, 31))
  expect game.screen().lines()[3].find_bytes("STRIKE IN YOUR TURN") == 11
  for title in ["Spoon", "Hook", "Chisel"] {
    _ = game.press(down)
    expect ui.highlighted_text(game.frame()).contains(title)
  }

  screen = game.press("\r")
  before = game.app
  for key in ["q", " "] { expect game.press(escape + key) == screen }
  expect game.app == before and not game.session.has_quit()
}
