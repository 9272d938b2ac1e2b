// The first job in README.md, key by key. If this has to change, so does that.
import ./game { Game, advice_in, alone_message, at_the_anvil, left, line_with, right }

fn Game.marked_number(edit self) -> Text {
  @frame().runs()[10].filter(run => run.style.reverse).map(run => run.text.trim()).join(" ")
}

test "the first job goes as README.md shows, whether the player is quick or slow" {
  delay = each(0s, 3s)
  var game = at_the_anvil()
  _ = game.press(left.repeat(4))
  expect game.marked_number() == "+13"
  _ = game.wait(delay)
  _ = game.press(" ")
  expect game.marked_number() == "+11"
  expect advice_in(game.wait_until(5400ms)).starts_with("The helper is resting")
  expect game.marked_number() == "0"

  _ = game.wait(delay)
  _ = game.press(right)
  expect game.marked_number() == "+20"
  expect advice_in(game.press("w")) == alone_message
  _ = game.press("f")
  _ = game.wait(delay)
  expect game.press("\t").contains("Heat 1200°C")
  _ = game.wait(delay)
  expect game.press("s").contains("Peen blows 7") and game.marked_number() == "+18"

  _ = game.wait(delay)
  expect line_with(game.press("\r"), "Fit") == "Fit 16% 160"
  _ = game.press("q")
  expect game.session.has_quit()
}
