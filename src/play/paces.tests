// Holding a pace, and which one the row of paces picks out.
import extra/term_ui as ui
import /src/palette
import /src/view { frame_time }
import ./game { Game, at_the_anvil, waved_off }

// Lets frames go by until YOU is lit and the ball has reached it, and returns how long that took.
fn Game.wait_for_cue(edit self) -> Duration {
  for frames in 1..200 {
    @session.advance(frame_time)
    frame = @frame()
    if frame.text().contains("┣●") and ui.highlighted_text(frame).contains("YOU") {
      return frame_time * frames
    }
  }

  panic("the ball never came back")
}

fn Game.pace_at(edit self, time: Duration) -> Text {
  _ = @wait_until(time)
  runs = @frame().runs()[21].filter(run => run.style != palette.faint and run.text.contains(","))
  runs.map(run => run.text).join(" and ")
}

fn at_a_quick_pace() -> Game {
  var game = at_the_anvil()
  _ = game.play([(0s, " "), (950ms, " "), (1900ms, " "), (2850ms, " ")])
  expect game.pace_at(3300ms) == "quick, heavy"
  game
}

test "striking as the ball reaches YOU holds any pace, and is never a fault" {
  (weight, round) = each(("light", 1800ms), ("firm", 1200ms), ("heavy", 800ms))
  var game = at_the_anvil()

  // Three blows set the pace. The first two get slow swings, which have to land.
  for _ in 0..2 {
    _ = game.press(" ")
    _ = game.wait(max(round, 1s))
  }

  _ = game.press(" ")
  for _ in 0..6 {
    expect round - 2 * frame_time <= game.wait_for_cue() <= round
    screen = game.press(" ")
    expect screen.contains("SLEDGE: {weight}") and screen.contains("Faults 0")
  }
}

test "the row of paces keeps a working helper's pace, until the helper rests" {
  var game = at_a_quick_pace()
  for ms in 3300..5100 by 10 { expect game.pace_at(Duration.from_ms(ms)) == "quick, heavy" }
  expect game.pace_at(5100ms) == "slow, light" and game.app.job.helper.stance is :resting
}

test "from a reheat on, the row of paces picks out the light swing that will follow it" {
  var game = at_a_quick_pace()
  _ = game.play([(3400ms, "f")])
  for time in [3400ms, 3700ms, 8390ms, 8400ms, 8800ms] {
    expect game.pace_at(time) == "slow, light"
  }

  expect game.press(" ").contains("SLEDGE: light")
}

test "alone or with the helper resting, the row picks out the pace that a blow would set" {
  var game = waved_off()
  expect game.pace_at(950ms) == "slow, light"
  _ = game.play([(1s, " ")])
  expect game.pace_at(1200ms) == "quick, heavy"
  _ = game.play([(1500ms, " "), (2s, " "), (2600ms, "w")])
  expect game.pace_at(3500ms) == "quick, heavy"
  for time in [3510ms, 4s] { expect game.pace_at(time) == "steady, firm" }
  if each(false, true) {
    expect game.press(" ").contains("SLEDGE: firm")
    _ = game.wait_until(4600ms)
    job = game.app.job
    expect job.last_impact is some(:sledge(:steady, _)) and job.last_impact_time == 4600ms
  } else {
    expect game.pace_at(4500ms) == "steady, firm"
    for time in [4510ms, 10s] { expect game.pace_at(time) == "slow, light" }
  }
}
