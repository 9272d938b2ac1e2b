// The advice as a whole. The warning and the peen's reasons have their own files.
import /src/app { App }
import /src/bar
import /src/palette
import ./game {
  Gap, Step, advice_in, alone_message, at_the_anvil, keys_for, line_with, opening_message,
  skip_message, warning_message,
}

// Whether what this advice says, or takes for granted, is so. New advice needs its own line here.
// A peen key's reason is left out, since it's about the moment when the key was pressed.
fn is_true_of(advice: Str, app: App) -> Bool {
  job = app.job
  is_swinging = job.helper.swing() is not none
  heat = job.bar.heat[job.at]
  meanings = [
    ("Paused.", app.is_paused),
    (warning_message, job.faults > 0),
    (skip_message, is_swinging and job.is_in_fire()),
    ("Slide a + under the hammers.", job.helper.blows.is_empty()),
    ("The sledge rings on the bare anvil.", job.last_impact is some(:bare_anvil)),
    ("In the fire for", job.is_in_fire()),
    ("The iron is black here", heat <= bar.black_heat),
    ("The iron is dull", bar.black_heat < heat <= 750 * bar.degree),
    (alone_message, job.helper.is_waved_off and not is_swinging),
    ("The helper will put the sledge down", job.helper.is_waved_off and is_swinging),
    ("The helper is resting", job.helper.stance is :resting and not job.helper.is_waved_off),
    (job.order.brief, true),
  ]

  meanings.any(((words, is_so)) => advice.starts_with(words) and is_so)
}

test "if the smith stops, the helper rests, the iron goes dull and then black, and time runs short" {
  var game = at_the_anvil()
  _ = game.press(" ")
  for (time, advice, heat) in [
    (5400ms, "The helper is resting, and waits for your blow.", ""),
    (14190ms, "The iron is dull, and moves very little. F reheats it.", "Heat 750°C"),
    (20770ms, "The iron is black here, and won't move. Press F to reheat it.", "Heat 600°C"),
  ] {
    expect advice_in(game.wait_until(time - 10ms)) != advice
    screen = game.wait_until(time)
    expect advice_in(screen) == advice and screen.contains(heat)
  }

  for (time, red) in [(74990ms, ""), (75s, "Time 0:15")] {
    _ = game.wait_until(time)
    runs = game.frame().runs()[0].filter(run => run.style == palette.alarm)
    expect runs.map(run => run.text).join("") == red
  }
}

test "the bare anvil is news for one second" {
  var game = at_the_anvil()
  _ = game.play([(0s, " "), (100ms, "f")])
  expect advice_in(game.wait_until(890ms)) == "In the fire for 5s. Choose where to strike next."
  for time in [900ms, 1890ms] {
    expect advice_in(game.wait_until(time)) == "The sledge rings on the bare anvil."
  }

  expect advice_in(game.wait_until(1900ms)) == "In the fire for 4s. Choose where to strike next."
}

test "no fault, warning, reason or waiting skip reaches the next job" {
  (keys, title) = each(("r", "Chisel"), ("n\r", "Spoon"))
  var game = at_the_anvil()
  screen = game.play([(0s, " "), (300ms, " df\t\r{keys}")])
  expect line_with(screen, title).contains("Faults 0") and advice_in(screen) == opening_message
  expect advice_in(game.press(" f")) == "In the fire for 5s. Choose where to strike next."
  expect advice_in(game.wait_until(2s)) == "In the fire for 3s. Choose where to strike next."
}

test "whatever is pressed, the advice is true for as long as it's shown" (
  steps: [(Step, Gap); 16],
) {
  var game = at_the_anvil()
  _ = game.press(each("", " ", "  ", "  f\t"))
  for (step, ms) in steps {
    if step is :enter | :back { continue }
    for frame in 0..=ms / 100 {
      advice = advice_in(if frame == 0 { game.press(keys_for(step)) } else { game.wait(100ms) })
      is_reason = game.app.notices.reason is not none and advice.contains("peen")
      expect is_reason or is_true_of(advice, game.app)
    }
  }
}
