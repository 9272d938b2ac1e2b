// Waving the helper off, and the peen.
import /src/job { Job }
import ./game { at_the_anvil, left, up, waved_off }

test "W waves the helper off, and back, and the screen says so" {
  var game = at_the_anvil()
  expect game.screen().contains("W wave") and game.press(" ").contains("W wave off")
  waved = game.press("w")
  expect game.app.job.helper.is_waved_off
  expect ["WAVED OFF", "SLEDGE: light", "W recall"].all(text => waved.contains(text))
  expect game.wait(1s).contains("You're working alone")

  back = game.press("W")
  expect not game.app.job.helper.is_waved_off and not back.contains("WAVED OFF")
  expect back.contains("The helper is resting") and back.contains("W wave off")
}

test "a second W in the same swing undoes the first" {
  var game = waved_off()
  _ = game.play([(400ms, "w")])
  for time in [900ms, 2700ms, 4500ms] {
    _ = game.wait_until(time)
    expect game.app.job.last_impact is some(:sledge(:slow, _))
    expect game.app.job.last_impact_time == time
  }
}

test "W and the peen do nothing before the first blow" {
  var game = at_the_anvil()
  _ = game.press("wasd")
  expect game.wait(2s).contains("Time 1:30") and game.app.job == Job.new(:chisel)
  expect game.press(" ").contains("SLEDGE: light")
}

test "the peen waits for the swing that was waved off, which is the last" {
  var game = waved_off()
  expect game.press_in_vain(400ms, "d").contains("until the sledge has landed")
  expect game.play([(500ms, " ")]).contains("Faults 1")
  _ = game.wait_until(10s)
  job = game.app.job
  expect job.last_impact == :sledge(:slow, 4) and job.last_impact_time == 900ms
  expect job.bar.shape.thickness[4..=6] == [18, 10, 19] and job.bar.shape.width[5] == 17
  expect job.peens_left == 8 and job.faults == 1
}

test "D, A and S aim the peen, and its blows count the helper back in" {
  var game = waved_off()
  _ = game.play([(1s, "d")])
  expect not game.press_in_vain(1200ms, "a").contains("The peen")
  _ = game.play([(1600ms, "a"), (2200ms, "s")])
  shape = game.app.job.bar.shape
  expect shape.thickness[4..=6] == [20, 4, 21] and shape.width[5] == 19
  expect game.app.job.peens_left == 5 and game.app.job.faults == 0

  _ = game.play([(2300ms, "w")])
  _ = game.press_in_vain(2500ms, " ")
  expect game.play([(2600ms, left), (2800ms, " ")]).contains("SLEDGE: heavy")
  _ = game.wait_until(3200ms)
  job = game.app.job
  expect job.last_impact == :sledge(:quick, 10) and job.last_impact_time == 3200ms
  expect job.bar.shape.thickness[5..=7] == [8, 9, 21] and job.faults == 0
}

test "the peen moves less as the iron cools, and nothing when it's black or in the fire" {
  var game = waved_off()
  _ = game.play([(15s, "d")])
  expect game.app.job.last_impact == :hand(1)
  expect game.press_in_vain(30s, "d").contains("The peen can't move black iron")
  _ = game.play([(31s, "f")])
  expect game.press_in_vain(33s, "d").contains("In the fire")
  _ = game.play([(37s, "d")])
  job = game.app.job
  expect job.last_impact == :hand(2) and job.peens_left == 6
  expect job.bar.shape.thickness[4..=6] == [18, 7, 22]
}

test "the peen stops at the tip, at 2 units and after eight blows, and a new job has eight more" {
  var game = waved_off()
  _ = game.play([(950ms, left.repeat(4))])
  expect game.press_in_vain(1s, "d").contains("no section on that side")
  for second in 2..=8 { _ = game.play([(1s * second, "a")]) }
  expect game.app.job.bar.shape.thickness[8..] == [30, 2]
  expect game.press_in_vain(9s, "a").contains("down to 2 units")

  _ = game.play([(10s, "{up}a")])
  expect game.app.job.bar.shape.width[8..] == [17, 15] and game.app.job.peens_left == 0
  expect game.press_in_vain(11s, "a").contains("No peen blows are left")
  _ = game.play([(12s, " ")])
  expect game.app.job.bar.shape.width[8..] == [18, 14]

  expect game.press("\rr").contains("Peen blows 8") and game.press(" ").contains("SLEDGE: light")
}
