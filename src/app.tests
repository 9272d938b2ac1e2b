fn begun() -> App {
  var app = App.new()
  app.start()
  app.make_move(:strike)
  app
}

test "the frame rate doesn't change the game" {
  var smooth = begun(), jerky = begun()
  for ms in 0..=2100 by 7 { smooth.catch_up(Duration.from_ms(ms)) }
  for ms in 0..=2100 by 75 { jerky.catch_up(Duration.from_ms(ms)) }
  expect smooth.job == jerky.job and smooth.job.clock == 2100ms
}

test "a swing isn't lost while the program is held up" {
  var app = begun()
  app.catch_up(1h)
  expect app.job.clock == 100ms and app.job.helper.swing() is not none
}

test "a pause stops time and the smith alike" {
  var app = begun()
  app.toggle_pause()
  app.catch_up(50ms)
  app.make_move(:turn)
  expect app.job == begun().job
  app.toggle_pause()
  app.catch_up(70ms)
  expect app.job.clock == 20ms
}

test "each order keeps its best score, whether it was handed in or ran out of time" {
  var app = App.new()
  app.start()
  for _ in 0..4 { app.make_move(:slide_left) }
  app.make_move(:strike)
  for step in 1..=900 { app.catch_up(100ms * step) }
  best = score_of(app.job).total()
  expect app.screen() is :score and best > 0

  app.start()
  app.make_move(:strike)
  app.make_move(:hand_in)
  app.choose(1)
  app.start()
  app.make_move(:strike)
  app.make_move(:hand_in)
  expect app.best_scores == Map.of_pairs([(Order.chisel, best), (Order.spoon, 0)])
}
