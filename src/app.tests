fn begun() -> App {
  var app = App.new()
  app.start()
  app.make_move(:strike)
  app
}

test "the frame rate doesn't change the game" {
  var smooth = begun(), jerky = begun()
  for ms in 0..=2100 by 7 { smooth.catch_up(Duration.from_ms(ms)) }
  for ms in 0..=2100 by 75 { jerky.catch_up(Duration.from_ms(ms)) }
  expect smooth.job == jerky.job and smooth.job.clock == 2100ms
}

test "a swing isn't lost while the program is held up" {
  var app = begun()
  app.catch_up(1h)
  expect app.job.clock == 100ms and app.job.helper.swing() is not none
}

test "a pause stops time and the smith alike" {
  var app = begun()
  app.toggle_pause()
  app.catch_up(50ms)
  app.make_move(:turn)
  expect app.job == begun().job
  app.toggle_pause()
  app.catch_up(70ms)
  expect app.job.clock == 20ms
}

test "each order keeps its best score, whether it was handed in or ran out of time" {
  var app = App.new()
  app.start()
  for _ in 0..4 { app.make_move(:slide_left) }
  app.make_move(:strike)
  for step in 1..=900 { app.catch_up(100ms * step) }
  best = score_of(app.job).total()
  expect app.screen() is :score and best > 0

  app.start()
  app.make_move(:strike)
  app.make_move(:hand_in)
  app.choose(1)
  app.start()
  app.make_move(:strike)
  app.make_move(:hand_in)
  expect app.best_scores == Map.of_pairs([(Order.chisel, best), (Order.spoon, 0)])
}

// Plays on a tick at a time, as the view would.
fn App.play_for(edit self, time: Duration) {
  for _ in 0..time / tick {
    @catch_up(@played_to + tick)
    @skip_fire_if_due()
  }
}

test "skipping the fire leaves the job and the best score as waiting does, and hides no swing" (
  steps: [(Move, u8); 6],
  last_move: Move,
  delay: u8,
) {
  var app = begun()
  app.play_for(each(0s, 82s))
  for (move, ticks) in steps {
    if move is not :hand_in { app.make_move(move) }
    app.play_for(tick * ticks)
  }

  app.make_move(last_move)
  app.make_move(:reheat)
  app.play_for(tick * delay)

  var patient = copy app
  app.ask_to_skip_fire()
  while patient.job.is_in_fire() and not patient.job.is_over() {
    if patient.job.helper.swing() is not none {
      expect app.job == patient.job
      app.play_for(tick)
    }

    patient.play_for(tick)
  }

  for time in [0s, 1s] {
    app.play_for(time)
    patient.play_for(time)
    expect app.job == patient.job and app.best_scores == patient.best_scores
  }
}

// The bar is in the fire, and a skip is waiting for the first swing to land.
fn about_to_skip() -> App {
  var app = begun()
  app.make_move(:reheat)
  app.ask_to_skip_fire()
  app
}

test "a skip that's waiting for a swing outlasts a pause, and skips one wait only" {
  var app = about_to_skip()
  app.toggle_pause()
  app.play_for(2s)
  app.toggle_pause()
  app.play_for(890ms)
  expect app.job.clock == 890ms
  app.play_for(10ms)
  expect app.job.clock == 5s

  app.make_move(:reheat)
  app.play_for(1s)
  expect app.job.clock == 6s
}

test "a skip that's waiting for a swing doesn't reach the next job" {
  var app = about_to_skip()
  app.make_move(:hand_in)
  app.start()
  app.make_move(:strike)
  app.make_move(:reheat)
  app.play_for(2s)
  expect app.job.clock == 2s
}
