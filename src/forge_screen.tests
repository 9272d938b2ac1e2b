import ./bar { Section }
import ./job { Move }
import ./order { Order }
import ./samples { moments_of }

fn drawn(job: Job) -> Frame {
  var frame = Frame.new((80, 24))
  draw(edit frame, job, is_paused: false)
  frame
}

fn words_in(frame: Frame, row: Int) -> List<Text> {
  frame.text().lines()[row].words().map(word => "{word}")
}

fn degrees_in_header(job: Job) -> Int {
  words_in(drawn(job), 0)[4].trim_suffix("°C").to_int() else panic("no heat in the header")
}

// Iron that's just above 600°C still moves, and was once shown as 600°C.
expect degrees_shown(black_heat + 1) == 610
expect degrees_shown(black_heat) == 600

test "the header gives the order, the fit, the spot's heat, the faults and the time left" {
  order = each(Order.all)
  for job in moments_of(order) {
    degrees = (job.bar.heat[job.at] + 9999) / 10_000 * 10
    seconds = (order.time_allowed.ms() - job.clock.ms() + 999) / 1000
    time = "{seconds / 60}:{seconds % 60 / 10}{seconds % 10}"
    fit = order.fit(job.bar.shape)
    expect words_in(drawn(job), 0).join(" ")
      == "{order.title} Fit {fit}% Heat {degrees}°C Faults {job.faults} Time {time}"
  }
}

test "the heat in the header tells what a blow will move" {
  for job in moments_of(each(Order.all)).filter(job => job.can_strike()) {
    var struck = copy job
    struck.make_move(:strike)
    degrees = degrees_in_header(job)
    units = if degrees > 900 { 2 } else if degrees > 600 { 1 } else { 0 }
    expect struck.last_impact == :hand(min(units, job.bar.shape.heights(job.face)[job.at] - 2))
  }
}

fn move_to(edit job: Job, at: Section, face: Face) {
  if job.face != face { job.make_move(:turn) }
  while job.at != at {
    job.make_move(if job.at < at { Move.slide_left } else { Move.slide_right })
  }
}

// Spends most of a job on beating down every spot but the tip's thickness.
fn heaped_at_the_tip() -> Job {
  var job = Job.new(:hook)
  spots = List.filled_by(19, n => (n / 2, if n % 2 == 0 { Face.edge } else { Face.flat }))
  while job.time_left() > 10s {
    (at, face) =
      spots.max_by(((at, face)) => job.bar.shape.heights(face)[at] + at) else panic("no spots")
    move_to(edit job, at, face)
    if job.bar.heat[at] < 900 * degree { job.make_move(:reheat) }
    if job.can_strike() { job.make_move(:strike) }
    job.advance()
  }

  job
}

test "a heap that's too tall to draw is still counted, and no blow on it covers the header" {
  var job = heaped_at_the_tip()
  expect job.bar.shape.thickness[9] > 8 * bar_rows
  move_to(edit job, 9, :flat)
  while not job.is_over() {
    if job.can_strike() { job.make_move(:strike) }
    var frame = Frame.new((80, 24))
    draw(edit frame, job, is_paused: false)
    screen = frame.text()
    rows = screen.lines()
    expect rows[0].words().count() == 9 and rows[0].contains("°C")
    expect rows[anvil_row].trim().ends_with("{job.bar.shape.thickness[9] - 35}")
    job.advance()
  }
}
