import ./bar { Section }
import ./job { Move }

fn move_to(edit job: Job, at: Section, face: Face) {
  if job.face != face { job.make_move(:turn) }
  while job.at != at {
    job.make_move(if job.at < at { Move.slide_left } else { Move.slide_right })
  }
}

// Spends most of a job on beating down every spot but the tip's thickness.
fn heaped_at_the_tip() -> Job {
  var job = Job.new(:hook)
  spots = List.filled_by(19, n => (n / 2, if n % 2 == 0 { Face.edge } else { Face.flat }))
  while job.time_left() > 10s {
    (at, face) =
      spots.max_by(((at, face)) => job.bar.shape.heights(face)[at] + at) else panic("no spots")
    move_to(edit job, at, face)
    if job.bar.heat[at] < 900 * degree { job.make_move(:reheat) }
    if job.can_strike() { job.make_move(:strike) }
    job.advance()
  }

  job
}

test "a heap that's too tall to draw is still counted, and no blow on it covers the header" {
  var job = heaped_at_the_tip()
  expect job.bar.shape.thickness[9] > 8 * bar_rows
  move_to(edit job, 9, :flat)
  while not job.is_over() {
    if job.can_strike() { job.make_move(:strike) }
    var frame = Frame.new((80, 24))
    draw(edit frame, job, is_paused: false)
    screen = frame.text()
    rows = screen.lines()
    expect rows[0].words().count() == 9 and rows[0].contains("°C")
    expect rows[anvil_row].trim().ends_with("{job.bar.shape.thickness[9] - 35}")
    job.advance()
  }
}
