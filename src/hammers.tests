import ./bar { section_count, stock }
import ./beat
import ./picture { Picture }
import ./tempo { Pace }

const column = 38
const bar_row = 7

// It has no rows, so nothing is behind the hammers. The forge's tests draw them over a bar.
const no_bar = Backdrop {
  picture: Picture(:chisel, stock, :flat, [palette.cold_iron; section_count]),
  left: 0,
  floor: bar_row,
  rows: 0,
}

fn drawn(job: Job) -> List<Text> {
  var frame = Frame.new((80, 12))
  draw(edit frame, no_bar, job, column, bar_row)
  beat.draw(edit frame, job, 10)
  frame.text().lines().map(line => "{line}")
}

fn sledge_row(job: Job) -> Int? { drawn(job).find_where(line => line.contains("████▀")) }

test "the sledge rises, and only reaches the bar as it lands" {
  var job = Job.new(:chisel), rows = List<Int?>()
  job.make_move(:strike)
  while job.helper.swing() is not none {
    rows.push(sledge_row(job))
    job.advance()
  }

  rows.dedup()
  expect rows == [4, 3, 2, 3, 4, 5, 6]
  expect sledge_row(job) == bar_row and drawn(job).any(line => line.contains("*"))
}

test "each swing's weight is on the screen for all of its beat, at every pace" {
  var job = Job.new(:chisel), seen = Set<Text>()
  for _ in 0..800 {
    is_due = job.clock - job.last_impact_time >= 300ms or not job.has_begun()
    if is_due and job.can_strike() { job.make_move(:strike) }
    lines = drawn(job)
    if job.helper.swing() is some(swing) {
      expect lines[10].contains("SLEDGE: {swing.pace.weight}")
      expect lines[..bar_row].any(line => line.contains(swing.pace.weight))
      seen.add(swing.pace.weight)
    } else {
      expect not lines[10].contains("SLEDGE:")
    }

    job.advance()
  }

  expect seen.size == 3
}

test "sparks fly just when metal moved, and stay between the header and the bar" {
  units = each(0..=Pace.quick.force)
  (impact, moved) = each(
    (Impact.hand(units), units),
    (Impact.sledge(:quick, units), units),
    (Impact.bare_anvil, 0),
    (Impact.out_of_turn, 0),
  )

  for row in highest_row..=8 {
    for ms in 0..spark_time.ms() by 10 {
      var frame = Frame.new((80, 12))
      draw_sparks(edit frame, no_bar, impact, Duration.from_ms(ms), column, row)
      screen = frame.text()
      sparks = screen.lines().map(line => line.count("*") + line.count("·"))
      expect min(moved, 1) <= sparks.sum() <= moved
      for at, count in sparks { expect count == 0 or 1 <= at <= row }
    }
  }
}
