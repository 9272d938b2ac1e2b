import ./bar { Face }
import ./order { Order, pattern }
import ./samples { moments_of }
import ./smith { perfect_chisel }

test "the screen lays this piece over its pattern, and adds up what it earned" {
  order = each(Order.all)
  var jobs = moments_of(order)
  for edit job in jobs {
    job.make_move(:hand_in)
    var frame = Frame.new((80, 24))
    draw(edit frame, job)
    rows = frame.text().lines().map(line => line.words().list().join(" "))

    for (face, row) in [(Face.flat, 9), (Face.edge, 18)] {
      excess = List.filled_by(
        section_count,
        at => job.bar.shape.heights(face)[at] - pattern(order).heights(face)[at],
      )
      expect rows[row].words().filter_map(word => word.to_int()) == excess
    }

    fit = order.fit(job.bar.shape)
    spare = (order.time_allowed.ms() - job.clock.ms()) / 1000
    for_time = 3 * spare * fit / 100
    expect rows[19] == "Fit {fit}% {10 * fit}"
    expect rows[20] == "{spare}s to spare {for_time}"
    expect rows[21] == "{job.faults.with_noun("fault", "faults")} {-5 * job.faults}"
    expect rows[22] == "Score {max(10 * fit + for_time - 5 * job.faults, 0)}"
    ending = if job.is_handed_in { "handed in" } else { "time is up" }
    expect rows[0] == "{order.title}: {ending} {verdict(fit)}"
  }
}

// How many eighths of each cell in these rows are chalk, added up for each column of the screen.
fn chalk_in(frame: Frame, first_row: Int, last_row: Int) -> List<Int> {
  var heights = List.filled(frame.columns, 0)
  for runs in frame.runs()[first_row..=last_row] {
    var column = 0
    for run in runs {
      for glyph in run.text.chars {
        depth = " ▁▂▃▄▅▆▇█".char_list().find(glyph) else 0
        if run.style.color == palette.chalk {
          heights[column] += if run.style.reverse { 8 - depth } else { depth }
        }

        column += 1
      }
    }
  }

  heights
}

// Reads the pattern back from the middle column of each of its sections.
fn expect_whole_pattern(job: Job) {
  var frame = Frame.new((80, 24))
  draw(edit frame, job)
  (side, above) = (chalk_in(frame, 3, 8), chalk_in(frame, 12, 17))
  for at in 0..section_count {
    column = pattern_column + 3 * at + 1
    expect side[column] == pattern(job.order).thickness[at]
    expect above[column] == pattern(job.order).width[at].round_up(2)
  }
}

test "a piece with a fit of 100% doesn't hide its pattern" {
  expect_whole_pattern(perfect_chisel())
}

test "the whole pattern is shown beside any piece" {
  for job in moments_of(each(Order.all)) { expect_whole_pattern(job) }
}
