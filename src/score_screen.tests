import ./bar { Face }
import ./frames { eighths_in, gauge_of, numbers_in }
import ./order { Order, pattern }
import ./samples { moments_of }
import ./smith { perfect_chisel }

test "the screen lays this piece over its pattern, and adds up what it earned" {
  order = each(Order.all)
  var jobs = moments_of(order)
  for edit job in jobs {
    job.make_move(:hand_in)
    var frame = Frame.new((80, 24))
    draw(edit frame, job)
    rows = frame.text().lines().map(line => line.words().list().join(" "))

    for (face, row) in [(Face.flat, 9), (Face.edge, 18)] {
      expect numbers_in(frame, row) == gauge_of(job, face)
    }

    fit = order.fit(job.bar.shape)
    spare = (order.time_allowed.ms() - job.clock.ms()) / 1000
    for_time = 3 * spare * fit / 100
    expect rows[19] == "Fit {fit}% {10 * fit}"
    expect rows[20] == "{spare}s to spare {for_time}"
    expect rows[21] == "{job.faults.with_noun("fault", "faults")} {-5 * job.faults}"
    expect rows[22] == "Score {max(10 * fit + for_time - 5 * job.faults, 0)}"
    ending = if job.is_handed_in { "handed in" } else { "time is up" }
    expect rows[0] == "{order.title}: {ending} {verdict(fit)}"
  }
}

// Reads the pattern back from the middle column of each of its sections.
fn expect_whole_pattern(job: Job) {
  var frame = Frame.new((80, 24))
  draw(edit frame, job)
  side = eighths_in(frame, palette.chalk, 3, 8)
  above = eighths_in(frame, palette.chalk, 12, 17)
  for at in 0..section_count {
    column = pattern_column + 3 * at + 1
    expect side[column] == pattern(job.order).thickness[at]
    expect above[column] == pattern(job.order).width[at].round_up(2)
  }
}

test "a piece with a fit of 100% doesn't hide its pattern" {
  expect_whole_pattern(perfect_chisel())
}

test "the whole pattern is shown beside any piece" {
  for job in moments_of(each(Order.all)) { expect_whole_pattern(job) }
}
