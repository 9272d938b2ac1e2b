import ./bar { Face }
import ./order { Order, pattern }
import ./samples { moments_of }

test "the screen lays this piece over its pattern, and adds up what it earned" {
  order = each(Order.all)
  var jobs = moments_of(order)
  for edit job in jobs {
    job.make_move(:hand_in)
    var frame = Frame.new((80, 24))
    draw(edit frame, job)
    rows = frame.text().lines().map(line => line.words().list().join(" "))

    for (face, row) in [(Face.flat, 9), (Face.edge, 18)] {
      excess = List.filled_by(
        section_count,
        at => job.bar.shape.heights(face)[at] - pattern(order).heights(face)[at],
      )
      expect rows[row].words().filter_map(word => word.to_int()) == excess
    }

    fit = order.fit(job.bar.shape)
    spare = (order.time_allowed.ms() - job.clock.ms()) / 1000
    for_time = 3 * spare * fit / 100
    expect rows[6].ends_with("Fit {fit}% {10 * fit}")
    expect rows[7].ends_with("{spare}s to spare {for_time}")
    expect rows[8].ends_with("{job.faults.with_noun("fault", "faults")} {-5 * job.faults}")
    expect rows[10] == "Score {max(10 * fit + for_time - 5 * job.faults, 0)}"
    expect rows[21] == verdict(fit)
  }
}
