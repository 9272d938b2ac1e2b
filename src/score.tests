import ./order { Order }
import ./smith { forged }
import ./tempo { Pace }

expect Score(80, 30, 2) == Score { for_fit: 800, for_time: 72, for_faults: -10 }
expect Score(80, 30, 2).total() == 862
expect Score(1, 0, 3).total() == 0

test "handing in a new bar earns nothing" { expect score_of(Job.new(each(Order.all))).total() == 0 }

test "each verdict is given from its own fit up" {
  for (fit, words) in [
    (100, "A master's"),
    (90, "Fine"),
    (75, "Sound"),
    (50, "Rough"),
    (1, "The"),
  ] {
    expect verdict(fit).starts_with(words) and not verdict(fit - 1).starts_with(words)
  }
}

// The rest of this file has a simple smith play whole jobs, to check that the game is fair.

fn points(jobs: [Job]) -> Int { jobs.sum(job => score_of(job).total()) }

test "each order is often forged perfectly, with time to spare" {
  jobs = forged(each(Order.all), :quick, :steady)
  expect jobs.count(job => job.order.fit(job.bar.shape) == 100 and job.time_left() >= 30s) >= 3
  expect jobs.all(job => job.faults == 0)
}

test "easing off to finish beats keeping to any one pace" {
  order = each(Order.all)
  eased = max(points(forged(order, :quick, :steady)), points(forged(order, :quick, :slow)))
  for pace in Pace.all { expect eased > points(forged(order, pace, pace)) }
}

test "a patient smith does sound work" {
  expect forged(each(Order.all), :slow, :slow).all(job => job.order.fit(job.bar.shape) >= 75)
}

test "reheating is worth the time that it takes" {
  order = each(Order.all)
  expect points(forged(order, :quick, :slow)) > points(forged(order, :quick, :slow, reheats: false))
}
