import ./order { Order }
import ./smith { next_move }
import ./tempo { Pace }
import ./ticks { tick }

expect Score(80, 30, 2) == Score { for_fit: 800, for_time: 72, for_faults: -10 }
expect Score(80, 30, 2).total() == 862
expect Score(1, 0, 3).total() == 0

test "handing in a new bar earns nothing" { expect score_of(Job.new(each(Order.all))).total() == 0 }

test "each verdict is given from its own fit up" {
  for (fit, words) in [
    (100, "A master's"),
    (90, "Fine"),
    (75, "Sound"),
    (50, "Rough"),
    (1, "The"),
  ] {
    expect verdict(fit).starts_with(words) and not verdict(fit - 1).starts_with(words)
  }
}

// The rest of this file has a simple smith play whole jobs, to check that the game is fair.

// One stray blow changes the rest of a job, so each way of working is tried by ten smiths, who
// differ in how many ms they take over a key.
const key_times = [160, 170, 180, 190, 200, 210, 220, 230, 240, 250]

// Works at the pace `roughing` until the fit reaches 70%, and then at the pace `finishing`.
fn forged(order: Order, roughing: Pace, finishing: Pace, reheats: Bool = true) -> List<Job> {
  key_times.map(key_time => {
    var job = Job.new(order)
    while not job.is_over() {
      pace = if order.fit(job.bar.shape) < 70 { roughing } else { finishing }
      if next_move(job, pace, reheats) is some(move) { job.make_move(move) }
      for _ in 0..key_time / tick.ms() { job.advance() }
    }

    job
  })
}

fn points(jobs: [Job]) -> Int { jobs.sum(job => score_of(job).total()) }

test "each order is often forged perfectly, with time to spare" {
  jobs = forged(each(Order.all), :quick, :steady)
  expect jobs.count(job => job.order.fit(job.bar.shape) == 100 and job.time_left() >= 30s) >= 3
  expect jobs.all(job => job.faults == 0)
}

test "easing off to finish beats keeping to any one pace" {
  order = each(Order.all)
  eased = max(points(forged(order, :quick, :steady)), points(forged(order, :quick, :slow)))
  for pace in Pace.all { expect eased > points(forged(order, pace, pace)) }
}

test "a patient smith does sound work" {
  expect forged(each(Order.all), :slow, :slow).all(job => job.order.fit(job.bar.shape) >= 75)
}

test "reheating is worth the time that it takes" {
  order = each(Order.all)
  expect points(forged(order, :quick, :slow)) > points(forged(order, :quick, :slow, reheats: false))
}
