import ./bar { Face, Section, section_count }
import ./job { Move }
import ./order { Order }
import ./tempo { Pace }
import ./ticks { tick }

expect Score(80, 30, 2) == Score { for_fit: 800, for_time: 72, for_faults: -10 }
expect Score(80, 30, 2).total() == 862
expect Score(1, 0, 3).total() == 0

test "handing in a new bar earns nothing" { expect score_of(Job.new(each(Order.all))).total() == 0 }

test "each verdict is given from its own fit up" {
  for (fit, words) in [
    (100, "A master's"),
    (90, "Fine"),
    (75, "Sound"),
    (50, "Rough"),
    (1, "The"),
  ] {
    expect verdict(fit).starts_with(words) and not verdict(fit - 1).starts_with(words)
  }
}

// The rest of this file has a simple smith play whole jobs, to check that the game is fair.

// One stray blow changes the rest of a job, so each way of working is tried by ten smiths, who
// differ in how many ms they take over a key.
const key_times = [160, 170, 180, 190, 200, 210, 220, 230, 240, 250]

// The highest spot that isn't too far to go.
fn best_spot(job: Job) -> (Face, Section) {
  var best = (job.face, job.at), best_worth = Int.min_value()
  for face in Face.all {
    for at in 0..section_count {
      keys = (at - job.at).abs() + if face == job.face { 0 } else { 1 }
      worth = 2 * job.order.excess(job.bar.shape, face, at) - keys
      if worth > best_worth { (best, best_worth) = ((face, at), worth) }
    }
  }

  best
}

fn next_move(job: Job, pace: Pace, reheats: Bool) -> Move? {
  if job.order.fit(job.bar.shape) == 100 { return :hand_in }
  if job.is_in_fire() { return none }
  if reheats and job.bar.heat[job.at] < 750 * bar.degree { return :reheat }

  is_due = job.helper.blows.last().map(last => job.clock - last >= pace.beat * 2) else true
  is_high = job.order.excess(job.bar.shape, job.face, job.at) > 0
  if is_due and is_high and job.can_strike() { return :strike }

  (face, at) = best_spot(job)
  if at > job.at { return :slide_left }
  if at < job.at { return :slide_right }
  if face != job.face { :turn } else { none }
}

// Works at the pace `roughing` until the fit reaches 70%, and then at the pace `finishing`.
fn forged(order: Order, roughing: Pace, finishing: Pace, reheats: Bool = true) -> List<Job> {
  key_times.map(key_time => {
    var job = Job.new(order)
    while not job.is_over() {
      pace = if order.fit(job.bar.shape) < 70 { roughing } else { finishing }
      if next_move(job, pace, reheats) is some(move) { job.make_move(move) }
      for _ in 0..key_time / tick.ms() { job.advance() }
    }

    job
  })
}

fn points(jobs: [Job]) -> Int { jobs.sum(job => score_of(job).total()) }

test "each order is often forged perfectly, with time to spare" {
  jobs = forged(each(Order.all), :quick, :steady)
  expect jobs.count(job => job.order.fit(job.bar.shape) == 100 and job.time_left() >= 30s) >= 3
  expect jobs.all(job => job.faults == 0)
}

test "easing off to finish beats keeping to any one pace" {
  order = each(Order.all)
  eased = max(points(forged(order, :quick, :steady)), points(forged(order, :quick, :slow)))
  for pace in Pace.all { expect eased > points(forged(order, pace, pace)) }
}

test "a patient smith does sound work" {
  expect forged(each(Order.all), :slow, :slow).all(job => job.order.fit(job.bar.shape) >= 75)
}

test "reheating is worth the time that it takes" {
  order = each(Order.all)
  expect points(forged(order, :quick, :slow)) > points(forged(order, :quick, :slow, reheats: false))
}
