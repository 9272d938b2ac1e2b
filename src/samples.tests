// Jobs in all kinds of states, for the tests of what's drawn.
import random
import ./bar { Face, black_heat, section_count }
import ./job { Job, Move }
import ./order { Order }
import ./tempo { Pace }

// How long the smith leaves between blows, for ten seconds each. The shortest makes many faults.
const gaps = [0s, 1200ms, 1900ms, 0s, 850ms, 9s]

// Moments from a job in which the helper works throughout, and from one with waves and the peen.
// The last is from a third job, with far more faults.
pub fn moments_of(order: Order) -> List<Job> {
  restless(order, [])
    + restless(order, [:wave, :peen(:toward_tip), :peen(:sideways)]).filter(job => job.clock < 60s)
    + [with_space_held(order)]
}

// Follows a restless smith through a whole job, and returns it as it is every so often. The smith
// wanders from end to end, lets the bar go black before reheating it, and now and then makes each
// of the moves in `whims`.
fn restless(order: Order, whims: [Move]) -> List<Job> {
  var job = Job.new(order), rng = random.new(1), moments = [job] + List<Job>()
  var goal = 0, next_blow = 0s
  while not job.is_over() {
    if job.clock >= next_blow {
      job.make_move(:strike)
      next_blow = job.clock + gaps[job.clock / 10s % gaps.size]
    }

    if job.at == goal { goal = rng.below(section_count) }
    if rng.below(4) == 0 {
      job.make_move(if job.at < goal { Move.slide_left } else { Move.slide_right })
    }

    if rng.below(8) == 0 { job.make_move(:turn) }
    if job.bar.heat.all(heat => heat <= black_heat) { job.make_move(:reheat) }
    for whim in whims {
      if rng.below(16) == 0 { job.make_move(whim) }
    }

    moments.push(job)
    for _ in 0..=rng.below(20) { job.advance() }
  }

  moments
}

// It takes most of a job to run up a hundred faults.
fn with_space_held(order: Order) -> Job {
  var job = Job.new(order)
  while job.time_left() > 2s {
    job.make_move(:strike)
    job.advance()
  }

  job
}

test "the moments have every spot and pace, many faults, black iron, the fire, waves and the peen" {
  moments = moments_of(each(Order.all))
  spots = Set.of(moments.map(job => (job.at, job.face)))
  expect spots.size == section_count * Face.all.size
  for pace in Pace.all {
    expect moments.any(job => job.helper.swing()?.pace == pace)
    expect moments.any(job => job.helper.stance is :waiting(_) and job.helper.pace() == pace)
  }

  expect moments.any(job => job.has_begun() and job.helper.stance is :resting)
  expect moments.any(job => job.helper.is_waved_off and job.helper.swing() is not none)
  expect moments.any(job => job.helper.is_smith_alone() and job.can_strike())
  for is_waved_off in [false, true] {
    expect moments.any(
      job => job.clock < job.hammer_up_time and job.helper.is_waved_off == is_waved_off
    )
  }

  expect moments.any(job => job.peens_left < 6)
  expect moments.any(job => job.faults > 100)
  expect moments.any(job => job.is_in_fire())
  expect moments.any(job => job.bar.heat[job.at] <= black_heat and not job.is_in_fire())
}
