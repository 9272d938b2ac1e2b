// A simple smith, who works toward the pattern.
import ./bar { Face, Section, section_count }
import ./job { Job, Move }
import ./tempo { Pace }

// The highest spot that isn't too far to go.
fn best_spot(job: Job) -> (Face, Section) {
  var best = (job.face, job.at), best_worth = Int.min_value()
  for face in Face.all {
    for at in 0..section_count {
      keys = (at - job.at).abs() + if face == job.face { 0 } else { 1 }
      worth = 2 * job.order.excess(job.bar.shape, face, at) - keys
      if worth > best_worth { (best, best_worth) = ((face, at), worth) }
    }
  }

  best
}

pub fn next_move(job: Job, pace: Pace, reheats: Bool) -> Move? {
  if job.order.fit(job.bar.shape) == 100 { return :hand_in }
  if job.is_in_fire() { return none }
  if reheats and job.bar.heat[job.at] < 750 * bar.degree { return :reheat }

  is_due = job.helper.blows.last().map(last => job.clock - last >= pace.beat * 2) else true
  is_high = job.order.excess(job.bar.shape, job.face, job.at) > 0
  if is_due and is_high and job.can_strike() { return :strike }

  (face, at) = best_spot(job)
  if at > job.at { return :slide_left }
  if at < job.at { return :slide_right }
  if face != job.face { :turn } else { none }
}

// A chisel whose fit has just been brought to 100% by the smith's own blow, and not by the sledge.
pub fn fitted_by_hand() -> Job {
  for ticks_per_key in 16..=25 {
    var job = Job.new(:chisel)
    while not job.is_over() and job.order.fit(job.bar.shape) < 100 {
      if next_move(job, :steady, reheats: true) is some(move) { job.make_move(move) }
      if job.order.fit(job.bar.shape) == 100 { return job }
      for _ in 0..ticks_per_key { job.advance() }
    }
  }

  panic("no smith made it fit with a blow of their own")
}
