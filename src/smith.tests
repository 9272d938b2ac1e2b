// A simple smith, who works toward the pattern.
import ./bar { Face, Section, section_count }
import ./job { Job, Move }
import ./order { Order }
import ./tempo { Pace }
import ./ticks { tick }

// The highest spot that isn't too far to go.
fn best_spot(job: Job) -> (Face, Section) {
  var best = (job.face, job.at), best_worth = Int.min_value()
  for face in Face.all {
    for at in 0..section_count {
      keys = (at - job.at).abs() + if face == job.face { 0 } else { 1 }
      worth = 2 * job.order.excess(job.bar.shape, face, at) - keys
      if worth > best_worth { (best, best_worth) = ((face, at), worth) }
    }
  }

  best
}

fn next_move(job: Job, pace: Pace, reheats: Bool) -> Move? {
  if job.order.fit(job.bar.shape) == 100 { return :hand_in }
  if job.is_in_fire() { return none }
  if reheats and job.bar.heat[job.at] < 750 * bar.degree { return :reheat }

  is_due = job.helper.blows.last().map(last => job.clock - last >= pace.beat * 2) else true
  is_high = job.order.excess(job.bar.shape, job.face, job.at) > 0
  if is_due and is_high and job.can_strike() { return :strike }

  (face, at) = best_spot(job)
  if at > job.at { return :slide_left }
  if at < job.at { return :slide_right }
  if face != job.face { :turn } else { none }
}

// One stray blow changes the rest of a job, so each way of working is tried by ten smiths, who
// differ in how long they take over a key.
const key_times = [160ms, 170ms, 180ms, 190ms, 200ms, 210ms, 220ms, 230ms, 240ms, 250ms]

// Works at the pace `roughing` until the fit reaches 70%, and then at the pace `finishing`. A smith
// who `stops_at_fit` leaves the job as it is after the move that finds the fit at 100%.
pub fn forged(
  order: Order,
  roughing: Pace,
  finishing: Pace,
  reheats: Bool = true,
  stops_at_fit: Bool = false,
) -> List<Job> {
  key_times.map(key_time => {
    var job = Job.new(order)
    while not job.is_over() {
      pace = if order.fit(job.bar.shape) < 70 { roughing } else { finishing }
      if next_move(job, pace, reheats) is some(move) { job.make_move(move) }
      if stops_at_fit and order.fit(job.bar.shape) == 100 { break }
      for _ in 0..key_time / tick { job.advance() }
    }

    job
  })
}

// A chisel that fits, and has been handed in.
pub fn perfect_chisel() -> Job {
  jobs = forged(:chisel, :steady, :steady)
  jobs.first_where(job => job.order.fit(job.bar.shape) == 100) else panic("no smith made it fit")
}

// A chisel whose fit has just been brought to 100% by the smith's own blow. If the sledge had done
// it, the smith's last move would have been to hand it in.
pub fn fitted_by_hand() -> Job {
  jobs = forged(:chisel, :steady, :steady, stops_at_fit: true)
  jobs.first_where(job => not job.is_over()) else panic("no smith's own blow made it fit")
}
