// What a finished piece earns.
import ./bar
import ./job { Job }
import ./order { Percent }

const points_per_percent = 10
const points_per_spare_second = 3
const points_per_fault = 5

pub data Score { for_fit: Int, for_time: Int, for_faults: Int }

// Spare time is paid in proportion to the fit, so that there's nothing to gain by giving up.
pub fn Score.new(fit: Percent, spare_seconds: Size, faults: Size) -> Score {
  Score {
    for_fit: fit * points_per_percent,
    for_time: spare_seconds * points_per_spare_second * fit / 100,
    for_faults: -faults * points_per_fault,
  }
}

pub fn Score.total(self) -> Int {
  spec sum = @for_fit + @for_time + @for_faults
  claim result == if sum > 0 { sum } else { 0 }

  max(@for_fit + @for_time + @for_faults, 0)
}

pub fn score_of(job: Job) -> Score {
  claim if job.bar.shape == bar.stock { result.total() == 0 }

  // These are the points that the player is told of.
  spec fit = job.order.fit(job.bar.shape)
  spec spare_seconds = (job.order.time_allowed - job.clock) / 1s
  claim result.for_fit == 10 * fit and result.for_time == 3 * spare_seconds * fit / 100
  claim result.for_faults == -5 * job.faults

  Score(job.order.fit(job.bar.shape), job.time_left().seconds(), job.faults)
}

// This is about the score that the game gives, and not just about the sum that it's worked out by.
pub proof fn a_better_job_never_scores_less(worse: Job, better: Job) {
  require better.order == worse.order, better.clock <= worse.clock, better.faults <= worse.faults
  require better.order.fit(better.bar.shape) >= worse.order.fit(worse.bar.shape)

  claim score_of(better).total() >= score_of(worse).total()
}

pub table verdict(fit: Percent) -> Str {
  100     => "A master's piece. It lies on its pattern like a shadow."
  90..=99 => "Fine work. A few strokes of the file will finish it."
  75..=89 => "Sound work. The customer pays without a word."
  50..=74 => "Rough, but anyone can tell what it's meant to be."
  1..=49  => "The customer turns it over, and asks what it is."
  0       => "It's still a good piece of iron."
}
