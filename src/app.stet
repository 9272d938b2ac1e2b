// The game's state, and how it follows the real clock. This module knows nothing about drawing.
import ./job { Job, Move }
import ./ticks { tick }

// If the program is held up for longer than this, the game waits for it. Otherwise a whole swing
// could go by between two frames.
const longest_step = 100ms

pub type App {
  pub readonly job: Job,
  pub readonly is_paused: Bool = false,
  played_to: Duration = 0s,  // the real time that the job has been brought up to
}

pub fn App.new() -> App { App { job: Job.new(:chisel) } }

pub type Screen = forge | score

pub fn App.screen(self) -> Screen {
  if @job.is_over() { :score } else { :forge }
}

pub fn App.try_again(edit self) { @job = Job.new(@job.order) }

pub fn App.toggle_pause(edit self) { @is_paused = not @is_paused }

pub fn App.make_move(edit self, move: Move) {
  if not @is_paused { @job.make_move(move) }
}

// `now` is how long the program has been running.
pub fn App.catch_up(edit self, now: Duration) {
  claim @job.clock <= old @job.clock + longest_step

  @played_to = max(@played_to, now - longest_step)
  ticks = (now - @played_to) / tick
  for _ in 0..ticks {
    @played_to += tick
    if not @is_paused { @job.advance() }
  }
}
