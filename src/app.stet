// The game's state, and how it follows the real clock. This module knows nothing about drawing.
import ./advice { Advice, Notices }
import ./job { Job, Move }
import ./order { Order }
import ./score { score_of }
import ./ticks { tick }

// If the program is held up for longer than this, the game waits for it. Otherwise a whole swing
// could go by between two frames.
const longest_step = 100ms

// For this much real time after the deadline, a Q is taken to be a pause that came too late.
const late_pause_time = 1s

pub type App {
  pub readonly job: Job,  // In the order book, this is a new job for the order that's selected.
  pub readonly notices: Notices = Notices.new(),
  pub readonly is_paused: Bool = false,
  pub readonly best_scores: Map<Order, Int> = Map(),
  pub readonly is_skip_wanted: Bool = false,  // whether the rest of this wait is to be skipped
  is_choosing: Bool = true,
  played_to: Duration = 0s,  // the real time that the job has been brought up to

  // These are exact real times, which go on while the game stands still.
  real_time: Duration = 0s,
  last_open_time: Duration = 0s,  // the latest at which the job had yet to end
}
  claim @played_to >= 0s

pub fn App.new() -> App { App { job: Job.new(:chisel) } }

pub type Screen = orders | forge | score

pub fn App.screen(self) -> Screen {
  // Once an order has been taken, the forge is shown for just as long as the job is open.
  claim (result is :orders) == @is_choosing
  claim (result is :forge) == (not @is_choosing and @job.is_open())

  // No job is scored before the smith has struck a blow.
  claim if result is :score { @job.helper.blows.size > 0 }

  if @is_choosing { :orders } else if @job.is_over() { :score } else { :forge }
}

// Opens the order book, with the selection moved on by this many orders.
pub fn App.choose(edit self, step: Int) {
  @lay_out_job(Order.all[(Int(@job.order) + step).floor_mod(Order.all.size)])
  @is_choosing = true
}

// Whether the order that has been taken can still be put back in the book.
pub fn App.can_go_back(self) -> Bool {
  claim result == (not @is_choosing and not @is_paused and @job.helper.blows.is_empty())

  @screen() is :forge and not @is_paused and not @job.has_begun()
}

// Whether there's a job at the anvil that has begun, and isn't paused.
pub fn App.is_clock_running(self) -> Bool {
  claim result == (not @is_choosing and not @is_paused and @job.is_running())

  @screen() is :forge and not @is_paused and @job.has_begun()
}

pub fn App.has_time_just_run_out(self) -> Bool {
  claim result == (@job.clock == @job.order.time_allowed and @real_time < @last_open_time + 1s)

  @job.time_left() <= 0s and @real_time < @last_open_time + late_pause_time
}

// Takes a new bar to the anvil.
pub fn App.start(edit self) {
  @lay_out_job(@job.order)
  @is_choosing = false
}

// Nothing that was said or asked for in one job reaches the next.
fn App.lay_out_job(edit self, order: Order) {
  @job = Job.new(order)
  @notices = Notices.new()
  @is_skip_wanted = false
}

pub fn App.advice(self) -> Advice {
  claim result == @notices.advice(@job, is_paused: @is_paused, is_skip_wanted: @is_skip_wanted)

  @notices.advice(@job, @is_paused, @is_skip_wanted)
}

pub fn App.toggle_pause(edit self) { @is_paused = not @is_paused }

pub fn App.make_move(edit self, move: Move) {
  // Unless the game is paused, the job gets this move once, and nothing else happens to it.
  claim Job.make_move.calls.size == if old @is_paused { 0 } else { 1 }
  claim before Job.make_move(_, made) { made == move }
  claim Job.advance never called and Job.new never called
  claim @is_paused == old @is_paused and @played_to == old @played_to

  // The notices see the same move, and no reason is given for a peen that has just struck.
  spec before = old self
  claim if @is_paused {
    @notices == before.notices
  } else {
    @notices.is_move_after(before.notices, before.job, move)
  }

  claim if @job.peens_left < before.job.peens_left { @notices.reason is none }

  if @is_paused { return }
  @notices.see_move(@job, move)
  @job.make_move(move)
  @keep_best_score()
}

// `now` is how long the program has been running.
pub fn App.catch_up(edit self, now: Duration) {
  claim @job.clock <= old @job.clock + longest_step

  // Only time passes, and none in a pause.
  claim Job.make_move never called and Job.new never called
  claim @is_paused == old @is_paused and (not @is_paused or @job == old @job)
  claim @has_noted_time(old self, now)

  // A job keeps to real time, in the fire or out of it, and only loses what a stall took past 0.1s.
  spec from = max(old @played_to, now - 100ms)
  claim if now >= from { now - tick < @played_to <= now } else { @played_to == from }
  claim if (old @job).is_running() and not @is_paused {
    @job.clock == old @job.clock + (@played_to - from) or @job.clock == @job.order.time_allowed
  }

  // The notices keep to the same time, and a pause uses up none of theirs.
  claim @notices.is_time_after(old @notices, if @is_paused { 0s } else { @played_to - from })

  @note_time(now)
  @played_to = max(@played_to, now - longest_step)
  ticks = (now - @played_to) / tick
  for done in 0..ticks {
    invariant @played_to == from + tick * done
    invariant @job.order == (old @job).order and @job.clock <= old @job.clock + tick * done

    @played_to += tick
    if not @is_paused {
      @job.advance()
      @notices.advance()
    }
  }

  @keep_best_score()
}

// Whether the job and its best score are as waiting out the fire would have left them, with no skip
// left over, and none of the warning's second used.
spec fn App.has_skipped_from(self, before: App) -> Bool {
  had = before.best_scores.get(@job.order)
  @job == before.job.after_waiting(before.job.fire_left / tick)
    and @best_scores.get(@job.order)
      == (if @job.is_open() { had } else { max(had else 0, score_of(@job).total()) })
    and not @is_skip_wanted
    and @played_to == before.played_to
    and @real_time == before.real_time
    and @last_open_time == before.last_open_time
    and @notices.warning_left == before.notices.warning_left
}

// Skips the rest of the wait at the fire, as soon as no swing is up.
pub fn App.ask_to_skip_fire(edit self) {
  // It does nothing in a pause, on the anvil or away from the forge, and never cuts a swing short.
  spec before = old self
  claim if not before.is_clock_running() or before.job.fire_left == 0s {
    self == before
  } else if before.job.helper.swing() is not none {
    self == App { ..before, is_skip_wanted: true }
  } else {
    @has_skipped_from(before)
  }

  if not @is_clock_running() or not @job.is_in_fire() { return }
  @is_skip_wanted = true
  @skip_fire_if_due()
}

// Every swing has to be seen for its whole beat, so a skip waits for one that's up to land.
pub fn App.skip_fire_if_due(edit self) {
  spec before = old self
  claim if before.is_skip_wanted and not before.is_paused and before.job.helper.swing() is none {
    @has_skipped_from(before)
  } else {
    self == before
  }

  if not @is_skip_wanted or @is_paused or @job.helper.swing() is not none { return }
  @is_skip_wanted = false
  @job.wait_out_fire()
  @notices.see_skip()
  @keep_best_score()
}

// Lets real time go by without the job, which won't make up for it later.
pub fn App.stand_still_until(edit self, now: Duration) {
  claim @job == old @job and @notices == old @notices and @played_to >= now
  claim @has_noted_time(old self, now)

  @note_time(now)
  @played_to = max(@played_to, now)
}

// The second after the deadline starts when the job ends, and nothing makes it longer.
spec fn App.has_noted_time(self, before: App, now: Duration) -> Bool {
  @real_time == now
    and @last_open_time == if before.job.is_open() { now } else { before.last_open_time }
}

fn App.note_time(edit self, now: Duration) {
  @real_time = now
  if not @job.is_over() { @last_open_time = now }
}

fn App.keep_best_score(edit self) {
  claim every order: Order {
    had = (old @best_scores).get(order)
    is_done = order == @job.order and not @job.is_open()
    @best_scores.get(order) == if is_done { max(had else 0, score_of(@job).total()) } else { had }
  }

  claim if @job.helper.blows.is_empty() { @best_scores == old @best_scores }

  if not @job.is_over() { return }
  points = score_of(@job).total()
  edit best = @best_scores.get_or_insert(@job.order, points)
  best = max(best, points)
}
