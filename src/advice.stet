// What the player is being told on the forge's line of advice, and until when.
import ./bar { black_heat, degree }
import ./job { Job, Move, Refusal }
import ./ticks { tick }

// These two are in time of play, which leaves out pauses and skips. That isn't the job's clock,
// which counts skips, and stands still until the first blow.
const warning_time = 1s
const reason_time = 1s

// For this long on the job's clock, it's news that the sledge has hit the bare anvil.
const news_time = 1s

// Iron that has cooled to this is worth reheating.
const dull_heat = 750 * degree

pub const warning = "Out of turn!"

// Why a peen key did nothing.
pub data Reason { refusal: Refusal, time_left: Duration }

// What a key has given the player to read, and how much time of play each has left. They run out
// whether they're shown or hidden.
pub type Notices { pub readonly warning_left: Duration = 0s, pub readonly reason: Reason? = none }
  claim @warning_left >= 0s
  claim if @reason is some(reason) { reason.time_left > 0s }

pub fn Notices.new() -> Notices { Notices {} }

// Whether these are the notices `before`, once this move has been tried on `job`. A blow out of
// turn starts the warning's second, and a peen key gives its own reason, or none if it works.
pub spec fn Notices.is_move_after(self, before: Notices, job: Job, move: Move) -> Bool {
  @warning_left == (if job.is_struck_out_of_turn_by(move) { 1s } else { before.warning_left })
    and if move is :peen(aim) and job.can_swing_hammer() {
      @reason == job.peen_refusal(aim).map(refusal => Reason { refusal, time_left: 1s })
    } else {
      @reason == before.reason
    }
}

// Whether these are the notices `before`, after this much time of play.
pub spec fn Notices.is_time_after(self, before: Notices, time: Duration) -> Bool {
  @warning_left == max(before.warning_left - time, 0s)
    and if before.reason is some(reason) and time < reason.time_left {
      @reason == Reason { refusal: reason.refusal, time_left: reason.time_left - time }
    } else {
      @reason is none
    }
}

// `job` has yet to get the move.
pub fn Notices.see_move(edit self, job: Job, move: Move) {
  claim @is_move_after(old self, job, move)

  if move is :strike and job.is_out_of_turn() { @warning_left = warning_time }
  if move is :peen(aim) and job.can_swing_hammer() {
    @reason = job.peen_refusal(aim).map(refusal => Reason { refusal, time_left: reason_time })
  }
}

// One tick of play goes by.
pub fn Notices.advance(edit self) {
  claim @is_time_after(old self, tick)

  @warning_left = max(@warning_left - tick, 0s)
  if @reason is some(reason) {
    time_left = reason.time_left - tick
    @reason = if time_left > 0s { Reason { ..reason, time_left } } else { none }
  }
}

// A reason would have run out in the fire, but the warning has to be seen for its whole second.
pub fn Notices.see_skip(edit self) {
  claim @warning_left == old @warning_left and @reason is none

  @reason = none
}

pub type Tone = quiet | plain | strong | good | alarm

// If `is_warned`, the text follows the warning on its line.
pub data Advice { is_warned: Bool, text: Text, tone: Tone }

// What to tell the player now. The first thing that applies hides the rest.
pub fn Notices.advice(self, job: Job, is_paused: Bool, is_skip_wanted: Bool) -> Advice {
  // Only a pause hides the warning.
  claim result.is_warned == (@warning_left > 0s and not is_paused)

  // Only a pause or the fire hides that the piece fits, and that's the only good news.
  spec fit = job.order.fit(job.bar.shape)
  claim if fit == 100 and not is_paused and job.fire_left == 0s {
    result.text == "It fits! Press Enter before another blow spoils it."
  }

  claim if result.tone is :good { fit == 100 }

  // Only those two, a pause or the fire hide why the peen did nothing.
  claim if @reason is some(reason)
      and not is_paused
      and job.fire_left == 0s
      and fit < 100
      and @warning_left == 0s {
    result.text == explanation(reason.refusal)
  }

  // Only a pause or the warning hides that a skip is waiting.
  claim if is_skip_wanted and job.fire_left > 0s and not is_paused and @warning_left == 0s {
    result.text == "Skipping as soon as the sledge has landed."
  }

  is_warned = @warning_left > 0s and not is_paused
  (text, tone): (Text, Tone) = if is_paused {
    ("Paused. Press P to go on, or Q to quit.", :strong)
  } else if job.order.fit(job.bar.shape) == 100 and not job.is_in_fire() {
    ("It fits! Press Enter before another blow spoils it.", :good)
  } else if is_warned {
    ("You struck before the sledge had landed.", :alarm)
  } else if @reason is some(reason) and not job.is_in_fire() {
    (explanation(reason.refusal), :strong)
  } else if is_skip_wanted {
    ("Skipping as soon as the sledge has landed.", :strong)
  } else {
    advice_on(job)
  }

  Advice { is_warned, text, tone }
}

// What there is to say of the job itself.
fn advice_on(job: Job) -> (Text, Tone) {
  heat = job.bar.heat[job.at]
  news = if job.clock - job.last_impact_time < news_time { job.last_impact } else { none }
  if not job.has_begun() {
    ("Slide a + under the hammers. The clock starts at your first blow.", :plain)
  } else if news is some(:bare_anvil) {
    ("The sledge rings on the bare anvil.", :strong)
  } else if job.is_in_fire() {
    ("In the fire for {job.fire_left.round_up(1s)}. Choose where to strike next.", :strong)
  } else if heat <= black_heat {
    ("The iron is black here, and won't move. Press F to reheat it.", :alarm)
  } else if heat <= dull_heat {
    ("The iron is dull, and moves very little. F reheats it.", :strong)
  } else if job.helper.is_smith_alone() {
    ("You're working alone. Peen with A toward the tongs, D the tip, or S sideways.", :plain)
  } else if job.helper.is_waved_off {
    ("The helper will put the sledge down once it has landed.", :plain)
  } else if job.helper.stance is :resting {
    ("The helper is resting, and waits for your blow.", :plain)
  } else {
    (job.order.brief, :quiet)
  }
}

table explanation(refusal: Refusal) -> Str {
  :helper_working => "The peen is for working alone. Once you've struck, W waves the helper off."
  :sledge_up      => "The peen has to wait until the sledge has landed, and you're alone."
  :none_left      => "No peen blows are left. The iron won't take more scars."
  :black          => "The peen can't move black iron. Press F to reheat it."
  :too_thin       => "The peen can't take more from this spot, which is down to 2 units."
  :no_section     => "The peen can't send metal that way. There's no section on that side."
}
