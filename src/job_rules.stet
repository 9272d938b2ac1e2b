// The rules that a job is proved to keep, and the terms that they use. Only claims use this file.
part of job

// ---- Terms ----

// The claims use these in place of the game's own functions, so that they notice a slip in those.
pub spec fn Job.is_open(self) -> Bool { not @is_handed_in and @clock < @order.time_allowed }
pub spec fn Job.is_running(self) -> Bool { @is_open() and @helper.blows.size > 0 }
spec fn Job.is_on_anvil(self) -> Bool { @fire_left <= 0s }
spec fn Job.is_alone(self) -> Bool { @helper.is_waved_off and @helper.swing() is none }
spec fn Job.is_ready(self) -> Bool { @is_open() and @is_on_anvil() and @hammer_up_time <= @clock }

// How many units Space would take from the spot under the hammers.
spec fn Job.hand_units(self) -> Int {
  min(bar.flow(hand_force, @bar.heat[@at]), @bar.shape.heights(@face)[@at] - 2)
}

spec fn Job.can_peen(self, aim: Aim) -> Bool {
  @is_alone() and @peens_left > 0 and @hand_units() > 0 and match aim {
    :toward_tongs => @at > 0
    :toward_tip => @at < section_count - 1
    :sideways => true
  }
}

spec fn Job.is_peened_by(self, move: Move) -> Bool {
  move is :peen(aim) and @is_ready() and @can_peen(aim)
}

// Whether this move is a blow that counts.
spec fn Job.is_struck_by(self, move: Move) -> Bool {
  @is_peened_by(move) or (move is :strike and @can_strike())
}

pub spec fn Job.is_struck_out_of_turn_by(self, move: Move) -> Bool {
  move is :strike and @is_ready() and not @helper.is_smiths_turn()
}

// Whether the whole bar is as one blow of this force leaves it, on the spot under the hammers.
spec fn Job.is_struck_from(self, before: Job, force: bar.Force) -> Bool {
  @bar.shape.is_struck_from(before.bar, before.at, before.face, force)
}

// Whether the metal that's away from the hammers has stayed put, and all of it if the spot was
// black.
spec fn Job.spares_far_and_cold_metal(self, before: Job) -> Bool {
  @bar.shape.differs_only_near(before.bar.shape, before.at)
    and (before.bar.heat[before.at] > bar.black_heat or @bar.shape == before.bar.shape)
}

// A new swing has its whole beat to go, at the pace of the smith's blows.
spec fn Job.starts_swings_afresh(self, before: Job) -> Bool {
  before.helper.swing() is not none
    or @helper.swing() is none
    or @helper.swing() == Swing { pace: pace_of(@helper.blows), aloft: 0s }
}

// The job as it would be just after this move.
spec fn Job.after_move(self, move: Move) -> Job {
  var job = self
  job.make_move(move)
  job
}

// The job as it will be after this many ticks, if no key is touched.
pub spec fn Job.after_waiting(self, ticks: Int) -> Job {
  if ticks <= 0 { return self }
  var job = @after_waiting(ticks - 1)
  job.advance()
  job
}

// How long it is until the bar is out of the fire, or the job ends.
pub spec fn Job.wait_left(self) -> Duration {
  if @is_running() { min(@fire_left, @order.time_allowed - @clock) } else { 0s }
}

// ---- What a move does ----

spec fn a_move_takes_no_time(before: Job, after: Job) -> Bool {
  after.clock == before.clock and after.bar.heat == before.bar.heat
}

spec fn only_a_blow_moves_metal(before: Job, move: Move, after: Job) -> Bool {
  is_blow = before.is_struck_by(move)
  after.spares_far_and_cold_metal(before)
    and if is_blow and move is :strike { after.is_struck_from(before, hand_force) }
    and if not is_blow { after.bar == before.bar }
}

spec fn the_helper_notices_only_blows_and_waves(before: Job, move: Move, after: Job) -> Bool {
  if before.is_struck_by(move) {
    after.helper.is_blow_after(before.helper, after.clock)
  } else if move is :wave and before.is_running() {
    after.helper.is_wave_after(before.helper)
  } else {
    after.helper == before.helper
  }
}

spec fn no_move_alters_a_swing(before: Job, after: Job) -> Bool {
  after.starts_swings_afresh(before)
    and if before.helper.swing() is some(swing) { after.helper.swing() == swing }
}

// And only a wave calls the helper back.
spec fn no_move_starts_a_swing_while_waved_off(before: Job, move: Move, after: Job) -> Bool {
  (was, now) = (before.helper, after.helper)
  (if was.is_waved_off or move is :wave { now.swing() == was.swing() })
    and if move is not :wave { now.is_waved_off == was.is_waved_off }
}

// That's besides the blows that are struck alone.
spec fn the_smith_gets_one_blow_between_two_of_the_sledges(
  before: Job,
  move: Move,
  after: Job,
) -> Bool {
  is_turn_taken = after.helper.has_smith_struck
  (if before.is_struck_by(move) { not after.can_strike() })
    and if before.helper.has_smith_struck { after.bar == before.bar and is_turn_taken }
    and if after.bar != before.bar and not before.is_alone() { is_turn_taken }
}

// Nothing else is one, and a smith who is alone makes none.
spec fn a_fault_is_a_swings_first_blow_out_of_turn(before: Job, move: Move, after: Job) -> Bool {
  is_out_of_turn = before.is_struck_out_of_turn_by(move)
  is_fault = is_out_of_turn and not before.is_swing_faulted
  after.faults == before.faults + (if is_fault { 1 } else { 0 })
    and after.is_swing_faulted == (before.is_swing_faulted or is_out_of_turn)
    and if before.is_alone() { after.faults == before.faults }
}

// It's down for half a second, in which Space and the peen do nothing. Nothing else keeps it down.
spec fn a_blow_alone_keeps_the_hammer_down(before: Job, move: Move, after: Job) -> Bool {
  is_blow_alone = before.is_struck_by(move) and before.is_alone()
  after.hammer_up_time == (if is_blow_alone { after.clock + 500ms } else { before.hammer_up_time })
    and if move is :strike | :peen(_) and before.clock < before.hammer_up_time { after == before }
}

// Each blow of the peen uses one up, and nothing gives one back. Otherwise its keys do nothing. One
// that the smith is charged for moves as much as Space would.
spec fn each_peen_blow_is_counted_and_goes_where_its_aimed(
  before: Job,
  move: Move,
  after: Job,
) -> Bool {
  (was, shape) = (before.bar.shape, after.bar.shape)
  after.peens_left == before.peens_left - (if before.is_peened_by(move) { 1 } else { 0 })
    and if after.peens_left != before.peens_left {
      move is :peen(aim)
        and shape != was
        and shape.is_peened_from(was, after.at, after.face, aim, before.hand_units())
    } else if move is :peen(_) {
      after == before
    }
}

// That includes a blow out of turn, and nothing that isn't a blow.
spec fn the_screen_is_told_of_each_blow(before: Job, move: Move, after: Job) -> Bool {
  if (move is :strike and before.is_ready()) or before.is_peened_by(move) {
    (after.last_impact is some(:out_of_turn)) == before.is_struck_out_of_turn_by(move)
      and after.last_impact_time == after.clock
  } else {
    after.last_impact == before.last_impact and after.last_impact_time == before.last_impact_time
  }
}

// And no move takes it out early.
spec fn only_reheating_puts_the_bar_in_the_fire(before: Job, move: Move, after: Job) -> Bool {
  is_put_in_fire = move is :reheat and before.is_running() and before.is_on_anvil()
  after.fire_left == if is_put_in_fire { 5s } else { before.fire_left }
}

// Sliding, turning and handing in work whoever's turn it is. No move changes a job that has ended.
spec fn the_other_moves_do_their_own_parts(before: Job, move: Move, after: Job) -> Bool {
  slide = if move is :slide_left { 1 } else if move is :slide_right { -1 } else { 0 }
  if before.is_open() {
    after.at == (before.at + slide).clamp(0, section_count - 1)
      and (after.face != before.face) == (move is :turn)
      and after.is_handed_in == (move is :hand_in and before.is_running())
      and after.order == before.order
  } else {
    after == before
  }
}

// ---- What a tick does ----

spec fn only_a_running_job_takes_a_tick(before: Job, after: Job) -> Bool {
  if before.is_running() { after.clock == before.clock + tick } else { after == before }
}

spec fn time_makes_none_of_the_smiths_moves(before: Job, after: Job) -> Bool {
  after.helper.blows == before.helper.blows
    and after.faults == before.faults
    and after.at == before.at
    and after.face == before.face
    and after.is_handed_in == before.is_handed_in
    and after.order == before.order
    and after.hammer_up_time == before.hammer_up_time
    and after.peens_left == before.peens_left
}

spec fn the_helper_knows_only_the_clock_and_the_fire(before: Job, after: Job) -> Bool {
  if before.is_running() {
    after.helper.is_tick_after(before.helper, after.clock, has_bar: before.is_on_anvil())
  }
}

// Nor does time wave the helper off, or back.
spec fn no_tick_starts_a_swing_while_waved_off(before: Job, after: Job) -> Bool {
  after.helper.is_waved_off == before.helper.is_waved_off
    and if before.is_alone() { after.helper.swing() is none }
}

// Only its landing gives the smith another turn.
spec fn a_swing_keeps_time_with_the_clock(before: Job, after: Job) -> Bool {
  after.starts_swings_afresh(before)
    and if before.is_running()
        and before.helper.swing() is some(swing)
        and swing.aloft + tick < swing.pace.beat {
          after.helper.swing() == Swing { ..swing, aloft: swing.aloft + tick }
            and after.helper.has_smith_struck == before.helper.has_smith_struck
        }
}

spec fn a_swing_keeps_its_fault_until_it_lands(before: Job, after: Job) -> Bool {
  after.is_swing_faulted == (before.is_swing_faulted and after.helper.swing() is not none)
}

// It lands at the end of a swing, and with the force of that swing.
spec fn the_sledge_moves_metal_only_as_it_lands(before: Job, after: Job) -> Bool {
  after.spares_far_and_cold_metal(before)
    and if before.is_running()
        and before.is_on_anvil()
        and before.helper.swing() is some(swing)
        and swing.aloft + tick >= swing.pace.beat {
          after.is_struck_from(before, swing.pace.force)
        } else {
          after.bar.shape == before.bar.shape
        }
}

// It's told the pace that was shown, and of nothing that isn't a landing.
spec fn the_screen_is_told_of_each_landing(before: Job, after: Job) -> Bool {
  if before.is_running() and before.helper.swing() is some(swing) and after.helper.swing() is none {
    is_sledge = after.last_impact is some(:sledge(pace, _)) and pace == swing.pace
    is_bare = after.last_impact is some(:bare_anvil)
    after.last_impact_time == after.clock and if before.is_on_anvil() { is_sledge } else { is_bare }
  } else {
    after.last_impact == before.last_impact and after.last_impact_time == before.last_impact_time
  }
}

spec fn out_of_the_fire_the_bar_only_cools(before: Job, after: Job) -> Bool {
  if before.is_on_anvil() {
    (every at in 0..section_count { after.bar.heat[at] <= before.bar.heat[at] })
      and if before.is_running() {
        after.is_on_anvil() and after.bar.is_cooled_from(before.bar, on_anvil: before.at)
      }
  }
}

// Each tick in the fire is a tick off the wait.
spec fn the_fire_brings_the_bar_to_full_heat(before: Job, after: Job) -> Bool {
  if before.is_running() and not before.is_on_anvil() {
    after.fire_left == before.fire_left - tick
      and after.bar.is_warmed_from(before.bar)
      and if after.is_on_anvil() { after.bar.heat.all(heat => heat == bar.fire_heat) }
  }
}

// ---- What a whole swing does ----

// The faults that these steps cost before the sledge next lands. A step with no move is a tick.
// The game doesn't call this. It's ordinary code only because a spec function can't assume that
// `make_move` returns, and its proof needs that.
pub fn Job.cost_of_swing(self, steps: [Move?]) -> Int {
  // No swing costs more than one.
  claim result <= 1

  var job = self
  for step in steps {
    invariant job.faults == @faults or (job.faults == @faults + 1 and job.is_swing_faulted)

    was_swinging = job.helper.swing() is not none
    if step is some(move) { job.make_move(move) } else { job.advance() }
    if was_swinging and job.helper.swing() is none { break }
  }

  job.faults - @faults
}
