// One order being forged: what the smith can do, and what time does. The rules that its claims
// name are in job_rules.stet.
part job_rules

import ./bar { Aim, Bar, Face, Section, Units, reheat_time, section_count }
import ./helper { Helper, Swing }
import ./order { Order }
import ./tempo { Pace, hand_force, pace_of }
import ./ticks { tick }

// How long the smith's hammer takes to come up after a blow that's struck alone.
const hammer_down_time = 500ms

// The peen scars the iron, so a job has only this many of its blows.
const peen_blows = 8

// Sliding the bar left brings its tip toward the hammers.
pub type Move = slide_left | slide_right | turn | strike | peen(Aim) | reheat | wave | hand_in

// Why the peen would move no metal.
pub type Refusal = helper_working | sledge_up | none_left | black | too_thin | no_section

// What came of a blow, with the units that it moved.
pub type Impact = hand(Units) | sledge(Pace, Units) | bare_anvil | out_of_turn

pub type Job {
  pub readonly order: Order,
  pub readonly bar: Bar,
  pub readonly helper: Helper,
  pub readonly at: Section = section_count / 2,  // the section under the hammers
  pub readonly face: Face = :flat,
  pub readonly clock: Duration = 0s,
  pub readonly fire_left: Duration = 0s,
  pub readonly faults: Size = 0,                // swings in which there was a blow out of turn
  pub readonly is_swing_faulted: Bool = false,  // whether the one that's under way is among them
  pub readonly is_handed_in: Bool = false,
  pub readonly last_impact: Impact? = none,
  pub readonly last_impact_time: Duration = 0s,
  pub readonly hammer_up_time: Duration = 0s,  // when the smith can next strike
  pub readonly peens_left: Size = peen_blows,
}
  claim @peens_left <= 8
  // The clock stops at the deadline, and not after it.
  claim 0s <= @clock <= @order.time_allowed and @clock.micros() % tick.micros() == 0
  // A bar that's in the fire has long enough left there to come out at full heat.
  claim 0s <= @fire_left <= reheat_time and @fire_left.micros() % tick.micros() == 0
  claim if @fire_left > 0s { @bar.is_hot_within(@fire_left) }
  // No job ends before the smith has struck a blow.
  claim if @helper.blows.is_empty() { not @is_handed_in and @clock == 0s }
  // One swing's fault never excuses a blow in the next.
  claim if @is_swing_faulted { @helper.stance is :swinging(_) }
  // Waiting for the hammer to come up never costs the smith a turn.
  claim if @clock < @hammer_up_time { @helper.stance is :resting }
  // The helper is working when a job begins.
  claim if @helper.blows.is_empty() { not @helper.is_waved_off }

pub fn Job.new(order: Order) -> Job {
  claim result.order == order and result.bar.shape == bar.stock
  claim result.bar.heat.all(heat => heat == bar.fire_heat) and result.fire_left == 0s
  claim result.helper.blows.is_empty() and result.helper.stance is :resting
  claim result.clock == 0s and result.faults == 0 and not result.is_handed_in
  claim not result.helper.is_waved_off and result.hammer_up_time == 0s and result.peens_left == 8

  Job { order, bar: Bar.new(), helper: Helper.new() }
}

// Time stands still until the first blow, so that the smith can study the pattern.
pub fn Job.has_begun(self) -> Bool { not @helper.blows.is_empty() }

pub fn Job.time_left(self) -> Duration { @order.time_allowed - @clock }
pub fn Job.is_over(self) -> Bool { @is_handed_in or @time_left() <= 0s }
pub fn Job.is_in_fire(self) -> Bool { @fire_left > 0s }

// Space and the peen do nothing at all unless the bar is on the anvil and the hammer is up.
pub fn Job.can_swing_hammer(self) -> Bool { not @is_in_fire() and @clock >= @hammer_up_time }

pub fn Job.can_strike(self) -> Bool {
  claim result == (@is_ready() and (@is_alone() or @helper.is_smiths_turn()))

  not @is_over() and @can_swing_hammer() and @helper.is_smiths_turn()
}

// Whether Space would be a blow out of turn.
pub fn Job.is_out_of_turn(self) -> Bool {
  not @is_over() and @can_swing_hammer() and not @helper.is_smiths_turn()
}

// The pace that the player is told to expect. A resting helper's next swing takes its pace from the
// blow that wakes them. No blow that follows five seconds in the fire can set any but the slowest.
pub fn Job.next_pace(self) -> Pace {
  // If a blow would wake the helper, this is the pace of the swing that it would start.
  claim if @helper.stance is :resting and @after_move(:strike).helper.swing() is some(swing) {
    result == swing.pace
  }

  if @is_in_fire() {
    :slow
  } else if @helper.stance is :resting {
    pace_of(@helper.blows + [@clock])
  } else {
    @helper.pace()
  }
}

pub fn Job.peen_refusal(self, aim: Aim) -> Refusal? {
  claim (result is none) == @can_peen(aim)

  // The reason that's given is true.
  claim match result {
    some(:helper_working) => not @helper.is_waved_off
    some(:sledge_up) => @helper.is_waved_off and @helper.swing() is not none
    some(:none_left) => @peens_left == 0
    some(:black) => @bar.heat[@at] <= 600 * bar.degree
    some(:too_thin) => @bar.shape.heights(@face)[@at] == 2
    some(:no_section) =>
      (aim is :toward_tongs and @at == 0) or (aim is :toward_tip and @at == section_count - 1)
    none => true
  }

  if not @helper.is_waved_off { return :helper_working }
  if not @helper.is_smith_alone() { return :sledge_up }
  if @peens_left == 0 { return :none_left }
  if @bar.heat[@at] <= bar.black_heat { return :black }
  if @bar.shape.heights(@face)[@at] <= bar.thinnest { return :too_thin }
  if aim.is_off_the_bar(@at) { :no_section } else { none }
}

pub fn Job.make_move(edit self, move: Move) {
  claim a_move_takes_no_time(old self, self)
  claim only_a_blow_moves_metal(old self, move, self)
  claim the_helper_notices_only_blows_and_waves(old self, move, self)
  claim no_move_alters_a_swing(old self, self)
  claim no_move_starts_a_swing_while_waved_off(old self, move, self)
  claim the_smith_gets_one_blow_between_two_of_the_sledges(old self, move, self)
  claim a_fault_is_a_swings_first_blow_out_of_turn(old self, move, self)
  claim a_blow_alone_keeps_the_hammer_down(old self, move, self)
  claim each_peen_blow_is_counted_and_goes_where_its_aimed(old self, move, self)
  claim the_screen_is_told_of_each_blow(old self, move, self)
  claim only_reheating_puts_the_bar_in_the_fire(old self, move, self)
  claim the_other_moves_do_their_own_parts(old self, move, self)

  if @is_over() { return }
  match move {
    :slide_left => if @at < section_count - 1 { @at += 1 }
    :slide_right => if @at > 0 { @at -= 1 }
    :turn => @face = @face.turned()
    :strike => if @can_swing_hammer() { @strike() }
    :peen(aim) => if @can_swing_hammer() and @peen_refusal(aim) is none { @peen(aim) }
    :reheat => if @has_begun() and not @is_in_fire() { @fire_left = reheat_time }
    :wave => if @has_begun() { @helper.see_wave() }
    :hand_in => if @has_begun() { @is_handed_in = true }
  }
}

fn Job.strike(edit self) {
  proved require @can_swing_hammer()

  if @helper.is_smiths_turn() {
    moved = @bar.strike(@at, @face, hand_force)
    @count_blow(moved)
  } else {
    if not @is_swing_faulted { @faults += 1 }
    @is_swing_faulted = true
    @record(:out_of_turn)
  }
}

fn Job.peen(edit self, aim: Aim) {
  proved require @can_swing_hammer() and @can_peen(aim)

  moved = @bar.peen(@at, @face, hand_force, aim)
  @peens_left -= 1
  @count_blow(moved)
}

fn Job.count_blow(edit self, moved: Units) {
  proved require @can_swing_hammer() and @helper.is_smiths_turn()

  if @helper.is_smith_alone() { @hammer_up_time = @clock + hammer_down_time }
  @helper.hear_blow(@clock)
  @record(:hand(moved))
}

// One tick goes by.
pub fn Job.advance(edit self) {
  claim only_a_running_job_takes_a_tick(old self, self)
  claim time_makes_none_of_the_smiths_moves(old self, self)
  claim the_helper_knows_only_the_clock_and_the_fire(old self, self)
  claim no_tick_starts_a_swing_while_waved_off(old self, self)
  claim a_swing_keeps_time_with_the_clock(old self, self)
  claim a_swing_keeps_its_fault_until_it_lands(old self, self)
  claim the_sledge_moves_metal_only_as_it_lands(old self, self)
  claim the_screen_is_told_of_each_landing(old self, self)
  claim out_of_the_fire_the_bar_only_cools(old self, self)
  claim the_fire_brings_the_bar_to_full_heat(old self, self)

  if not @has_begun() or @is_over() { return }
  @clock += tick
  if @helper.advance(@clock, has_bar: not @is_in_fire()) is some(pace) {
    @is_swing_faulted = false
    @land_sledge(pace)
  }

  if @is_in_fire() {
    @bar.warm()
    @fire_left -= tick
  } else {
    @bar.cool(@at)
  }
}

// The rest of the bar's time in the fire goes by.
pub fn Job.wait_out_fire(edit self) {
  spec before = old self
  claim self == before.after_waiting(before.fire_left / tick)

  // It costs just the time that was left, and the bar comes out as hot as the fire.
  claim @clock == before.clock + before.wait_left()
  claim if @is_running() and not before.is_on_anvil() {
    @is_on_anvil() and @bar.heat.all(heat => heat == bar.fire_heat)
  }

  claim if before.is_on_anvil() { self == before }

  // It's never a blow or a fault, and the bar lies as it was left.
  claim @bar.shape == before.bar.shape and @at == before.at and @face == before.face
  claim @helper.blows == before.helper.blows and @peens_left == before.peens_left
  claim @faults == before.faults

  ticks = @fire_left / tick
  for done in 0..ticks {
    invariant @clock == before.clock + min(tick * done, before.wait_left())
    invariant @clock + @fire_left == before.clock + before.fire_left
    invariant if done > 0 and @is_on_anvil() { @bar.heat.all(heat => heat == bar.fire_heat) }

    @advance()
  }
}

fn Job.land_sledge(edit self, pace: Pace) {
  if @is_in_fire() { return @record(:bare_anvil) }
  moved = @bar.strike(@at, @face, pace.force)
  @record(:sledge(pace, moved))
}

fn Job.record(edit self, impact: Impact) {
  @last_impact = impact
  @last_impact_time = @clock
}
