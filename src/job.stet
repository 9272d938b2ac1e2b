// One order being forged: what the smith can do, and what time does.
import ./bar { Aim, Bar, Face, Section, Units, reheat_time, section_count }
import ./helper { Helper, Swing }
import ./order { Order }
import ./tempo { Pace, hand_force, pace_of }
import ./ticks { tick }

// How long the smith's hammer takes to come up after a blow that's struck alone.
const lift_time = 500ms

// The peen scars the iron, so a job has only this many of its blows.
const peen_blows = 8

// Sliding the bar left brings its tip toward the hammers.
pub type Move = slide_left | slide_right | turn | strike | peen(Aim) | reheat | wave | hand_in

// Why the peen would move no metal.
pub type Refusal = helper_working | sledge_up | none_left | black | too_thin | no_section

// What came of a blow, with the units that it moved.
pub type Impact = hand(Units) | sledge(Pace, Units) | bare_anvil | out_of_turn

pub type Job {
  pub readonly order: Order,
  pub readonly bar: Bar,
  pub readonly helper: Helper,
  pub readonly at: Section = section_count / 2,  // the section under the hammers
  pub readonly face: Face = :flat,
  pub readonly clock: Duration = 0s,
  pub readonly fire_left: Duration = 0s,
  pub readonly faults: Size = 0,                // swings in which there was a blow out of turn
  pub readonly is_swing_faulted: Bool = false,  // whether the one that's under way is among them
  pub readonly is_handed_in: Bool = false,
  pub readonly last_impact: Impact? = none,
  pub readonly last_impact_time: Duration = 0s,
  pub readonly hammer_up_time: Duration = 0s,  // when the smith can next strike
  pub readonly peens_left: Size = peen_blows,
}
  claim @peens_left <= 8
  // The clock stops at the deadline, and not after it.
  claim 0s <= @clock <= @order.time_allowed and @clock.micros() % tick.micros() == 0
  // A bar that's in the fire has long enough left there to come out at full heat.
  claim 0s <= @fire_left <= reheat_time and @fire_left.micros() % tick.micros() == 0
  claim if @fire_left > 0s { @bar.is_hot_within(@fire_left) }
  // No job ends before the smith has struck a blow.
  claim if @helper.blows.is_empty() { not @is_handed_in and @clock == 0s }
  // One swing's fault never excuses a blow in the next.
  claim if @is_swing_faulted { @helper.stance is :swinging(_) }
  // Waiting for the hammer to come up never costs the smith a turn.
  claim if @clock < @hammer_up_time { @helper.stance is :resting }
  // The helper is working when a job begins.
  claim if @helper.blows.is_empty() { not @helper.is_waved_off }

pub fn Job.new(order: Order) -> Job {
  claim result.order == order and result.bar.shape == bar.stock
  claim result.bar.heat.all(heat => heat == bar.fire_heat) and result.fire_left == 0s
  claim result.helper.blows.is_empty() and result.helper.stance is :resting
  claim result.clock == 0s and result.faults == 0 and not result.is_handed_in
  claim not result.helper.is_waved_off and result.hammer_up_time == 0s and result.peens_left == 8

  Job { order, bar: Bar.new(), helper: Helper.new() }
}

// Time stands still until the first blow, so that the smith can study the pattern.
pub fn Job.has_begun(self) -> Bool { not @helper.blows.is_empty() }

pub fn Job.time_left(self) -> Duration { @order.time_allowed - @clock }
pub fn Job.is_over(self) -> Bool { @is_handed_in or @time_left() <= 0s }
pub fn Job.is_in_fire(self) -> Bool { @fire_left > 0s }

// Space and the peen do nothing at all unless the bar is on the anvil and the hammer is up.
pub fn Job.can_swing_hammer(self) -> Bool { not @is_in_fire() and @clock >= @hammer_up_time }

// The claims use these in place of the functions above, so that they notice a slip in those.
pub spec fn Job.is_open(self) -> Bool { not @is_handed_in and @clock < @order.time_allowed }
pub spec fn Job.is_running(self) -> Bool { @is_open() and @helper.blows.size > 0 }
spec fn Job.is_on_anvil(self) -> Bool { @fire_left <= 0s }
spec fn Job.is_alone(self) -> Bool { @helper.is_waved_off and @helper.swing() is none }
spec fn Job.is_ready(self) -> Bool { @is_open() and @is_on_anvil() and @hammer_up_time <= @clock }

pub fn Job.can_strike(self) -> Bool {
  claim result == (@is_ready() and (@is_alone() or @helper.is_smiths_turn()))

  not @is_over() and @can_swing_hammer() and @helper.is_smiths_turn()
}

pub spec fn Job.is_struck_out_of_turn_by(self, move: Move) -> Bool {
  move is :strike and @is_ready() and not @helper.is_smiths_turn()
}

// Whether Space would be a blow out of turn.
pub fn Job.is_out_of_turn(self) -> Bool {
  not @is_over() and @can_swing_hammer() and not @helper.is_smiths_turn()
}

// How many units Space would take from the spot under the hammers.
spec fn Job.hand_units(self) -> Int {
  min(bar.flow(hand_force, @bar.heat[@at]), @bar.shape.heights(@face)[@at] - 2)
}

spec fn Job.can_peen(self, aim: Aim) -> Bool {
  @is_alone() and @peens_left > 0 and @hand_units() > 0 and match aim {
    :toward_tongs => @at > 0
    :toward_tip => @at < section_count - 1
    :sideways => true
  }
}

pub fn Job.peen_refusal(self, aim: Aim) -> Refusal? {
  claim (result is none) == @can_peen(aim)

  // The reason that's given is true.
  claim match result {
    some(:helper_working) => not @helper.is_waved_off
    some(:sledge_up) => @helper.is_waved_off and @helper.swing() is not none
    some(:none_left) => @peens_left == 0
    some(:black) => @bar.heat[@at] <= 600 * bar.degree
    some(:too_thin) => @bar.shape.heights(@face)[@at] == 2
    some(:no_section) =>
      (aim is :toward_tongs and @at == 0) or (aim is :toward_tip and @at == section_count - 1)
    none => true
  }

  if not @helper.is_waved_off { return :helper_working }
  if not @helper.is_smith_alone() { return :sledge_up }
  if @peens_left == 0 { return :none_left }
  if @bar.heat[@at] <= bar.black_heat { return :black }
  if @bar.shape.heights(@face)[@at] <= bar.thinnest { return :too_thin }
  if aim.is_off_the_bar(@at) { :no_section } else { none }
}

// Whether the whole bar is as one blow of this force leaves it, on the spot under the hammers.
spec fn Job.is_struck_from(self, before: Job, force: bar.Force) -> Bool {
  @bar.shape.is_struck_from(before.bar, before.at, before.face, force)
}

// Whether the metal that's away from the hammers has stayed put, and all of it if the spot was
// black.
spec fn Job.spares_far_and_cold_metal(self, before: Job) -> Bool {
  @bar.shape.differs_only_near(before.bar.shape, before.at)
    and (before.bar.heat[before.at] > bar.black_heat or @bar.shape == before.bar.shape)
}

// A new swing has its whole beat to go, at the pace of the smith's blows.
spec fn Job.starts_swings_afresh(self, before: Job) -> Bool {
  before.helper.swing() is not none
    or @helper.swing() is none
    or @helper.swing() == Swing { pace: pace_of(@helper.blows), aloft: 0s }
}

pub fn Job.make_move(edit self, move: Move) {
  spec before = old self
  claim @bar.heat == before.bar.heat and @clock == before.clock
  claim @spares_far_and_cold_metal(before)

  // A blow that counts is all that moves metal. The helper notices only that, and a wave.
  spec is_peened = move is :peen(aim) and before.is_ready() and before.can_peen(aim)
  spec is_blow = is_peened or (move is :strike and before.can_strike())
  claim if is_blow and move is :strike { @is_struck_from(before, hand_force) }
  claim if is_blow {
    @helper.is_blow_after(before.helper, @clock) and not @can_strike()
  } else if move is :wave and before.is_running() {
    @bar == before.bar and @helper.is_wave_after(before.helper)
  } else {
    @bar == before.bar and @helper == before.helper
  }

  // Each blow of the peen uses one up, and nothing gives one back. Otherwise its keys do nothing.
  claim @peens_left == before.peens_left - if is_peened { 1 } else { 0 }
  claim if move is :peen(_) and @peens_left == before.peens_left { self == before }

  // One that the smith is charged for moves as much as Space would, all to where it was aimed.
  claim if @peens_left != before.peens_left {
    move is :peen(aim)
      and @bar.shape != before.bar.shape
      and @bar.shape.is_peened_from(before.bar.shape, @at, @face, aim, before.hand_units())
  }

  // No swing starts while the helper is waved off, and only a wave calls the helper back.
  claim if before.helper.is_waved_off or move is :wave { @helper.swing() == before.helper.swing() }
  claim if move is not :wave { @helper.is_waved_off == before.helper.is_waved_off }

  // A blow that's struck alone keeps the hammer down for half a second, and nothing else does.
  claim @hammer_up_time
    == if is_blow and before.is_alone() { @clock + 500ms } else { before.hammer_up_time }
  claim if move is :strike | :peen(_) and before.clock < before.hammer_up_time { self == before }
  claim if before.is_alone() { @faults == before.faults }

  // Nothing that the smith does alters a swing that's being shown.
  claim if before.helper.swing() is some(swing) { @helper.swing() == swing }
  claim @starts_swings_afresh(before)

  // Besides those struck alone, the smith gets one blow between two of the sledge's.
  claim if before.helper.has_smith_struck { @bar == before.bar and @helper.has_smith_struck }
  claim if @bar != before.bar and not before.is_alone() { @helper.has_smith_struck }

  // A fault is a swing's first blow on the anvil that's out of turn, and nothing else is.
  spec is_swung = move is :strike and before.is_ready()
  spec is_out_of_turn = before.is_struck_out_of_turn_by(move)
  claim @faults
    == before.faults + if is_out_of_turn and not before.is_swing_faulted { 1 } else { 0 }
  claim @is_swing_faulted == (before.is_swing_faulted or is_out_of_turn)
  claim if is_swung or is_peened {
    (@last_impact is some(:out_of_turn)) == is_out_of_turn and @last_impact_time == @clock
  } else {
    @last_impact == before.last_impact and @last_impact_time == before.last_impact_time
  }

  // The bar goes to the fire only when the smith puts it there, and nothing takes it out early.
  spec is_put_in_fire = move is :reheat and before.is_running() and before.is_on_anvil()
  claim @fire_left == if is_put_in_fire { 5s } else { before.fire_left }

  // Each of the other moves does its own part, whoever's turn it is.
  spec slide = if move is :slide_left { 1 } else if move is :slide_right { -1 } else { 0 }
  claim if before.is_open() {
    @at == (before.at + slide).clamp(0, section_count - 1)
      and (@face != before.face) == (move is :turn)
      and @is_handed_in == (move is :hand_in and before.is_running())
      and @order == before.order
  } else {
    self == before
  }

  if @is_over() { return }
  match move {
    :slide_left => if @at < section_count - 1 { @at += 1 }
    :slide_right => if @at > 0 { @at -= 1 }
    :turn => @face = @face.turned()
    :strike => if @can_swing_hammer() { @strike() }
    :peen(aim) => if @can_swing_hammer() and @peen_refusal(aim) is none { @peen(aim) }
    :reheat => if @has_begun() and not @is_in_fire() { @fire_left = reheat_time }
    :wave => if @has_begun() { @helper.see_wave() }
    :hand_in => if @has_begun() { @is_handed_in = true }
  }
}

fn Job.strike(edit self) {
  proved require @can_swing_hammer()

  if @helper.is_smiths_turn() {
    moved = @bar.strike(@at, @face, hand_force)
    @count_blow(moved)
  } else {
    if not @is_swing_faulted { @faults += 1 }
    @is_swing_faulted = true
    @record(:out_of_turn)
  }
}

fn Job.peen(edit self, aim: Aim) {
  proved require @can_swing_hammer() and @can_peen(aim)

  moved = @bar.peen(@at, @face, hand_force, aim)
  @peens_left -= 1
  @count_blow(moved)
}

fn Job.count_blow(edit self, moved: Units) {
  proved require @can_swing_hammer() and @helper.is_smiths_turn()

  if @helper.is_smith_alone() { @hammer_up_time = @clock + lift_time }
  @helper.hear_blow(@clock)
  @record(:hand(moved))
}

// One tick goes by.
pub fn Job.advance(edit self) {
  spec before = old self
  spec is_running = before.is_running()
  claim if is_running { @clock == before.clock + tick } else { self == before }

  // Time makes none of the smith's moves.
  claim @helper.blows == before.helper.blows and @faults == before.faults
  claim @at == before.at and @face == before.face
  claim @is_handed_in == before.is_handed_in and @order == before.order
  claim @hammer_up_time == before.hammer_up_time and @peens_left == before.peens_left

  // A helper who has been waved off stays so, and starts no swing.
  claim @helper.is_waved_off == before.helper.is_waved_off
  claim if before.is_alone() { @helper.swing() is none }

  // The helper knows nothing of the job but its clock, and whether the bar is in the fire.
  claim if is_running {
    @helper.is_tick_after(before.helper, @clock, has_bar: before.is_on_anvil())
  }

  // A swing keeps time with the clock, and only its landing gives the smith another turn.
  claim @starts_swings_afresh(before)
  claim if is_running
      and before.helper.swing() is some(swing)
      and swing.aloft + tick < swing.pace.beat {
    @helper.swing() == Swing { ..swing, aloft: swing.aloft + tick }
      and @helper.has_smith_struck == before.helper.has_smith_struck
  }

  // A swing keeps its fault until it lands.
  claim @is_swing_faulted == (before.is_swing_faulted and @helper.swing() is not none)

  // Only the fire heats the bar.
  claim if before.is_on_anvil() {
    every at in 0..section_count { @bar.heat[at] <= before.bar.heat[at] }
  }

  claim if is_running and before.is_on_anvil() {
    @is_on_anvil() and @bar.is_cooled_from(before.bar, on_anvil: before.at)
  }

  // Each tick in the fire is a tick off the clock, and the bar comes out as hot as the fire.
  claim if is_running and not before.is_on_anvil() {
    @fire_left == before.fire_left - tick
      and @bar.is_warmed_from(before.bar)
      and (not @is_on_anvil() or @bar.heat.all(heat => heat == bar.fire_heat))
  }

  // The sledge moves metal only at the end of a swing, and with the force of that swing.
  claim if is_running
      and before.is_on_anvil()
      and before.helper.swing() is some(swing)
      and swing.aloft + tick >= swing.pace.beat {
    @is_struck_from(before, swing.pace.force)
  } else {
    @bar.shape == before.bar.shape
  }

  claim @spares_far_and_cold_metal(before)

  // The screen is told of each landing, with the pace that was shown, and of nothing else.
  claim if is_running and before.helper.swing() is some(swing) and @helper.swing() is none {
    is_sledge = @last_impact is some(:sledge(pace, _)) and pace == swing.pace
    is_right = if before.is_on_anvil() { is_sledge } else { @last_impact is some(:bare_anvil) }
    is_right and @last_impact_time == @clock
  } else {
    @last_impact == before.last_impact and @last_impact_time == before.last_impact_time
  }

  if not @has_begun() or @is_over() { return }
  @clock += tick
  if @helper.advance(@clock, has_bar: not @is_in_fire()) is some(pace) {
    @is_swing_faulted = false
    @land_sledge(pace)
  }

  if @is_in_fire() {
    @bar.warm()
    @fire_left -= tick
  } else {
    @bar.cool(@at)
  }
}

// The job as it will be after this many ticks, if no key is touched.
pub spec fn Job.after_waiting(self, ticks: Int) -> Job {
  if ticks <= 0 { return self }
  var job = @after_waiting(ticks - 1)
  job.advance()
  job
}

// How long it is until the bar is out of the fire, or the job ends.
pub spec fn Job.wait_left(self) -> Duration {
  if @is_running() { min(@fire_left, @order.time_allowed - @clock) } else { 0s }
}

// The rest of the bar's time in the fire goes by.
pub fn Job.wait_out_fire(edit self) {
  spec before = old self
  claim self == before.after_waiting(before.fire_left / tick)

  // It costs just the time that was left, and the bar comes out as hot as the fire.
  claim @clock == before.clock + before.wait_left()
  claim if @is_running() and not before.is_on_anvil() {
    @is_on_anvil() and @bar.heat.all(heat => heat == bar.fire_heat)
  }

  claim if before.is_on_anvil() { self == before }

  // It's never a blow or a fault, and the bar lies as it was left.
  claim @bar.shape == before.bar.shape and @at == before.at and @face == before.face
  claim @helper.blows == before.helper.blows and @peens_left == before.peens_left
  claim @faults == before.faults

  ticks = @fire_left / tick
  for done in 0..ticks {
    invariant @clock == before.clock + min(tick * done, before.wait_left())
    invariant @clock + @fire_left == before.clock + before.fire_left
    invariant if done > 0 and @is_on_anvil() { @bar.heat.all(heat => heat == bar.fire_heat) }

    @advance()
  }
}

fn Job.land_sledge(edit self, pace: Pace) {
  if @is_in_fire() { return @record(:bare_anvil) }
  moved = @bar.strike(@at, @face, pace.force)
  @record(:sledge(pace, moved))
}

fn Job.record(edit self, impact: Impact) {
  @last_impact = impact
  @last_impact_time = @clock
}

// The faults that these steps cost before the sledge next lands. A step with no move is a tick.
// The game doesn't call this. It's here for its claim, which is about a whole swing and not one
// move.
pub fn Job.cost_of_swing(self, steps: [Move?]) -> Int {
  claim result <= 1

  var job = self
  for step in steps {
    invariant job.faults == @faults or (job.faults == @faults + 1 and job.is_swing_faulted)

    was_swinging = job.helper.swing() is not none
    if step is some(move) { job.make_move(move) } else { job.advance() }
    if was_swinging and job.helper.swing() is none { break }
  }

  job.faults - @faults
}
