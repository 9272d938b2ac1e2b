// The helper, who swings the sledge on the beats between the smith's blows. This module is only
// told when the smith strikes or waves, and whether the bar is on the anvil. Of those, only the
// blows set the tempo.
import ./tempo { Pace, pace_of }
import ./ticks { tick }

// For the end of a swing the sledge is coming down, and it's too late to get a blow in.
pub const fall_time = 150ms

// The helper won't start a swing once the smith has been still for this many beats.
const patience = 5

// A swing lasts one beat of its pace. `aloft` is how much of that has gone by.
pub data Swing { pace: Pace, aloft: Duration = 0s }

pub fn Swing.time_left(self) -> Duration { @pace.beat - @aloft }

pub type Stance =
  | resting
  | waiting(Duration)  // the time since the sledge landed
  | swinging(Swing)

pub type Helper {
  pub readonly stance: Stance = :resting,
  pub readonly blows: List<Duration> = [],      // when the smith struck, oldest first
  pub readonly has_smith_struck: Bool = false,  // since the sledge last landed
  pub readonly is_waved_off: Bool = false,
}
  // A helper who has been waved off isn't waiting to swing again.
  claim if @is_waved_off { @stance is not :waiting(_) }
  // The smith never waits for a swing that isn't coming.
  claim if @has_smith_struck { @stance is :swinging(_) }
  // No swing and no wait outlasts its beat.
  claim if @stance is :swinging(swing) { 0s <= swing.aloft < swing.pace.beat }
  claim if @stance is :waiting(waited) { 0s <= waited < pace_of(@blows).beat }

pub fn Helper.new() -> Helper { Helper {} }

pub fn Helper.pace(self) -> Pace { pace_of(@blows) }

pub fn Helper.swing(self) -> Swing? {
  claim if result is some(swing) {
    @stance == :swinging(swing)
  } else {
    @stance is not :swinging(_)
  }

  if @stance is :swinging(swing) { swing } else { none }
}

pub fn Helper.is_smith_alone(self) -> Bool {
  claim result == (@is_waved_off and @stance is not :swinging(_))

  @is_waved_off and @stance is :resting
}

pub fn Helper.is_smiths_turn(self) -> Bool {
  // The turn lasts until the smith takes it, or until the last 150 ms of a swing.
  claim result == match @stance {
    :resting | :waiting(_) => true
    :swinging(swing) => not @has_smith_struck and swing.pace.beat - swing.aloft > 150ms
  }

  is_falling = @swing() is some(swing) and swing.time_left() <= fall_time
  not @has_smith_struck and not is_falling
}

// Whether this is the helper `before`, just after hearing a blow.
pub spec fn Helper.is_blow_after(self, before: Helper, now: Duration) -> Bool {
  @blows == before.blows + [now] and @is_waved_off == before.is_waved_off and match before.stance {
    :swinging(_) => @stance == before.stance and @has_smith_struck
    :resting | :waiting(_) if before.is_waved_off => @stance is :resting
    :resting | :waiting(_) =>
      @stance == :swinging(Swing { pace: pace_of(@blows), aloft: 0s }) and @has_smith_struck
  }
}

// Whether this is the helper `before`, just after being waved off or back. A swing that's up goes
// on, and otherwise the helper rests.
pub spec fn Helper.is_wave_after(self, before: Helper) -> Bool {
  @is_waved_off != before.is_waved_off
    and @blows == before.blows
    and @has_smith_struck == before.has_smith_struck
    and if before.stance is :swinging(_) { @stance == before.stance } else { @stance is :resting }
}

// Whether this is the helper `before`, one tick later. A beat after the sledge has landed, the
// helper swings again if the bar is there and the smith has struck within five beats.
pub spec fn Helper.is_tick_after(self, before: Helper, now: Duration, has_bar: Bool) -> Bool {
  pace = pace_of(before.blows)
  is_wanted = has_bar and before.blows.last() is some(last) and now - last < pace.beat * 5
  @blows == before.blows and @is_waved_off == before.is_waved_off and match before.stance {
    :swinging(swing) if swing.aloft + tick < swing.pace.beat => @stance
        == :swinging(Swing { pace: swing.pace, aloft: swing.aloft + tick })
      and @has_smith_struck == before.has_smith_struck
    :swinging(_) if before.is_waved_off => @stance is :resting
    :swinging(_) => @stance == :waiting(0s)
    :waiting(waited) if waited + tick < pace.beat => @stance == :waiting(waited + tick)
    :waiting(_) if is_wanted =>
      @stance == :swinging(Swing { pace, aloft: 0s }) and not @has_smith_struck
    :waiting(_) | :resting => @stance is :resting
  }
}

// Those three leave nothing open, so code that's proved to follow them can't let anything else in.
pub proof fn only_blows_waves_time_and_the_fire_steer_the_helper(
  before: Helper,
  now: Duration,
  has_bar: Bool,
  a: Helper,
  b: Helper,
) {
  claim if a.is_blow_after(before, now) and b.is_blow_after(before, now) { a == b }
  claim if a.is_wave_after(before) and b.is_wave_after(before) { a == b }
  claim if a.is_tick_after(before, now, has_bar) and b.is_tick_after(before, now, has_bar) {
    a == b
  }
}

// The smith strikes. That starts a swing, unless the smith is alone, or the blow is late and one
// has already begun.
pub fn Helper.hear_blow(edit self, now: Duration) {
  proved require @is_smiths_turn()
  claim @is_blow_after(old self, now)
  claim if not (old self).is_smith_alone() {
    @swing() == ((old self).swing() else Swing { pace: pace_of(@blows), aloft: 0s })
  }

  is_alone = @is_smith_alone()
  @blows.push(now)
  if is_alone { return }
  if @stance is not :swinging(_) { @stance = :swinging(Swing { pace: pace_of(@blows) }) }
  @has_smith_struck = true
}

// The smith waves the helper off, or back.
pub fn Helper.see_wave(edit self) {
  claim @is_wave_after(old self)

  if @stance is :waiting(_) { @stance = :resting }
  @is_waved_off = not @is_waved_off
}

// One tick goes by. Returns the pace of the swing that lands in it, if one does.
pub fn Helper.advance(edit self, now: Duration, has_bar: Bool) -> Pace? {
  claim @is_tick_after(old self, now, has_bar)
  claim @has_smith_struck == (old @has_smith_struck and result is none)

  // Only a swing that has been up for its whole beat lands, and nothing hurries or alters one.
  claim match (old self).swing() {
    some(swing) if swing.aloft + tick >= swing.pace.beat =>
      result == swing.pace and @swing() is none
    some(swing) => result is none and @swing() == Swing { ..swing, aloft: swing.aloft + tick }
    none => result is none and (@swing() is none or @swing() == Swing { pace: pace_of(@blows) })
  }

  match @stance {
    :resting => {}
    :waiting(waited) if waited + tick < @pace().beat => @stance = :waiting(waited + tick)
    :waiting(_) if has_bar and @expects_more(now) => @stance = :swinging(Swing { pace: @pace() })
    :waiting(_) => @stance = :resting
    :swinging(swing) if swing.aloft + tick < swing.pace.beat =>
      @stance = :swinging(Swing { ..swing, aloft: swing.aloft + tick })
    :swinging(swing) => {
      @has_smith_struck = false
      @stance = if @is_waved_off { :resting } else { :waiting(0s) }
      return swing.pace
    }
  }

  none
}

fn Helper.expects_more(self, now: Duration) -> Bool {
  @blows.last() is some(last) and now - last < @pace().beat * patience
}
