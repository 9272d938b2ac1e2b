// Draws the two hammers, and the track that shows whose beat it is.
import extra/tui { Frame, Style }
import ./helper { Helper, Swing, fall_time }
import ./job { Impact, Job }
import ./palette { alarm, faint, good, ink, plain, strong }
import ./picture { Backdrop }
import ./tempo { Pace, pace_of }

// How long a hammer stays on the bar, and how long its sparks fly.
const contact_time = 120ms
const spark_time = 360ms

const highest_row = 2
const floor_row = 12
const wood = ink(:rgb(150, 105, 62))
const steel = ink(:rgb(190, 196, 208))
const idle_steel = ink(:rgb(100, 104, 114))

const track_column = 23
const track_length = 34

table warning_style(pace: Pace) -> Style {
  :slow   => good
  :steady => strong
  :quick  => alarm
}

// Blows land in the four columns from `column`, and a hammer that's on the bar is in `row`.
pub fn draw(edit frame: Frame, backdrop: Backdrop, job: Job, column: Int, row: Int) {
  age = job.clock - job.last_impact_time
  contact = if age < contact_time { job.last_impact } else { none }
  if age < spark_time and job.last_impact is some(impact) {
    draw_sparks(edit frame, backdrop, impact, age, column, row)
  }

  if contact is some(:sledge(_, _)) and job.helper.swing() is none {
    draw_sledge(edit frame, backdrop, column, row, steel)
  } else if job.helper.swing() is some(swing) {
    draw_swing(edit frame, backdrop, swing, column, row)
  } else if job.helper.is_waved_off {
    draw_sledge(edit frame, backdrop, column + 16, floor_row, idle_steel)
  } else {
    draw_sledge(edit frame, backdrop, column + 12, highest_row + 2, idle_steel)
  }

  if contact is some(:hand(_)) {
    draw_hand_hammer(edit frame, backdrop, column + 1, row, steel)
  } else {
    draw_hand_hammer(
      edit frame,
      backdrop,
      column - 8,
      highest_row + 2,
      if job.can_strike() { steel } else { idle_steel },
    )
  }
}

// The sledge comes over from the helper's side, hangs above the spot, and falls.
fn draw_swing(edit frame: Frame, backdrop: Backdrop, swing: Swing, column: Int, bar_row: Int) {
  left = swing.time_left()
  (aside, row) = if left <= fall_time {
    (0, bar_row - ((bar_row - highest_row) * left.ms()).ceil_div(fall_time.ms()))
  } else {
    lift_time = (swing.pace.beat - fall_time).ms()
    to_go = max(lift_time - 2 * swing.aloft.ms(), 0)
    (12 * to_go / lift_time, highest_row + 2 * to_go / lift_time)
  }

  draw_sledge(edit frame, backdrop, column + aside, row, steel)
  frame.put(column + aside + 6, row - 1, swing.pace.weight, warning_style(swing.pace))
}

fn draw_sledge(edit frame: Frame, backdrop: Backdrop, column: Int, row: Int, head: Style) {
  backdrop.put_over(edit frame, column, row - 1, "▟██▙", head)
  frame.put(column, row, "████", head)
  for offset in 0..18 {
    draw_handle_cell(edit frame, backdrop, column + 4 + offset, row, "▀")
  }
}

fn draw_hand_hammer(edit frame: Frame, backdrop: Backdrop, column: Int, row: Int, head: Style) {
  for offset in 0..8 {
    draw_handle_cell(edit frame, backdrop, column - 8 + offset, row, "━")
  }

  frame.put(column, row, "██", head)
}

// A cell has only two colors, so at the metal's surface a handle fills all that the metal doesn't.
fn draw_handle_cell(edit frame: Frame, backdrop: Backdrop, column: Int, row: Int, glyph: Str) {
  if backdrop.surface_at(column, row) is some(metal) {
    style = Style { color: backdrop.color_at(column, row), background: wood.color }
    frame.put(column, row, metal, style)
  } else {
    backdrop.put_over(edit frame, column, row, glyph, wood)
  }
}

// The more metal a blow moves, the more sparks it throws.
fn draw_sparks(
  edit frame: Frame,
  backdrop: Backdrop,
  impact: Impact,
  age: Duration,
  column: Int,
  row: Int,
) {
  moved = match impact {
    :hand(units) | :sledge(_, units) => units
    :bare_anvil | :out_of_turn => 0
  }

  step = age / 60ms + 1
  (glyph, style) = if step <= 3 { ("*", strong) } else { ("·", ink(:rgb(238, 94, 18))) }
  for spark in 0..moved {
    reach = step * (1 + spark / 2 % 3) + spark / 2
    height = min(step * (1 + spark % 3) / 3, row - 1)
    spark_column = if spark % 2 == 0 { column + 3 + reach } else { column - reach }

    // A cell at the metal's surface has no third color for a spark.
    if backdrop.surface_at(spark_column, row - height) is none {
      backdrop.put_over(edit frame, spark_column, row - height, glyph, style)
    }
  }
}

// Whether this many cells of the track are crossed when this much of a beat has gone by.
spec fn is_share_of_track(cells: Int, gone: Duration, beat: Duration) -> Bool {
  cells * beat.ms() <= track_length * gone.ms() < (cells + 1) * beat.ms()
}

// How many cells the ball is from the smith's end of the track.
fn ball_position(helper: Helper) -> Int {
  claim 0 <= result < track_length

  // It goes out evenly over a swing, and comes back evenly over one beat of the smith's pace.
  claim match helper.stance {
    :swinging(swing) => is_share_of_track(result, swing.aloft, swing.pace.beat)
    :waiting(waited) =>
      is_share_of_track(track_length - 1 - result, waited, pace_of(helper.blows).beat)
    :resting => result == 0
  }

  match helper.stance {
    :swinging(swing) => track_length * swing.aloft.ms() / swing.pace.beat.ms()
    :waiting(waited) => track_length - 1 - track_length * waited.ms() / helper.pace().beat.ms()
    :resting => 0
  }
}

// A resting helper's next swing takes its pace from the blow that wakes them. No blow that follows
// five seconds in the fire can set any pace but the slowest.
fn pace_to_show(job: Job) -> Pace {
  if job.is_in_fire() {
    :slow
  } else if job.helper.stance is :resting {
    pace_of(job.helper.blows + [job.clock])
  } else {
    job.helper.pace()
  }
}

// A ball crosses from one striker to the other in each beat. Below it is the row of paces.
pub fn draw_beat(edit frame: Frame, job: Job, row: Int) {
  // YOU is lit just when a blow would count.
  claim Frame.put(text: " YOU ") called
  claim before Frame.put(_, _, _, text, style) {
    if text == " YOU " {
      if job.can_strike() { style.reverse } else { style == faint }
    }
  }

  claim Frame.put(column: track_column + ball_position(job.helper), row: row, text: "●") called
  claim if job.helper.swing() is some(swing) {
    Frame.put(row: row, text: " SLEDGE: {swing.pace.weight} ") called
  } else {
    Frame.put(row: row, text: " SLEDGE ") called
  }

  claim if job.helper.is_waved_off { Frame.put(text: " WAVED OFF ") called }

  // If a blow would wake the helper, the row picks out the swing that it would start, and no other.
  claim if job.helper.stance is :resting and job.after_move(:strike).helper.swing() is some(swing) {
    every pace: Pace {
      Frame.put(
        text: "{pace.name}, {pace.weight}",
        style: if pace == swing.pace { warning_style(pace) } else { faint },
      ) called
    }
  }

  helper = job.helper
  frame.put(
    track_column - 7,
    row,
    " YOU ",
    if job.can_strike() { Style { ..good, reverse: true } } else { faint },
  )
  frame.put(track_column - 1, row, "┣{"─".repeat(track_length)}┫", faint)

  ball = ball_position(helper)
  sledge_column = track_column + track_length + 2
  if helper.swing() is some(swing) {
    style = warning_style(swing.pace)
    frame.put(track_column, row, "━".repeat(ball), style)
    frame.put(track_column + ball, row, "●", style)
    frame.put(sledge_column, row, " SLEDGE: {swing.pace.weight} ", Style { ..style, reverse: true })
  } else {
    frame.put(track_column + ball, row, "●", plain)
    frame.put(sledge_column, row, " SLEDGE ", faint)
  }

  if helper.is_waved_off {
    frame.put(sledge_column + 8, row + 1, " WAVED OFF ", Style { ..plain, reverse: true })
  }

  shown = pace_to_show(job)
  for pace in Pace.all {
    style = if pace == shown { warning_style(pace) } else { faint }
    frame.put(track_column - 7 + 18 * Int(pace), row + 1, "{pace.name}, {pace.weight}", style)
  }
}
