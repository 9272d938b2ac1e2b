// Draws the two hammers, and their sparks.
import extra/tui { Frame, Style }
import ./helper { Swing, fall_time }
import ./job { Impact, Job }
import ./palette { ink, pace_style, strong }
import ./picture { Backdrop }

// How long a hammer stays on the bar, and how long its sparks fly.
const contact_time = 120ms
const spark_time = 360ms

const highest_row = 2
const floor_row = 12
const wood = ink(:rgb(150, 105, 62))
const steel = ink(:rgb(190, 196, 208))
const idle_steel = ink(:rgb(100, 104, 114))

// Blows land in the four columns from `column`, and a hammer that's on the bar is in `row`.
pub fn draw(edit frame: Frame, backdrop: Backdrop, job: Job, column: Int, row: Int) {
  age = job.clock - job.last_impact_time
  contact = if age < contact_time { job.last_impact } else { none }
  if age < spark_time and job.last_impact is some(impact) {
    draw_sparks(edit frame, backdrop, impact, age, column, row)
  }

  if contact is some(:sledge(_, _)) and job.helper.swing() is none {
    draw_sledge(edit frame, backdrop, column, row, steel)
  } else if job.helper.swing() is some(swing) {
    draw_swing(edit frame, backdrop, swing, column, row)
  } else if job.helper.is_waved_off {
    draw_sledge(edit frame, backdrop, column + 16, floor_row, idle_steel)
  } else {
    draw_sledge(edit frame, backdrop, column + 12, highest_row + 2, idle_steel)
  }

  if contact is some(:hand(_)) {
    draw_hand_hammer(edit frame, backdrop, column + 1, row, steel)
  } else {
    draw_hand_hammer(
      edit frame,
      backdrop,
      column - 8,
      highest_row + 2,
      if job.can_strike() { steel } else { idle_steel },
    )
  }
}

// The sledge comes over from the helper's side, hangs above the spot, and falls.
fn draw_swing(edit frame: Frame, backdrop: Backdrop, swing: Swing, column: Int, bar_row: Int) {
  left = swing.time_left()
  (aside, row) = if left <= fall_time {
    (0, bar_row - ((bar_row - highest_row) * left.ms()).ceil_div(fall_time.ms()))
  } else {
    backswing_ms = (swing.pace.beat - fall_time).ms()
    to_go = max(backswing_ms - 2 * swing.aloft.ms(), 0)
    (12 * to_go / backswing_ms, highest_row + 2 * to_go / backswing_ms)
  }

  draw_sledge(edit frame, backdrop, column + aside, row, steel)
  frame.put(column + aside + 6, row - 1, swing.pace.weight, pace_style(swing.pace))
}

fn draw_sledge(edit frame: Frame, backdrop: Backdrop, column: Int, row: Int, head: Style) {
  backdrop.put_over(edit frame, column, row - 1, "▟██▙", head)
  frame.put(column, row, "████", head)
  for offset in 0..18 {
    draw_handle_cell(edit frame, backdrop, column + 4 + offset, row, "▀")
  }
}

fn draw_hand_hammer(edit frame: Frame, backdrop: Backdrop, column: Int, row: Int, head: Style) {
  for offset in 0..8 {
    draw_handle_cell(edit frame, backdrop, column - 8 + offset, row, "━")
  }

  frame.put(column, row, "██", head)
}

// A cell has only two colors, so at the metal's surface a handle fills all that the metal doesn't.
fn draw_handle_cell(edit frame: Frame, backdrop: Backdrop, column: Int, row: Int, glyph: Str) {
  if backdrop.surface_at(column, row) is some(metal) {
    style = Style { color: backdrop.color_at(column, row), background: wood.color }
    frame.put(column, row, metal, style)
  } else {
    backdrop.put_over(edit frame, column, row, glyph, wood)
  }
}

// The more metal a blow moves, the more sparks it throws.
fn draw_sparks(
  edit frame: Frame,
  backdrop: Backdrop,
  impact: Impact,
  age: Duration,
  column: Int,
  row: Int,
) {
  moved = match impact {
    :hand(units) | :sledge(_, units) => units
    :bare_anvil | :out_of_turn => 0
  }

  step = age / 60ms + 1
  (glyph, style) = if step <= 3 { ("*", strong) } else { ("·", ink(:rgb(238, 94, 18))) }
  for spark in 0..moved {
    reach = step * (1 + spark / 2 % 3) + spark / 2
    height = min(step * (1 + spark % 3) / 3, row - 1)
    spark_column = if spark % 2 == 0 { column + 3 + reach } else { column - reach }

    // A cell at the metal's surface has no third color for a spark.
    if backdrop.surface_at(spark_column, row - height) is none {
      backdrop.put_over(edit frame, spark_column, row - height, glyph, style)
    }
  }
}
