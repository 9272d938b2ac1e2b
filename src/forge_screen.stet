// The screen on which a job is forged. The hammers stay in the middle, and the bar slides.
import extra/tui { Frame, Style }
import ./bar { Face, Heat, black_heat, degree }
import ./hammers
import ./job { Job, Refusal }
import ./palette { alarm, faint, ink, plain, strong }
import ./picture { Backdrop, Picture, section_columns }

// The first column of the section that's under the hammers.
const middle = 38

const bar_floor = 9
const bar_rows = 7
const anvil_row = 10
const above_row = 13
const beat_row = 20
const advice_row = 22

const warning = "Out of turn!"

const anvil = ["▝▀▀▀▀▀▜██████████▛▀▘", "     ▗▄▟████████▙▄▖"]

const flames = [
  "▲ ▴▲▴ ▲▴ ▴▲ ▲▴▲ ▴ ▲▴ ▲ ▴▲▴ ▲▴ ▴▲ ▲▴▲ ▴▲ ",
  " ▴▲ ▴▲ ▴▲▴ ▲▴ ▴ ▲▴▲ ▴▲▴▲ ▴ ▴▲ ▲▴▲ ▴ ▲▴ ▲",
]

// `refusal` is why a peen key has just done nothing. `skipped` is how much of the job's clock has
// been skipped since the latest blow out of turn.
pub fn draw(
  edit frame: Frame,
  job: Job,
  is_paused: Bool,
  refusal: Refusal? = none,
  skipped: Duration = 0s,
  is_skip_wanted: Bool = false,
) {
  // The header, the beat and the advice are in every frame, even in the fire or a pause.
  claim draw_header(job: job) called and hammers.draw_beat(job: job) called
  claim draw_advice(
    job: job,
    is_paused: is_paused,
    refusal: refusal,
    skipped: skipped,
    is_skip_wanted: is_skip_wanted,
  ) called
  claim Frame.put(text: "Peen blows {job.peens_left}") called

  // The picture under the hammers is of the face that they'll hit, and the lower one of the other.
  claim any Picture.draw_from_side(shown) returned _ {
    shown.is_of(job.order, job.bar.shape, job.face)
  }

  claim any Picture.draw_from_above(shown) returned _ {
    shown.is_of(job.order, job.bar.shape, job.face.turned())
  }

  draw_header(edit frame, job)

  left = middle - job.at * section_columns
  if job.is_in_fire() { draw_fire(edit frame, job, left) } else { draw_anvil(edit frame) }

  draw_tongs(edit frame, left)
  upper = picture_of(job, job.face)
  upper.draw_from_side(edit frame, left, bar_floor, bar_rows)
  upper.draw_gauge(edit frame, left, anvil_row, marked: job.at)

  other = picture_of(job, job.face.turned())
  other.draw_from_above(edit frame, left, above_row)
  other.draw_gauge(edit frame, left, above_row + 6, underlined: job.at)

  if not job.is_in_fire() {
    standing = min(upper.metal[job.at].ceil_div(8), bar_rows)
    backdrop = Backdrop { picture: upper, left, floor: bar_floor, rows: bar_rows }
    hammers.draw(edit frame, backdrop, job, middle, bar_floor - standing)
  }

  // A wide heap or a spark can reach the labels, so they go on top.
  frame.put(1, 2, "Striking the {measure(job.face)}", plain)
  frame.put(1, above_row, "Turn for the {measure(job.face.turned())}", faint)

  hammers.draw_beat(edit frame, job, beat_row)
  frame.put(1, beat_row, "Peen blows {job.peens_left}", plain)
  draw_advice(edit frame, job, is_paused, refusal, skipped, is_skip_wanted)
}

table measure(face: Face) -> Str {
  :flat => "thickness"
  :edge => "width"
}

fn picture_of(job: Job, face: Face) -> Picture {
  var colors = [palette.cold_iron; bar.section_count]
  for at, heat in job.bar.heat { colors[at] = palette.glow(heat) }
  Picture(job.order, job.bar.shape, face, colors)
}

// This rounds up to ten degrees, as a blow rounds up what it moves.
fn degrees_shown(heat: Heat) -> Int {
  claim result % 10 == 0 and heat <= result * degree < heat + 10 * degree

  // Iron that's shown as 600°C or less doesn't move, and any other does.
  claim every force: bar.Force { (bar.flow(force, heat) == 0) == (result <= 600) }

  heat.ceil_div(10 * degree) * 10
}

fn draw_header(edit frame: Frame, job: Job) {
  // The heat is that of the spot which the next blow will hit.
  claim Frame.put(row: 0, text: "Heat {degrees_shown(job.bar.heat[job.at])}°C") called
  claim Frame.put(row: 0, text: "Fit {job.order.fit(job.bar.shape)}%") called
  claim Frame.put(row: 0, text: "Faults {job.faults}") called

  heat = job.bar.heat[job.at]
  frame.put(1, 0, job.order.title, strong)
  frame.put(16, 0, "Fit {job.order.fit(job.bar.shape)}%", plain)
  frame.put(32, 0, "Heat {degrees_shown(heat)}°C", plain)
  frame.put(53, 0, "Faults {job.faults}", plain)
  frame.put(
    70,
    0,
    "Time {minutes(job.time_left())}",
    if job.time_left() <= 15s { alarm } else { plain },
  )
}

pub fn minutes(time: Duration) -> Text {
  seconds = time.round_up(1s).seconds()
  "{seconds / 60}:{(seconds % 60).zero_pad(2)}"
}

fn draw_anvil(edit frame: Frame) {
  for row, line in anvil {
    frame.put(middle - 10, anvil_row + 1 + row, line, ink(:rgb(74, 78, 88)))
  }
}

fn draw_fire(edit frame: Frame, job: Job, left: Int) {
  flicker = job.clock / 150ms
  frame.put(left, anvil_row + 1, flames[flicker % 2], ink(:rgb(255, 170, 40)))
  frame.put(left, anvil_row + 2, flames[(flicker + 1) % 2], ink(:rgb(220, 60, 20)))
}

fn draw_tongs(edit frame: Frame, left: Int) {
  frame.put(left - 12, bar_floor - 1, "━━━━━━━━┳━━━", faint)
  frame.put(left - 12, bar_floor, "━━━━━━━━┻━━━", faint)
}

fn draw_advice(
  edit frame: Frame,
  job: Job,
  is_paused: Bool,
  refusal: Refusal?,
  skipped: Duration,
  is_skip_wanted: Bool,
) {
  // Only a pause hides the warning in the second of play after a blow out of turn.
  claim if not is_paused
      and job.last_out_of_turn_time is some(time)
      and job.clock < time + skipped + 1s {
    Frame.put(text: "Out of turn!") called
  }

  // Only a pause or the fire hides that the piece fits.
  claim if not is_paused
      and job.is_running()
      and job.fire_left == 0s
      and job.order.fit(job.bar.shape) == 100 {
    Frame.put(text: "It fits! Press Enter before another blow spoils it.") called
  }

  spec is_warning_over = job.last_out_of_turn_time is none
    or (job.last_out_of_turn_time is some(time) and job.clock >= time + skipped + 1s)

  // Only those two, a pause or the fire hide why the peen did nothing.
  claim if refusal is some(reason)
      and not is_paused
      and job.fire_left == 0s
      and job.order.fit(job.bar.shape) < 100
      and is_warning_over {
    Frame.put(text: explanation(reason)) called
  }

  // Only a pause or the warning hides that a skip is waiting.
  claim if is_skip_wanted and job.fire_left > 0s and not is_paused and is_warning_over {
    Frame.put(text: "Skipping as soon as the sledge has landed.") called
  }

  is_warned =
    not is_paused and job.last_out_of_turn_time is some(time) and job.clock < time + skipped + 1s
  if is_warned { frame.put(1, advice_row, warning, alarm) }
  (text, style) = advice(job, is_paused, is_warned, refusal, is_skip_wanted)
  frame.put(if is_warned { warning.size + 2 } else { 1 }, advice_row, text, style)
}

// If `is_warned`, this follows the warning on its line.
fn advice(
  job: Job,
  is_paused: Bool,
  is_warned: Bool,
  refusal: Refusal?,
  is_skip_wanted: Bool,
) -> (Text, Style) {
  // The only good news is that it fits.
  claim if result.1 == palette.good { job.order.fit(job.bar.shape) == 100 }

  heat = job.bar.heat[job.at]
  news = if job.clock - job.last_impact_time < 1s { job.last_impact } else { none }
  if is_paused {
    ("Paused. Press P to go on, or Q to quit.", strong)
  } else if job.order.fit(job.bar.shape) == 100 and not job.is_in_fire() {
    ("It fits! Press Enter before another blow spoils it.", palette.good)
  } else if is_warned {
    ("You struck before the sledge had landed.", alarm)
  } else if refusal is some(reason) and not job.is_in_fire() {
    (explanation(reason), strong)
  } else if is_skip_wanted {
    ("Skipping as soon as the sledge has landed.", strong)
  } else if not job.has_begun() {
    ("Slide a + under the hammers. The clock starts at your first blow.", plain)
  } else if news is some(:bare_anvil) {
    ("The sledge rings on the bare anvil.", strong)
  } else if job.is_in_fire() {
    ("In the fire for {job.fire_left.round_up(1s)}. Choose where to strike next.", strong)
  } else if heat <= black_heat {
    ("The iron is black here, and won't move. Press F to reheat it.", alarm)
  } else if heat <= 750 * degree {
    ("The iron is dull, and moves very little. F reheats it.", strong)
  } else if job.helper.is_smith_alone() {
    ("You're working alone. Peen with A toward the tongs, D the tip, or S sideways.", plain)
  } else if job.helper.is_waved_off {
    ("The helper will put the sledge down once it has landed.", plain)
  } else if job.helper.stance is :resting {
    ("The helper is resting, and waits for your blow.", plain)
  } else {
    (job.order.brief, faint)
  }
}

table explanation(refusal: Refusal) -> Str {
  :helper_working => "The peen is for working alone. Once you've struck, W waves the helper off."
  :sledge_up      => "The peen has to wait until the sledge has landed, and you're alone."
  :none_left      => "No peen blows are left. The iron won't take more scars."
  :black          => "The peen can't move black iron. Press F to reheat it."
  :too_thin       => "The peen can't take more from this spot, which is down to 2 units."
  :no_section     => "The peen can't send metal that way. There's no section on that side."
}
