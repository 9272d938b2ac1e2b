// The screen on which a job is forged. The hammers stay in the middle, and the bar slides.
import extra/tui { Frame, Style }
import ./advice { Advice, Tone, warning }
import ./bar { Face, Heat, degree }
import ./beat
import ./hammers
import ./job { Job }
import ./palette { alarm, faint, ink, plain, strong }
import ./picture { Backdrop, Picture, section_columns }

// The first column of the section that's under the hammers.
const middle = 38

const bar_floor = 9
const bar_rows = 7
const anvil_row = 10
const above_row = 13
const beat_row = 20
const advice_row = 22

const anvil = ["▝▀▀▀▀▀▜██████████▛▀▘", "     ▗▄▟████████▙▄▖"]

const flames = [
  "▲ ▴▲▴ ▲▴ ▴▲ ▲▴▲ ▴ ▲▴ ▲ ▴▲▴ ▲▴ ▴▲ ▲▴▲ ▴▲ ",
  " ▴▲ ▴▲ ▴▲▴ ▲▴ ▴ ▲▴▲ ▴▲▴▲ ▴ ▴▲ ▲▴▲ ▴ ▲▴ ▲",
]

pub fn draw(edit frame: Frame, job: Job, advice: Advice) {
  // The header, the beat and the advice are in every frame, even in the fire or a pause.
  claim draw_header(job: job) called and beat.draw(job: job) called
  claim draw_advice(advice: advice) called

  // The picture under the hammers is of the face that they'll hit, and the lower one of the other.
  claim any Picture.draw_from_side(shown) returned _ {
    shown.is_of(job.order, job.bar.shape, job.face)
  }

  claim any Picture.draw_from_above(shown) returned _ {
    shown.is_of(job.order, job.bar.shape, job.face.turned())
  }

  draw_header(edit frame, job)

  left = middle - job.at * section_columns
  if job.is_in_fire() { draw_fire(edit frame, job, left) } else { draw_anvil(edit frame) }

  draw_tongs(edit frame, left)
  upper = picture_of(job, job.face)
  upper.draw_from_side(edit frame, left, bar_floor, bar_rows)
  upper.draw_gauge(edit frame, left, anvil_row, marked: job.at)

  other = picture_of(job, job.face.turned())
  other.draw_from_above(edit frame, left, above_row)
  other.draw_gauge(edit frame, left, above_row + 6, underlined: job.at)

  if not job.is_in_fire() {
    standing = min(upper.metal[job.at].ceil_div(8), bar_rows)
    backdrop = Backdrop { picture: upper, left, floor: bar_floor, rows: bar_rows }
    hammers.draw(edit frame, backdrop, job, middle, bar_floor - standing)
  }

  // A wide heap or a spark can reach the labels, so they go on top.
  frame.put(1, 2, "Striking the {measure(job.face)}", plain)
  frame.put(1, above_row, "Turn for the {measure(job.face.turned())}", faint)

  beat.draw(edit frame, job, beat_row)
  draw_advice(edit frame, advice)
}

table measure(face: Face) -> Str {
  :flat => "thickness"
  :edge => "width"
}

fn picture_of(job: Job, face: Face) -> Picture {
  var colors = [palette.cold_iron; bar.section_count]
  for at, heat in job.bar.heat { colors[at] = palette.glow(heat) }
  Picture(job.order, job.bar.shape, face, colors)
}

// This rounds up to ten degrees, as a blow rounds up what it moves.
fn degrees_shown(heat: Heat) -> Int {
  claim result % 10 == 0 and heat <= result * degree < heat + 10 * degree

  // Iron that's shown as 600°C or less doesn't move, and any other does.
  claim every force: bar.Force { (bar.flow(force, heat) == 0) == (result <= 600) }

  heat.ceil_div(10 * degree) * 10
}

fn draw_header(edit frame: Frame, job: Job) {
  // The heat is that of the spot which the next blow will hit.
  claim Frame.put(row: 0, text: "Heat {degrees_shown(job.bar.heat[job.at])}°C") called
  claim Frame.put(row: 0, text: "Fit {job.order.fit(job.bar.shape)}%") called
  claim Frame.put(row: 0, text: "Faults {job.faults}") called

  heat = job.bar.heat[job.at]
  frame.put(1, 0, job.order.title, strong)
  frame.put(16, 0, "Fit {job.order.fit(job.bar.shape)}%", plain)
  frame.put(32, 0, "Heat {degrees_shown(heat)}°C", plain)
  frame.put(53, 0, "Faults {job.faults}", plain)
  frame.put(
    70,
    0,
    "Time {minutes(job.time_left())}",
    if job.time_left() <= 15s { alarm } else { plain },
  )
}

pub fn minutes(time: Duration) -> Text {
  seconds = time.round_up(1s).seconds()
  "{seconds / 60}:{(seconds % 60).zero_pad(2)}"
}

fn draw_anvil(edit frame: Frame) {
  for row, line in anvil {
    frame.put(middle - 10, anvil_row + 1 + row, line, ink(:rgb(74, 78, 88)))
  }
}

fn draw_fire(edit frame: Frame, job: Job, left: Int) {
  flicker = job.clock / 150ms
  frame.put(left, anvil_row + 1, flames[flicker % 2], ink(:rgb(255, 170, 40)))
  frame.put(left, anvil_row + 2, flames[(flicker + 1) % 2], ink(:rgb(220, 60, 20)))
}

fn draw_tongs(edit frame: Frame, left: Int) {
  frame.put(left - 12, bar_floor - 1, "━━━━━━━━┳━━━", faint)
  frame.put(left - 12, bar_floor, "━━━━━━━━┻━━━", faint)
}

fn draw_advice(edit frame: Frame, advice: Advice) {
  claim if advice.is_warned { Frame.put(text: "Out of turn!") called }
  claim Frame.put(text: advice.text, style: style_of(advice.tone)) called

  if advice.is_warned { frame.put(1, advice_row, warning, alarm) }
  column = if advice.is_warned { warning.size + 2 } else { 1 }
  frame.put(column, advice_row, advice.text, style_of(advice.tone))
}

table style_of(tone: Tone) -> Style {
  :quiet  => faint
  :plain  => plain
  :strong => strong
  :good   => palette.good
  :alarm  => alarm
}

// Only good news looks like it.
claim every tone: Tone { (style_of(tone) == palette.good) == (tone is :good) }
