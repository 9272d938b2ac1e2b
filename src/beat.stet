// Draws the two rows about the beat. The first has the peen blows that are left, and the track that
// shows whose beat it is. The second has the paces, and says if the helper is waved off.
import extra/tui { Frame, Style }
import ./helper { Helper }
import ./job { Job }
import ./palette { faint, good, pace_style, plain }
import ./tempo { Pace, pace_of }

const track_column = 23
const track_length = 34

// Whether this many cells of the track are crossed when this much of a beat has gone by.
spec fn is_share_of_track(cells: Int, gone: Duration, beat: Duration) -> Bool {
  cells * beat.ms() <= track_length * gone.ms() < (cells + 1) * beat.ms()
}

// How many cells the ball is from the smith's end of the track.
fn ball_position(helper: Helper) -> Int {
  claim 0 <= result < track_length

  // It goes out evenly over a swing, and comes back evenly over one beat of the smith's pace.
  claim match helper.stance {
    :swinging(swing) => is_share_of_track(result, swing.aloft, swing.pace.beat)
    :waiting(waited) =>
      is_share_of_track(track_length - 1 - result, waited, pace_of(helper.blows).beat)
    :resting => result == 0
  }

  match helper.stance {
    :swinging(swing) => track_length * swing.aloft.ms() / swing.pace.beat.ms()
    :waiting(waited) => track_length - 1 - track_length * waited.ms() / helper.pace().beat.ms()
    :resting => 0
  }
}

// A ball crosses from one striker to the other in each beat. Below it is the row of paces.
pub fn draw(edit frame: Frame, job: Job, row: Int) {
  claim Frame.put(text: "Peen blows {job.peens_left}") called

  // YOU is lit just when a blow would count.
  claim Frame.put(text: " YOU ") called
  claim before Frame.put(_, _, _, text, style) {
    if text == " YOU " {
      if job.can_strike() { style.reverse } else { style == faint }
    }
  }

  claim Frame.put(column: track_column + ball_position(job.helper), row: row, text: "●") called
  claim if job.helper.swing() is some(swing) {
    Frame.put(row: row, text: " SLEDGE: {swing.pace.weight} ") called
  } else {
    Frame.put(row: row, text: " SLEDGE ") called
  }

  claim if job.helper.is_waved_off { Frame.put(text: " WAVED OFF ") called }

  // The row picks out the job's next pace, and no other.
  claim every pace: Pace {
    Frame.put(
      text: "{pace.name}, {pace.weight}",
      style: if pace == job.next_pace() { pace_style(pace) } else { faint },
    ) called
  }

  helper = job.helper
  frame.put(1, row, "Peen blows {job.peens_left}", plain)
  frame.put(
    track_column - 7,
    row,
    " YOU ",
    if job.can_strike() { Style { ..good, reverse: true } } else { faint },
  )
  frame.put(track_column - 1, row, "┣{"─".repeat(track_length)}┫", faint)

  ball = ball_position(helper)
  sledge_column = track_column + track_length + 2
  if helper.swing() is some(swing) {
    style = pace_style(swing.pace)
    frame.put(track_column, row, "━".repeat(ball), style)
    frame.put(track_column + ball, row, "●", style)
    frame.put(sledge_column, row, " SLEDGE: {swing.pace.weight} ", Style { ..style, reverse: true })
  } else {
    frame.put(track_column + ball, row, "●", plain)
    frame.put(sledge_column, row, " SLEDGE ", faint)
  }

  if helper.is_waved_off {
    frame.put(sledge_column + 8, row + 1, " WAVED OFF ", Style { ..plain, reverse: true })
  }

  shown = job.next_pace()
  for pace in Pace.all {
    style = if pace == shown { pace_style(pace) } else { faint }
    frame.put(track_column - 7 + 18 * Int(pace), row + 1, "{pace.name}, {pace.weight}", style)
  }
}
