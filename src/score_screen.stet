// The finished piece, laid over its pattern, and what it has earned.
import extra/tui { Frame, Style }
import ./bar { section_count }
import ./job { Job }
import ./order { pattern }
import ./palette { cold_iron, faint, plain, strong }
import ./picture { Picture }
import ./score { score_of, verdict }

const piece_column = 3
const pattern_column = 48
const sum_column = 50
const sum_row = 19

pub fn draw(edit frame: Frame, job: Job) {
  // The fit and the score that are shown are this job's.
  spec true_fit = job.order.fit(job.bar.shape)
  spec true_score = score_of(job)
  claim Frame.put(text: sum_line("Fit {true_fit}%", true_score.for_fit)) called
  claim Frame.put(text: sum_line("Score", true_score.total())) called

  // So is the piece that's laid over its pattern.
  claim any Picture.draw_from_side(shown) returned _ {
    shown.is_of(job.order, job.bar.shape, :flat)
  }

  claim any Picture.draw_from_above(shown) returned _ {
    shown.is_of(job.order, job.bar.shape, :edge)
  }

  // The pattern is drawn by itself too, since a piece that fits hides it.
  claim any Picture.draw_from_side(shown) returned _ {
    shown.is_of(job.order, pattern(job.order), :flat)
  }

  claim any Picture.draw_from_above(shown) returned _ {
    shown.is_of(job.order, pattern(job.order), :edge)
  }

  ending = if job.is_handed_in { "handed in" } else { "time is up" }
  frame.put(1, 0, "{job.order.title}: {ending}", strong)

  colors = [cold_iron; section_count]
  side = Picture(job.order, job.bar.shape, :flat, colors)
  frame.put(1, 2, "Over its pattern, from the side", faint)
  side.draw_from_side(edit frame, piece_column, floor: 8, rows: 6)
  side.draw_gauge(edit frame, piece_column, 9)

  above = Picture(job.order, job.bar.shape, :edge, colors)
  frame.put(1, 11, "And from above", faint)
  above.draw_from_above(edit frame, piece_column, top: 12)
  above.draw_gauge(edit frame, piece_column, 18)

  frame.put(pattern_column, 2, "The pattern, from the side", faint)
  Picture.of_pattern(job.order, :flat).draw_from_side(edit frame, pattern_column, floor: 8, rows: 6)
  frame.put(pattern_column, 11, "And from above", faint)
  Picture.of_pattern(job.order, :edge).draw_from_above(edit frame, pattern_column, top: 12)

  fit = job.order.fit(job.bar.shape)
  earned = score_of(job)
  frame.put(sum_column, sum_row, sum_line("Fit {fit}%", earned.for_fit), plain)
  frame.put(
    sum_column,
    sum_row + 1,
    sum_line("{job.time_left().seconds()}s to spare", earned.for_time),
    plain,
  )
  frame.put(
    sum_column,
    sum_row + 2,
    sum_line(job.faults.with_noun("fault", "faults"), earned.for_faults),
    Style { ..plain, underline: true },
  )
  frame.put(sum_column, sum_row + 3, sum_line("Score", earned.total()), strong)
  frame.put(23, 0, verdict(fit), plain)
}

fn sum_line(label: Str, points: Int) -> Text {
  claim result.starts_with(label) and result.ends_with("{points}")

  label.pad_end(18) + "{points}".pad_start(8)
}
