// Draws the forge for a test, and reads frames back.
import extra/tui { Color, Frame }
import ./advice { Notices }
import ./bar { Face, section_count }
import ./forge_screen
import ./job { Job }
import ./order { pattern }

pub fn drawn(job: Job, notices: Notices = Notices.new(), is_paused: Bool = false) -> Frame {
  var frame = Frame.new((80, 24))
  forge_screen.draw(edit frame, job, notices.advice(job, is_paused, is_skip_wanted: false))
  frame
}

pub fn words_in(frame: Frame, row: Int) -> List<Text> {
  frame.text().lines()[row].words().map(word => "{word}")
}

pub fn numbers_in(frame: Frame, row: Int) -> List<Int> {
  words_in(frame, row).filter_map(word => word.to_int())
}

// What a row of numbers should say. It's worked out apart from the code that draws one.
pub fn gauge_of(job: Job, face: Face) -> List<Int> {
  List.filled_by(
    section_count,
    at => job.bar.shape.heights(face)[at] - pattern(job.order).heights(face)[at],
  )
}

// How many eighths of a cell have this color in each column, from one row to another.
pub fn eighths_in(frame: Frame, color: Color, first_row: Int, last_row: Int) -> List<Int> {
  var eighths = List.filled(frame.columns, 0)
  for runs in frame.runs()[first_row..=last_row] {
    var column = 0
    for run in runs {
      (lower, upper) = if run.style.reverse {
        (run.style.background, run.style.color)
      } else {
        (run.style.color, run.style.background)
      }

      for glyph in run.text.chars {
        depth = " ▁▂▃▄▅▆▇".char_list().find(glyph) else 8
        if lower == color { eighths[column] += depth }
        if upper == color { eighths[column] += 8 - depth }
        column += 1
      }
    }
  }

  eighths
}
